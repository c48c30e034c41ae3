part of groups

spec fn is_new(group: [Row], lists: [[Row]]) -> Bool {
  group.all_distinct(row => row) and every row in group { not together(lists, row, row) }
}

// Whether both rows are in the group, with the same code.
spec fn are_twins(group: [Row], codes: [Row], a: Row, b: Row) -> Bool {
  any code in codes {
    rows_with(group, codes, code).has(a) and rows_with(group, codes, code).has(b)
  }
}

spec fn adds_parts(before: [[Row]], after: [[Row]], group: [Row], codes: [Row]) -> Bool {
  opaque
  every a: Row {
    every b: Row {
      if a == b {
        if together(after, a, b) { together(before, a, b) or group.has(a) }
      } else {
        together(after, a, b) == (together(before, a, b) or are_twins(group, codes, a, b))
      }
    }
  }
}

// The groups leave no gaps between them.
proof fn rows_are_listed(rows: [Row], ends: [Size], lists: [[Row]], count: Int) {
  require is_layout(rows, ends, lists), 0 <= count <= ends.size
  decreases count
  claim every at in 0..start_of(ends, count) { together(lists, rows[at], rows[at]) }

  if count > 0 { rows_are_listed(rows, ends, lists, count - 1) }
}

proof fn first_sizes_add_up(rows: [Row], ends: [Size], lists: [[Row]], count: Int) {
  require is_layout(rows, ends, lists), 0 <= count <= ends.size
  decreases count
  claim start_of(ends, count) == lists[..count].sum(list => list.size)

  if count > 0 { first_sizes_add_up(rows, ends, lists, count - 1) }
}

proof fn counts_add_up(seen: [Row], codes: [Row]) {
  require seen.all_distinct(code => code)
  decreases seen.size
  claim seen.sum(code => codes.count_of(code)) == codes.count(code => seen.has(code))

  if seen.size > 0 { counts_add_up(seen[..seen.size - 1], codes) }
}

proof fn rows_with_has(rows: [Row], codes: [Row], code: Row) {
  require rows.size == codes.size
  decreases rows.size
  claim every i, row in rows {
    if codes[i] == code { rows_with(rows, codes, code).has(row) }
  }

  claim every row in rows_with(rows, codes, code) {
    any i in 0..rows.size { rows[i] == row and codes[i] == code }
  }

  claim if rows.all_distinct(row => row) { rows_with(rows, codes, code).all_distinct(row => row) }

  if rows.size > 0 { rows_with_has(rows[1..], codes[1..], code) }
}

proof fn rows_with_ascends(rows: [Row], codes: [Row], code: Row) {
  require rows.size == codes.size, is_ascending(rows)
  decreases rows.size
  claim is_ascending(rows_with(rows, codes, code))

  if rows.size > 0 {
    rows_with_ascends(rows[1..], codes[1..], code)
    rows_with_has(rows[1..], codes[1..], code)
  }
}

proof fn parts_are_right(
  lists: [[Row]],
  parts: [[Row]],
  group: [Row],
  codes: [Row],
  shared: [Row],
) {
  require group.size == codes.size, is_new(group, lists), are_disjoint(lists)
  require shared.all_distinct(code => code)
  require every code: Row { shared.has(code) == (codes.count_of(code) > 1) }
  require parts.size == shared.size,
    every k, part in parts { part == rows_with(group, codes, shared[k]) }
  claim are_disjoint(lists + parts)
  claim adds_parts(lists, lists + parts, group, codes)

  prove every k, part in parts {
    part.all_distinct(row => row) and every row in part {
      any i in 0..group.size { group[i] == row and codes[i] == shared[k] }
    }
  } by {
    rows_with_has(group, codes, shared[k])
  }
}

proof fn is_one_part(lists: [[Row]], group: [Row], codes: [Row]) {
  require group.size == codes.size, codes.size > 0, every code in codes { code == codes[0] }
  claim adds_parts(lists, lists + [group], group, codes)

  rows_with_has(group, codes, codes[0])
}

proof fn refine_one(
  before: [[Row]],
  after: [[Row]],
  lists: [[Row]],
  at: Int,
  gathered: [Row],
  codes: [Row],
) {
  require 0 <= at < lists.size, is_refinement(before, lists[..at], codes)
  require gathered.size == lists[at].size,
    every i, row in lists[at] { gathered[i] == code_of(codes, row) }
  require adds_parts(before, after, lists[at], gathered)
  claim is_refinement(after, lists[..at + 1], codes)

  group = lists[at]
  prove every code: Row {
    every row: Row {
      rows_with(group, gathered, code).has(row) == (group.has(row) and code_of(codes, row) == code)
    }
  } by {
    rows_with_has(group, gathered, code)
  }
}
