// Groups of rows that match on some fields, and how to refine them by one more field.

import random { Rng }
import ./column { Row, max_rows }
import ./tally { Tally, rows_with, start_of }

part proofs/groups

// A row that matches no other can't break a rule, so it's left out. That makes the groups shrink
// quickly as fields are added. Each group's rows are in ascending order.
pub type Groups {
  // The groups, end to end.
  rows: List<Row> = [],
  // Where each group ends in `rows`.
  ends: List<Size> = [],
  // The same groups, as claims see them.
  pub readonly lists: ProofOnly<List<List<Row>>> = proof_only([]),
}
  claim is_layout(@rows, @ends, @lists)
  claim are_disjoint(@lists)
  claim every list in @lists { is_ascending(list) }
  claim every list in @lists { list.size > 0 }

spec fn is_layout(rows: [Row], ends: [Size], lists: [[Row]]) -> Bool {
  ends.size == lists.size and start_of(ends, ends.size) == rows.size and every index, end in ends {
    start_of(ends, index) <= end <= rows.size and lists[index] == rows[start_of(ends, index)..end]
  }
}

// No row is in two groups, or twice in one.
pub spec fn are_disjoint(lists: [[Row]]) -> Bool {
  every index, list in lists {
    list.all_distinct(row => row) and every other in 0..index {
      every row in list { not lists[other].has(row) }
    }
  }
}

pub spec fn is_ascending(rows: [Row]) -> Bool {
  every j in 0..rows.size {
    every i in 0..j { rows[i] < rows[j] }
  }
}

pub spec fn together(lists: [[Row]], a: Row, b: Row) -> Bool {
  any list in lists { list.has(a) and list.has(b) }
}

pub spec fn are_within(lists: [[Row]], row_count: Int) -> Bool {
  every row: Row {
    if together(lists, row, row) { row < row_count }
  }
}

// Each row in the groups has a code, and each code has a counter.
pub spec fn can_count(lists: [[Row]], codes: [Row], tally: Tally) -> Bool {
  are_within(lists, codes.size) and every code in codes { code < tally.capacity() }
}

pub spec fn code_of(codes: [Row], row: Int) -> Row { codes.get(row) else 0 }

// The grouping by no fields, on which every row matches every other.
pub fn Groups.whole(row_count: Size) -> Groups {
  proved require row_count <= max_rows
  claim are_within(result.lists, row_count)
  claim every a: Row {
    every b: Row {
      a == b or together(result.lists, a, b) == (a < row_count and b < row_count)
    }
  }

  if row_count < 2 { return Groups {} }
  rows = List.filled_by(row_count, row => Row(row))

  Groups { rows, ends: [row_count], lists: proof_only([rows]) }
}

pub fn Groups.count(self) -> Size {
  claim result == @lists.size

  @ends.size
}

pub fn Groups.group(self, index: Int) -> [Row] {
  require 0 <= index < @count()
  claim result == @lists[index]

  @rows[if index == 0 { 0 } else { @ends[index - 1] }..@ends[index]]
}

// How many rows there are in all the groups together.
pub fn Groups.size(self) -> Size { @rows.size }

pub proof fn sizes_add_up(groups: Groups) {
  claim groups.size() == groups.lists.sum(list => list.size)

  first_sizes_add_up(groups.rows, groups.ends, groups.lists, groups.lists.size)
}

// Up to `size` of the rows, still in their groups. They come from all over, since neighbors are
// often alike. Half are shared out by the groups' sizes and half evenly, so that one huge group,
// such as that of the blank rows, is neither missed nor all that's seen.
pub fn Groups.sample(self, size: Size) -> Groups {
  require size > 0
  claim is_part_of(result.lists, @lists)

  if @size() <= size { return self }
  mean_size = @size() / @count()
  step = 2 * @size().ceil_div(size)

  // Rows only conflict within a group, so it's better to skip some groups than to thin them all.
  fewest = 2 * max(size.isqrt(), run_size)

  var sample = Groups {}, rng = random.new(size)
  for index, end in @ends {
    invariant is_part_of(sample.lists, @lists[..index])

    group = @group(index)
    due = (end + (index + 1) * mean_size) / step - sample.size()
    if due >= group.size {
      sample.add(group)
    } else if due > fewest {
      sample.add(scattered(group, due / run_size, edit rng))
    }
  }

  sample
}

// A few neighbors cost hardly more to read than one row does.
const run_size = 8

// A run of rows from each of `count` even stretches of a group.
fn scattered(group: [Row], count: Size, edit rng: Rng) -> List<Row> {
  proved require count * run_size <= group.size and is_ascending(group)
  claim result.size == count * run_size
  claim is_ascending(result) and every row in result { group.has(row) }

  var rows = List<Row>(), start = 0
  for done in 0..count {
    invariant is_ascending(rows) and every row in rows { group[..start].has(row) }

    stretch = (group.size - start) / (count - done)
    first = start + rng.below(stretch - run_size + 1)
    rows.extend(group[first..first + run_size])
    start += stretch
  }

  rows
}

// The groups whose rows don't all have the same code.
pub fn Groups.varied(self, codes: [Row]) -> Groups {
  proved require are_within(@lists, codes.size)
  claim is_part_of(result.lists, @lists) and keeps_varied(result.lists, @lists, codes)

  var varied = Groups {}
  for index in 0..@count() {
    invariant is_part_of(varied.lists, @lists[..index])

    group = @group(index)
    if group.any(row => codes[row] != codes[group[0]]) { varied.add(group) }
  }

  varied
}

fn Groups.add(edit self, group: [Row]) {
  proved require group.size > 0 and is_new(group, @lists) and is_ascending(group)
  claim @lists == old @lists + [group]

  @rows.extend(group)
  @ends.push(@rows.size)
  @lists = proof_only(@lists + [group])
}

// Rows are together in the part only if they are in the whole.
pub spec fn is_part_of(part: [[Row]], whole: [[Row]]) -> Bool {
  every a: Row {
    every b: Row {
      if together(part, a, b) { together(whole, a, b) }
    }
  }
}

// Rows that have different codes stay together.
pub spec fn keeps_varied(part: [[Row]], whole: [[Row]], codes: [Row]) -> Bool {
  every a: Row {
    every b: Row {
      if together(whole, a, b) and code_of(codes, a) != code_of(codes, b) { together(part, a, b) }
    }
  }
}

// Splits each group by one more field, whose codes are given.
pub fn Groups.refined(self, codes: [Row], edit tally: Tally) -> Groups {
  proved require can_count(@lists, codes, tally)
  claim never panics  // Without this, the index in the closure below isn't proved.
  claim is_refinement(result.lists, @lists, codes)

  proof rows_are_listed(@rows, @ends, @lists, @ends.size)

  // These reads miss the cache. In a loop of their own, many of them can wait at once.
  gathered = @rows.map(row => codes[row])

  var refined = Groups {}, start = 0
  for at, end in @ends {
    invariant start == start_of(@ends, at)
    invariant is_refinement(refined.lists, @lists[..at], codes)

    spec before = refined.lists
    refined.add_parts(@rows[start..end], gathered[start..end], edit tally)
    proof refine_one(before, refined.lists, @lists, at, gathered[start..end], codes)
    start = end
  }

  refined
}

// Two rows are together afterward exactly if they were before, and have the same code.
pub spec fn is_refinement(after: [[Row]], before: [[Row]], codes: [Row]) -> Bool {
  every a: Row {
    every b: Row {
      if a == b {
        if together(after, a, b) { together(before, a, b) }
      } else {
        together(after, a, b) == (together(before, a, b) and code_of(codes, a) == code_of(codes, b))
      }
    }
  }
}

// Adds the parts that a group splits into, by a counting sort. There's a code for each of its rows.
fn Groups.add_parts(edit self, group: [Row], codes: [Row], edit tally: Tally) {
  require group.size == codes.size
  proved require is_new(group, @lists) and is_ascending(group)
  proved require every code in codes { code < tally.capacity() }
  claim adds_parts(old @lists, @lists, group, codes)

  // A group of copies never splits, so this is most of the work on a table that has many.
  if codes.size > 1 and codes.all(code => code == codes[0]) {
    proof is_one_part(@lists, group, codes)
    return @add(group)
  }

  tally.clear()
  for at, code in codes {
    invariant tally.is_counting() and every it: Row { tally.at(it) == codes[..at].count_of(it) }

    _ = tally.add(code)
  }

  prove every it: Row { tally.at(it) == codes.count_of(it) }
  spec shared = tally.shared_codes()
  spec parts = shared.map(code => rows_with(group, codes, code))
  proof parts_are_right(@lists, parts, group, codes, shared)
  prove every k, part in parts { is_ascending(part) } by {
    rows_with_ascends(group, codes, shared[k])
  }

  proof counts_add_up(tally.seen, codes)
  start = @rows.size
  @rows.grow_by(tally.lay_out(start, edit @ends), 0)
  tally.place(group, codes, edit @rows[start..])
  spec base = @lists.size

  prove every k, part in parts {
    start <= start_of(@ends, base + k) <= @ends[base + k] <= @rows.size
      and @ends[base + k] == start_of(@ends, base + k) + part.size
  }

  prove every k, part in parts { part == @rows[start_of(@ends, base + k)..@ends[base + k]] }
  @lists = proof_only(@lists + parts)
}
