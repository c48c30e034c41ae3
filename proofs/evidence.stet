// Why a rule's support follows from a few totals, whichever rows stay.

part of evidence

// Each row that's gone is listed once, and agrees with a row that stays.
spec fn are_all_needed(columns: [Column], fields: [Size], gone: [Int]) -> Bool {
  gone.all_distinct(row => row) and every row in gone {
    any other in 0..row_count(columns) {
      not gone.has(other) and agree(columns, fields, other, row)
    }
  }
}

proof fn fewest_are_needed(columns: [Column], fields: [Size], target: Int, gone: List<Int>) {
  require holds_without(columns, fields, target, gone), needs(columns, fields, target, gone.size)
  claim are_all_needed(columns, fields, gone)

  prove every at, row in gone {
    not gone.without(at).has(row) and any other in 0..row_count(columns) {
      not gone.has(other) and agree(columns, fields, other, row)
    }
  } by {
    prove not holds_without(columns, fields, target, gone.without(at))
  }
}

proof fn count_members(rows: [Int], end: Int) {
  require rows.all_distinct(row => row), every row in rows { 0 <= row < end }
  claim range_list(0, end).count(row => rows.has(row)) == rows.size

  members = range_list(0, end).filter(row => rows.has(row))
  prove every row in rows { range_list(0, end)[row] == row and members.has(row) }
  pigeonhole(members, row => row, rows)
  pigeonhole(rows, row => row, members)
}

proof fn key_support(columns: [Column], fields: [Size], gone: [Int]) {
  spec rows = range_list(0, row_count(columns))

  require rules.is_table(columns), are_all_needed(columns, fields, gone)

  claim rows.count(row => not gone.has(row) and is_comparable(columns, fields, row))
    == rows.count(row => is_comparable(columns, fields, row)) - gone.size

  count_members(gone, row_count(columns))
  prove every row in gone { is_comparable(columns, fields, row) }
}

spec fn is_gone_or_repeats(columns: [Column], fields: [Size], gone: [Int], row: Int) -> Bool {
  opaque
  gone.has(row) or repeats(columns, fields, gone, row)
}

// In a group, only the first row that stays is neither gone nor a repeat.
proof fn all_but_one(lists: [[Row]], columns: [Column], fields: [Size], gone: [Int], index: Int) {
  require rules.is_grouping(lists, columns, fields), are_all_needed(columns, fields, gone)
  require 0 <= index < lists.size, are_disjoint(lists)
  require lists[index].size > 0, is_ascending(lists[index])
  claim range_list(0, row_count(columns))
      .count(row => is_in(lists[index], row) and is_gone_or_repeats(columns, fields, gone, row))
    == lists[index].size - 1

  group = lists[index]
  prove every row in group {
    every other: Int {
      agree(columns, fields, other, row) == (other != row and is_in(group, other))
    }
  }

  prove any row in group { not gone.has(row) }
  first = group.find_where(row => not gone.has(row)) else 0
  prove every at, row in group {
    is_gone_or_repeats(columns, fields, gone, row) == (at != first)
  }

  all_but_one_counted(
    group,
    first,
    row_count(columns),
    row => is_gone_or_repeats(columns, fields, gone, row),
  )
}

proof fn all_but_one_counted(group: [Row], first: Int, end: Int, counts: fn(Int) -> Bool) {
  require 0 <= first < group.size, is_ascending(group), every row in group { row < end }
  require every at, row in group { counts(row) == (at != first) }
  claim range_list(0, end).count(row => is_in(group, row) and counts(row)) == group.size - 1

  rest = group.without(first).map(row => Int(row))
  count_members(rest, end)
  count_same(range_list(0, end), row => is_in(group, row) and counts(row), row => rest.has(row))
}

proof fn all_but_one_of_each(
  lists: [[Row]],
  columns: [Column],
  fields: [Size],
  gone: [Int],
  done: Int,
) {
  require rules.is_grouping(lists, columns, fields), are_all_needed(columns, fields, gone)
  require 0 <= done <= lists.size, are_disjoint(lists)
  require every list in lists { list.size > 0 and is_ascending(list) }
  decreases done
  claim range_list(0, row_count(columns)).count(
    row => is_in_first(lists, done, row) and is_gone_or_repeats(columns, fields, gone, row)
  ) == lists[..done].sum(list => list.size) - done

  if done > 0 {
    all_but_one_of_each(lists, columns, fields, gone, done - 1)
    all_but_one(lists, columns, fields, gone, done - 1)
  }
}

proof fn dependency_support(groups: Groups, columns: [Column], fields: [Size], gone: [Int]) {
  spec lists = groups.lists

  require rules.is_grouping(lists, columns, fields), are_all_needed(columns, fields, gone)

  claim range_list(0, row_count(columns))
      .count(row => not gone.has(row) and repeats(columns, fields, gone, row))
    == lists.sum(list => list.size) - lists.size - gone.size

  count_members(gone, row_count(columns))
  all_but_one_of_each(lists, columns, fields, gone, lists.size)
  count_same(
    range_list(0, row_count(columns)),
    row => is_in_first(lists, lists.size, row) and is_gone_or_repeats(columns, fields, gone, row),
    row => gone.has(row) or repeats(columns, fields, gone, row),
  )
}

proof fn support_from_totals(
  groups: Groups,
  columns: [Column],
  fields: [Size],
  target: Int,
  count: Int,
) {
  spec total = if target == rules.key_target(columns) {
    range_list(0, row_count(columns)).count(row => is_comparable(columns, fields, row))
  } else {
    groups.size() - groups.count()
  }

  require rules.is_table(columns), rules.is_grouping(groups.lists, columns, fields)
  require needs(columns, fields, target, count)

  claim is_support(columns, fields, target, count, total - count)

  sizes_add_up(groups)
  prove every gone: List<Int> {
    if holds_without(columns, fields, target, gone) and gone.size == count {
      support_without(columns, fields, target, gone) == total - count
    }
  } by {
    fewest_are_needed(columns, fields, target, gone)
    key_support(columns, fields, gone)
    dependency_support(groups, columns, fields, gone)
  }
}

// A rule has just one support and one margin, so a rule that's dropped really is too weak.
proof fn only_support(columns: [Column], fields: [Size], target: Int, count: Int, support: Int) {
  require needs(columns, fields, target, count), not needs(columns, fields, target, count + 1)
  require is_support(columns, fields, target, count, support)
  claim every counted: Evidence {
    if is_evidence(columns, fields, target, counted) { counted.support == support }
  }
}

proof fn only_margin(columns: [Column], fields: [Size], target: Int, count: Int, margin: Int?) {
  require needs(columns, fields, target, count), not needs(columns, fields, target, count + 1)
  require is_margin(columns, fields, target, count, margin)
  claim every counted: Evidence {
    if is_evidence(columns, fields, target, counted) { counted.margin == margin }
  }
}

proof fn same_losses(columns: [Column], fields: [Size], others: [Size], target: Int, count: Int) {
  require rules.same_fields(others, fields)
  claim if each_loss_needs(columns, fields, target, count) {
    each_loss_needs(columns, others, target, count)
  } by {
    prove every lost in others {
      needs(columns, others.filter(field => field != lost), target, count)
    } by {
      rest = others.filter(field => field != lost)
      rules.fewer_fields(columns, rest, fields.filter(field => field != lost), target, count)
    }
  }
}

pub proof fn same_in_any_order(columns: [Column], fields: [Size], others: [Size]) {
  require rules.same_fields(others, fields)
  claim every target: Size {
    every counted: Evidence {
      if is_evidence(columns, fields, target, counted) {
        is_evidence(columns, others, target, counted)
      }
    }
  } by {
    stays_evidence(columns, fields, others, target, counted)
  }
}

proof fn stays_evidence(
  columns: [Column],
  fields: [Size],
  others: [Size],
  target: Int,
  counted: Evidence,
) {
  require rules.same_fields(others, fields), is_evidence(columns, fields, target, counted)
  claim is_evidence(columns, others, target, counted)

  count = counted.exception_count
  prove every a: Int {
    every b: Int { agree(columns, others, a, b) == agree(columns, fields, a, b) }
  }

  prove every gone: List<Int> {
    support_without(columns, others, target, gone) == support_without(columns, fields, target, gone)
  } by {
    count_same(
      range_list(0, row_count(columns)),
      row => supports(columns, others, target, gone, row),
      row => supports(columns, fields, target, gone, row),
    )
  }

  prove is_support(columns, others, target, count, counted.support)
  if counted.margin is some(rise) {
    same_losses(columns, fields, others, target, count + rise)
    same_losses(columns, others, fields, target, count + rise + 1)
  }
}
