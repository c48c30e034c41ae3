part of exceptions

pub spec fn is_in(group: [Row], row: Int) -> Bool { 0 <= row <= max_rows and group.has(Row(row)) }

pub spec fn is_in_first(lists: [[Row]], count: Int, row: Int) -> Bool {
  any index in 0..min(count, lists.size) { is_in(lists[index], row) }
}

// Any way to end the conflicts removes at least `count` rows from the first `done` groups.
spec fn loses(lists: [[Row]], done: Int, codes: [Row], count: Int) -> Bool {
  every gone: List<Int> {
    if is_enough(lists, codes, gone) { gone.count(row => is_in_first(lists, done, row)) >= count }
  }
}

// The rows that stay in a group all have one code, so the others are among those that are gone.
proof fn others_go(group: [Row], codes: [Row], gone: [Int], code: Row) {
  require group.all_distinct(row => row)
  require every row in group { code_of(codes, row) == code or gone.has(row) }
  claim gone.count(row => is_in(group, row)) >= others(group, codes, code)

  lost = group.filter(row => code_of(codes, row) != code)
  pigeonhole(lost, row => Int(row), gone.filter(row => is_in(group, row)))
}

proof fn group_loses(lists: [[Row]], index: Int, codes: [Row], gone: [Int], count: Int) {
  require 0 <= index < lists.size, are_disjoint(lists), is_enough(lists, codes, gone)
  require every code: Row { others(lists[index], codes, code) >= count }
  claim gone.count(row => is_in(lists[index], row)) >= count

  stays = lists[index].first_where(row => not gone.has(row)) else 0
  others_go(lists[index], codes, gone, code_of(codes, stays))
}

proof fn loses_more(lists: [[Row]], index: Int, codes: [Row], so_far: Int, more: Int) {
  require 0 <= index < lists.size, are_disjoint(lists), loses(lists, index, codes, so_far)
  require every code: Row { others(lists[index], codes, code) >= more }
  claim loses(lists, index + 1, codes, so_far + more)

  prove every gone: List<Int> {
    if is_enough(lists, codes, gone) {
      gone.count(row => is_in_first(lists, index + 1, row)) >= so_far + more
    }
  } by {
    group_loses(lists, index, codes, gone, more)
  }
}

// `after` is `before`, and an exception for each of the rows whose code isn't that of `kept`.
spec fn adds_others(
  before: [Exception],
  after: [Exception],
  rows: [Row],
  codes: [Row],
  kept: Row,
) -> Bool {
  before.is_prefix_of(after)
    and (every at in before.size..after.size {
      after[at].conflicts_with == kept
        and is_in(rows, after[at].row)
        and code_of(codes, after[at].row) != code_of(codes, kept)
    })
    and every row in rows {
      code_of(codes, row) == code_of(codes, kept) or removes(after, row)
    }
}

proof fn resolves_one_more(
  lists: [[Row]],
  index: Int,
  codes: [Row],
  before: [Exception],
  after: [Exception],
  kept: Row,
) {
  require 0 <= index < lists.size, are_disjoint(lists), resolves(lists[..index], codes, before)
  require lists[index].size == 0 or lists[index].has(kept)
  require adds_others(before, after, lists[index], codes, kept)
  claim resolves(lists[..index + 1], codes, after)
}

// To keep an earlier row, more than these exceptions have to go from the first `done` groups.
spec fn earlier_loses_more(lists: [[Row]], done: Int, codes: [Row], found: [Exception]) -> Bool {
  every gone: List<Int> {
    if is_enough(lists, codes, gone) and keeps_earlier(lists, found, gone) {
      gone.count(row => is_in_first(lists, done, row)) > found.size
    }
  }
}

proof fn count_one_more(lists: [[Row]], index: Int, gone: [Int]) {
  require 0 <= index < lists.size, are_disjoint(lists)
  claim gone.count(row => is_in_first(lists, index + 1, row))
    == gone.count(row => is_in_first(lists, index, row))
      + gone.count(row => is_in(lists[index], row))
}

proof fn earliest_one_more(
  lists: [[Row]],
  index: Int,
  codes: [Row],
  before: [Exception],
  after: [Exception],
  kept: Row,
) {
  require 0 <= index < lists.size, are_disjoint(lists), lists[index].has(kept)
  require loses(lists, index, codes, before.size), earlier_loses_more(lists, index, codes, before)
  require adds_others(before, after, lists[index], codes, kept),
    beats_earlier(lists[index], codes, kept)
  require every code: Row {
    others(lists[index], codes, code) >= after.size - before.size
  }

  claim earlier_loses_more(lists, index + 1, codes, after)

  group = lists[index]
  prove every gone: List<Int> {
    if is_enough(lists, codes, gone) and keeps_earlier(lists, after, gone) {
      gone.count(row => is_in_first(lists, index + 1, row)) > after.size
    }
  } by {
    count_one_more(lists, index, gone)
    if group.first_where(row => row < kept and not gone.has(row)) is some(stays) {
      others_go(group, codes, gone, code_of(codes, stays))
    } else {
      prove keeps_earlier(lists, before, gone)
      group_loses(lists, index, codes, gone, after.size - before.size)
    }
  }
}

// The group's rows that don't have this code.
spec fn other_rows(group: [Row], codes: [Row], code: Row) -> [Int] {
  group.filter(row => code_of(codes, row) != code).map(row => Int(row))
}

proof fn enough_for_one_more(lists: [[Row]], index: Int, codes: [Row], so_far: Int, code: Row) {
  spec total = so_far + others(lists[index], codes, code)

  require 0 <= index < lists.size, not needs(lists[..index], codes, so_far + 1), total <= max_rows

  claim not needs(lists[..index + 1], codes, total + 1)

  prove every gone: List<Int> {
    if is_enough(lists[..index], codes, gone) and gone.size <= so_far {
      not needs(lists[..index + 1], codes, total + 1)
    }
  } by {
    prove is_enough(lists[..index + 1], codes, gone + other_rows(lists[index], codes, code))
  }
}
