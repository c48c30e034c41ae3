// Finds the fewest rows that would have to go for each group to agree on a field.

import ./column { Row, max_rows }
import ./groups { Groups, are_disjoint, can_count, code_of, is_ascending, together }
import ./tally { Tally }

part proofs/exceptions

// A row that stands in a rule's way. It breaks the rule together with `conflicts_with`, which is a
// row that stays, so the two are a counterexample.
pub data Exception { row: Int, conflicts_with: Int }

// Returns the exceptions in order of their rows, or none as soon as there are more than `limit`.
// Each group keeps the rows that have its commonest code.
pub fn find(groups: Groups, codes: [Row], limit: Size, edit tally: Tally) -> List<Exception>? {
  spec lists = groups.lists

  proved require can_count(lists, codes, tally)
  claim if result is some(list) {
    list.size <= limit and resolves(lists, codes, list) and needs(lists, codes, list.size)
  } else {
    needs(lists, codes, limit + 1)
  }

  claim if result is some(list) { is_in_order(list) and keeps_earliest(lists, codes, list) }

  var found = List<Exception>()
  for index in 0..groups.count() {
    // The groups share no rows, so the best answer for each adds up to the best for them all.
    invariant resolves(lists[..index], codes, found) and loses(lists, index, codes, found.size)

    // Ties go to the earliest row, so keeping a still earlier one always costs more.
    invariant earlier_loses_more(lists, index, codes, found)

    group = groups.group(index)
    if group.all(row => codes[row] == codes[group[0]]) { continue }

    kept = commonest(group, codes, limit - found.size, edit tally) else {
      proof loses_more(lists, index, codes, found.size, limit - found.size + 1)
      return none
    }

    spec before = found
    for at, row in group {
      invariant found.size == before.size + others(group[..at], codes, code_of(codes, kept))

      if codes[row] != codes[kept] { found.push(Exception { row, conflicts_with: kept }) }
    }

    proof loses_more(lists, index, codes, before.size, found.size - before.size)
    proof resolves_one_more(lists, index, codes, before, found, kept)
    proof earliest_one_more(lists, index, codes, before, found, kept)
  }

  found.sort_by_int(exception => exception.row)
  found
}

// Returns how many exceptions there are without listing them, or none as soon as there are more
// than `limit`.
pub fn count(groups: Groups, codes: [Row], limit: Size, edit tally: Tally) -> Size? {
  spec lists = groups.lists

  proved require can_count(lists, codes, tally) and limit <= max_rows
  claim if result is some(fewest) {
    fewest <= limit and needs(lists, codes, fewest) and not needs(lists, codes, fewest + 1)
  } else {
    needs(lists, codes, limit + 1)
  }

  var total: Size = 0
  prove is_enough(lists[..0], codes, [])
  for index in 0..groups.count() {
    invariant total <= limit and loses(lists, index, codes, total)
    invariant not needs(lists[..index], codes, total + 1)

    group = groups.group(index)
    if group.all(row => codes[row] == codes[group[0]]) { continue }

    kept = commonest(group, codes, limit - total, edit tally) else {
      proof loses_more(lists, index, codes, total, limit - total + 1)
      return none
    }

    proof loses_more(lists, index, codes, total, others(group, codes, code_of(codes, kept)))
    proof enough_for_one_more(lists, index, codes, total, code_of(codes, kept))
    total += group.size - tally.count(codes[kept])
  }

  total
}

// Returns the first row whose code is as common as any, or none if more than `limit` rows have
// other codes. If it returns a row, the tally has that code's count.
fn commonest(group: [Row], codes: [Row], limit: Size, edit tally: Tally) -> Row? {
  proved require group.size > 0 and is_ascending(group)
  proved require every row in group { row < codes.size and codes[row] < tally.capacity() }
  claim if result is some(kept) {
    group.has(kept) and others(group, codes, code_of(codes, kept)) <= limit and every code: Row {
      others(group, codes, code) >= others(group, codes, code_of(codes, kept))
    }
  } else {
    every code: Row { others(group, codes, code) > limit }
  }

  claim if result is some(kept) { beats_earlier(group, codes, kept) }
  claim if result is some(kept) {
    tally.at(code_of(codes, kept)) == group.size - others(group, codes, code_of(codes, kept))
  }

  tally.clear()
  var most = 0
  for at, row in group {
    invariant at - most <= limit
    invariant if at == 0 {
      most == 0
    } else {
      any it in group { tally.at(code_of(codes, it)) == most }
    }

    invariant every code: Row {
      tally.at(code) <= most and tally.at(code) == at - others(group[..at], codes, code)
    }

    most = max(most, tally.add(codes[row]))

    // More rows can't lower this number, so most rules are refuted by a group's first few.
    if at + 1 - most > limit { return none }
  }

  group.first_where(row => tally.count(codes[row]) == most) else never
}

// The claims above are written in terms of these definitions.

// How many of a group's rows don't have this code.
spec fn others(group: [Row], codes: [Row], code: Row) -> Int {
  group.count(row => code_of(codes, row) != code)
}

// Every earlier row of the group has a rarer code.
spec fn beats_earlier(group: [Row], codes: [Row], kept: Row) -> Bool {
  every row in group {
    if row < kept {
      others(group, codes, code_of(codes, row)) > others(group, codes, code_of(codes, kept))
    }
  }
}

pub spec fn conflict(lists: [[Row]], codes: [Row], a: Int, b: Int) -> Bool {
  0 <= a <= max_rows
    and 0 <= b <= max_rows
    and together(lists, Row(a), Row(b))
    and code_of(codes, a) != code_of(codes, b)
}

pub spec fn removes(found: [Exception], row: Int) -> Bool {
  any it in found { it.row == row }
}

// Each exception conflicts with a row that stays, and no two rows that stay conflict.
pub spec fn resolves(lists: [[Row]], codes: [Row], found: [Exception]) -> Bool {
  opaque
  (every it in found {
    conflict(lists, codes, it.row, it.conflicts_with) and not removes(found, it.conflicts_with)
  })
    and every a: Int {
      every b: Int {
        if conflict(lists, codes, a, b) { removes(found, a) or removes(found, b) }
      }
    }
}

pub spec fn is_enough(lists: [[Row]], codes: [Row], gone: [Int]) -> Bool {
  every a: Int {
    every b: Int {
      if conflict(lists, codes, a, b) { gone.has(a) or gone.has(b) }
    }
  }
}

// Any way to end the conflicts removes at least this many rows.
pub spec fn needs(lists: [[Row]], codes: [Row], count: Int) -> Bool {
  opaque
  every gone: List<Int> {
    if is_enough(lists, codes, gone) { gone.size >= count }
  }
}

pub spec fn is_in_order(found: [Exception]) -> Bool {
  every at in 1..found.size { found[at - 1].row <= found[at].row }
}

// Whether a row that isn't gone comes before an exception's counterexample, in the same group.
pub spec fn keeps_earlier(lists: [[Row]], found: [Exception], gone: [Int]) -> Bool {
  any it in found {
    any list in lists {
      is_in(list, it.conflicts_with)
        and any row in list { row < it.conflicts_with and not gone.has(row) }
    }
  }
}

// Any way to end the conflicts that keeps such a row removes more rows.
pub spec fn keeps_earliest(lists: [[Row]], codes: [Row], found: [Exception]) -> Bool {
  opaque
  every gone: List<Int> {
    if is_enough(lists, codes, gone) and keeps_earlier(lists, found, gone) {
      gone.size > found.size
    }
  }
}
