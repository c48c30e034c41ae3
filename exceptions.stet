// Finds the fewest rows that would have to go for each group to agree on a field.

import ./column { Row }
import ./groups { Groups }
import ./tally { Tally }

// A row that stands in a rule's way. It breaks the rule together with `conflicts_with`, which is a
// row that stays, so the two are a counterexample.
pub data Exception { row: Int, conflicts_with: Int }

// Returns the exceptions in order of their rows, or none as soon as there are more than `limit`.
// Each group keeps the rows that have its commonest code.
pub fn find(groups: Groups, codes: [Row], limit: Size, edit tally: Tally) -> List<Exception>? {
  var found = List<Exception>()
  for index in 0..groups.count() {
    group = groups.group(index)
    if group.all(row => codes[row] == codes[group[0]]) { continue }

    kept = try commonest(group, codes, limit - found.size, edit tally)
    for row in group {
      if codes[row] != codes[kept] { found.push(Exception { row, conflicts_with: kept }) }
    }
  }

  found.sort_by_int(exception => exception.row)
  found
}

// Returns the first row whose code is as common as any, or none if more than `limit` rows have
// other codes.
fn commonest(group: [Row], codes: [Row], limit: Size, edit tally: Tally) -> Row? {
  tally.clear()
  var most = 0
  for at, row in group {
    most = max(most, tally.add(codes[row]))

    // More rows can't lower this number, so most rules are refuted by a group's first few.
    if at + 1 - most > limit { return none }
  }

  group.first_where(row => tally.count(codes[row]) == most) else panic("a group has rows")
}
