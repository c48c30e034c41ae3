// Counts the evidence for a rule. Its fields and target are positions in a list of columns, and a
// key's target is the last of them.

import ./column { Column }
import ./exceptions
import ./groups { Groups }
import ./tally { Tally }
import ./trail { grouped_by }

pub data Evidence {
  // For a dependency, how many rows stay and match an earlier row that stays, on the determining
  // fields. For a key, how many rows stay and have no distinct null in its fields.
  support: Int,
  // The least by which the count of exceptions would rise if the rule lost one determining field.
  // It's none if the rule has no fields.
  margin: Int?,
  exception_count: Size,
}

// The smaller of the support and any margin.
pub fn Evidence.strength(self) -> Int {
  if @margin is some(rise) { min(@support, rise) } else { @support }
}

// A rule's support, given the groups for its fields.
pub fn support_of(
  columns: [Column],
  fields: [Size],
  target: Size,
  groups: Groups,
  exception_count: Size,
) -> Int {
  // A row with a distinct null matches no other, so it's never one of a key's exceptions.
  if target == columns.size - 1 { return comparable_rows(columns, fields) - exception_count }

  // Each group has a first row that stays, and the others that stay all match it.
  groups.size() - groups.count() - exception_count
}

// How many rows have no distinct null in any of these fields.
fn comparable_rows(columns: [Column], fields: [Size]) -> Size {
  var count = 0
  for row in 0..columns[0].codes.size {
    if not fields.any(field => columns[field].is_distinct_null(row)) { count += 1 }
  }

  count
}

// The groups for these fields without the first, then without the second, and so on.
pub fn groups_without_each(columns: [Column], fields: [Size], edit tally: Tally) -> List<Groups> {
  var coarser = List<Groups>()
  for at in 0..fields.size {
    coarser.push(grouped_by(columns, fields[..at] + fields[at + 1..], edit tally))
  }

  coarser
}

// A rule's margin, given the groups without each of its fields.
pub fn margin_of(
  coarser: [Groups],
  target: Column,
  exception_count: Size,
  edit tally: Tally,
) -> Int? {
  if coarser.is_empty() { return none }

  // The search puts the least varied field last. Losing it tends to cost least, and then the other
  // counts can stop early.
  var fewest: Size = target.codes.size
  for at in reverse 0..coarser.size {
    if exceptions.count(coarser[at], target.codes, fewest, edit tally) is some(count) {
      fewest = count
    }
  }

  fewest - exception_count
}
