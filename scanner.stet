// Reads a table's columns, to group its rows and to find a rule's exceptions among the groups.
//
// Fields and targets are positions in the list of columns. A rule's target is the column that it
// determines. The last column isn't a field: no two rows match in it, so it's every key's target.

import ./column { Column, max_rows }
import ./exceptions { Exception }
import ./groups { Groups, are_within }
import ./rules
import ./tally { Tally }

// The tally is only working space, and is the reason that a scan needs `edit`.
pub type Scanner { pub readonly columns: [Column], tally: Tally }
  claim rules.is_table(@columns) and @tally.capacity() == rules.row_count(@columns)

pub fn Scanner.new(columns: [Column]) -> Scanner {
  proved require rules.is_table(columns)
  claim identical(result.columns, columns)

  Scanner { columns, tally: Tally.new(columns[0].row_count()) }
}

pub fn Scanner.row_count(self) -> Size {
  claim result == rules.row_count(@columns)

  @columns[0].row_count()
}

pub fn Scanner.field_count(self) -> Size {
  claim result == rules.field_count(@columns)

  @columns.size - 1
}

pub fn Scanner.key_target(self) -> Size {
  claim result == rules.key_target(@columns)

  @field_count()
}

pub fn Scanner.grouped_by(edit self, fields: [Size]) -> Groups {
  proved require every field in fields { field < @columns.size }
  claim rules.is_grouping(result.lists, @columns, fields)

  var groups = Groups.whole(@row_count())
  for at, field in fields {
    invariant rules.is_grouping(groups.lists, @columns, fields[..at])

    groups = @refined(groups, field)
  }

  groups
}

// Splits each group by one more field.
pub fn Scanner.refined(edit self, groups: Groups, field: Size) -> Groups {
  proved require @can_scan(groups, field)

  groups.refined(@columns[field].codes, edit @tally)
}

// Returns the exceptions among these groups, or none if there are more than `limit`.
pub inline fn Scanner.find_exceptions(
  edit self,
  groups: Groups,
  target: Size,
  limit: Size,
) -> List<Exception>? {
  proved require @can_scan(groups, target)

  // A wide table has millions of rules with no groups, and this saves a call for each.
  if groups.count() == 0 { return some([]) }
  exceptions.find(groups, @columns[target].codes, limit, edit @tally)
}

// Counts the exceptions among these groups, or returns none if there are more than `limit`.
pub fn Scanner.count_exceptions(edit self, groups: Groups, target: Size, limit: Size) -> Size? {
  proved require @can_scan(groups, target) and limit <= max_rows

  exceptions.count(groups, @columns[target].codes, limit, edit @tally)
}

// The rows and the column are the table's.
pub spec fn Scanner.can_scan(self, groups: Groups, position: Size) -> Bool {
  are_within(groups.lists, rules.row_count(@columns)) and position < @columns.size
}
