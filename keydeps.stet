// Discovers which small sets of a table's fields identify a row or determine another field.

pub module

import ./column { Column, max_rows }

// Whether one null matches another, `:matching` as in SQL's GROUP BY, or `:distinct` as in its `=`.
pub type Nulls = column.Nulls

pub type Problem =
  | repeated_field(Text)
  | wrong_cell_count(expected: Int, found: Int)
  | too_many_rows

Problem is Shown {
  fn text(self) -> Text {
    match self {
      :repeated_field(name) => "two fields are both named \"{name}\""
      :wrong_cell_count(expected, found) => {
        "the row has {found.with_noun("cell", "cells")}, and should have {expected}"
      }
      :too_many_rows => "a table can't have more than {max_rows.with_commas()} rows"
    }
  }
}

// The records to examine. Rows are numbered from 0, in the order that they were added.
pub type Table {
  pub readonly fields: List<Text>,
  pub readonly nulls: Nulls,
  pub readonly row_count: Size,
  columns: List<Column>,
}

// Makes an empty table. Its choice about nulls applies to every question that it's asked.
pub fn Table.new(fields: [Text], nulls: Nulls) -> Table fails Problem {
  var seen = Set<Text>()
  for name in fields {
    if seen.has(name) { fail :repeated_field(name) }
    seen.add(name)
  }

  Table { fields, nulls, row_count: 0, columns: fields.map(_ => Column.new(nulls)) }
}

// Adds a row that has a cell for each field, where `none` is a null. Texts match only if they're
// the same byte for byte. A row that's refused leaves the table as it was.
pub fn Table.add(edit self, cells: [Text?]) fails Problem {
  if cells.size != @fields.size { fail :wrong_cell_count(@fields.size, cells.size) }
  if @row_count >= max_rows { fail :too_many_rows }

  for field, cell in cells { @columns[field].push(cell) }
  @row_count += 1
}
