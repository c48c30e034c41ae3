// One field's cells, reduced to numbers that are equal exactly when the cells match.
//
// This is the only module that knows about nulls. The rest of the package compares the numbers, so
// it can't apply the choice about nulls in one place and forget it in another.

// Whether one null matches another. A null never matches a value, not even an empty text.
pub type Nulls = matching | distinct

// A row's position, from 0. It has 32 bits because the search is limited by memory traffic.
pub type Row = u32

pub const max_rows = 0xffff_ffff

pub type Column {
  pub readonly nulls: Nulls,
  // Each row's code, which is the first row whose cell matches its own.
  pub readonly codes: List<Row> = [],
  first_with_text: Map<Text, Row> = Map(),
  first_null: Row? = none,
}

pub fn Column.new(nulls: Nulls) -> Column { Column { nulls } }

// How many sets of matching cells there are.
pub fn Column.variety(self) -> Size {
  var firsts = 0
  for row, code in @codes { firsts += Int(code == row) }
  firsts
}

pub fn Column.push(edit self, cell: Text?) {
  require @codes.size < max_rows

  row = Row(@codes.size)
  if cell is some(text) {
    @codes.push(@first_with_text.get_or_insert(text, row))
  } else if @nulls is :matching {
    first = @first_null else row
    @first_null = first
    @codes.push(first)
  } else {
    @codes.push(row)
  }
}
