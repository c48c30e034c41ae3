// One field's cells, reduced to numbers that are equal exactly when the cells match.
//
// This is the only module that knows about nulls. The rest of the package compares the numbers, so
// it can't apply the choice about nulls in one place and forget it in another.

// Whether one null matches another. A null never matches a value, not even an empty text.
pub type Nulls = matching | distinct

// A row's position, from 0. It has 32 bits because the search is limited by memory traffic.
pub type Row = u32

pub const max_rows = 0xffff_ffff

pub type Column {
  pub readonly nulls: Nulls,
  // Each row's code, which is the first row whose cell matches its own.
  pub readonly codes: List<Row> = [],
  first_with_text: Map<Text, Row> = Map(),
  first_null: Row? = none,
  // Which rows are null, if nulls are distinct. Their codes look like those of any unique value.
  is_null: List<Bool> = [],
  pub readonly cells: ProofOnly<List<Text?>> = proof_only([]),
}
  claim @codes.size == @cells.size <= max_rows
  claim every row, code in @codes { code <= row }
  claim every a in 0..@codes.size {
    every b in 0..@codes.size {
      (@codes[a] == @codes[b]) == (a == b or cells_match(@cells[a], @cells[b], @nulls))
    }
  }
  // The lookups have the code of every cell that a later one could match, and nothing else.
  claim every row, cell in @cells {
    if cell is some(text) {
      @first_with_text.get(text) == @codes[row]
    } else {
      @nulls is :distinct or @first_null == @codes[row]
    }
  }
  claim every text, row in @first_with_text { row < @cells.size and @cells[row] == text }
  claim if @first_null is some(row) { row < @cells.size and @cells[row] is none }
  claim if @nulls is :distinct {
    @is_null.size == @cells.size and every row, cell in @cells { @is_null[row] == (cell is none) }
  }

pub spec fn cells_match(a: Text?, b: Text?, nulls: Nulls) -> Bool {
  a == b and (a is not none or nulls is :matching)
}

pub fn Column.new(nulls: Nulls) -> Column {
  claim result.nulls == nulls and result.cells.size == 0

  Column { nulls }
}

pub fn Column.row_count(self) -> Size { @codes.size }

// How many sets of matching cells there are.
pub fn Column.variety(self) -> Size {
  var firsts = 0
  for row, code in @codes { firsts += Int(code == row) }
  firsts
}

// Whether a row's cell is a null that can match nothing.
pub fn Column.is_distinct_null(self, row: Size) -> Bool {
  proved require row < @codes.size
  claim result == (@nulls is :distinct and @cells[row] is none)

  @nulls is :distinct and @is_null[row]
}

pub fn Column.push(edit self, cell: Text?) {
  require @codes.size < max_rows
  claim @cells == old @cells + [cell] and @nulls == old @nulls

  @cells = proof_only(@cells + [cell])
  if @nulls is :distinct { @is_null.push(cell is none) }

  row = Row(@codes.size)
  if cell is some(text) {
    @codes.push(@first_with_text.get_or_insert(text, row))
  } else if @nulls is :matching {
    first = @first_null else row
    @first_null = first
    @codes.push(first)
  } else {
    @codes.push(row)
  }
}
