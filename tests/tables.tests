// Tables and helpers that several files of tests use.

import keydeps { Evidence, Nulls, Table }
import random
import ./model { Model }

// Reads a header and rows whose cells are separated by spaces. A - is a null.
pub fn table_of(lines: [Str], nulls: Nulls = :matching) -> Table {
  var records = Table.new(lines[0].words().map(name => "{name}"), nulls)
  for line in lines[1..] {
    records.add(line.words().map(cell => if cell == "-" { none } else { some("{cell}") }))
  }

  records
}

const orders_csv: Str = embed "../demo/orders.csv"

// The demo's 13 order lines.
pub fn orders() -> Table { table_of(orders_csv.replace(",", " ").lines()) }

// Writes evidence as strength/support/margin.
pub fn numbers(evidence: Evidence) -> Text {
  margin = if evidence.margin is some(rise) { "/{rise}" } else { "" }
  "{evidence.strength()}/{evidence.support}{margin}"
}

// A table that's large enough to be sampled. Most fields are worked out from two earlier ones, with
// a few typos and nulls, so some rules look exact until late in the table. With `has_copies`,
// some rows are then loaded again.
pub fn large_model(seed: Int, nulls: Nulls, has_copies: Bool) -> Model {
  var rng = random.new(seed), columns = List<List<Int>>()
  for field in 0..6 {
    values = [2, 3, 10, 60, 2000][rng.below(5)]
    var column = List.filled_by(4500, _ => rng.below(values))
    if field >= 2 and rng.below(4) > 0 {
      left = columns[rng.below(field)]
      right = columns[rng.below(field)]
      for row, edit cell in column { cell = (left[row] * 7 + right[row] * 4) % values }
    }

    for _ in 0..rng.below(4) { column[rng.below(column.size)] = rng.below(3) - 1 }
    columns.push(column)
  }

  rows = List.filled_by(4500, row => {
    columns.map(column => if column[row] < 0 { none } else { some("{column[row]}") })
  })

  again = if has_copies { rng.below(rows.size) } else { 0 }
  Model { fields: ["c", "f", "a", "e", "b", "d"], rows: rows + rows[..again], nulls }
}
