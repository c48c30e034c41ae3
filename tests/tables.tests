// Tables and helpers that several files of tests use.

import keydeps { Evidence, Nulls, Table }

// Reads a header and rows whose cells are separated by spaces. A - is a null.
pub fn table_of(lines: [Str], nulls: Nulls = :matching) -> Table {
  var records = Table.new(lines[0].words().map(name => "{name}"), nulls)
  for line in lines[1..] {
    records.add(line.words().map(cell => if cell == "-" { none } else { some("{cell}") }))
  }

  records
}

const orders_csv: Str = embed "../demo/orders.csv"

// The demo's 13 order lines.
pub fn orders() -> Table { table_of(orders_csv.replace(",", " ").lines()) }

// Writes evidence as strength/support/margin.
pub fn numbers(evidence: Evidence) -> Text {
  margin = if evidence.margin is some(rise) { "/{rise}" } else { "" }
  "{evidence.strength()}/{evidence.support}{margin}"
}
