// Times the package on a made-up table of order lines, and checks that the rules planted in it are
// found. The exit code is 1 if one is missed.

import cli
import keydeps { Evidence, Rule, Table }
import random

// Times the search on a table of 20 fields.
data Options {
  rows: RowCount = 1_000_000,
  fields: MaxFields = 3,  // the most determining fields in a rule
  strength: Size?,        // time a shortlist with this least strength instead
}

// With fewer rows or fields, the planted rules wouldn't be the smallest ones.
type RowCount = Size where it >= 100_000
type MaxFields = Size where it >= 2

Options is cli.Cli

// How many values each field of noise has.
const noise = [2, 3, 4, 5, 7, 12, 31, 100, 365, 1000, 10_000, 1_000_000]
const typos = 10
const max_exceptions = 100

fn order_lines(row_count: Size) -> Table {
  planted: List<Text> = ["id", "order", "line", "customer", "zip", "city", "item", "price"]
  var records = Table.new(planted + noise.map(values => "one_of_{values}"), :matching)
  var rng = random.new(1)
  for row in 0..row_count {
    order = row / 4
    customer = order * 7919 % 20_011
    zip = customer % 997
    city = if row_count - row <= typos { 1000 + row } else { zip / 10 }
    item = rng.below(5000)
    numbers: List<Int> = [row, order, row % 4, customer, zip, city, item, item % 89]
    records.add((numbers + noise.map(values => rng.below(values))).map(n => some("{n}")))
  }

  records
}

fn discovers_planted(records: Table, max_fields: Size) -> Bool {
  started = Clock.monotonic()
  found = records.discover(max_fields, max_exceptions)
  Console.print("searched them in {Clock.monotonic() - started}")
  Console.print("{found.exact.size} exact rules and {found.near_misses.size} near misses")

  planted: List<Rule> = [
    :key(["id"]),
    :key(["order", "line"]),
    :dependency(["order"], "customer"),
    :dependency(["customer"], "zip"),
    :dependency(["item"], "price"),
  ]

  has_typos = found.near_misses.any(miss => {
    miss.rule == :dependency(["zip"], "city") and miss.exceptions.size == typos
  })

  has_typos and planted.all(rule => found.exact.has(rule))
}

fn shortlists_planted(records: Table, max_fields: Size, min_strength: Size) -> Bool {
  started = Clock.monotonic()
  listed = records.shortlist(max_fields, max_exceptions, min_strength)
  Console.print("shortlisted {listed.size} rules in {Clock.monotonic() - started}")

  // Without `line`, only one row of each order could stay.
  rows = records.row_count
  expected = Evidence { support: rows, margin: rows - rows.ceil_div(4), exception_count: 0 }
  has_key = listed.any(it => it.rule == :key(["order", "line"]) and it.evidence == expected)
  has_key == (expected.strength() >= min_strength)
}

fn main() -> u8 {
  options = cli.read<Options>("bench") catch e { return cli.report(e) }
  started = Clock.monotonic()
  records = order_lines(options.rows)
  Console.print("made {options.rows} rows in {Clock.monotonic() - started}")

  is_right = if options.strength is some(least) {
    shortlists_planted(records, options.fields, least)
  } else {
    discovers_planted(records, options.fields)
  }

  if is_right { return 0 }
  Log.line("a planted rule was missed")
  1
}
