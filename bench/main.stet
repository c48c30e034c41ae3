// Times the package on a made-up table of order lines, and checks that the rules planted in it are
// found. The exit code is 1 if one is missed.

import cli
import keydeps { Rule, Table }
import random

// Times the search on a table of 20 fields.
data Options {
  rows: RowCount = 1_000_000,
  fields: MaxFields = 3,  // the most determining fields in a rule
}

// With fewer rows or fields, the planted rules wouldn't be the smallest ones.
type RowCount = Size where it >= 100_000
type MaxFields = Size where it >= 2

Options is cli.Cli

// How many values each field of noise has.
const noise = [2, 3, 4, 5, 7, 12, 31, 100, 365, 1000, 10_000, 1_000_000]
const typos = 10

fn order_lines(row_count: Size) -> Table {
  planted: List<Text> = ["id", "order", "line", "customer", "zip", "city", "item", "price"]
  var records = Table.new(planted + noise.map(values => "one_of_{values}"), :matching)
  var rng = random.new(1)
  for row in 0..row_count {
    order = row / 4
    customer = order * 7919 % 20_011
    zip = customer % 997
    city = if row_count - row <= typos { 1000 + row } else { zip / 10 }
    item = rng.below(5000)
    numbers: List<Int> = [row, order, row % 4, customer, zip, city, item, item % 89]
    records.add((numbers + noise.map(values => rng.below(values))).map(n => some("{n}")))
  }

  records
}

fn main() -> u8 {
  options = cli.read<Options>("bench") catch e { return cli.report(e) }
  started = Clock.monotonic()
  records = order_lines(options.rows)
  loaded = Clock.monotonic()
  found = records.discover(options.fields, max_exceptions: 100)
  Console.print("made {options.rows} rows in {loaded - started}")
  Console.print("searched them in {Clock.monotonic() - loaded}")
  Console.print("{found.exact.size} exact rules and {found.near_misses.size} near misses")

  planted: List<Rule> = [
    :key(["id"]),
    :key(["order", "line"]),
    :dependency(["order"], "customer"),
    :dependency(["customer"], "zip"),
    :dependency(["item"], "price"),
  ]

  has_typos = found.near_misses.any(miss => {
    miss.rule == :dependency(["zip"], "city") and miss.exceptions.size == typos
  })

  if has_typos and planted.all(rule => found.exact.has(rule)) { return 0 }
  Log.line("a planted rule was missed")
  1
}
