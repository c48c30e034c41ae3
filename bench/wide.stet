// Times the shortlist on 100 rows of 1,000 random fields, where the search finds about 300 million
// rules by chance. The exit code is 1 unless it lists just the keys.

import keydeps { Table }
import random

const row_count = 100
const field_count = 1000
const values = 100

// How many pairs of fields have different values in every row.
fn unique_pairs(rows: [List<Int>]) -> Int {
  var count = 0
  for a in 0..field_count {
    for b in 0..a {
      if Set.of(rows.map(row => (row[a], row[b]))).size == rows.size { count += 1 }
    }
  }

  count
}

fn main() -> u8 {
  var rng = random.new(1)
  rows = List.filled_by(row_count, _ => List.filled_by(field_count, _ => rng.below(values)))
  var records = Table.new(List.filled_by(field_count, field => "f{field}"), :matching)
  for row in rows { records.add(row.map(n => some("{n}"))) }

  started = Clock.monotonic()
  listed = records.shortlist(max_fields: 2, min_strength: 5)
  Console.print("shortlisted {listed.size} rules in {Clock.monotonic() - started}")

  if listed.size == unique_pairs(rows) and listed.all(it => it.rule is :key(_)) { return 0 }
  Log.line("the shortlist isn't just the table's keys")
  1
}
