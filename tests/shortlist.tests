import keydeps { Nulls, RankedRule }
import ./model { Sample, Small }
import ./tables { large_model, numbers, orders, table_of }

// Each rule with its evidence, and then each exception and the row that it conflicts with.
fn described(listed: [RankedRule]) -> List<Text> {
  listed.map(it => {
    conflicts = it.exceptions.map(exception => ", {exception.row} with {exception.conflicts_with}")
    "{it.rule} {numbers(it.evidence)}{conflicts.join("")}"
  })
}

const of_orders: List<Text> = [
  "() -> currency 12/12",
  "(order) -> zip 7/7/8",
  "key (order, line) 7/13/7",
  "(order) -> city 6/7/6",
  "(item) -> price 5/10/5",
  "(zip) -> city 5/9/5, 5 with 0",
  "(order, price) -> item 2/3/2, 3 with 2",
  "(city, item) -> zip 2/5/2, 0 with 6",
]

test "the strongest come first, then those with fewer exceptions, and then the search's order" {
  expect described(orders().shortlist(2, 1)) == of_orders
}

test "a rule is listed if it has at least the least strength" {
  expect described(orders().shortlist(2, 1, min_strength: 5)) == of_orders[..6]
  expect orders().shortlist(2, 1, min_strength: each(13, 1 << 56)) == []
  expect described(orders().shortlist(2, 1, min_strength: 0))
    == of_orders + ["(order, line) -> item 0/0/4", "(order, line) -> price 0/0/3"]
}

test "one row supports only the key with no fields, and no rows support nothing" {
  nulls = each(Nulls.all)
  expect described(table_of(["id email", "1 a"], nulls).shortlist(1, 2)) == ["key () 1/1"]
  expect table_of(["id email"], nulls).shortlist(1, 2) == []
}

test "the shortlist is the model's" (
  sample: Sample,
  max_fields: Small,
  limit: Small,
  min_strength: Small,
) {
  model = sample.model()
  expect model.table().shortlist(max_fields, limit, min_strength)
    == model.shortlist(max_fields, limit, min_strength)
}

test "on a large table, it has the search's rules, with the evidence that each has by name" {
  records = large_model(each(0..8), each(Nulls.all)).table()
  limit = each(0, 3, 100)
  found = records.discover(4, limit)
  all = (found.exact + found.near_misses.map(miss => miss.rule)).map(rule => {
    RankedRule { rule, evidence: records.evidence(rule), exceptions: records.exceptions(rule) }
  })

  ranked = all.sorted_by(it => (-it.evidence.strength(), it.exceptions.size))
  for min_strength in [0, 1, 10, 1000] {
    expect records.shortlist(4, limit, min_strength)
      == ranked.filter(it => it.evidence.strength() >= min_strength)
  }
}
