import keydeps { Nulls, RankedRule, Seek, Table }
import ./model { Sample, Small, is_sought }
import ./tables { large_model, numbers, orders, table_of }

// Each rule with its evidence, and then each exception and the row that it conflicts with.
fn described(listed: [RankedRule]) -> List<Text> {
  listed.map(it => {
    conflicts = it.exceptions.map(exception => ", {exception.row} with {exception.conflicts_with}")
    "{it.rule} {numbers(it.evidence)}{conflicts.join("")}"
  })
}

const of_orders: List<Text> = [
  "() -> currency 12/12",
  "(order) -> zip 7/7/8",
  "key (order, line) 7/13/7",
  "(order) -> city 6/7/6",
  "(item) -> price 5/10/5",
  "(zip) -> city 5/9/5, 5 with 0",
  "(order, price) -> item 2/3/2, 3 with 2",
  "(city, item) -> zip 2/5/2, 0 with 6",
]

test "the strongest come first, then those with fewer exceptions, and then the search's order" {
  expect described(orders().shortlist(2, 1)) == of_orders
}

test "a rule is listed if it has at least the least strength" {
  expect described(orders().shortlist(2, 1, min_strength: 5)) == of_orders[..6]
  expect orders().shortlist(2, 1, min_strength: each(13, 1 << 56)) == []
  expect described(orders().shortlist(2, 1, min_strength: 0))
    == of_orders + ["(order, line) -> item 0/0/4", "(order, line) -> price 0/0/3"]
}

test "a field that's left out is in no rule, and the other rules are as they were" {
  expected = [of_orders[0], of_orders[4], of_orders[5], of_orders[7]]
  expect described(orders().shortlist(2, 1, without: ["order"])) == expected
  expect described(orders().shortlist(2, 1, without: ["order", "order"])) == expected
}

fn sought(seek: Seek) -> List<Text> { described(orders().shortlist(2, 1, seek: seek)) }

test "it lists just the keys or the dependencies that are sought" {
  expect sought(:keys_and_dependencies(["city"])) == [of_orders[2], of_orders[3], of_orders[5]]
  expect sought(:keys) == [of_orders[2]]
  expect sought(:dependencies(["city"])) == [of_orders[3], of_orders[5]]
  expect sought(:dependencies(["city", "price", "city"])) == of_orders[3..6]
  expect sought(:dependencies([])) == []
}

test "seeking a field that's left out finds nothing for it" {
  expect orders().shortlist(2, 1, without: ["city"], seek: :dependencies(["city"])) == []
}

test "an unknown name is refused, whether it's left out or sought" {
  seek = each(Seek.dependencies(["zip", "City"]), Seek.keys_and_dependencies(["City"]))
  expect orders().shortlist(2, 1, without: ["City"]) fails :unknown_field("City")
  expect orders().shortlist(2, 1, seek: seek) fails :unknown_field("City")
  expect orders().shortlist(2, 1, without: ["Zip", "Item"], seek: seek) fails :unknown_field("Zip")
}

test "nulls are a key's exceptions if they match, and give it no support if they're distinct" {
  lines: List<Str> = ["id email", "1 a", "2 -", "3 -", "4 -", "5 b"]
  expect described(table_of(lines, :matching).shortlist(1, 2, seek: :keys))
    == ["key (id) 4/5/4", "key (email) 2/3/2, 2 with 1, 3 with 1"]
  expect described(table_of(lines, :distinct).shortlist(1, 2, seek: :keys))
    == ["key (id) 4/5/4", "key (email) 2/2/4"]
}

// Each field tells just one row from the rest, so a search of them all would try 2^60 sets.
test "the fields that are left out aren't searched" {
  names = List.filled_by(60, field => "f{field}")
  var records = Table.new(names, :matching)
  for row in 0..=60 {
    records.add(List.filled_by(60, field => some("{field == row}")))
  }

  expect records.shortlist(60, without: names[3..]) == []
  expect records.shortlist(60, 60, without: names).map(it => it.rule) == [:key([])]
}

test "one row supports only the key with no fields, and no rows support nothing" {
  nulls = each(Nulls.all)
  expect described(table_of(["id email", "1 a"], nulls).shortlist(1, 2)) == ["key () 1/1"]
  expect table_of(["id email"], nulls).shortlist(1, 2) == []
}

test "the shortlist is the model's" (
  sample: Sample,
  max_fields: Small,
  limit: Small,
  min_strength: Small,
) {
  model = sample.model()
  expect model.table().shortlist(max_fields, limit, min_strength)
    == model.shortlist(max_fields, limit, min_strength)
}

test "it has the sought rules of a model that never had the fields that are left out" (
  sample: Sample,
  max_fields: Small,
  limit: Small,
  is_left_out: [Bool; 4],
  is_named: [Bool; 4],
) {
  model = sample.model()
  without = chosen(model.fields, is_left_out)
  names = chosen(model.fields, is_named)
  seeks: List<Seek> = [:everything, :keys, :dependencies(names), :keys_and_dependencies(names)]
  for min_strength in 0..3 {
    expected = model.without(without).shortlist(max_fields, limit, min_strength)
    for seek in seeks {
      expect model.table().shortlist(max_fields, limit, min_strength, without, seek)
        == expected.filter(it => is_sought(it.rule, seek))
    }
  }
}

fn chosen(names: [Text], is_chosen: [Bool]) -> List<Text> {
  List.filled_by(names.size, at => at).filter(at => is_chosen[at]).map(at => names[at])
}

test "on a large table, it has the search's rules, with the evidence that each has by name" {
  records = large_model(each(0..10), each(Nulls.all), has_copies: each(false, true)).table()
  limit = each(0, 3, 100)
  found = records.discover(4, limit)
  all = (found.exact + found.near_misses.map(miss => miss.rule)).map(rule => {
    RankedRule { rule, evidence: records.evidence(rule), exceptions: records.exceptions(rule) }
  })

  ranked = all.sorted_by(it => (-it.evidence.strength(), it.exceptions.size))
  for min_strength in [0, 1, 10, 1000] {
    expect records.shortlist(4, limit, min_strength)
      == ranked.filter(it => it.evidence.strength() >= min_strength)
  }
}
