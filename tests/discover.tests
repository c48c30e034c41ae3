import keydeps { Exception, NearMiss, Nulls, Rule, Table }
import ./model { Sample, Small, fields_of, simplest }
import ./tables { large_model, table_of }

fn texts(rules: [Rule]) -> List<Text> { rules.map(rule => "{rule}") }

fn order_lines() -> Table {
  table_of([
    "order line item  unit",
    "1     1    bolts box",
    "1     2    bolts box",
    "2     1    bolts box",
    "2     2    nuts  box",
  ])
}

test "it finds a key of two fields, a dependency and a field that never varies" {
  found = order_lines().discover(3)
  expect texts(found.exact) == ["() -> unit", "(order, line) -> item", "key (order, line)"]
  expect found.keys() == [["order", "line"]]
}

test "it stops at the chosen number of fields" {
  expect texts(order_lines().discover(0).exact) == ["() -> unit"]
  expect texts(order_lines().discover(1).exact) == ["() -> unit"]
  expect order_lines().discover(1 << 56) == order_lines().discover(2)
}

test "a table with a repeated row has dependencies, but no key" {
  expect texts(table_of(["a b", "1 x", "1 x", "2 y"]).discover(2).exact) == ["(a) -> b", "(b) -> a"]
}

test "with at most one row, no fields are needed" {
  expect texts(each(table_of(["a"]), table_of(["a", "-"], :distinct)).discover(1).exact)
    == ["() -> a", "key ()"]
}

test "a table may have no fields" {
  expect table_of(["", ""]).discover(3).keys() == [[]]
  expect table_of(["", "", ""]).discover(3).exact == []
}

test "a field of nulls is a constant if they match, and a key if they don't" {
  expect texts(table_of(["a", "-", "-"], :matching).discover(1).exact) == ["() -> a"]
  expect texts(table_of(["a", "-", "-"], :distinct).discover(1).exact) == ["key (a)"]
}

test "rows that are added later count in the next search" {
  var records = table_of(["id", "1", "2"])
  expect records.discover(1).keys() == [["id"]]
  records.add(["1"])
  expect records.discover(1).keys() == []
}

// The last field is the parity of the other six, so any six determine the seventh, and no five do.
test "it finds rules that only appear at a deep level" {
  var records = Table.new(List.filled_by(7, field => "f{field}"), :matching)
  for n in 0..64 {
    bits = List.filled_by(6, at => (n >> at) & 1)
    records.add((bits + [bits.sum() % 2]).map(bit => some("{bit}")))
  }

  expect records.discover(5).exact == []
  found = records.discover(7)
  expect found.keys().size == 7 and found.exact.size == 14
  expect found.exact.all(rule => fields_of(rule).size == 6)
}

fn addresses() -> Table {
  table_of([
    "zip street city",
    "1   Elm    Oslo",
    "1   Elm    Oslo",
    "1   Oak    Olso",
    "2   Elm    Rome",
    "2   Oak    Rome",
    "2   Oak    Rome",
  ])
}

test "a near miss comes with its rows, and doesn't hide the exact rule that has more fields" {
  found = addresses().discover(2, max_exceptions: 1)
  expect texts(found.exact) == ["(city) -> zip", "(zip, street) -> city"]
  expect texts(found.near_misses.map(miss => miss.rule)) == ["(zip) -> city", "(city) -> street"]
  expect found.near_misses[0].exceptions == [Exception { row: 2, conflicts_with: 0 }]
}

test "there are no near misses unless they're asked for" {
  expect addresses().discover(3).near_misses == []
}

test "if any number of rows may go, no near miss needs a field" {
  found = addresses().discover(3, max_exceptions: 1 << 56)
  expect found.near_misses.map(miss => "{miss.rule}: {miss.exceptions.size}")
    == ["() -> zip: 3", "() -> street: 3", "() -> city: 3", "key (): 5"]
  expect found.exact == addresses().discover(3).exact
}

test "rules follow the table's fields, and not their names or how varied they are" {
  records = table_of(["z m a", "1 1 1", "1 2 2", "1 3 3", "2 1 4", "2 2 1", "2 3 2"])
  expect texts(records.discover(2).exact)
    == ["(z, m) -> a", "key (z, m)", "(z, a) -> m", "key (z, a)", "(m, a) -> z", "key (m, a)"]
}

test "it finds just what the model does, in order" (
  sample: Sample,
  max_fields: Small,
  limit: Small,
) {
  model = sample.model()
  records = model.table()
  found = records.discover(max_fields, limit)
  expect found.exact == model.minimal_rules(max_fields, 0)
  expect found.exact.map(rule => fields_of(rule).size).is_sorted()

  near = model.minimal_rules(max_fields, limit).filter(rule => model.fewest_to_remove(rule) > 0)
  expect found.near_misses
    == near.map(rule => NearMiss { rule, exceptions: model.exceptions(rule) })
  expect found.near_misses.all(miss => miss.exceptions == records.exceptions(miss.rule))
}

test "on a large table, it finds what asking about every rule does" {
  model = large_model(each(0..10), each(Nulls.all), has_copies: each(false, true))
  records = model.table()
  rules = model.rules().filter(rule => fields_of(rule).size <= 4)
  counts = Map.of(rules, rule => (rule, records.exceptions(rule).size))
  exact = simplest(rules.filter(rule => counts[rule] == 0), 4)
  for limit in [0, 1, 3, 100] {
    found = records.discover(4, limit)
    near = simplest(rules.filter(rule => counts[rule] <= limit), 4).filter(it => counts[it] > 0)
    expect found.exact == exact
    expect found.near_misses.map(miss => miss.rule) == near
    expect found.near_misses.all(miss => miss.exceptions == records.exceptions(miss.rule))
  }
}
