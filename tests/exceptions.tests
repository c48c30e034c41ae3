import keydeps { Exception, Nulls, Rule, Table }
import ./model { Model, Sample }

fn towns(rows: [[Text?; 2]], nulls: Nulls) -> Table {
  Model { fields: ["zip", "city"], rows: rows.map(row => copy row[..]), nulls }.table()
}

fn pairs(found: [Exception]) -> List<(Int, Int)> { found.map(it => (it.row, it.conflicts_with)) }

const zip_gives_city: Rule = :dependency(["zip"], "city")

test "the odd one out has to go, even if it came first" {
  records = towns([["1", "Olso"], ["2", "Rome"], ["1", "Oslo"], ["1", "Oslo"]], :matching)
  expect pairs(records.exceptions(zip_gives_city)) == [(0, 2)]
  expect pairs(records.exceptions(:key(["zip"]))) == [(2, 0), (3, 0)]
  expect records.exceptions(:dependency(["city"], "zip")) == []
}

test "in a tie, the earliest row stays" {
  records = towns([["1", "Oslo"], ["1", "Rome"], ["1", "Rome"], ["1", "Oslo"]], :matching)
  expect pairs(records.exceptions(zip_gives_city)) == [(1, 0), (2, 0)]
}

test "the choice about nulls applies to both sides of a rule" {
  no_zips: List<[Text?; 2]> = [[none, "Oslo"], [none, "Rome"]]
  expect pairs(towns(no_zips, :matching).exceptions(zip_gives_city)) == [(1, 0)]
  expect towns(no_zips, :distinct).exceptions(zip_gives_city) == []

  no_cities: List<[Text?; 2]> = [["1", none], ["1", none]]
  expect towns(no_cities, :matching).exceptions(zip_gives_city) == []
  expect pairs(towns(no_cities, :distinct).exceptions(zip_gives_city)) == [(1, 0)]
}

test "a rule's fields have to exist, even in an empty table" {
  records = towns([], :matching)
  expect records.exceptions(:key(["zip", "street"])) fails :unknown_field("street")
  expect records.exceptions(:dependency(["zip"], "City")) fails :unknown_field("City")
}

test "a rule's fields may come in any order, and more than once" {
  records = towns([["1", "Oslo"], ["1", "Rome"], ["1", "Oslo"]], :distinct)
  expect pairs(records.exceptions(:key(["city", "zip", "city"]))) == [(2, 0)]
}

test "exceptions are real, are enough, and are as few as the model's" (sample: Sample) {
  model = sample.model()
  records = model.table()
  for rule in model.rules() {
    found = records.exceptions(rule)
    gone = found.map(it => it.row)
    expect gone.is_sorted()
    expect found.all(it => model.breaks(rule, it.row, it.conflicts_with))
    expect found.all(it => not gone.has(it.conflicts_with))
    expect model.conflicts(rule).all(((a, b)) => gone.has(a) or gone.has(b))
    expect found.size == model.fewest_to_remove(rule)
  }
}

test "the rows that stay and the counterexamples are the model's" (sample: Sample) {
  model = sample.model()
  records = model.table()
  for rule in model.rules() { expect records.exceptions(rule) == model.exceptions(rule) }
}

// This has every tie among up to three values, such as one that a later value reaches first.
test "every group of six rows keeps the rows that the model does" {
  nulls = each(Nulls.all)
  cities: List<Text?> = ["Oslo", "Rome", none]
  rule = Rule.dependency([], "city")
  for n in 0..3.pow(6) {
    rows: List<List<Text?>> = List.filled_by(6, row => [cities[n / 3.pow(row) % 3]])
    model = Model { fields: ["city"], rows, nulls }
    expect model.table().exceptions(rule) == model.exceptions(rule)
  }
}

expect zip_gives_city.fields() == ["zip"] and zip_gives_city.dependent() == "city"
expect Rule.key(["id"]).fields() == ["id"] and Rule.key(["id"]).dependent() is none
