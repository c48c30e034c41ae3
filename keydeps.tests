test "two fields can't share a name" {
  expect Table.new(["id", "name", "id"], :matching) fails :repeated_field("id")
}

test "a row of the wrong width is refused, and changes nothing" {
  var people = Table.new(["id", "name"], :matching)
  people.add(["1", none])
  before = copy people
  expect people.add(["2"]) fails :wrong_cell_count(2, 1)
  expect people.add(["2", "Ann", "Oslo"]) fails :wrong_cell_count(2, 3)
  expect people.columns.map(it => it.codes) == before.columns.map(it => it.codes)
  expect people.row_count == 1
}
