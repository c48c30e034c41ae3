fn codes_of(cells: [Text?], nulls: Nulls) -> List<Row> {
  var column = Column.new(nulls)
  for cell in cells { column.push(cell) }
  column.codes
}

test "nulls add to a column's variety once if they match, and otherwise each time" {
  nulls = each(Nulls.all)
  var column = Column.new(nulls)
  for cell in [some("a"), none, some("a"), none] { column.push(cell) }
  expect column.variety() == if nulls is :matching { 2 } else { 3 }
}

expect codes_of(["a", "b", "a", "A", "a "], :matching) == [0, 1, 0, 3, 4]
expect codes_of(["", none, "", none], :matching) == [0, 1, 0, 1]
expect codes_of(["", none, "", none], :distinct) == [0, 1, 0, 3]
