const orders: Str = embed "orders.csv"

test "the sample's key is found, and so is its misspelled city" {
  printed = report(orders, 2, 1, :matching)
  expect printed.contains("\n  key (order, line)\n")
  expect printed.contains("\n  (zip) -> city, but for 1 row\n    line 7 conflicts with line 2\n")
}

test "empty cells are nulls" {
  text = "id,note\n,x\n,x\n"
  expect report(text, 1, 0, :matching) == "Exact:\n  () -> id\n  () -> note\nNear misses:\n"
  expect report(text, 1, 0, :distinct) == "Exact:\n  () -> note\n  key (id)\nNear misses:\n"
}

// This is how pandas saves a table, with no name for its index.
test "a field with no name isn't printed as no field" {
  text = ",name\n0,Ann\n1,Ann\n2,Bo\n"
  expect report(text, 1, 0, :matching) == "Exact:\n  (\"\") -> name\n  key (\"\")\nNear misses:\n"
}
