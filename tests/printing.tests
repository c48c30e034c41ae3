import keydeps { Problem, Rule }

test "one field with a comma in its name isn't printed as two" {
  expect "{Rule.key(["last, first"])}" == `key ("last, first")`
  expect "{Rule.key(["last", "first"])}" == "key (last, first)"
}

test "a name's line breaks and invisible characters are spelled out" {
  expect "{Rule.dependency(["unit\nprice"], "\u{feff}id")}" == `("unit\u{a}price") -> "\u{feff}id"`
  expect "{Problem.unknown_field("\u{feff}id")}" == `the table has no field named "\u{feff}id"`
}

test "an ordinary name is printed as it is" {
  name = each("id", "first name", "år", "郵便番号", "e-mail", "orders.total_$", "a/b #2")
  expect "{Rule.dependency([name], name)}" == "({name}) -> {name}"
}
