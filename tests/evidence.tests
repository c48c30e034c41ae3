import keydeps { Evidence, Findings, Rule }
import ./model { Sample }
import ./tables { numbers, orders, table_of }

test "any rule has evidence, even one that the search wouldn't report" {
  expect orders().evidence(:dependency(["city"], "zip"))
    == Evidence { support: 7, margin: 5, exception_count: 3 }
  expect orders().evidence(:dependency(["item", "zip"], "price"))
    == Evidence { support: 6, margin: 0, exception_count: 0 }
}

test "strength is the smaller of support and margin, and a rule with no fields has no margin" {
  expect numbers(orders().evidence(:dependency(["city"], "zip"))) == "5/7/5"
  expect numbers(orders().evidence(:dependency(["item", "zip"], "price"))) == "0/6/0"
  expect numbers(orders().evidence(:dependency(["order"], "zip"))) == "7/7/8"
  expect numbers(orders().evidence(:dependency([], "currency"))) == "12/12"
}

test "a field that's listed twice counts once" {
  expect orders().evidence(:dependency(["item", "item"], "price"))
    == Evidence { support: 10, margin: 5, exception_count: 0 }
  expect numbers(orders().evidence(:key(["line", "order", "line"]))) == "7/13/7"
}

test "a field that determines itself has evidence, but isn't reported" {
  records = table_of(["a", "x", "x", "y"])
  rule = Rule.dependency(["a"], "a")
  expect records.exceptions(rule) == []
  expect records.evidence(rule) == Evidence { support: 1, margin: 1, exception_count: 0 }
  expect records.discover(1) == Findings { exact: [], near_misses: [] }
}

test "a row with a distinct null in any of a key's fields doesn't support it" {
  lines: List<Str> = ["a b c", "1 1 -", "1 1 x", "- 2 x", "2 - x", "- - x", "2 2 -"]
  expect table_of(lines, :matching).evidence(:key(["a", "b"])).support == 5
  expect table_of(lines, :distinct).evidence(:key(["a", "b"])).support == 2
}

test "evidence is refused for an unknown name" {
  rule = each(Rule.dependency(["City"], "zip"), Rule.dependency([], "City"), Rule.key(["City"]))
  expect orders().evidence(rule) fails :unknown_field("City")
}

test "every rule's evidence is the model's" (sample: Sample) {
  model = sample.model()
  records = model.table()
  for rule in model.rules() { expect records.evidence(rule) == model.evidence(rule) }
}
