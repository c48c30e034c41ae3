import keydeps { Problem, Rule }

expect "{Rule.dependency(["zip"], "city")}" == "(zip) -> city"
expect "{Rule.key(["order", "line"])}" == "key (order, line)"

expect "{Problem.wrong_cell_count(2, 1)}" == "the row has 1 cell, and should have 2"
expect "{Problem.unknown_field("City")}" == `the table has no field named "City"`
expect "{Problem.repeated_field("id")}" == `two fields are both named "id"`
expect "{Problem.too_many_rows}" == "a table can't have more than 4,294,967,295 rows"

test "one field with a comma in its name isn't printed as two" {
  expect "{Rule.key(["last, first"])}" == `key ("last, first")`
  expect "{Rule.key(["last", "first"])}" == "key (last, first)"
}

test "a name's line breaks and invisible characters are spelled out" {
  expect "{Rule.dependency(["unit\nprice"], "\u{feff}id")}" == `("unit\u{a}price") -> "\u{feff}id"`
  expect "{Problem.unknown_field("\u{feff}id")}" == `the table has no field named "\u{feff}id"`
}

test "an ordinary name is printed as it is" {
  name = each("id", "first name", "år", "郵便番号", "e-mail", "orders.total_$", "a/b #2")
  expect "{Rule.dependency([name], name)}" == "({name}) -> {name}"
}

// Names are put together from a printed rule's own punctuation, and from what a reader can't see.
const visible: List<Text> = ["a", "å", "key", "u\{a}", " ", ",", "(", ")", "->", "\"", "\\"]
const invisible: List<Text> = ["\n", "\t", "\u{1b}", "\u{a0}", "\u{200b}", "\u{202e}", "\u{3164}"]
const pieces = visible + invisible

type Piece = Int where 0 <= it < pieces.size

fn name_of(parts: [Piece]) -> Text { parts.map(part => pieces[part]).join("") }

fn expect_readable(rule: Rule) {
  printed = "{rule}"
  expect not invisible.any(it => printed.contains(it))
  expect read_rule(printed) == rule
}

test "a printed rule reads back as itself" (fields: List<List<Piece>>, dependent: List<Piece>) {
  names = fields.map(name_of)
  expect_readable(:key(names))
  expect_readable(:dependency(names, name_of(dependent)))
}

test "every name of up to three pieces reads back, from a rule and from a problem" {
  choices = pieces + [""]
  for name in choices.flat_map(a => choices.flat_map(b => choices.map(c => "{a}{b}{c}"))) {
    expect_readable(:dependency([name], name))
    for problem in [Problem.unknown_field(name), Problem.repeated_field(name)] {
      printed = "{problem}"
      expect not invisible.any(it => printed.contains(it))
      expect printed.cut_text(" named ").1 is some(rest) and read_name(rest) == (name, "")
    }
  }
}

// Reads a rule as a person would, who takes no notice of the spaces around a name.
fn read_rule(printed: Str) -> Rule? {
  var rest = try printed.trim_prefix("key ").strip_prefix("("), fields = List<Text>()
  while not rest.starts_with(")") {
    (name, after) = try read_name(if fields.is_empty() { rest } else { try rest.strip_prefix(",") })
    fields.push(name)
    rest = after
  }

  if printed.starts_with("key ") and rest == ")" { return :key(fields) }
  (dependent, left_over) = try read_name(try rest.strip_prefix(") ->"))
  if left_over.is_empty() { :dependency(fields, dependent) } else { none }
}

// Returns the name that a text starts with, and what follows it.
fn read_name(text: Str) -> (Text, Str)? {
  if text.trim_start().strip_prefix("\"") is some(rest) { return read_quoted(rest) }
  end = [",", "(", ")", "->", "\""].filter_map(mark => text.find_bytes(mark)).min() else text.size
  if text[..end].is_blank() { none } else { (text[..end].trim(), text[end..]) }
}

fn read_quoted(text: Str) -> (Text, Str)? {
  var name = "", rest = text
  loop {
    at = try rest.find_in(ascii_set("\"\\"))
    name.add(rest[..at])
    if rest[at] == '"' { return (name, rest[at + 1..]) }
    if rest[at..].strip_prefix("\\u\{") is some(escape) {
      (digits, after) = escape.cut('}')
      name.push_char(try Char.of(u32(try digits.parse_digits(16))))
      rest = try after
    } else {
      name.add(try rest.slice(at + 1, at + 2))
      rest = rest[at + 2..]
    }
  }
}
