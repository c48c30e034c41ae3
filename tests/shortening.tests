import keydeps { Rule, Table }

const store = "Which store did you visit today?"
const town = "In which town is that store?"
const happy = "Overall, how happy were you?"

fn survey() -> Table { Table.new(["id", store, town, happy], :matching) }

// Prints the key of all the fields of a table that has just these.
fn key_text(fields: List<Text>, max_chars: Size) -> Text {
  Table.new(fields, :matching).shortened_text(:key(fields), max_chars)
}

test "only a name that's longer than the limit is cut, on either side of a dependency" {
  rule = Rule.dependency([store], town)
  expect survey().shortened_text(rule, 12) == "(Which store …) -> In which tow…"
  expect survey().shortened_text(rule, 28) == "(Which store did you visit to…) -> {town}"
  expect survey().shortened_text(rule, each(32, Size.largest())) == "({store}) -> {town}"
}

test "a name is quoted only if what's left of it needs to be" {
  rule = Rule.dependency(["id"], happy)
  expect survey().shortened_text(rule, 7) == "(id) -> Overall…"
  expect survey().shortened_text(rule, 8) == `(id) -> "Overall,…"`
}

test "code points are counted, and not bytes or escapes" {
  expect key_text(["blåbærsyltetøy", "郵便番号と住所", "unit\nprice"], 6)
    == `key (blåbær…, 郵便番号と住…, "unit\u{a}p…")`
  expect key_text(["e\u{301}tage", "😀😀"], 1) == "key (e…, 😀…)"
}

test "the first unknown name is refused, and is given in full" {
  printed = survey().shortened_text(:key(["What is your age?"]), 4) catch e { "{e}" }
  expect printed == `the table has no field named "What is your age?"`
  expect survey().shortened_text(:dependency(["id"], "In w…"), 4) fails :unknown_field("In w…")
  expect survey().shortened_text(:dependency(["id", "a", "b"], "c"), 4) fails :unknown_field("a")
}

test "names that would be cut to the same text stay whole, and the others are still cut" {
  fields: List<Text> = ["Rate the staff", "Rate the store", "Rate the", "Rate us today"]
  expect key_text(fields, 8) == "key (Rate the staff, Rate the store, Rate the, Rate us …)"
  expect key_text(fields, 12) == "key (Rate the sta…, Rate the sto…, Rate the, Rate us toda…)"
}

test "a name stays whole even if the rule doesn't name the field that it could be taken for" {
  ratings = Table.new(["Rate the staff", "Rate the store"], :matching)
  expect ratings.shortened_text(:dependency([], "Rate the store"), 8) == "() -> Rate the store"
}

test "a name isn't cut to the full name of another field" {
  expect key_text(["note…", "notebook"], 4) == "key (note…, notebook)"
}

test "a name is still cut if it starts with a short one, or is listed twice" {
  expect key_text(["item", "item code"], 4) == "key (item, item…)"
  expect survey().shortened_text(:dependency([town, town], town), 2) == "(In…, In…) -> In…"
}

test "at no characters, a name is cut only if it's the one name that isn't empty" {
  expect key_text(["", "id"], 0) == `key ("", …)`
  expect key_text(["id", "zip"], 0) == "key (id, zip)"
}

// There are few letters, so that names often start alike.
const letters: List<Text> = ["a", "å", "…", " ", ",", "\n"]

type Letter = Int where 0 <= it < letters.size
type Limit = Int where 0 <= it <= 4

// Cuts a long name, without looking at the other fields.
fn cut(name: Text, max_chars: Size) -> Text {
  chars = name.char_list()
  if chars.size <= max_chars { name } else { chars[..max_chars].map(c => "{c}").join("") + "…" }
}

fn expect_cut_unless_alike(fields: List<Text>, max_chars: Size) {
  records = Table.new(fields, :matching)
  cuts = fields.map(name => cut(name, max_chars))
  for at, name in fields {
    short = if cuts.count(it => it == cuts[at]) == 1 { cuts[at] } else { name }
    expect records.shortened_text(:key([name]), max_chars) == "{Rule.key([short])}"
    expect records.shortened_text(:dependency([name], name), max_chars)
      == "{Rule.dependency([short], short)}"
  }

  // No rule prints as another does, whether that one is in full or shortened to any length.
  var rule_of = Map<Text, Rule>()
  for rule in fields.map(name => Rule.key([name])) {
    for printed in List.filled_by(6, limit => records.shortened_text(rule, limit)) + ["{rule}"] {
      expect rule_of.get_or_insert(printed, rule) == rule
    }
  }
}

test "names are cut unless they'd be alike" (names: List<List<Letter>>, max_chars: Limit) {
  fields = Set.of(names.map(name => name.map(at => letters[at]).join(""))).keys()
  expect_cut_unless_alike(fields, max_chars)
}

test "every pair of names of up to three letters is cut unless they'd be alike" {
  choices = letters[..3] + [""]
  spelled = choices.flat_map(a => choices.flat_map(b => choices.map(c => "{a}{b}{c}")))
  names = Set.of(spelled).keys()
  for at, a in names {
    for b in names[..at] {
      for max_chars in 0..=3 { expect_cut_unless_alike([a, b], max_chars) }
    }
  }
}
