import shlex

const orders: Str = embed "orders.csv"

// What the demo prints for a file that holds this text. The flags are written as in a shell.
fn run(text: Str, flags: Str) -> Text {
  words = shlex.split(flags) else panic("a quote in the flags is never closed")
  report(text, cli.parse<Options>("demo", words.map(word => word[..])))
}

test "the sample's key is found, and so is its misspelled city" {
  printed = run(orders, "")
  expect printed.contains("\n  key (order, line)\n")
  expect printed.contains("\n  (zip) -> city, but for 1 row\n    line 7 conflicts with line 2\n")
}

test "empty cells are nulls" {
  text = "id,note\n,x\n,x\n"
  expect run(text, "--fields 1 --exceptions 0")
    == "Exact:\n  () -> id\n  () -> note\nNear misses:\n"
  expect run(text, "--fields 1 --exceptions 0 --nulls distinct")
    == "Exact:\n  () -> note\n  key (id)\nNear misses:\n"
}

test "in a file of one column, a blank line is a null" {
  text = each("email\na@x\n\n\nb@x\n", "\u{feff}\"email\"\r\na@x\r\n\r\n\r\nb@x\r\n")
  expect run(text, "") == """
    Exact:
    Near misses:
      key (email), but for 1 row
        line 4 conflicts with line 3

    """
  expect run(text, "--nulls distinct") == "Exact:\n  key (email)\nNear misses:\n"
}

test "a blank line at the end is a row, but the last line break starts none" {
  expect run("country\nNO\nNO\n", "").starts_with("Exact:\n  () -> country\n")
  expect run("country\nNO\nNO\n\n", "") == """
    Exact:
    Near misses:
      () -> country, but for 1 row
        line 4 conflicts with line 2
      key (country), but for 1 row
        line 3 conflicts with line 2

    """
}

test "a blank line before the header, or inside quotes, isn't a row" {
  expect run("\nnote\n\"a\n\nb\"\n\n\nc\n", "")
    == "Exact:\nNear misses:\n  key (note), but for 1 row\n    line 7 conflicts with line 6\n"
}

test "in a file of several columns, a blank line is skipped" {
  expect run("id,size\n1,a\n\n1,b\n", "").starts_with("Exact:\n  () -> id\n  key (size)\nNear")
}

// The ways to write a cell. An empty value is a null.
table Cell    | written: Str | value: Str {
  bare_null   | ""           | ""
  quoted_null | "\"\""       | ""
  space       | " "          | " "
  bare        | "x"          | "x"
  quoted      | "\"x\""      | "x"
  three_lines | "\"\n\n\""   | "\n\n"
}

type Few = Int where 0 <= it <= 2

// A generated file. Its first column's name may be empty, which mustn't pass for a blank line.
data Export {
  has_mark: Bool,
  leading_blanks: Few,
  is_unnamed: Bool,
  more_columns: Few,
  rows: List<[Cell; 3]>,
  ending: csv.LineEnding,
  ends_last_line: Bool,
}

test "the answer is about all the rows that were written, on their lines" (
  file: Export,
  nulls: Nulls,
) {
  all_names: List<Text> = [if file.is_unnamed { "" } else { "a" }, "b", "c"]
  names = all_names[..1 + file.more_columns]
  ending = file.ending.text()
  var text = "{if file.has_mark { "\u{feff}" } else { "" }}{ending.repeat(file.leading_blanks)}"
  text.add(names.map(name => "\"{name}\"").join(","))

  var records = Table.new(names, nulls), lines = List<Size>()
  for row in file.rows {
    cells = row[..names.size]
    text.add(ending)
    lines.push(text.count("\n") + 1)
    text.add(cells.map(cell => cell.written).join(","))
    records.add(cells.map(cell => if cell.value == "" { none } else { some("{cell.value}") }))
  }

  // A blank line is only there if it's ended.
  if file.ends_last_line or text.ends_with("\n") { text.add(ending) }

  // With this many allowed, every row but the first is an exception to `key ()`.
  sheet = Sheet { records, lines }
  expect run(text, "--exceptions {lines.size} --nulls {nulls.name}")
    == Printer { sheet }.findings_text(records.discover(2, lines.size))
}

test "a row with too many cells is refused, even in a file of one column" {
  text = each("a\n1\n\n2,3\n", "a,b\n1,2\n\n3,4,5\n")
  expect run(text, "") fails csv.ParseError { line: 4, kind: :wrong_cell_count }
}

test "a file with semicolons is read as one column" {
  expect run("id;size\n1;a\n1;b\n", "--exceptions 0") == "Exact:\n  key (id;size)\nNear misses:\n"
}

test "two columns with one name are refused, even if it's left out" {
  printed = run("id,a,a\n1,2,3\n", each("", "--without a")) catch e { "{e}" }
  expect printed == "two columns have the same name, on line 1"
}

test "with only a header, every rule holds with no fields, and none has any strength" {
  expect run("a,b\n", "") == "Exact:\n  () -> a\n  () -> b\n  key ()\nNear misses:\n"
  expect run("a,b\n", "--strength 1") == "Shortlist:\n"
}

test "cells are compared as text, once their quotes are off" {
  expect run("n\n1\n01\n1.0\n 1\n\"1\"\n", "")
    == "Exact:\nNear misses:\n  key (n), but for 1 row\n    line 6 conflicts with line 2\n"
}

test "a typo is found among rows that were loaded again with new ids" {
  text = "id,zip,city\n1,10,Oslo\n2,20,Rome\n3,30,Rome\n4,10,Oslo\n5,20,Roma\n6,30,Rome\n"
  expect run(text, "--for city") == """
    Shortlist:
      (zip) -> city, but for 1 row: strength 2, support 2, margin 2
        line 6 conflicts with line 3

    """
}

test "a distinct null tells a row from its copy" {
  text = "a,b\n1,x\n2,\n1,x\n2,\n"
  expect run(text, "--fields 1") == "Exact:\n  (a) -> b\n  (b) -> a\nNear misses:\n"
  expect run(text, "--fields 1 --nulls distinct") == """
    Exact:
      (b) -> a
    Near misses:
      (a) -> b, but for 1 row
        line 5 conflicts with line 3
      key (b), but for 1 row
        line 4 conflicts with line 2

    """
}

// This is how pandas saves a table, with no name for its index.
test "a field with no name isn't printed as no field" {
  text = ",name\n0,Ann\n1,Ann\n2,Bo\n"
  expect run(text, "--fields 1 --exceptions 0")
    == "Exact:\n  (\"\") -> name\n  key (\"\")\nNear misses:\n"
}

test "with a least strength, it prints the shortlist in place of the two lists" {
  expect run(orders, "--strength 1") == """
    Shortlist:
      () -> currency: strength 12, support 12
      (order) -> zip: strength 7, support 7, margin 8
      key (order, line): strength 7, support 13, margin 7
      (order) -> city: strength 6, support 7, margin 6
      (item) -> price: strength 5, support 10, margin 5
      (zip) -> city, but for 1 row: strength 5, support 9, margin 5
        line 7 conflicts with line 2
      (order, price) -> item, but for 1 row: strength 2, support 3, margin 2
        line 5 conflicts with line 4
      (city, item) -> zip, but for 1 row: strength 2, support 5, margin 2
        line 2 conflicts with line 8

    """
  expect run(orders, "--strength 13") == "Shortlist:\n"
  expect run(orders, "--strength 0").ends_with("-> price: strength 0, support 0, margin 3\n")
}

// The heading and the rules that are printed for the sample, without their evidence.
fn outline(flags: Str) -> Text {
  printed = run(orders, flags)
  printed.lines().filter(line => line.has(':')).map(line => line.cut(':').0.trim()).join("; ")
}

test "each of the other options asks for a shortlist too, with a least strength of 1" {
  for_city = "(order) -> city; (zip) -> city, but for 1 row"
  expect outline("--keys") == "Shortlist; key (order, line)"
  expect outline("--for city") == "Shortlist; {for_city}"
  expect outline("--keys --for city") == "Shortlist; key (order, line); {for_city}"
  expect outline("--for price --for currency") == "Shortlist; () -> currency; (item) -> price"
  expect outline("--without order --without zip") == "Shortlist; () -> currency; (item) -> price"
  expect outline("--for city --without city") == "Shortlist"
}

test "an unknown name is refused" {
  printed = run(orders, each("--without City", "--for City")) catch e { "{e}" }
  expect printed == `the table has no field named "City"`
}

const survey = """
  id,Which store did you visit today?,In which town is that store?,"Overall, how happy were you?"
  1,Harbour,Oslo,4
  2,Harbour,Oslo,5
  3,Station,Oslo,4
  4,Market,Bergen,5
  5,Market,Bergen,3
  6,Market,Bergn,4
  """

test "--shorten cuts the names in the two lists, and doesn't ask for a shortlist" {
  expect run(survey, "--fields 1 --shorten 10") == """
    Exact:
      (id) -> Which stor…
      (id) -> In which t…
      (id) -> "Overall, h…"
      key (id)
    Near misses:
      (Which stor…) -> In which t…, but for 1 row
        line 7 conflicts with line 5
      (In which t…) -> Which stor…, but for 1 row
        line 4 conflicts with line 2

    """
}

test "--shorten cuts the names in the shortlist" {
  expect run(orders, "--strength 5 --shorten 4") == """
    Shortlist:
      () -> curr…: strength 12, support 12
      (orde…) -> zip: strength 7, support 7, margin 8
      key (orde…, line): strength 7, support 13, margin 7
      (orde…) -> city: strength 6, support 7, margin 6
      (item) -> pric…: strength 5, support 10, margin 5
      (zip) -> city, but for 1 row: strength 5, support 9, margin 5
        line 7 conflicts with line 2

    """
}

test "an option still takes a name in full" {
  expect run(survey, "--fields 1 --shorten 10 --for 'In which town is that store?'") == """
    Shortlist:
      (Which stor…) -> In which t…, but for 1 row: strength 2, support 2, margin 2
        line 7 conflicts with line 5

    """
  printed = run(survey, "--fields 1 --shorten 10 --for 'In which t…'") catch e { "{e}" }
  expect printed == `the table has no field named "In which t…"`
}

test "--shorten changes nothing but the names" {
  flags = each("", "--strength 0", "--fields 3 --exceptions 3", "--without zip --for city")
  expect run(orders, "{flags} --shorten 4")
    == run(orders, flags)
      .replace("order", "orde…")
      .replace("price", "pric…")
      .replace("currency", "curr…")
}

test "a name that starts like another stays whole, even if the other is left out" {
  text = "question 1,question 2,remarks\na,x,ok\nb,x,ok\n"
  expect run(text, "--fields 0 --exceptions 0 --shorten 4")
    == "Exact:\n  () -> question 2\n  () -> rema…\nNear misses:\n"
  expect run(text, "--shorten 4 --without 'question 1'").contains("\n  () -> question 2: ")
}
