// A program that uses the package. It reads a CSV file, and says what identifies its rows.

import cli
import csv
import io
import keydeps { Exception, Findings, Nulls, RankedRule, Rule, Seek, Table }

// Finds the keys and dependencies in a CSV file that has a header. An empty cell is a null, and so
// is a blank line in a file of one column. With --strength, --without, --keys or --for, it prints
// one shortlist, strongest first.
data Command { file: cli.File, options: Options }

Command is cli.Cli { file as "FILE" }

data Options {
  fields: Size = 2,          // the most determining fields in a rule
  exceptions: Size = 1,      // the most rows that may stand in a near miss's way
  nulls: Nulls = :matching,  // whether one null matches another
  strength: Size?,           // the least strength on the shortlist, which is otherwise 1
  without: List<Text>,       // leave out this field
  keys: Bool,                // seek keys
  dependents: List<Text>,    // seek the dependencies that determine this field
  shorten: Size?,            // cut names to this many characters, unless two would be alike
}

Options is cli.Cli {
  nulls as "--nulls", without as "--without NAME", dependents as "--for NAME"
}

fn Options.seek(self) -> Seek {
  if @dependents.is_empty() {
    return if @keys { :keys } else { :everything }
  }

  if @keys { :keys_and_dependencies(@dependents) } else { :dependencies(@dependents) }
}

fn Options.wants_shortlist(self) -> Bool {
  @strength is not none or not @without.is_empty() or @seek() is not :everything
}

// Returns a file's table, and the line that each of its rows starts on.
fn read_table(text: Str, nulls: Nulls) -> (Table, List<Size>) {
  var reader = csv.named_reader(text, ',')
  var records = Table.new(reader.names, nulls), lines = List<Size>()

  // With one column, a blank line is how a null is written, and the named reader would skip it.
  if records.fields.size == 1 {
    header_line = reader.line
    while reader.next() {}  // Only the named reader refuses a row of the wrong width.
    reader = csv.reader_with_blank_lines(text.trim_prefix("\u{feff}"), ',')
    for _ in 0..header_line { _ = reader.next() }
  }

  while reader.next() {
    records.add(reader.row.map(cell => if cell.is_empty() { none } else { some(cell) }))
    lines.push(reader.line)
  }

  (records, lines)
}

fn report(text: Str, options: Options) -> Text {
  (records, lines) = read_table(text, options.nulls)
  if not options.wants_shortlist() {
    found = records.discover(options.fields, options.exceptions)
    return findings_text(records, found, lines, options.shorten)
  }

  listed = records.shortlist(
    options.fields,
    options.exceptions,
    options.strength else 1,
    options.without,
    options.seek(),
  )
  shortlist_text(records, listed, lines, options.shorten)
}

fn findings_text(records: Table, found: Findings, lines: [Size], max_chars: Size?) -> Text {
  var out = "Exact:\n"
  for rule in found.exact { out.add("  {rule_text(records, rule, max_chars)}\n") }

  out.add("Near misses:\n")
  for miss in found.near_misses {
    out.add("  {rule_text(records, miss.rule, max_chars)}{but_for(miss.exceptions)}\n")
    add_conflicts(edit out, miss.exceptions, lines)
  }

  out
}

fn shortlist_text(records: Table, listed: [RankedRule], lines: [Size], max_chars: Size?) -> Text {
  var out = "Shortlist:\n"
  for it in listed {
    out.add("  {rule_text(records, it.rule, max_chars)}{but_for(it.exceptions)}")
    out.add(": strength {it.evidence.strength()}, support {it.evidence.support}")
    if it.evidence.margin is some(margin) { out.add(", margin {margin}") }
    out.add("\n")
    add_conflicts(edit out, it.exceptions, lines)
  }

  out
}

fn rule_text(records: Table, rule: Rule, max_chars: Size?) -> Text {
  if max_chars is some(limit) { records.shortened_text(rule, limit) } else { "{rule}" }
}

fn but_for(exceptions: [Exception]) -> Text {
  if exceptions.is_empty() { "" } else { ", but for {exceptions.size.with_noun("row", "rows")}" }
}

// `lines` has the line of the file that each row starts on.
fn add_conflicts(edit out: Text, exceptions: [Exception], lines: [Size]) {
  for it in exceptions {
    out.add("    line {lines[it.row]} conflicts with line {lines[it.conflicts_with]}\n")
  }
}

fn main() -> u8 {
  command = cli.read<Command>("demo") catch e { return cli.report(e) }
  text = io.read_text(command.file.path())
  Console.print(report(text, command.options).trim_end())
  0
}
