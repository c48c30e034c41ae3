// A program that uses the package. It reads a CSV file, and says what identifies its rows.

import cli
import csv
import io
import keydeps { Exception, Findings, Nulls, RankedRule, Rule, Seek, Table }

// Finds the keys and dependencies in a CSV file that has a header. An empty cell is a null, and so
// is a blank line in a file of one column. With --strength, --without, --keys or --for, it prints
// one shortlist, strongest first.
data Command { file: cli.File, options: Options }

Command is cli.Cli { file as "FILE" }

data Options {
  fields: Size = 2,          // the most determining fields in a rule
  exceptions: Size = 1,      // the most rows that may stand in a near miss's way
  nulls: Nulls = :matching,  // whether one null matches another
  strength: Size?,           // the least strength on the shortlist, which is otherwise 1
  without: List<Text>,       // leave out this field
  keys: Bool,                // seek keys
  dependents: List<Text>,    // seek the dependencies that determine this field
  shorten: Size?,            // cut names to this many characters, unless two would be alike
}

Options is cli.Cli {
  nulls as "--nulls", without as "--without NAME", dependents as "--for NAME"
}

fn Options.seek(self) -> Seek {
  if @dependents.is_empty() {
    return if @keys { :keys } else { :everything }
  }

  if @keys { :keys_and_dependencies(@dependents) } else { :dependencies(@dependents) }
}

fn Options.wants_shortlist(self) -> Bool {
  @strength is not none or not @without.is_empty() or @seek() is not :everything
}

// A file's table, and the line that each of its rows starts on.
type Sheet { records: Table, lines: List<Size> = [] }

fn read_sheet(text: Str, nulls: Nulls) -> Sheet {
  var reader = csv.named_reader(text, ',')
  var sheet = Sheet { records: Table.new(reader.names, nulls) }
  if reader.names.size == 1 {
    sheet.add_rows_and_blank_lines(edit reader, text.count("\n"))
  } else {
    while reader.next() { sheet.add(reader.row, reader.line) }
  }

  sheet
}

// With one column, a blank line is how a null is written. The reader skips those, so they're the
// gaps between its rows. At the end of the file, one counts only if a line break ends it.
fn Sheet.add_rows_and_blank_lines(edit self, edit reader: csv.Reader, line_breaks: Size) {
  var next_line = line_after(reader.names[0], reader.line)
  while reader.next() {
    for line in next_line..reader.line { @add([""], line) }
    @add(reader.row, reader.line)
    next_line = line_after(reader.row[0], reader.line)
  }

  for line in next_line..=line_breaks { @add([""], line) }
}

// A quoted cell may take several lines.
fn line_after(cell: Str, first_line: Size) -> Size { first_line + cell.count("\n") + 1 }

fn Sheet.add(edit self, cells: [Text], line: Size) {
  @records.add(cells.map(cell => if cell.is_empty() { none } else { some(cell) }))
  @lines.push(line)
}

fn report(text: Str, options: Options) -> Text {
  sheet = read_sheet(text, options.nulls)
  printer = Printer { sheet, max_chars: options.shorten }
  if not options.wants_shortlist() {
    return printer.findings_text(sheet.records.discover(options.fields, options.exceptions))
  }

  listed = sheet.records.shortlist(
    options.fields,
    options.exceptions,
    options.strength else 1,
    options.without,
    options.seek(),
  )
  printer.shortlist_text(listed)
}

// Prints a sheet's rules. Their names are in full if `max_chars` is none.
type Printer { sheet: read Sheet, max_chars: Size? = none }

fn Printer.findings_text(self, found: Findings) -> Text {
  var out = "Exact:\n"
  for rule in found.exact { out.add("  {@rule_text(rule)}\n") }

  out.add("Near misses:\n")
  for miss in found.near_misses {
    out.add("  {@rule_text(miss.rule)}{but_for(miss.exceptions)}\n")
    @add_conflicts(edit out, miss.exceptions)
  }

  out
}

fn Printer.shortlist_text(self, listed: [RankedRule]) -> Text {
  var out = "Shortlist:\n"
  for it in listed {
    out.add("  {@rule_text(it.rule)}{but_for(it.exceptions)}")
    out.add(": strength {it.evidence.strength()}, support {it.evidence.support}")
    if it.evidence.margin is some(margin) { out.add(", margin {margin}") }
    out.add("\n")
    @add_conflicts(edit out, it.exceptions)
  }

  out
}

fn Printer.rule_text(self, rule: Rule) -> Text {
  if @max_chars is some(limit) { @sheet.records.shortened_text(rule, limit) } else { "{rule}" }
}

fn Printer.add_conflicts(self, edit out: Text, exceptions: [Exception]) {
  lines = @sheet.lines
  for it in exceptions {
    out.add("    line {lines[it.row]} conflicts with line {lines[it.conflicts_with]}\n")
  }
}

fn but_for(exceptions: [Exception]) -> Text {
  if exceptions.is_empty() { "" } else { ", but for {exceptions.size.with_noun("row", "rows")}" }
}

fn main() -> u8 {
  command = cli.read<Command>("demo") catch e { return cli.report(e) }
  text = io.read_text(command.file.path())
  Console.print(report(text, command.options).trim_end())
  0
}
