// A program that uses the package. It reads a CSV file, and says what identifies its rows.

import cli
import csv
import io
import keydeps { Nulls, Table }

// Finds the keys and dependencies in a CSV file that has a header. An empty cell is a null, and
// blank lines are skipped.
data Options {
  file: cli.File,
  fields: Size = 2,          // the most determining fields in a rule
  exceptions: Size = 1,      // the most rows that may stand in a near miss's way
  nulls: Nulls = :matching,  // whether one null matches another
}

Options is cli.Cli { file as "FILE", nulls as "--nulls" }

fn report(text: Str, max_fields: Size, max_exceptions: Size, nulls: Nulls) -> Text {
  var reader = csv.named_reader(text, ',')
  var records = Table.new(reader.names, nulls), lines = List<Size>()
  while reader.next() {
    records.add(reader.row.map(cell => if cell.is_empty() { none } else { some(cell) }))
    lines.push(reader.line)
  }

  found = records.discover(max_fields, max_exceptions)
  var out = "Exact:\n"
  for rule in found.exact { out.add("  {rule}\n") }

  out.add("Near misses:\n")
  for miss in found.near_misses {
    out.add("  {miss.rule}, but for {miss.exceptions.size.with_noun("row", "rows")}\n")
    for exception in miss.exceptions {
      out.add(
        "    line {lines[exception.row]} conflicts with line {lines[exception.conflicts_with]}\n"
      )
    }
  }

  out
}

fn main() -> u8 {
  options = cli.read<Options>("demo") catch e { return cli.report(e) }
  text = io.read_text(options.file.path())
  Console.print(report(text, options.fields, options.exceptions, options.nulls).trim_end())
  0
}
