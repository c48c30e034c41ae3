// Draws tables, and checks that a change which should cost little doesn't make a search far slower.
// The exit code is 1 if one does, or if it gives a wrong answer.

import cli
import keydeps { RankedRule, Seek, Table }
import random { Rng }
import tasks

// Compares the times of two searches, on several tables of one shape.
data Command { shape: Shape }

Command is cli.Cli { shape as "SHAPE" }

// For each but `renumbered`, the script of the same name in test/ runs the demo on one large table.
type Shape = reordered | reloaded | renumbered | repeated | one_field

type Rows = List<List<Text?>>
data WrongAnswer {}

const draws = 4

fn drawn(row_count: Size, field_count: Size, values: Size, edit rng: Rng) -> Rows {
  List.filled_by(row_count, _ => List.filled_by(field_count, _ => some("{rng.below(values)}")))
}

fn table_of(rows: Rows) -> Table {
  var records = Table.new(List.filled_by(rows[0].size, field => "f{field}"), :matching)
  for row in rows { records.add(row) }
  records
}

// Returns a search's answer, and the time that a comparable one may take. That leaves room for a
// busy machine.
fn timed<Answer, Failure>(search: fn() -> Answer fails Failure) -> (Answer, tasks.Limits) {
  started = Clock.monotonic()
  answer = search()
  (answer, tasks.Limits { cpu: :total((Clock.monotonic() - started) * 7 + 300ms) })
}

// Some rows leave a stretch of fields blank. It doesn't matter where those rows are.
fn reordered(edit rng: Rng) {
  var rows = drawn(40_000, 40, 2 + rng.below(8), edit rng)
  first_blank = 20 - 10 * rng.below(2)
  answered_one_in = 2 + rng.below(8)
  for at, edit row in rows {
    row[0] = "{at}"
    if at % answered_one_in != 0 { row[first_blank..].fill(none) }
  }

  filled_first = table_of(rows.sorted_by(row => row[first_blank] is none))
  (expected, limits) = timed(() => filled_first.discover(3))

  blanks_first = rows.sorted_by(row => row[first_blank] is not none)
  by_last_fields = rows.map(row => row.reversed()).sorted_by(row => row.map(cell => cell else ""))
  rng.shuffle(edit rows)
  for order in [blanks_first, by_last_fields.map(row => row.reversed()), rows] {
    records = table_of(order)
    if tasks.isolated(limits: limits, () => records.discover(3)) != expected { fail WrongAnswer {} }
  }
}

// Some or all of the rows are loaded again. That loses the keys, and changes no dependency.
fn reloaded(edit rng: Rng) {
  rows = drawn(20_000, 30, 2000 + rng.below(20_000), edit rng)
  once = table_of(rows)
  (found, limits) = timed(() => once.discover(3))
  expected = found.exact.filter(rule => rule is :dependency(_, _))

  var mixed = rows + rows[rng.below(rows.size / 2)..]
  rng.shuffle(edit mixed)
  for loaded in [rows + rows, mixed] {
    records = table_of(loaded)
    exact = tasks.isolated(limits: limits, () => records.discover(3).exact)
    if exact != expected { fail WrongAnswer {} }
  }
}

// In a table that was loaded twice, each row gets its own id and its load's number. The other
// fields' dependencies stay.
fn renumbered(edit rng: Rng) {
  rows = drawn(20_000, 30, 2000 + rng.below(2000), edit rng)
  var loaded = rows + rows
  plain = table_of(loaded)
  (found, limits) = timed(() => plain.discover(3))

  for id, edit row in loaded { row.extend(["{id}", "{id / rows.size}"]) }
  records = table_of(loaded)
  exact = Set.of(tasks.isolated(limits: limits, () => records.discover(3).exact))
  if not found.exact.all(rule => exact.has(rule)) { fail WrongAnswer {} }
}

// Thousands of rules hold by chance. Ranking them costs little more than finding them, whether
// they're kept for the support of a few repeated rows, or because no strength is asked for.
fn repeated(edit rng: Rng) {
  rows = drawn(20_000, 50, 15_000 + rng.below(30_000), edit rng)
  for (repeats, min_strength) in [(1 + rng.below(3), 1), (0, 0)] {
    records = table_of(rows[..repeats] + copy rows)
    (found, limits) = timed(() => records.discover(2, 1))
    listed = tasks.isolated(limits: limits, () => records.shortlist(2, 1, min_strength))
    if listed.size != found.exact.size + found.near_misses.size { fail WrongAnswer {} }
  }
}

// Fields that aren't sought add nothing to the cost of a pair. So a table that's 20 times as wide
// takes as long as 400 searches of the narrow one.
fn one_field(edit rng: Rng) {
  rows = drawn(20 + rng.below(20), 500, 4 + rng.below(4), edit rng)
  narrow = table_of(rows.map(row => copy row[..25]))
  wide = table_of(rows)
  names: List<Text> = ["f{rng.below(25)}", "f{rng.below(25)}"]
  for seek in [Seek.keys, Seek.dependencies(names), Seek.keys_and_dependencies(names)] {
    (expected, limits) = timed(() => {
      var listed = List<RankedRule>()
      for _ in 0..400 { listed = narrow.shortlist(2, 3, seek: seek) }
      listed
    })

    listed = tasks.isolated(limits: limits, () => wide.shortlist(2, 3, seek: seek))
    in_narrow = listed.filter(it => it.rule.fields().all(name => narrow.fields.has(name)))
    if in_narrow != expected { fail WrongAnswer {} }
  }
}

fn main() -> u8 {
  command = cli.read<Command>("shapes") catch e { return cli.report(e) }
  for seed in 0..draws {
    Console.print("seed {seed}")
    var rng = random.new(seed)
    match command.shape {
      :reordered => reordered(edit rng)
      :reloaded => reloaded(edit rng)
      :renumbered => renumbered(edit rng)
      :repeated => repeated(edit rng)
      :one_field => one_field(edit rng)
    }
  }

  0
}
