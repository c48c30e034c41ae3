// The level-by-level search. Level k tries the sets of k fields, and skips whatever a smaller set
// has already settled.
//
// Fields and targets are positions in a list of columns. The last column isn't a field: no two
// rows match in it, so a set that determines it is a key.

import ./column { Column }
import ./exceptions { Exception }
import ./groups { Groups }
import ./tally { Tally }

// The fields determine the target once the exceptions are gone.
pub data Finding { fields: List<Size>, target: Size, exceptions: List<Exception> }

// What's still worth reporting about a target, for a set of fields and those that contain it.
type Wanted =
  | near_or_exact
  // Some of the fields come near already, but more of them may make the rule exact.
  | exact
  | nothing

// The most exceptions that a finding may have.
fn Wanted.limit(self, max_exceptions: Size) -> Size {
  if self is :near_or_exact { max_exceptions } else { 0 }
}

table narrower(a: Wanted, b: Wanted) -> Wanted {
  :nothing       | _        => :nothing
  _              | :nothing => :nothing
  :exact         | _        => :exact
  :near_or_exact | _        => b
}

// The sets of one size that are worth extending, with what's wanted for each target. Sets that
// start with the same fields are next to each other.
type Level = Map<List<Size>, List<Wanted>>

// The first sample's rows, and how much larger each next one is.
const first_sample = 256
const sample_growth = 4

type Search {
  columns: [Column],
  max_exceptions: Size,
  trail: Trail,
  tally: Tally,
  found: List<Finding> = [],
}

pub fn run(
  columns: [Column],
  row_count: Size,
  max_fields: Size,
  max_exceptions: Size,
) -> List<Finding> {
  key = columns.size - 1
  var search = Search {
    columns,
    max_exceptions,
    trail: Trail.new(row_count),
    tally: Tally.new(row_count),
  }

  // A set lists its fields in this order. The most varied come first, since they leave the fewest
  // rows in groups for the other fields to split.
  varieties = columns[..key].map(column => column.variety())
  order = List.filled_by(key, field => field).sorted_by(field => -varieties[field])

  var level = Level(), at_start = List.filled(columns.size, Wanted.near_or_exact)
  search.examine([], edit at_start)
  if at_start[key] is not :nothing { level[[]] = at_start }

  for size in 1..=min(max_fields, key) {
    var next = Level()
    for parent, _ in level {
      for field in reverse order {
        if parent.last() == field { break }
        fields = copy parent + [field]
        var wanted = inherited(level, fields, columns.size) else continue
        search.examine(fields, edit wanted)

        // A key determines everything, so it leaves nothing for a larger set to find.
        if size < max_fields and wanted[key] is not :nothing { next[fields] = wanted }
      }
    }

    level = next
  }

  search.found
}

// Works out what's wanted of a set from the sets that have one field fewer. Returns none if it has
// a field that the others determine, since then it and every larger set could spare that field.
fn inherited(level: Level, fields: [Size], target_count: Size) -> List<Wanted>? {
  var wanted = List.filled(target_count, Wanted.near_or_exact)
  for at, field in fields {
    before = try level.get(fields[..at] + fields[at + 1..])
    if before[field] is :nothing { return none }
    for target in 0..target_count { wanted[target] = narrower(wanted[target], before[target]) }
    wanted[field] = :nothing  // A set always determines its own fields.
  }

  wanted
}

// Tries a set of fields on each target that's still wanted.
fn Search.examine(edit self, fields: [Size], edit wanted: [Wanted]) {
  open = @unrefuted(fields, wanted)
  if open.is_empty() { return }

  @trail.move_to(fields, @columns, edit @tally)
  for target in open {
    limit = wanted[target].limit(@max_exceptions)
    in_the_way =
      exceptions.find(@trail.groups(), @columns[target].codes, limit, edit @tally) else continue
    wanted[target] = if in_the_way.is_empty() { :nothing } else { :exact }
    @found.push(Finding { fields, target, exceptions: in_the_way })
  }
}

// Returns the wanted targets, less some that have too many exceptions in just a sample of the rows.
// Most sets determine nothing, and this shows it without grouping all the rows by their last field.
fn Search.unrefuted(edit self, fields: [Size], wanted: [Wanted]) -> List<Size> {
  var open = List<Size>()
  for target in 0..wanted.size {
    if wanted[target] is not :nothing { open.push(target) }
  }

  last = fields.last() else return open
  @trail.move_to(fields[..fields.size - 1], @columns, edit @tally)
  var size = first_sample
  while not open.is_empty() and size * sample_growth <= @trail.groups().size() {
    sample = @trail.groups().sample(size).refined(@columns[last].codes, edit @tally)

    // One target that survives is enough to call for a larger sample.
    while open.last() is some(target) {
      limit = wanted[target].limit(@max_exceptions)
      if exceptions.find(sample, @columns[target].codes, limit, edit @tally) is not none { break }
      _ = open.pop()
    }

    size *= sample_growth
  }

  open
}

// The groups for a list of fields, and for each list that it starts with.
//
// Keeping a whole level's groups would take memory for every set in it. Neighbors in a level mostly
// start with the same fields, so this gets by with one grouping for each field.
type Trail { fields: List<Size>, steps: List<Groups> }

fn Trail.new(row_count: Size) -> Trail { Trail { fields: [], steps: [Groups.whole(row_count)] } }

fn Trail.groups(self) -> read Groups { @steps[@fields.size] }

fn Trail.move_to(edit self, fields: [Size], columns: [Column], edit tally: Tally) {
  var shared = 0
  while shared < min(fields.size, @fields.size) and fields[shared] == @fields[shared] {
    shared += 1
  }

  @fields.truncate(shared)
  @steps.truncate(shared + 1)

  for field in fields[shared..] {
    @steps.push(@groups().refined(columns[field].codes, edit tally))
    @fields.push(field)
  }
}
