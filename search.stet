// The level-by-level search. Level k tries the sets of k fields, and skips whatever a smaller set
// has already settled.
//
// Fields and targets are positions in a list of columns. The last column isn't a field: no two
// rows match in it, so a set that determines it is a key.

import ./column { Column }
import ./exceptions { Exception }
import ./groups { Groups, Tally }

// The fields, in ascending order, determine the target once the exceptions are gone.
pub data Finding { fields: List<Size>, target: Size, exceptions: List<Exception> }

// What's still worth reporting about a target, for a set of fields and those that contain it.
type Wanted =
  | near_or_exact
  // Some of the fields come near already, but more of them may make the rule exact.
  | exact
  | nothing

table narrower(a: Wanted, b: Wanted) -> Wanted {
  :nothing       | _        => :nothing
  _              | :nothing => :nothing
  :exact         | _        => :exact
  :near_or_exact | _        => b
}

// The sets of one size that are worth extending, in dictionary order, with what's wanted for each
// target.
type Level = Map<List<Size>, List<Wanted>>

pub fn run(
  columns: [Column],
  row_count: Size,
  max_fields: Size,
  max_exceptions: Size,
) -> List<Finding> {
  key = columns.size - 1
  var found = List<Finding>(), tally = Tally.new(row_count), trail = Trail.new(row_count)

  var at_start = List.filled(columns.size, Wanted.near_or_exact)
  examine(columns, [], trail.groups(), max_exceptions, edit at_start, edit found, edit tally)
  var level = Level()
  if at_start[key] is not :nothing { level[[]] = at_start }

  for size in 1..=min(max_fields, key) {
    var next = Level()
    for parent, _ in level {
      for field in (if parent.last() is some(last) { last + 1 } else { 0 })..key {
        fields = copy parent + [field]
        var wanted = inherited(level, fields, columns.size) else continue
        trail.move_to(parent, columns, edit tally)
        groups = trail.groups().refined(columns[field].codes, edit tally)
        examine(columns, fields, groups, max_exceptions, edit wanted, edit found, edit tally)

        // A key determines everything, so it leaves nothing for a larger set to find.
        if size < max_fields and wanted[key] is not :nothing { next[fields] = wanted }
      }
    }

    level = next
  }

  found
}

// Works out what's wanted of a set from the sets that have one field fewer. Returns none if it has
// a field that the others determine, since then it and every larger set could spare that field.
fn inherited(level: Level, fields: [Size], target_count: Size) -> List<Wanted>? {
  var wanted = List.filled(target_count, Wanted.near_or_exact)
  for at, field in fields {
    before = try level.get(fields[..at] + fields[at + 1..])
    if before[field] is :nothing { return none }
    for target in 0..target_count { wanted[target] = narrower(wanted[target], before[target]) }
    wanted[field] = :nothing  // A set always determines its own fields.
  }

  wanted
}

// Tries a set of fields, whose groups are given, on each target that's still wanted.
fn examine(
  columns: [Column],
  fields: [Size],
  groups: Groups,
  max_exceptions: Size,
  edit wanted: [Wanted],
  edit found: List<Finding>,
  edit tally: Tally,
) {
  for target, column in columns {
    limit = match wanted[target] {
      :near_or_exact => max_exceptions
      :exact => 0
      :nothing => continue
    }

    in_the_way = exceptions.find(groups, column.codes, limit, edit tally) else continue
    wanted[target] = if in_the_way.is_empty() { :nothing } else { :exact }
    found.push(Finding { fields, target, exceptions: in_the_way })
  }
}

// The groups for a list of fields, and for each list that it starts with.
//
// Keeping a whole level's groups would take memory for every set in it. Neighbors in a level mostly
// start with the same fields, so this gets by with one grouping for each field.
type Trail { fields: List<Size>, steps: List<Groups> }

fn Trail.new(row_count: Size) -> Trail { Trail { fields: [], steps: [Groups.whole(row_count)] } }

fn Trail.groups(self) -> read Groups { @steps[@fields.size] }

fn Trail.move_to(edit self, fields: [Size], columns: [Column], edit tally: Tally) {
  var shared = 0
  while shared < min(fields.size, @fields.size) and fields[shared] == @fields[shared] {
    shared += 1
  }

  @fields.truncate(shared)
  @steps.truncate(shared + 1)

  for field in fields[shared..] {
    @steps.push(@groups().refined(columns[field].codes, edit tally))
    @fields.push(field)
  }
}
