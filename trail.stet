// The groups for a list of fields and for each list that it starts with, and samples of the groups
// for the whole list.
//
// Keeping a whole level's groups would take memory for every set in it. Neighbors in a level mostly
// start with the same fields, so this gets by with one grouping for each field.

import ./column { Column }
import ./groups { Groups }
import ./rules
import ./scanner { Scanner }

pub type Trail {
  pub readonly fields: List<Size>,
  steps: List<Groups>,
  // Samples of the last step, by their sizes. All the sets that extend its fields share them.
  samples: Map<Size, Groups> = Map(),
}
  claim @steps.size == @fields.size + 1

// Whether these are the groups that the columns give.
pub spec fn Trail.is_of(self, columns: [Column]) -> Bool {
  (every size, step in @steps { rules.is_grouping(step.lists, columns, @fields[..size]) })
    and every _, sample in @samples { rules.is_sample(sample.lists, columns, @fields) }
}

pub fn Trail.new(scanner: Scanner) -> Trail {
  claim result.is_of(scanner.columns)

  Trail { fields: [], steps: [Groups.whole(scanner.row_count())] }
}

pub fn Trail.groups(self) -> read Groups { @steps[@fields.size] }

// Returns a sample of up to `size` rows, grouped by the trail's fields and one more.
pub fn Trail.sample_with(edit self, field: Size, size: Size, edit scanner: Scanner) -> Groups {
  proved require @is_of(scanner.columns) and field < scanner.columns.size and size > 0
  claim @is_of(scanner.columns) and @fields == old @fields
  claim rules.is_sample(result.lists, scanner.columns, @fields + [field])

  if not @samples.has(size) { @samples[size] = @groups().sample(size) }
  sample = scanner.refined(@samples[size], field)
  proof rules.one_more_field(sample.lists, @samples[size].lists, scanner.columns, @fields, field)
  sample
}

pub fn Trail.move_to(edit self, fields: [Size], edit scanner: Scanner) {
  proved require @is_of(scanner.columns) and every field in fields { field < scanner.columns.size }
  claim @is_of(scanner.columns) and @fields == fields
  claim rules.is_grouping(@groups().lists, scanner.columns, fields)

  @samples.clear()

  var shared = 0
  while shared < min(fields.size, @fields.size) and fields[shared] == @fields[shared] {
    invariant 0 <= shared <= min(fields.size, @fields.size)
      and fields[..shared] == @fields[..shared]

    shared += 1
  }

  @fields.truncate(shared)
  @steps.truncate(shared + 1)

  for at in shared..fields.size {
    spec before = @fields
    groups = scanner.refined(@groups(), fields[at])
    proof rules.one_more_field(groups.lists, @groups().lists, scanner.columns, before, fields[at])
    @steps.push(groups)
    @fields.push(fields[at])
    prove @fields[..at + 1] == before + [fields[at]]
  }
}
