// The groups for a list of fields, and for each list that it starts with.
//
// Keeping a whole level's groups would take memory for every set in it. Neighbors in a level mostly
// start with the same fields, so this gets by with one grouping for each field.

import ./column { Column }
import ./copies { Copies }
import ./groups { Groups }
import ./rules
import ./tally { Tally }

pub type Trail {
  pub readonly fields: List<Size>,
  steps: List<Groups>,
  // Samples of the last step, by their sizes. All the sets that extend its fields share them.
  samples: Map<Size, Groups> = Map(),
  pub readonly copies: Copies,
  // The last step, less its groups of copies.
  varied: Groups,
}

// Whether these are the groups that the columns give.
pub spec fn Trail.is_of(self, columns: [Column]) -> Bool {
  @steps.size == @fields.size + 1
    and (every size, step in @steps { rules.is_grouping(step.lists, columns, @fields[..size]) })
    and @copies.are_of(columns)
    and @copies.are_skipped(@varied.lists, @steps[@fields.size].lists, columns)
    and every _, sample in @samples { rules.is_sample(sample.lists, columns, @fields) }
}

pub fn Trail.new(columns: [Column], take copies: Copies) -> Trail {
  proved require rules.is_table(columns) and copies.are_of(columns)
  claim result.is_of(columns)

  whole = Groups.whole(columns[0].codes.size)
  varied = copies.skipped_in(whole, columns)
  Trail { fields: [], steps: [whole], copies, varied }
}

pub fn Trail.groups(self) -> read Groups {
  proved require @steps.size == @fields.size + 1

  @steps[@fields.size]
}

pub fn Trail.last_step(self, skips_copies: Bool) -> read Groups {
  proved require @steps.size == @fields.size + 1

  if skips_copies { @varied } else { @groups() }
}

// Returns a sample of up to `size` rows, grouped by the trail's fields and one more.
pub fn Trail.sample_with(
  edit self,
  field: Size,
  size: Size,
  columns: [Column],
  edit tally: Tally,
) -> Groups {
  proved require @is_of(columns) and field < columns.size and size > 0
  proved require rules.is_table(columns) and tally.capacity() == rules.row_count(columns)
  claim @is_of(columns) and @fields == old @fields
  claim rules.is_sample(result.lists, columns, @fields + [field])

  if not @samples.has(size) { @samples[size] = @groups().sample(size) }
  sample = @samples[size].refined(columns[field].codes, edit tally)
  proof rules.one_more_field(sample.lists, @samples[size].lists, columns, @fields, field)
  sample
}

// Returns the groups for these fields. The trail stops short of the last one, so that it keeps its
// samples for the next set.
pub fn Trail.groups_for(
  edit self,
  fields: [Size],
  skips_copies: Bool,
  columns: [Column],
  edit tally: Tally,
) -> Groups {
  proved require @is_of(columns) and every field in fields { field < columns.size }
  proved require rules.is_table(columns) and tally.capacity() == rules.row_count(columns)
  claim @is_of(columns) and identical(@copies, old @copies)
  claim skips_copies or rules.is_grouping(result.lists, columns, fields)
  claim every target: Size {
    if @copies.match_on(target) { rules.has_conflicts(result.lists, columns, fields, target) }
  }

  last = fields.last() else return @steps[0]
  @move_to(fields[..fields.size - 1], columns, edit tally)
  groups = @last_step(skips_copies).refined(columns[last].codes, edit tally)
  proof rules.one_more_field(groups.lists, @last_step(skips_copies).lists, columns, @fields, last)
  groups
}

pub fn Trail.move_to(edit self, fields: [Size], columns: [Column], edit tally: Tally) {
  proved require @is_of(columns) and every field in fields { field < columns.size }
  proved require rules.is_table(columns) and tally.capacity() == rules.row_count(columns)
  claim @is_of(columns) and @fields == fields
  claim rules.is_grouping(@groups().lists, columns, fields)

  if fields == @fields { return }
  @samples.clear()

  var shared = 0
  while shared < min(fields.size, @fields.size) and fields[shared] == @fields[shared] {
    invariant 0 <= shared <= min(fields.size, @fields.size)
      and fields[..shared] == @fields[..shared]

    shared += 1
  }

  @fields.truncate(shared)
  @steps.truncate(shared + 1)

  for at in shared..fields.size {
    spec before = @fields
    groups = @groups().refined(columns[fields[at]].codes, edit tally)
    proof rules.one_more_field(groups.lists, @groups().lists, columns, before, fields[at])
    @steps.push(groups)
    @fields.push(fields[at])
    prove @fields[..at + 1] == before + [fields[at]]
  }

  @varied = @copies.skipped_in(@groups(), columns)
}

// The groups for just one list of fields, with none kept for the lists that it starts with.
pub fn grouped_by(columns: [Column], fields: [Size], edit tally: Tally) -> Groups {
  proved require rules.is_table(columns) and tally.capacity() == rules.row_count(columns)
  proved require every field in fields { field < columns.size }
  claim rules.is_grouping(result.lists, columns, fields)

  var groups = Groups.whole(columns[0].codes.size)
  for at, field in fields {
    invariant rules.is_grouping(groups.lists, columns, fields[..at])

    groups = groups.refined(columns[field].codes, edit tally)
  }

  groups
}
