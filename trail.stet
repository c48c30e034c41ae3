// The groups for a list of fields, and for each list that it starts with.
//
// Keeping a whole level's groups would take memory for every set in it. Neighbors in a level mostly
// start with the same fields, so this gets by with one grouping for each field.

import ./column { Column }
import ./groups { Groups }
import ./rules
import ./tally { Tally }

pub type Trail { pub readonly fields: List<Size>, steps: List<Groups> }

// Whether these are the groups that the columns give.
pub spec fn Trail.is_of(self, columns: [Column]) -> Bool {
  @steps.size == @fields.size + 1
    and every size, step in @steps { rules.is_grouping(step.lists, columns, @fields[..size]) }
}

pub fn Trail.new(columns: [Column]) -> Trail {
  proved require rules.is_table(columns)
  claim result.is_of(columns)

  Trail { fields: [], steps: [Groups.whole(columns[0].codes.size)] }
}

pub fn Trail.groups(self) -> read Groups {
  proved require @steps.size == @fields.size + 1

  @steps[@fields.size]
}

pub fn Trail.move_to(edit self, fields: [Size], columns: [Column], edit tally: Tally) {
  proved require @is_of(columns) and every field in fields { field < columns.size }
  proved require rules.is_table(columns) and tally.capacity() == rules.row_count(columns)
  claim @is_of(columns) and @fields == fields
  claim rules.is_grouping(@groups().lists, columns, fields)

  var shared = 0
  while shared < min(fields.size, @fields.size) and fields[shared] == @fields[shared] {
    invariant 0 <= shared <= min(fields.size, @fields.size)
      and fields[..shared] == @fields[..shared]

    shared += 1
  }

  @fields.truncate(shared)
  @steps.truncate(shared + 1)

  for at in shared..fields.size {
    spec before = @fields
    groups = @groups().refined(columns[fields[at]].codes, edit tally)
    proof rules.one_more_field(groups.lists, @groups().lists, columns, before, fields[at])
    @steps.push(groups)
    @fields.push(fields[at])
    prove @fields[..at + 1] == before + [fields[at]]
  }
}

// The groups for just one list of fields, with none kept for the lists that it starts with.
pub fn grouped_by(columns: [Column], fields: [Size], edit tally: Tally) -> Groups {
  proved require rules.is_table(columns) and tally.capacity() == rules.row_count(columns)
  proved require every field in fields { field < columns.size }
  claim rules.is_grouping(result.lists, columns, fields)

  var groups = Groups.whole(columns[0].codes.size)
  for at, field in fields {
    invariant rules.is_grouping(groups.lists, columns, fields[..at])

    groups = groups.refined(columns[field].codes, edit tally)
  }

  groups
}
