// Rows that are copies of one another, as far as some fields go.
//
// None of those fields can split a group of copies, so it never shrinks away as other groups do.
// But nor can it break a rule that determines one of them, so a check of that rule can skip it. A
// group is *varied* if it has more than one row and its copies.

import ./column { Column, Row }
import ./groups { Groups, are_within, is_part_of, keeps_varied }
import ./rules
import ./scanner { Scanner }

pub type Copies {
  // Whether copies match in each column. If there are none worth skipping, both lists are empty.
  is_shared: List<Bool> = [],
  // For each row, the first of its copies.
  originals: List<Row> = [],
}

// Groups that are ready to be checked. `Copies.groups_to_check` picks those that a target needs.
pub type Sifted =
  | no_copies(all: Groups)
  | with_copies(all: Groups, varied: Groups)
  // The groups of copies were never made, since nothing was going to need them.
  | only_varied(Groups)

pub fn Sifted.all(self) -> read Groups {
  proved require self is not :only_varied(_)

  match self {
    :no_copies(all) | :with_copies(all, _) => all
    :only_varied(_) => never
  }
}

// Finds the rows that match on all of these fields.
pub fn Copies.new(fields: [Size], edit scanner: Scanner) -> Copies {
  spec columns = (old scanner).columns

  proved require every field in fields { field < columns.size }
  claim result.are_of(columns)

  groups = scanner.grouped_by(fields)

  // It's quicker to read a few copies for every target than to look for them among all the groups.
  if groups.size() <= scanner.row_count() / scanner.columns.size { return Copies {} }

  var originals = List.filled_by(scanner.row_count(), row => Row(row))
  for index in 0..groups.count() {
    invariant are_originals(originals, columns, fields)

    group = groups.group(index)
    for row in group {
      invariant are_originals(originals, columns, fields)

      originals[row] = group[0]
    }
  }

  Copies { is_shared: List.filled_by(scanner.columns.size, field => fields.has(field)), originals }
}

pub fn Copies.match_on(self, target: Size) -> Bool { @is_shared.get(target) == true }

// Returns the varied groups, or none if there are no copies to skip.
pub fn Copies.varied_in(self, groups: Groups, scanner: Scanner) -> Groups? {
  proved require @are_of(scanner.columns)
  proved require are_within(groups.lists, rules.row_count(scanner.columns))
  claim if result is some(varied) { @are_varied(varied.lists, groups.lists, scanner.columns) }

  if @originals.is_empty() { none } else { groups.varied(@originals) }
}

pub fn Copies.sift(self, take groups: Groups, scanner: Scanner) -> Sifted {
  proved require @are_of(scanner.columns)
  proved require are_within(groups.lists, rules.row_count(scanner.columns))
  claim result is not :only_varied(_) and result.all().lists == groups.lists
  claim every target: Size {
    stand_in(@groups_to_check(result, target).lists, groups.lists, scanner.columns, target)
  }

  varied = @varied_in(groups, scanner) else return :no_copies(groups)
  :with_copies(groups, varied)
}

// The groups in which to look for this target's exceptions.
pub fn Copies.groups_to_check(self, sifted: Sifted, target: Size) -> read Groups {
  from sifted

  match sifted {
    :no_copies(groups) | :only_varied(groups) => groups
    :with_copies(all, varied) => if @match_on(target) { varied } else { all }
  }
}

// The claims above are written in terms of these definitions.

pub spec fn Copies.are_of(self, columns: [Column]) -> Bool {
  (@originals.size == 0 or @originals.size == rules.row_count(columns)) and every target: Size {
    if @match_on(target) {
      @originals.size == rules.row_count(columns)
        and every row, original in @originals { rules.same_code(columns, target, row, original) }
    }
  }
}

// `varied` stands in for `all`, for each target that copies match on.
pub spec fn Copies.are_varied(self, varied: [[Row]], all: [[Row]], columns: [Column]) -> Bool {
  is_part_of(varied, all) and every target: Size {
    if @match_on(target) { stand_in(varied, all, columns, target) }
  }
}

// These groups are part of `all`, and have the same conflicts over this target.
pub spec fn stand_in(lists: [[Row]], all: [[Row]], columns: [Column], target: Int) -> Bool {
  is_part_of(lists, all) and keeps_varied(lists, all, rules.codes_of(columns, target))
}

spec fn are_originals(originals: [Row], columns: [Column], fields: [Size]) -> Bool {
  every row, original in originals {
    original == row or rules.agree(columns, fields, row, original)
  }
}
