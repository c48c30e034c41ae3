// Rows that are copies of one another, as far as some fields go.
//
// None of those fields can split a group of copies, so it never shrinks away as other groups do.
// But nor can it break a rule that determines one of them, so the search can skip it.

import ./column { Column, Row }
import ./groups { Groups, are_within, is_part_of, keeps_varied }
import ./rules
import ./scanner { Scanner }

pub type Copies {
  // Whether copies match in each column. If there are none worth skipping, both lists are empty.
  is_shared: List<Bool> = [],
  // For each row, the first of its copies.
  originals: List<Row> = [],
}

pub spec fn Copies.are_of(self, columns: [Column]) -> Bool {
  (@originals.size == 0 or @originals.size == rules.row_count(columns)) and every target: Size {
    if @match_on(target) {
      @originals.size == rules.row_count(columns)
        and every row, original in @originals { rules.same_code(columns, target, row, original) }
    }
  }
}

// `varied` stands in for `all`, for each target that copies match on.
pub spec fn Copies.are_skipped(self, varied: [[Row]], all: [[Row]], columns: [Column]) -> Bool {
  is_part_of(varied, all) and every target: Size {
    if @match_on(target) { keeps_varied(varied, all, rules.codes_of(columns, target)) }
  }
}

spec fn are_originals(originals: [Row], columns: [Column], fields: [Size]) -> Bool {
  every row, original in originals {
    original == row or rules.agree(columns, fields, row, original)
  }
}

// Finds the rows that match on all of these fields.
pub fn Copies.new(fields: [Size], edit scanner: Scanner) -> Copies {
  proved require every field in fields { field < scanner.columns.size }
  claim result.are_of(scanner.columns)

  groups = scanner.grouped_by(fields)
  row_count = scanner.row_count()

  // It's quicker to read a few copies for every target than to look for them among all the groups.
  if groups.size() <= row_count / scanner.columns.size { return Copies {} }

  var originals = List.filled_by(row_count, row => Row(row))
  for index in 0..groups.count() {
    invariant are_originals(originals, scanner.columns, fields)

    group = groups.group(index)
    for row in group {
      invariant are_originals(originals, scanner.columns, fields)

      originals[row] = group[0]
    }
  }

  Copies { is_shared: List.filled_by(scanner.columns.size, field => fields.has(field)), originals }
}

pub fn Copies.match_on(self, target: Size) -> Bool { @is_shared.get(target) == true }

// Returns the groups that have more than one row and its copies. They only serve for the targets
// that copies match on, so if there are no copies, there's no need for them.
pub fn Copies.skipped_in(self, groups: Groups, columns: [Column]) -> Groups {
  proved require @are_of(columns) and are_within(groups.lists, rules.row_count(columns))
  claim @are_skipped(result.lists, groups.lists, columns)

  if @originals.is_empty() { Groups.whole(0) } else { groups.varied(@originals) }
}
