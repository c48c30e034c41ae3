// Counts the evidence for a rule. Its fields and target are positions, as in scanner.stet.

import ./column { Column, Row }
import ./exceptions { is_in, is_in_first }
import ./groups { Groups, are_disjoint, is_ascending, sizes_add_up }
import ./rules { agree, holds_without, needs, row_count }
import ./scanner { Scanner }

part proofs/evidence

pub data Evidence {
  // For a dependency, how many rows stay and match an earlier row that stays, on the determining
  // fields. For a key, how many rows stay and have no distinct null in its fields.
  support: Size,
  // The least by which the count of exceptions would rise if the rule lost one determining field.
  // It's none if the rule has no fields.
  margin: Size?,
  exception_count: Size,
}

// The smaller of the support and any margin.
pub fn Evidence.strength(self) -> Size {
  claim result == @support or result == @margin
  claim result <= @support and if @margin is some(rise) { result <= rise } else { true }

  if @margin is some(rise) { min(@support, rise) } else { @support }
}

// A rule's support, given the groups for its fields.
pub fn support_of(
  fields: [Size],
  target: Size,
  groups: Groups,
  exception_count: Size,
  scanner: Scanner,
) -> Size {
  proved require every field in fields { field < scanner.columns.size }
  proved require rules.is_grouping(groups.lists, scanner.columns, fields)
  proved require needs(scanner.columns, fields, target, exception_count)
  proved require not needs(scanner.columns, fields, target, exception_count + 1)
  claim is_support(scanner.columns, fields, target, exception_count, result)

  proof support_from_totals(groups, scanner.columns, fields, target, exception_count)

  // A row with a distinct null matches no other, so it's never one of a key's exceptions.
  if target == scanner.key_target() { return comparable_rows(fields, scanner) - exception_count }

  // Each group has a first row that stays, and the others that stay all match it.
  groups.size() - groups.count() - exception_count
}

// How many rows have no distinct null in any of these fields.
fn comparable_rows(fields: [Size], scanner: Scanner) -> Size {
  proved require every field in fields { field < scanner.columns.size }
  claim result == range_list(0, row_count(scanner.columns))
    .count(row => is_comparable(scanner.columns, fields, row))

  var count = 0
  for row in 0..scanner.row_count() {
    if not fields.any(field => scanner.columns[field].is_distinct_null(row)) { count += 1 }
  }

  count
}

// The groups for some lists of fields.
pub type Groupings = Map<List<Size>, Groups>

// The counts of exceptions that margins have needed, by their rules' fields and targets. Many rules
// share each one: `(a, b) -> x` and `(a, c) -> x` both need that of `(a) -> x`.
pub type Counts = Map<(List<Size>, Size), Count>

pub type Count = exactly(Size) | more_than(Size)

// A count takes about as much memory as this many cells.
const cells_per_count = 16

// A rule's margin. `coarser` is filled when a count isn't known, and a set's rules can share it.
pub fn margin_of(
  fields: [Size],
  target: Size,
  exception_count: Size,
  edit known: Counts,
  edit coarser: Groupings,
  edit scanner: Scanner,
) -> Size? {
  proved require target < scanner.columns.size
    and every field in fields { field < scanner.columns.size }
  proved require are_right(known, scanner.columns) and are_groupings(coarser, scanner.columns)
  proved require needs(scanner.columns, fields, target, exception_count)
  claim are_right(known, scanner.columns) and are_groupings(coarser, scanner.columns)
  claim is_margin(scanner.columns, fields, target, exception_count, result)

  if fields.is_empty() { return none }

  var fewest: Size = scanner.row_count()
  proof rules.needs_at_most_all(scanner.columns, fields.filter(field => field != fields[0]), target)

  // The search puts the least varied field last. Losing it tends to cost least, and then the other
  // counts can stop early.
  for at in reverse 0..fields.size {
    invariant fewest <= scanner.row_count()
      and not each_loss_needs(scanner.columns, fields, target, fewest + 1)
    invariant every lost in fields[at..] {
      needs(scanner.columns, fields.filter(field => field != lost), target, fewest)
    }

    rest = fields.filter(field => field != fields[at])
    fewest = count_up_to(rest, target, fewest, edit known, edit coarser, edit scanner)
  }

  // Losing a field never lowers the count.
  prove every lost in fields {
    needs(scanner.columns, fields.filter(field => field != lost), target, exception_count)
  } by {
    rules.fewer_fields(
      scanner.columns,
      fields.filter(field => field != lost),
      fields,
      target,
      exception_count,
    )
  }

  fewest - exception_count
}

// Returns how many exceptions a rule has, or `most` if that's less.
fn count_up_to(
  fields: [Size],
  target: Size,
  most: Size,
  edit known: Counts,
  edit coarser: Groupings,
  edit scanner: Scanner,
) -> Size {
  proved require target < scanner.columns.size
    and every field in fields { field < scanner.columns.size }
  proved require are_right(known, scanner.columns) and are_groupings(coarser, scanner.columns)
  proved require most <= row_count(scanner.columns)
  claim are_right(known, scanner.columns) and are_groupings(coarser, scanner.columns)
  claim result <= most and needs(scanner.columns, fields, target, result)
  claim result == most or not needs(scanner.columns, fields, target, result + 1)
  claim known.size <= max(
    old known.size,
    (row_count(scanner.columns) / cells_per_count + 1) * scanner.columns.size,
  )

  rule = (copy fields, target)
  limit = match known.get(rule) {
    some(:exactly(count)) => return min(count, most)
    some(:more_than(count)) if count >= most => return most
    // A count only stops early once, so that it's never made a third time.
    some(:more_than(_)) => scanner.row_count()
    none => most
  }

  // The counts mustn't outgrow the table, since the rules that needed them may have been dropped.
  if known.size / scanner.columns.size > scanner.row_count() / cells_per_count { known.clear() }

  if not coarser.has(fields) { coarser[fields] = scanner.grouped_by(fields) }
  proof rules.grouping_needs(coarser[fields].lists, scanner.columns, fields, target)
  count = scanner.count_exceptions(coarser[fields], target, limit) else {
    known[rule] = :more_than(limit)
    return most
  }

  known[rule] = :exactly(count)
  min(count, most)
}

// The claims above are written in terms of these definitions.

pub spec fn are_right(known: Counts, columns: [Column]) -> Bool {
  every (fields, target), it in known {
    match it {
      :exactly(count) => {
        needs(columns, fields, target, count) and not needs(columns, fields, target, count + 1)
      }
      :more_than(count) => needs(columns, fields, target, count + 1)
    }
  }
}

pub spec fn are_groupings(groupings: Groupings, columns: [Column]) -> Bool {
  every fields, it in groupings { rules.is_grouping(it.lists, columns, fields) }
}

spec fn is_comparable(columns: [Column], fields: [Size], row: Int) -> Bool {
  not any field in fields {
    field < columns.size
      and columns[field].nulls is :distinct
      and 0 <= row < columns[field].cells.size
      and columns[field].cells[row] is none
  }
}

// Whether a row agrees with an earlier one that stays.
spec fn repeats(columns: [Column], fields: [Size], gone: [Int], row: Int) -> Bool {
  any earlier in 0..row {
    not gone.has(earlier) and agree(columns, fields, earlier, row)
  }
}

pub spec fn supports(
  columns: [Column],
  fields: [Size],
  target: Int,
  gone: [Int],
  row: Int,
) -> Bool {
  not gone.has(row)
    and if target == rules.key_target(columns) {
      is_comparable(columns, fields, row)
    } else {
      repeats(columns, fields, gone, row)
    }
}

pub spec fn support_without(columns: [Column], fields: [Size], target: Int, gone: [Int]) -> Int {
  range_list(0, row_count(columns)).count(row => supports(columns, fields, target, gone, row))
}

pub spec fn is_support(
  columns: [Column],
  fields: [Size],
  target: Int,
  count: Int,
  support: Int,
) -> Bool {
  opaque
  every gone: List<Int> {
    if holds_without(columns, fields, target, gone) and gone.size == count {
      support_without(columns, fields, target, gone) == support
    }
  }
}

// Without any one of the fields, at least this many rows would have to go.
pub spec fn each_loss_needs(columns: [Column], fields: [Size], target: Int, count: Int) -> Bool {
  every lost in fields {
    needs(columns, fields.filter(field => field != lost), target, count)
  }
}

pub spec fn is_margin(
  columns: [Column],
  fields: [Size],
  target: Int,
  count: Int,
  margin: Int?,
) -> Bool {
  opaque
  rise = margin else return fields.size == 0
  each_loss_needs(columns, fields, target, count + rise)
    and not each_loss_needs(columns, fields, target, count + rise + 1)
}

pub spec fn is_evidence(columns: [Column], fields: [Size], target: Int, counted: Evidence) -> Bool {
  opaque
  count = counted.exception_count
  needs(columns, fields, target, count)
    and not needs(columns, fields, target, count + 1)
    and is_support(columns, fields, target, count, counted.support)
    and is_margin(columns, fields, target, count, counted.margin)
}
