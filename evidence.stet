// Counts the evidence for a rule. Its fields and target are positions, as in scanner.stet.

import ./column { Column, Row }
import ./exceptions { is_in, is_in_first }
import ./groups { Groups, are_disjoint, is_ascending, sizes_add_up }
import ./rules { agree, holds_without, needs, row_count }
import ./scanner { Scanner }

part proofs/evidence

pub data Evidence {
  // For a dependency, how many rows stay and match an earlier row that stays, on the determining
  // fields. For a key, how many rows stay and have no distinct null in its fields.
  support: Size,
  // The least by which the count of exceptions would rise if the rule lost one determining field.
  // It's none if the rule has no fields.
  margin: Size?,
  exception_count: Size,
}

// The smaller of the support and any margin.
pub fn Evidence.strength(self) -> Size {
  claim result == @support or result == @margin
  claim result <= @support and if @margin is some(rise) { result <= rise } else { true }

  if @margin is some(rise) { min(@support, rise) } else { @support }
}

// A rule whose exceptions have been counted, with all the groups for its fields.
pub data CheckedRule { fields: [Size], target: Size, groups: read Groups, exception_count: Size }

// Counts the evidence for one table's rules, and remembers the work that their margins share.
pub type Weigher {
  // The counts of exceptions that margins have needed, by their rules' fields and targets. Many
  // rules share each one: `(a, b) -> x` and `(a, c) -> x` both need that of `(a) -> x`.
  counts: Map<(List<Size>, Size), Count> = Map(),
  latest_fields: List<Size> = [],
  // The groups for some lists that are `latest_fields` less one. They're too large to keep longer.
  groupings: Map<List<Size>, Groups> = Map(),
}

type Count = exactly(Size) | more_than(Size)

// A count takes about as much memory as this many cells.
const cells_per_count = 16

pub fn Weigher.new() -> Weigher { Weigher {} }

// Returns a rule's evidence, or none if it's weaker than `min_strength`. It's inline because a wide
// table has millions of rules with no support.
pub inline fn Weigher.weigh(
  edit self,
  rule: CheckedRule,
  min_strength: Size,
  edit scanner: Scanner,
) -> Evidence? {
  spec columns = (old scanner).columns

  proved require @is_of(columns) and rule.is_of(columns)
  claim @is_of(columns)
  claim if result is some(counted) {
    is_evidence(columns, rule.fields, rule.target, counted) and counted.strength() >= min_strength
  } else {
    min_strength > 0 and every counted: Evidence {
      if is_evidence(columns, rule.fields, rule.target, counted) {
        counted.strength() < min_strength
      }
    }
  }

  support = support_of(rule, scanner)

  // No other evidence fits this rule, so dropping it can't lose one that's strong enough.
  proof only_support(columns, rule.fields, rule.target, rule.exception_count, support)
  if support < min_strength { return none }  // This saves counting the margin, which is far slower.

  margin = @margin_of(rule, edit scanner)

  // The same goes for the margin.
  proof only_margin(columns, rule.fields, rule.target, rule.exception_count, margin)
  if margin is some(rise) and rise < min_strength { return none }
  Evidence { support, margin, exception_count: rule.exception_count }
}

fn support_of(rule: CheckedRule, scanner: Scanner) -> Size {
  spec columns = scanner.columns

  proved require rule.is_of(columns)
  claim is_support(columns, rule.fields, rule.target, rule.exception_count, result)

  CheckedRule { fields, target, groups, exception_count } = rule
  proof support_from_totals(groups, columns, fields, target, exception_count)

  // A row with a distinct null matches no other, so it's never one of a key's exceptions.
  if target == scanner.key_target() { return comparable_rows(fields, scanner) - exception_count }

  // Each group has a first row that stays, and the others that stay all match it.
  groups.size() - groups.count() - exception_count
}

// How many rows have no distinct null in any of these fields.
fn comparable_rows(fields: [Size], scanner: Scanner) -> Size {
  spec columns = scanner.columns

  proved require every field in fields { field < columns.size }
  claim result
    == range_list(0, row_count(columns)).count(row => is_comparable(columns, fields, row))

  var count = 0
  for row in 0..scanner.row_count() {
    if not fields.any(field => scanner.columns[field].is_distinct_null(row)) { count += 1 }
  }

  count
}

fn Weigher.margin_of(edit self, rule: CheckedRule, edit scanner: Scanner) -> Size? {
  spec columns = (old scanner).columns

  proved require @is_of(columns) and rule.is_of(columns)
  claim @is_of(columns)
  claim is_margin(columns, rule.fields, rule.target, rule.exception_count, result)

  CheckedRule { fields, target, exception_count, .. } = rule
  if fields.is_empty() { return none }
  if fields != @latest_fields {
    @latest_fields = fields
    @groupings.clear()
  }

  var fewest = scanner.row_count()
  proof rules.needs_at_most_all(columns, fields.filter(field => field != fields[0]), target)

  // The search puts the least varied field last. Losing it tends to cost least, and then the other
  // counts can stop early.
  for at in reverse 0..fields.size {
    invariant not each_loss_needs(columns, fields, target, fewest + 1)
    invariant every lost in fields[at..] {
      needs(columns, fields.filter(field => field != lost), target, fewest)
    }

    rest = fields.filter(field => field != fields[at])
    fewest = @count_up_to(rest, target, fewest, edit scanner)
  }

  // Losing a field never lowers the count.
  prove every lost in fields {
    needs(columns, fields.filter(field => field != lost), target, exception_count)
  } by {
    rules.fewer_fields(
      columns,
      fields.filter(field => field != lost),
      fields,
      target,
      exception_count,
    )
  }

  fewest - exception_count
}

// Returns how many exceptions a rule has, or `most` if that's less.
fn Weigher.count_up_to(
  edit self,
  fields: [Size],
  target: Size,
  most: Size,
  edit scanner: Scanner,
) -> Size {
  spec columns = (old scanner).columns

  proved require @is_of(columns) and most <= row_count(columns)
  proved require target < columns.size and every field in fields { field < columns.size }
  claim @is_of(columns)
  claim result <= most and needs(columns, fields, target, result)
  claim result == most or not needs(columns, fields, target, result + 1)
  claim @counts.size
    <= max(old @counts.size, (row_count(columns) / cells_per_count + 1) * columns.size)

  rule = (copy fields, target)
  limit = match @counts.get(rule) {
    some(:exactly(count)) => return min(count, most)
    some(:more_than(count)) if count >= most => return most
    // A count only stops early once, so that it's never made a third time.
    some(:more_than(_)) => scanner.row_count()
    none => most
  }

  // The counts mustn't outgrow the table, since the rules that needed them may have been dropped.
  if @counts.size / scanner.columns.size > scanner.row_count() / cells_per_count { @counts.clear() }

  if not @groupings.has(fields) { @groupings[fields] = scanner.grouped_by(fields) }
  proof rules.grouping_needs(@groupings[fields].lists, columns, fields, target)
  count = scanner.count_exceptions(@groupings[fields], target, limit) else {
    @counts[rule] = :more_than(limit)
    return most
  }

  @counts[rule] = :exactly(count)
  min(count, most)
}

// The claims above are written in terms of these definitions.

pub spec fn CheckedRule.is_of(self, columns: [Column]) -> Bool {
  @target < columns.size
    and (every field in @fields { field < columns.size })
    and rules.is_grouping(@groups.lists, columns, @fields)
    and needs(columns, @fields, @target, @exception_count)
    and not needs(columns, @fields, @target, @exception_count + 1)
}

// All that it remembers is true of these columns.
pub spec fn Weigher.is_of(self, columns: [Column]) -> Bool {
  (every fields, it in @groupings { rules.is_grouping(it.lists, columns, fields) })
    and every (fields, target), it in @counts {
      match it {
        :exactly(count) => {
          needs(columns, fields, target, count) and not needs(columns, fields, target, count + 1)
        }
        :more_than(count) => needs(columns, fields, target, count + 1)
      }
    }
}

spec fn is_comparable(columns: [Column], fields: [Size], row: Int) -> Bool {
  not any field in fields {
    field < columns.size
      and columns[field].nulls is :distinct
      and 0 <= row < columns[field].cells.size
      and columns[field].cells[row] is none
  }
}

// Whether a row agrees with an earlier one that stays.
spec fn repeats(columns: [Column], fields: [Size], gone: [Int], row: Int) -> Bool {
  any earlier in 0..row {
    not gone.has(earlier) and agree(columns, fields, earlier, row)
  }
}

pub spec fn supports(
  columns: [Column],
  fields: [Size],
  target: Int,
  gone: [Int],
  row: Int,
) -> Bool {
  not gone.has(row)
    and if target == rules.key_target(columns) {
      is_comparable(columns, fields, row)
    } else {
      repeats(columns, fields, gone, row)
    }
}

pub spec fn support_without(columns: [Column], fields: [Size], target: Int, gone: [Int]) -> Int {
  range_list(0, row_count(columns)).count(row => supports(columns, fields, target, gone, row))
}

pub spec fn is_support(
  columns: [Column],
  fields: [Size],
  target: Int,
  count: Int,
  support: Int,
) -> Bool {
  opaque
  every gone: List<Int> {
    if holds_without(columns, fields, target, gone) and gone.size == count {
      support_without(columns, fields, target, gone) == support
    }
  }
}

// Without any one of the fields, at least this many rows would have to go.
pub spec fn each_loss_needs(columns: [Column], fields: [Size], target: Int, count: Int) -> Bool {
  every lost in fields {
    needs(columns, fields.filter(field => field != lost), target, count)
  }
}

pub spec fn is_margin(
  columns: [Column],
  fields: [Size],
  target: Int,
  count: Int,
  margin: Int?,
) -> Bool {
  opaque
  rise = margin else return fields.size == 0
  each_loss_needs(columns, fields, target, count + rise)
    and not each_loss_needs(columns, fields, target, count + rise + 1)
}

pub spec fn is_evidence(columns: [Column], fields: [Size], target: Int, counted: Evidence) -> Bool {
  opaque
  count = counted.exception_count
  needs(columns, fields, target, count)
    and not needs(columns, fields, target, count + 1)
    and is_support(columns, fields, target, count, counted.support)
    and is_margin(columns, fields, target, count, counted.margin)
}
