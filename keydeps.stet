// Discovers which small sets of a table's fields identify a row or determine another field.

pub module

must not panic

import ./column { Column, max_rows }
import ./evidence { CheckedRule, Weigher }
import ./exceptions
import ./printing { quoted, quoted_if_needed, short_form, shortened, stay_apart }
import ./rules
import ./scanner { Scanner }
import ./search

part proofs/keydeps, proofs/implied, proofs/shortlist, proofs/agreement

// Whether one null matches another, `:matching` as in SQL's GROUP BY, or `:distinct` as in its `=`.
pub type Nulls = column.Nulls

pub type Rule =
  // No two rows match on all of these fields.
  | key(fields: List<Text>)
  // Any two rows that match on all of these fields also match on the dependent one.
  | dependency(fields: List<Text>, dependent: Text)

// The fields that identify a row, or that determine the dependent one.
pub fn Rule.fields(self) -> [Text] {
  claim if self is :key(fields) { result == fields }
  claim if self is :dependency(fields, _) { result == fields }

  match self {
    :key(fields) | :dependency(fields, _) => fields
  }
}

// The field that's determined, or none for a key.
pub fn Rule.dependent(self) -> Text? {
  claim if self is :key(_) { result is none }
  claim if self is :dependency(_, name) { result == name }

  if self is :dependency(_, name) { name } else { none }
}

Rule is Shown {
  fn text(self) -> Text {
    fields = @fields().map(quoted_if_needed).join(", ")
    match self {
      :key(_) => "key ({fields})"
      :dependency(_, dependent) => "({fields}) -> {quoted_if_needed(dependent)}"
    }
  }
}

// A `row` that stands in a rule's way, and a row that stays, which it `conflicts_with`. The two
// are a counterexample to the rule.
pub type Exception = exceptions.Exception

// A rule that would hold without these rows, and with no fewer gone.
pub data NearMiss { rule: Rule, exceptions: List<Exception> }

// What `discover` found. Rules with fewer fields come first, and the rest of the order follows the
// table's fields.
pub data Findings {
  // Every rule that holds in all the rows, and has no field to spare.
  exact: List<Rule>,
  // Every rule that has exceptions, but no more than were allowed, and that would have too many if
  // it lost a field.
  near_misses: List<NearMiss>,
}

// The fields of each exact key.
pub fn Findings.keys(self) -> List<List<Text>> {
  claim result == @exact.filter(rule => rule is :key(_)).map(rule => rule.fields())
  claim every fields: List<Text> { result.has(fields) == @exact.has(:key(fields)) }

  @exact.filter_map(rule => if rule is :key(fields) { fields } else { none })
}

// How far to believe a rule: its `support`, `margin`, `strength()` and `exception_count`.
pub type Evidence = evidence.Evidence

// A rule on a shortlist. It's exact if it has no exceptions, and otherwise a near miss.
pub data RankedRule { rule: Rule, evidence: Evidence, exceptions: List<Exception> }

// Which rules a shortlist is of. The names are those of dependent fields.
pub type Seek = everything | keys | dependencies(List<Text>) | keys_and_dependencies(List<Text>)

pub type Problem =
  | unknown_field(Text)
  | repeated_field(Text)
  | wrong_cell_count(expected: Int, found: Int)
  | too_many_rows

Problem is Shown {
  fn text(self) -> Text {
    match self {
      :unknown_field(name) => "the table has no field named {quoted(name)}"
      :repeated_field(name) => "two fields are both named {quoted(name)}"
      :wrong_cell_count(expected, found) => {
        "the row has {found.with_noun("cell", "cells")}, and should have {expected}"
      }
      :too_many_rows => "a table can't have more than {max_rows.with_commas()} rows"
    }
  }
}

// The records to examine. Rows are numbered from 0, in the order that they were added.
pub type Table {
  pub readonly fields: List<Text>,
  pub readonly nulls: Nulls,
  pub readonly row_count: Size,
  // A column for each field, and then one in which no two rows match. A key is a set of fields
  // that determines that last column, so keys need no logic of their own.
  columns: List<Column>,
}
  claim @columns.size == @fields.size + 1
  claim @fields.all_distinct(name => name)
  claim every it in @columns { it.codes.size == @row_count }
  claim every field in 0..@fields.size { @columns[field].nulls == @nulls }
  claim @columns[@fields.size].nulls is :distinct
  claim every cell in @columns[@fields.size].cells { cell is none }

// Makes an empty table. Its choice about nulls applies to every question that it's asked.
pub fn Table.new(fields: [Text], nulls: Nulls) -> Table fails Problem {
  claim terminates
  claim succeeds == fields.all_distinct(name => name)
  claim succeeds or (fails :repeated_field(name) and fields.count_of(name) >= 2)
  claim if succeeds {
    result.fields == fields and result.nulls == nulls and result.row_count == 0
  }

  var seen = Set<Text>()
  for at, name in fields {
    invariant every other: Text { seen.has(other) == fields[..at].has(other) }

    if seen.has(name) { fail :repeated_field(name) }
    seen.add(name)
  }

  columns = fields.map(_ => Column.new(nulls)) + [Column.new(:distinct)]
  Table { fields, nulls, row_count: 0, columns }
}

// Adds a row that has a cell for each field, where `none` is a null. Texts match only if they're
// the same byte for byte. A row that's refused leaves the table as it was.
pub fn Table.add(edit self, cells: [Text?]) fails Problem {
  claim terminates
  claim succeeds == (cells.size == @fields.size and old @row_count < max_rows)
  claim if fails { identical(self, old self) }
  claim if fails {
    if cells.size == @fields.size {
      fails :too_many_rows
    } else {
      fails :wrong_cell_count(expected, found) and expected == @fields.size and found == cells.size
    }
  }

  claim @fields == old @fields and @nulls == old @nulls
  claim if succeeds {
    @row_count == old @row_count + 1
      and every field, cell in cells { @cells(field) == (old self).cells(field) + [cell] }
  }

  if cells.size != @fields.size { fail :wrong_cell_count(@fields.size, cells.size) }
  if @row_count >= max_rows { fail :too_many_rows }

  for field, cell in cells { @columns[field].push(cell) }
  @columns[@fields.size].push(none)
  @row_count += 1
}

// Finds the keys and dependencies that have up to `max_fields` determining fields, and the near
// misses that have up to `max_exceptions` rows in their way.
pub fn Table.discover(self, max_fields: Size, max_exceptions: Size = 0) -> Findings {
  claim terminates
  claim every rule in result.exact {
    @is_candidate(rule, max_fields) and @has_exceptions(rule, []) and @spares_none(rule, 0)
  }

  claim every miss in result.near_misses {
    @is_candidate(miss.rule, max_fields)
      and 1 <= miss.exceptions.size <= max_exceptions
      and @has_exceptions(miss.rule, miss.exceptions)
      and is_by_row(miss.exceptions)
      and @keeps_earliest(miss.rule, miss.exceptions)
      and @spares_none(miss.rule, max_exceptions)
  }

  // Nothing is missed.
  claim every rule: Rule {
    if @is_candidate(rule, max_fields) and @holds(rule) and @spares_none(rule, 0) {
      result.exact.has(rule)
    }
  }

  claim every rule: Rule {
    if @is_candidate(rule, max_fields)
        and @nearly_holds(rule, max_exceptions)
        and @spares_none(rule, max_exceptions) {
      any miss in result.near_misses { miss.rule == rule }
    }
  }

  // No true rule is hidden. However its fields are listed, and even if some could be spared, it's
  // reported with those fields or with some of them.
  claim every rule: Rule {
    if @is_discoverable(rule, max_fields) {
      any reported in result.exact { reported.implies(rule) }
    }
  }

  // The order is strict, so no rule is listed twice.
  claim @are_in_order(result.exact) and @are_in_order(result.near_misses.map(miss => miss.rule))

  is_sought = List.filled(@columns.size, true)
  query = search.Query { max_fields, max_exceptions, is_sought }
  found = search.run(@columns, query)
  var exact = List<Rule>(), near_misses = List<NearMiss>()
  for at, finding in found {
    invariant @are_in_order(exact) and @are_in_order(near_misses.map(miss => miss.rule))
    invariant every rule in exact {
      any done in 0..at { @is_rule_of(rule, found[done]) }
    }

    invariant every miss in near_misses {
      any done in 0..at { @is_rule_of(miss.rule, found[done]) }
    }

    // No finding is dropped.
    invariant every done in 0..at { @lists(exact, near_misses, found[done]) }

    rule = @rule(finding.fields, finding.target)
    proof finding_is_candidate(self, rule, finding, max_fields, max_exceptions)
    proof same_finding(self, rule, finding, max_fields, max_exceptions)
    proof comes_last(self, rule, found, at)
    if finding.exceptions.is_empty() {
      exact.push(rule)
    } else {
      near_misses.push(NearMiss { rule, exceptions: finding.exceptions })
    }
  }

  proof lists_every_rule(self, found, exact, near_misses, query)
  prove every rule: Rule {
    if @is_discoverable(rule, max_fields) {
      any reported in exact { reported.implies(rule) }
    }
  } by {
    implied_in_any_order(self, rule, exact, max_fields)
  }

  Findings { exact, near_misses }
}

// Someone who's told of no key can conclude that no `max_fields` fields identify the rows.
pub proof fn no_key_means_none(
  records: Table,
  fields: List<Text>,
  max_fields: Size,
  max_exceptions: Size,
) {
  require fields.size <= max_fields, every name in fields { records.fields.has(name) }
  claim if records.discover(max_fields, max_exceptions) returns found {
    if found.keys().is_empty() {
      any a in 0..records.row_count {
        any b in 0..records.row_count {
          a != b and every name in fields { records.rows_match(name, a, b) }
        }
      }
    }
  }
}

// Returns those of `discover`'s rules that are sought, name no field in `without`, and have at
// least `min_strength`. The strongest come first, then those with fewer exceptions, and then
// `discover`'s order decides.
pub fn Table.shortlist(
  self,
  max_fields: Size,
  max_exceptions: Size = 0,
  min_strength: Size = 1,
  without: [Text] = [],
  seek: Seek = :everything,
) -> List<RankedRule> fails Problem {
  spec names = without + seek.dependents()

  claim terminates
  claim succeeds == every name in names { @fields.has(name) }
  claim succeeds or (fails :unknown_field(name) and not @fields.has(name) and names.has(name))
  claim if succeeds {
    every it in result {
      @is_reportable(it.rule, max_fields, max_exceptions)
        and it.rule.is_asked_for(without, seek)
        and it.evidence.strength() >= min_strength
        and @is_accurate(it)
    }
  }

  // Nothing is missed.
  claim if succeeds {
    every rule: Rule {
      if @is_reportable(rule, max_fields, max_exceptions)
          and rule.is_asked_for(without, seek)
          and @has_strength(rule, min_strength) {
        any it in result { it.rule == rule }
      }
    }
  }

  claim if succeeds { @are_ranked(result) and result.all_distinct(it => it.rule) }

  left_out = @positions(without)
  is_sought = @sought_targets(seek)
  query = search.Query { max_fields, max_exceptions, left_out, is_sought, min_strength }
  found = search.run(@columns, query)
  var listed = List<RankedRule>()
  for at, finding in found {
    invariant listed.size == at and every done in 0..at { @stands_for(listed[done], found[done]) }

    listed.push(RankedRule {
      rule: @rule(finding.fields, finding.target),
      evidence: finding.evidence else never,
      exceptions: finding.exceptions,
    })
  }

  prove every at, it in listed {
    @is_reportable(it.rule, max_fields, max_exceptions)
      and it.rule.is_asked_for(without, seek)
      and it.evidence.strength() >= min_strength
      and @is_accurate(it)
  } by {
    belongs_on_shortlist(self, it, found[at], query, without, seek, min_strength)
  }

  prove every rule: Rule {
    if @is_reportable(rule, max_fields, max_exceptions)
        and rule.is_asked_for(without, seek)
        and @has_strength(rule, min_strength) {
      any it in listed { it.rule == rule }
    }
  } by {
    is_shortlisted(self, rule, listed, found, query, without, seek, min_strength)
  }

  proof keeps_search_order(self, listed, found)
  @rank(edit listed)
  listed
}

// A rule is on the shortlist just if `discover` reports it, it's asked for, and `evidence` says
// that it's strong enough. It has that same evidence there, and the same exceptions as in other
// calls.
pub proof fn calls_agree(
  records: Table,
  rule: Rule,
  max_fields: Size,
  max_exceptions: Size,
  min_strength: Size,
  without: List<Text>,
  seek: Seek,
) {
  claim if records.shortlist(max_fields, max_exceptions, min_strength, without, seek) returns listed
      and records.discover(max_fields, max_exceptions) returns found
      and records.evidence(rule) returns counted
      and records.exceptions(rule) returns in_the_way {
    is_found = found.exact.has(rule) or any miss in found.near_misses { miss.rule == rule }
    is_listed = any it in listed { it.rule == rule }
    is_listed
        == (is_found and rule.is_asked_for(without, seek) and counted.strength() >= min_strength)
      and (every it in listed {
        if it.rule == rule { it.evidence == counted and it.exceptions == in_the_way }
      })
      and every miss in found.near_misses {
        if miss.rule == rule { miss.exceptions == in_the_way }
      }
  }

  answers_are_unique(records, rule)
}

// The sort is stable, so ties stay in the search's order.
fn Table.rank(self, edit listed: [RankedRule]) {
  proved require @are_in_order(listed.map(it => it.rule))
  claim is_permutation(listed, old listed) and @are_ranked(listed)

  listed.sort_by(it => (-it.evidence.strength(), it.exceptions.size))
}

// Whether the rules that determine each column are sought. The last column stands for keys.
fn Table.sought_targets(self, seek: Seek) -> List<Bool> fails Problem {
  claim succeeds == every name in seek.dependents() { @fields.has(name) }
  claim if succeeds { @are_sought(result, seek) }

  var is_sought = List.filled(@columns.size, seek is :everything)
  if seek is :dependencies(names) | :keys_and_dependencies(names) {
    for field in @positions(names) { is_sought[field] = true }
  }

  is_sought[@fields.size] = seek is not :dependencies(_)
  is_sought
}

fn Table.rule(self, fields: [Size], target: Size) -> Rule {
  proved require target <= @fields.size and every field in fields { field < @fields.size }
  claim @places(result.fields()) == fields
  claim @are_at(result.fields(), fields) and @is_target(result.dependent(), target)

  names = fields.map(field => @fields[field])
  if target == @fields.size { :key(names) } else { :dependency(names, @fields[target]) }
}

// Returns the fewest rows that would have to go for a rule to hold, in order. There are none if it
// holds already. Where there's a choice, earlier rows stay.
pub fn Table.exceptions(self, rule: Rule) -> List<Exception> fails Problem {
  claim terminates
  claim succeeds == @has_fields_of(rule)
  claim succeeds
    or (fails :unknown_field(name)
      and not @fields.has(name)
      and (rule.fields().has(name) or rule.dependent() == name))
  claim if succeeds { @has_exceptions(rule, result) }
  claim if succeeds { is_by_row(result) and @keeps_earliest(rule, result) }

  fields = @positions(rule.fields())
  target = if rule.dependent() is some(name) { @position(name) } else { @fields.size }
  var scanner = Scanner.new(@columns)
  groups = scanner.grouped_by(fields)
  found = scanner.find_exceptions(groups, target, @row_count) else {
    proof rules.sample_needs(groups.lists, @columns, fields, target, @row_count + 1)
    proof rules.needs_at_most_all(@columns, fields, target)
    never  // There can't be more exceptions than rows.
  }

  proof rules.grouping_answers(groups.lists, @columns, fields, target, found)
  proof same_answer(self, rule, fields, target, found)
  found
}

// Counts the evidence for any rule, over all the rows. A field that's listed twice counts once.
pub fn Table.evidence(self, rule: Rule) -> Evidence fails Problem {
  claim terminates
  claim succeeds == @has_fields_of(rule)
  claim succeeds
    or (fails :unknown_field(name)
      and not @fields.has(name)
      and (rule.fields().has(name) or rule.dependent() == name))
  claim if succeeds { @has_evidence(rule, result) }

  fields = without_repeats(@positions(rule.fields()))
  target = if rule.dependent() is some(name) { @position(name) } else { @fields.size }

  var scanner = Scanner.new(@columns)
  groups = scanner.grouped_by(fields)
  proof rules.grouping_needs(groups.lists, @columns, fields, target)
  exception_count = scanner.count_exceptions(groups, target, @row_count) else {
    proof rules.needs_at_most_all(@columns, fields, target)
    never  // There can't be more exceptions than rows.
  }

  var weigher = Weigher.new()
  checked = CheckedRule { fields, target, groups, exception_count }
  counted = weigher.weigh(checked, 0, edit scanner) else never  // No rule is weaker than 0.
  proof same_evidence(self, rule, fields, target, counted)
  counted
}

fn without_repeats(fields: [Size]) -> List<Size> {
  claim rules.same_fields(result, fields)

  var once = List<Size>()
  for field in fields { once.push_unique(field) }
  once
}

// Prints a rule with each name of more than `max_chars` code points cut to that many, and `…`.
// Fields that would be cut to the same text are printed whole, so no two rules print alike.
pub fn Table.shortened_text(self, rule: Rule, max_chars: Size) -> Text fails Problem {
  claim terminates
  claim succeeds == @has_fields_of(rule)
  claim succeeds
    or (fails :unknown_field(name)
      and not @fields.has(name)
      and (rule.fields().has(name) or rule.dependent() == name))
  claim if succeeds {
    any short: Rule {
      @is_short_form(short, rule, max_chars) and result == short.text()
    }
  }

  @with_short_names(rule, max_chars).text()
}

// Shortening never makes two rules alike, nor one like another that's in full.
pub proof fn short_rules_stay_apart(
  records: Table,
  a: Rule,
  b: Rule,
  short: Rule,
  max_chars: Size,
) {
  require records.has_fields_of(a), records.has_fields_of(b)
  require records.is_short_form(short, a, max_chars)
  claim if short == b or records.is_short_form(short, b, max_chars) { a == b }

  prove every x in records.fields {
    every y in records.fields {
      if x != y {
        short_form(x, records.fields, max_chars) != short_form(y, records.fields, max_chars)
          and short_form(x, records.fields, max_chars) != y
      }
    }
  } by {
    stay_apart(x, y, records.fields, max_chars)
  }
}

// The result is only for printing, since its names may not be the table's.
fn Table.with_short_names(self, rule: Rule, max_chars: Size) -> Rule fails Problem {
  claim succeeds == @has_fields_of(rule)
  claim if succeeds { @is_short_form(result, rule, max_chars) }

  fields = rule.fields().map(name => @short_name(name, max_chars))
  dependent = rule.dependent() else return :key(fields)
  :dependency(fields, @short_name(dependent, max_chars))
}

fn Table.short_name(self, name: Text, max_chars: Size) -> Text fails Problem {
  if not @fields.has(name) { fail :unknown_field(name) }
  shortened(name, @fields, max_chars)
}

fn Table.position(self, name: Text) -> Size fails Problem {
  @fields.find(name) else fail :unknown_field(name)
}

fn Table.positions(self, names: [Text]) -> List<Size> fails Problem {
  claim succeeds == every name in names { @fields.has(name) }
  claim if succeeds { @are_at(names, result) }

  names.map(name => @position(name))
}

// The claims above are written in terms of these definitions, which are never compiled. They speak
// only of the cells that were added, and not of codes or groups.

// The cells that were added for the field at this position. Only claims can read them.
pub spec fn Table.cells(self, field: Int) -> [Text?] {
  if 0 <= field < @columns.size { @columns[field].cells } else { [] }
}

pub spec fn Table.has_fields_of(self, rule: Rule) -> Bool {
  (every name in rule.fields() { @fields.has(name) })
    and if rule.dependent() is some(name) { @fields.has(name) } else { true }
}

// A field's position. A name that the table doesn't have comes after them all.
pub spec fn Table.place(self, name: Text) -> Size { @fields.find(name) else @fields.size }

pub spec fn Table.places(self, names: [Text]) -> [Size] { names.map(name => @place(name)) }

// A rule that's worth asking about. It has up to `max_fields` of the table's fields, each once and
// in the table's order, and any dependent field is another of the table's.
pub spec fn Table.is_candidate(self, rule: Rule, max_fields: Int) -> Bool {
  opaque
  rule.fields().size <= max_fields
    and @has_fields_of(rule)
    and @places(rule.fields()).strictly_sorted((a, b) => a < b)
    and not (rule.dependent() is some(name) and rule.fields().has(name))
}

// Rules go by their number of fields, then by the first field that differs, and then by their
// dependent field, with a key last.
pub spec fn Table.comes_before(self, a: Rule, b: Rule) -> Bool {
  opaque
  left = @places(a.fields())
  right = @places(b.fields())
  if left.size != right.size { return left.size < right.size }
  if left != right {
    return any at in 0..left.size { left[..at] == right[..at] and left[at] < right[at] }
  }

  first = a.dependent() else return false
  if b.dependent() is some(second) { @place(first) < @place(second) } else { true }
}

pub spec fn Table.are_in_order(self, listed: [Rule]) -> Bool {
  every j in 0..listed.size {
    every i in 0..j { @comes_before(listed[i], listed[j]) }
  }
}

// The two rules have the same dependent field, if any, and the other has all of this one's fields.
pub spec fn Rule.implies(self, other: Rule) -> Bool {
  @dependent() == other.dependent() and every name in @fields() { other.fields().has(name) }
}

pub spec fn Table.rows_match(self, name: Text, a: Int, b: Int) -> Bool {
  field = @fields.find(name) else return false
  cells = @cells(field)
  0 <= a < cells.size
    and 0 <= b < cells.size
    and cells[a] == cells[b]
    and (cells[a] is not none or @nulls is :matching)
}

// Whether two rows break a dependency, or a key if there's no dependent field.
pub spec fn Table.breaks(self, fields: [Text], dependent: Text?, a: Int, b: Int) -> Bool {
  a != b
    and 0 <= a < @row_count
    and 0 <= b < @row_count
    and (every name in fields { @rows_match(name, a, b) })
    and not (dependent is some(name) and @rows_match(name, a, b))
}

pub spec fn Table.holds_without(self, fields: [Text], dependent: Text?, gone: [Int]) -> Bool {
  every a: Int {
    every b: Int {
      if @breaks(fields, dependent, a, b) { gone.has(a) or gone.has(b) }
    }
  }
}

pub spec fn Table.holds(self, rule: Rule) -> Bool {
  @holds_without(rule.fields(), rule.dependent(), [])
}

// A rule holds, has up to `max_fields` of the table's fields, and isn't one such as `(a) -> a`.
pub spec fn Table.is_discoverable(self, rule: Rule, max_fields: Int) -> Bool {
  @holds(rule)
    and @has_fields_of(rule)
    and rule.fields().size <= max_fields
    and not (rule.dependent() is some(name) and rule.fields().has(name))
}

// A rule doesn't hold, but would if up to `limit` rows were gone.
pub spec fn Table.nearly_holds(self, rule: Rule, limit: Int) -> Bool {
  not @holds(rule) and any gone: List<Int> {
    gone.size <= limit and @holds_without(rule.fields(), rule.dependent(), gone)
  }
}

// At least this many rows would have to go for a rule to hold.
pub spec fn Table.needs(self, fields: [Text], dependent: Text?, count: Int) -> Bool {
  every gone: List<Int> {
    if @holds_without(fields, dependent, gone) { gone.size >= count }
  }
}

// Each exception breaks the rule with a row that stays, the rule holds among the rows that stay,
// and no fewer would do.
pub spec fn Table.has_exceptions(self, rule: Rule, found: [Exception]) -> Bool {
  opaque
  gone = found.map(it => it.row)
  (every it in found {
    @breaks(rule.fields(), rule.dependent(), it.row, it.conflicts_with)
      and not gone.has(it.conflicts_with)
  })
    and @holds_without(rule.fields(), rule.dependent(), gone)
    and @needs(rule.fields(), rule.dependent(), found.size)
}

// The exceptions are in order of their rows, and no row is listed twice.
pub spec fn is_by_row(found: [Exception]) -> Bool {
  every at in 1..found.size { found[at - 1].row < found[at].row }
}

// Every way to make a rule hold that removes no more than `count` rows removes this one.
pub spec fn Table.must_go(self, rule: Rule, row: Int, count: Int) -> Bool {
  every gone: List<Int> {
    if @holds_without(rule.fields(), rule.dependent(), gone) and gone.size <= count {
      gone.has(row)
    }
  }
}

// Each counterexample is the first row of its group that could stay, without more rows having to
// go. That settles which rows stay in a tie, too.
pub spec fn Table.keeps_earliest(self, rule: Rule, found: [Exception]) -> Bool {
  opaque
  every it in found {
    every row in 0..it.conflicts_with {
      if every name in rule.fields() { @rows_match(name, row, it.conflicts_with) } {
        @must_go(rule, row, found.size)
      }
    }
  }
}

// Without any one of a rule's determining fields, more than `limit` rows would have to go.
pub spec fn Table.spares_none(self, rule: Rule, limit: Int) -> Bool {
  opaque
  every spared in rule.fields() {
    @needs(rule.fields().filter(name => name != spared), rule.dependent(), limit + 1)
  }
}

// Whether a row counts toward a rule's support, once these rows are gone.
pub spec fn Table.supports(self, rule: Rule, gone: [Int], row: Int) -> Bool {
  if gone.has(row) { return false }
  if rule.dependent() is none {
    // Only a distinct null doesn't match itself.
    return every name in rule.fields() { @rows_match(name, row, row) }
  }

  any earlier in 0..row {
    not gone.has(earlier) and every name in rule.fields() { @rows_match(name, earlier, row) }
  }
}

pub spec fn Table.support(self, rule: Rule, gone: [Int]) -> Int {
  range_list(0, @row_count).count(row => @supports(rule, gone, row))
}

// The count is the fewest rows that would have to go, and the support is right whichever of them
// do. Losing any field would raise the count by at least the margin, and losing some field by no
// more.
pub spec fn Table.has_evidence(self, rule: Rule, counted: Evidence) -> Bool {
  opaque
  count = counted.exception_count
  @needs(rule.fields(), rule.dependent(), count)
    and not @needs(rule.fields(), rule.dependent(), count + 1)
    and (every gone: List<Int> {
      if @holds_without(rule.fields(), rule.dependent(), gone) and gone.size == count {
        @support(rule, gone) == counted.support
      }
    })
    and if counted.margin is some(rise) {
      @spares_none(rule, count + rise - 1) and not @spares_none(rule, count + rise)
    } else {
      rule.fields().size == 0
    }
}

pub spec fn Table.has_strength(self, rule: Rule, least: Int) -> Bool {
  any counted: Evidence { @has_evidence(rule, counted) and counted.strength() >= least }
}

// A rule that `discover` reports under these limits, as exact or as a near miss.
pub spec fn Table.is_reportable(self, rule: Rule, max_fields: Int, max_exceptions: Int) -> Bool {
  opaque
  @is_candidate(rule, max_fields)
    and if @holds(rule) {
      @spares_none(rule, 0)
    } else {
      @nearly_holds(rule, max_exceptions) and @spares_none(rule, max_exceptions)
    }
}

pub spec fn Seek.dependents(self) -> [Text] {
  if self is :dependencies(names) | :keys_and_dependencies(names) { names } else { [] }
}

// A rule is sought, and names no field that's left out.
pub spec fn Rule.is_asked_for(self, without: [Text], seek: Seek) -> Bool {
  opaque
  (every name in @fields() { not without.has(name) })
    and if @dependent() is some(name) {
      not without.has(name) and (seek is :everything or seek.dependents().has(name))
    } else {
      seek is :everything | :keys | :keys_and_dependencies(_)
    }
}

// The evidence and the exceptions are the rule's own.
pub spec fn Table.is_accurate(self, it: RankedRule) -> Bool {
  opaque
  @has_evidence(it.rule, it.evidence)
    and it.evidence.exception_count == it.exceptions.size
    and @has_exceptions(it.rule, it.exceptions)
    and is_by_row(it.exceptions)
    and @keeps_earliest(it.rule, it.exceptions)
}

// The stronger rule comes first, then the one with fewer exceptions.
pub spec fn Table.ranks_before(self, a: RankedRule, b: RankedRule) -> Bool {
  if a.evidence.strength() != b.evidence.strength() {
    return a.evidence.strength() > b.evidence.strength()
  }

  if a.exceptions.size != b.exceptions.size { return a.exceptions.size < b.exceptions.size }
  @comes_before(a.rule, b.rule)
}

pub spec fn Table.are_ranked(self, listed: [RankedRule]) -> Bool {
  every j in 0..listed.size {
    every i in 0..j { @ranks_before(listed[i], listed[j]) }
  }
}

// The two rules are the same but for their names, each of which is in its short form.
pub spec fn Table.is_short_form(self, short: Rule, rule: Rule, max_chars: Size) -> Bool {
  short.fields().size == rule.fields().size
    and (every at, name in rule.fields() {
      short.fields()[at] == short_form(name, @fields, max_chars)
    })
    and if rule.dependent() is some(name) {
      short.dependent() is some(it) and it == short_form(name, @fields, max_chars)
    } else {
      short.dependent() is none
    }
}
