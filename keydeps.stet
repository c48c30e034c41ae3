// Discovers which small sets of a table's fields identify a row or determine another field.
//
// The terms that the claims here use are defined in claims/definitions.stet.

pub module

must not panic

import ./column { Column, max_rows }
import ./evidence { CheckedRule, Weigher }
import ./exceptions
import ./printing { quoted, quoted_if_needed, short_form, shortened, stay_apart }
import ./rules
import ./scanner { Scanner }
import ./search

part names, claims/definitions, claims/theorems
part proofs/keydeps, proofs/implied, proofs/shortlist, proofs/agreement

// Whether one null matches another, `:matching` as in SQL's GROUP BY, or `:distinct` as in its `=`.
pub type Nulls = column.Nulls

pub type Rule =
  // No two rows match on all of these fields.
  | key(fields: List<Text>)
  // Any two rows that match on all of these fields also match on the dependent one.
  | dependency(fields: List<Text>, dependent: Text)

// The fields that identify a row, or that determine the dependent one.
pub fn Rule.fields(self) -> [Text] {
  claim if self is :key(fields) { result == fields }
  claim if self is :dependency(fields, _) { result == fields }

  match self {
    :key(fields) | :dependency(fields, _) => fields
  }
}

// The field that's determined, or none for a key.
pub fn Rule.dependent(self) -> Text? {
  claim if self is :key(_) { result is none }
  claim if self is :dependency(_, name) { result == name }

  if self is :dependency(_, name) { name } else { none }
}

Rule is Shown {
  fn text(self) -> Text {
    fields = @fields().map(quoted_if_needed).join(", ")
    match self {
      :key(_) => "key ({fields})"
      :dependency(_, dependent) => "({fields}) -> {quoted_if_needed(dependent)}"
    }
  }
}

// A `row` that stands in a rule's way, and a row that stays, which it `conflicts_with`. The two
// are a counterexample to the rule.
pub type Exception = exceptions.Exception

// A rule that would hold without these rows, and with no fewer gone.
pub data NearMiss { rule: Rule, exceptions: List<Exception> }

// What `discover` found. Rules with fewer fields come first, and the rest of the order follows the
// table's fields.
pub data Findings {
  // Every rule that holds in all the rows, and has no field to spare.
  exact: List<Rule>,
  // Every rule that has exceptions, but no more than were allowed, and that would have too many if
  // it lost a field.
  near_misses: List<NearMiss>,
}

// The fields of each exact key.
pub fn Findings.keys(self) -> List<List<Text>> {
  claim result == @exact.filter(rule => rule is :key(_)).map(rule => rule.fields())
  claim every fields: List<Text> { result.has(fields) == @exact.has(:key(fields)) }

  @exact.filter_map(rule => if rule is :key(fields) { fields } else { none })
}

// How far to believe a rule: its `support`, `margin`, `strength()` and `exception_count`.
pub type Evidence = evidence.Evidence

// A rule on a shortlist. It's exact if it has no exceptions, and otherwise a near miss.
pub data RankedRule { rule: Rule, evidence: Evidence, exceptions: List<Exception> }

// Which rules a shortlist is of. The names are those of dependent fields.
pub type Seek = everything | keys | dependencies(List<Text>) | keys_and_dependencies(List<Text>)

pub type Problem =
  | unknown_field(Text)
  | repeated_field(Text)
  | wrong_cell_count(expected: Int, found: Int)
  | too_many_rows

Problem is Shown {
  fn text(self) -> Text {
    match self {
      :unknown_field(name) => "the table has no field named {quoted(name)}"
      :repeated_field(name) => "two fields are both named {quoted(name)}"
      :wrong_cell_count(expected, found) => {
        "the row has {found.with_noun("cell", "cells")}, and should have {expected}"
      }
      :too_many_rows => "a table can't have more than {max_rows.with_commas()} rows"
    }
  }
}

// The records to examine. Rows are numbered from 0, in the order that they were added.
pub type Table {
  pub readonly fields: List<Text>,
  pub readonly nulls: Nulls,
  pub readonly row_count: Size,
  // A column for each field, and then one in which no two rows match. A key is a set of fields
  // that determines that last column, so keys need no logic of their own.
  columns: List<Column>,
}
  claim @columns.size == @fields.size + 1
  claim @fields.all_distinct(name => name)
  claim every it in @columns { it.codes.size == @row_count }
  claim every field in 0..@fields.size { @columns[field].nulls == @nulls }
  claim @columns[@fields.size].nulls is :distinct
  claim every cell in @columns[@fields.size].cells { cell is none }

// Makes an empty table. Its choice about nulls applies to every question that it's asked.
pub fn Table.new(fields: [Text], nulls: Nulls) -> Table fails Problem {
  claim terminates
  claim succeeds == fields.all_distinct(name => name)
  claim succeeds or (fails :repeated_field(name) and fields.count_of(name) >= 2)
  claim if succeeds {
    result.fields == fields and result.nulls == nulls and result.row_count == 0
  }

  var seen = Set<Text>()
  for at, name in fields {
    invariant every other: Text { seen.has(other) == fields[..at].has(other) }

    if seen.has(name) { fail :repeated_field(name) }
    seen.add(name)
  }

  columns = fields.map(_ => Column.new(nulls)) + [Column.new(:distinct)]
  Table { fields, nulls, row_count: 0, columns }
}

// Adds a row that has a cell for each field, where `none` is a null. Texts match only if they're
// the same byte for byte. A row that's refused leaves the table as it was.
pub fn Table.add(edit self, cells: [Text?]) fails Problem {
  claim terminates
  claim succeeds == (cells.size == @fields.size and old @row_count < max_rows)
  claim if fails { identical(self, old self) }
  claim if fails {
    if cells.size == @fields.size {
      fails :too_many_rows
    } else {
      fails :wrong_cell_count(expected, found) and expected == @fields.size and found == cells.size
    }
  }

  claim @fields == old @fields and @nulls == old @nulls
  claim if succeeds {
    @row_count == old @row_count + 1
      and every field, cell in cells { @cells(field) == (old self).cells(field) + [cell] }
  }

  if cells.size != @fields.size { fail :wrong_cell_count(@fields.size, cells.size) }
  if @row_count >= max_rows { fail :too_many_rows }

  for field, cell in cells { @columns[field].push(cell) }
  @columns[@fields.size].push(none)
  @row_count += 1
}

// Finds the keys and dependencies that have up to `max_fields` determining fields, and the near
// misses that have up to `max_exceptions` rows in their way.
pub fn Table.discover(self, max_fields: Size, max_exceptions: Size = 0) -> Findings {
  claim terminates
  claim every rule in result.exact {
    @is_candidate(rule, max_fields) and @has_exceptions(rule, []) and @spares_none(rule, 0)
  }

  claim every miss in result.near_misses {
    @is_candidate(miss.rule, max_fields)
      and 1 <= miss.exceptions.size <= max_exceptions
      and @has_exceptions(miss.rule, miss.exceptions)
      and is_by_row(miss.exceptions)
      and @keeps_earliest(miss.rule, miss.exceptions)
      and @spares_none(miss.rule, max_exceptions)
  }

  // Nothing is missed.
  claim every rule: Rule {
    if @is_candidate(rule, max_fields) and @holds(rule) and @spares_none(rule, 0) {
      result.exact.has(rule)
    }
  }

  claim every rule: Rule {
    if @is_candidate(rule, max_fields)
        and @nearly_holds(rule, max_exceptions)
        and @spares_none(rule, max_exceptions) {
      any miss in result.near_misses { miss.rule == rule }
    }
  }

  // No true rule is hidden. However its fields are listed, and even if some could be spared, it's
  // reported with those fields or with some of them.
  claim every rule: Rule {
    if @is_discoverable(rule, max_fields) {
      any reported in result.exact { reported.implies(rule) }
    }
  }

  // The order is strict, so no rule is listed twice.
  claim @are_in_order(result.exact) and @are_in_order(result.near_misses.map(miss => miss.rule))

  is_sought = List.filled(@columns.size, true)
  query = search.Query { max_fields, max_exceptions, is_sought }
  found = search.run(@columns, query)
  var exact = List<Rule>(), near_misses = List<NearMiss>()
  for at, finding in found {
    invariant @are_in_order(exact) and @are_in_order(near_misses.map(miss => miss.rule))
    invariant every rule in exact {
      any done in 0..at { @is_rule_of(rule, found[done]) }
    }

    invariant every miss in near_misses {
      any done in 0..at { @is_rule_of(miss.rule, found[done]) }
    }

    // No finding is dropped.
    invariant every done in 0..at { @lists(exact, near_misses, found[done]) }

    rule = @rule(finding.fields, finding.target)
    proof finding_is_candidate(self, rule, finding, max_fields, max_exceptions)
    proof same_finding(self, rule, finding, max_fields, max_exceptions)
    proof comes_last(self, rule, found, at)
    if finding.exceptions.is_empty() {
      exact.push(rule)
    } else {
      near_misses.push(NearMiss { rule, exceptions: finding.exceptions })
    }
  }

  proof lists_every_rule(self, found, exact, near_misses, query)
  prove every rule: Rule {
    if @is_discoverable(rule, max_fields) {
      any reported in exact { reported.implies(rule) }
    }
  } by {
    implied_in_any_order(self, rule, exact, max_fields)
  }

  Findings { exact, near_misses }
}

// Returns those of `discover`'s rules that are sought, name no field in `without`, and have at
// least `min_strength`. The strongest come first, then those with fewer exceptions, and then
// `discover`'s order decides.
pub fn Table.shortlist(
  self,
  max_fields: Size,
  max_exceptions: Size = 0,
  min_strength: Size = 1,
  without: [Text] = [],
  seek: Seek = :everything,
) -> List<RankedRule> fails Problem {
  spec names = without + seek.dependents()

  claim terminates
  claim succeeds == every name in names { @fields.has(name) }
  claim succeeds or (fails :unknown_field(name) and not @fields.has(name) and names.has(name))
  claim if succeeds {
    every it in result {
      @is_reportable(it.rule, max_fields, max_exceptions)
        and it.rule.is_asked_for(without, seek)
        and it.evidence.strength() >= min_strength
        and @is_accurate(it)
    }
  }

  // Nothing is missed.
  claim if succeeds {
    every rule: Rule {
      if @is_reportable(rule, max_fields, max_exceptions)
          and rule.is_asked_for(without, seek)
          and @has_strength(rule, min_strength) {
        any it in result { it.rule == rule }
      }
    }
  }

  claim if succeeds { @are_ranked(result) and result.all_distinct(it => it.rule) }

  left_out = @positions(without)
  is_sought = @sought_targets(seek)
  query = search.Query { max_fields, max_exceptions, left_out, is_sought, min_strength }
  found = search.run(@columns, query)
  var listed = List<RankedRule>()
  for at, finding in found {
    invariant listed.size == at and every done in 0..at { @stands_for(listed[done], found[done]) }

    listed.push(RankedRule {
      rule: @rule(finding.fields, finding.target),
      evidence: finding.evidence else never,
      exceptions: finding.exceptions,
    })
  }

  prove every at, it in listed {
    @is_reportable(it.rule, max_fields, max_exceptions)
      and it.rule.is_asked_for(without, seek)
      and it.evidence.strength() >= min_strength
      and @is_accurate(it)
  } by {
    belongs_on_shortlist(self, it, found[at], query, without, seek, min_strength)
  }

  prove every rule: Rule {
    if @is_reportable(rule, max_fields, max_exceptions)
        and rule.is_asked_for(without, seek)
        and @has_strength(rule, min_strength) {
      any it in listed { it.rule == rule }
    }
  } by {
    is_shortlisted(self, rule, listed, found, query, without, seek, min_strength)
  }

  proof keeps_search_order(self, listed, found)
  @rank(edit listed)
  listed
}

// Returns the fewest rows that would have to go for a rule to hold, in order. There are none if it
// holds already. Where there's a choice, earlier rows stay.
pub fn Table.exceptions(self, rule: Rule) -> List<Exception> fails Problem {
  claim terminates
  claim succeeds == @has_fields_of(rule)
  claim succeeds or (fails :unknown_field(name) and @lacks_field_of(rule, name))
  claim if succeeds { @has_exceptions(rule, result) }
  claim if succeeds { is_by_row(result) and @keeps_earliest(rule, result) }

  (fields, target) = @fields_and_target(rule)
  var scanner = Scanner.new(@columns)
  groups = scanner.grouped_by(fields)
  found = scanner.find_exceptions(groups, target, @row_count) else {
    proof rules.sample_needs(groups.lists, @columns, fields, target, @row_count + 1)
    proof rules.needs_at_most_all(@columns, fields, target)
    never  // There can't be more exceptions than rows.
  }

  proof rules.grouping_answers(groups.lists, @columns, fields, target, found)
  proof same_answer(self, rule, fields, target, found)
  found
}

// Counts the evidence for any rule, over all the rows. A field that's listed twice counts once.
pub fn Table.evidence(self, rule: Rule) -> Evidence fails Problem {
  claim terminates
  claim succeeds == @has_fields_of(rule)
  claim succeeds or (fails :unknown_field(name) and @lacks_field_of(rule, name))
  claim if succeeds { @has_evidence(rule, result) }

  (listed, target) = @fields_and_target(rule)
  fields = without_repeats(listed)

  var scanner = Scanner.new(@columns)
  groups = scanner.grouped_by(fields)
  proof rules.grouping_needs(groups.lists, @columns, fields, target)
  exception_count = scanner.count_exceptions(groups, target, @row_count) else {
    proof rules.needs_at_most_all(@columns, fields, target)
    never  // There can't be more exceptions than rows.
  }

  var weigher = Weigher.new()
  checked = CheckedRule { fields, target, groups, exception_count }
  counted = weigher.weigh(checked, 0, edit scanner) else never  // No rule is weaker than 0.
  proof same_evidence(self, rule, fields, target, counted)
  counted
}

// Prints a rule with each name of more than `max_chars` code points cut to that many, and `…`.
// Fields that would be cut to the same text are printed whole, so no two rules print alike.
pub fn Table.shortened_text(self, rule: Rule, max_chars: Size) -> Text fails Problem {
  claim terminates
  claim succeeds == @has_fields_of(rule)
  claim succeeds or (fails :unknown_field(name) and @lacks_field_of(rule, name))
  claim if succeeds {
    any short: Rule {
      @is_short_form(short, rule, max_chars) and result == short.text()
    }
  }

  @with_short_names(rule, max_chars).text()
}

// The sort is stable, so ties stay in the search's order.
fn Table.rank(self, edit listed: [RankedRule]) {
  proved require @are_in_order(listed.map(it => it.rule))
  claim is_permutation(listed, old listed) and @are_ranked(listed)

  listed.sort_by(it => (-it.evidence.strength(), it.exceptions.size))
}
