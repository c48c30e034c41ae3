// A slow model, written from the spec's words. It compares cells pair by pair, tries every way of
// removing rows, and calls none of the package's logic.

import keydeps { Evidence, Exception, Nulls, RankedRule, Rule, Seek, Table }

pub data Model { fields: List<Text>, rows: List<List<Text?>>, nulls: Nulls }

// There are few values, so that rows often match. An empty text must not be taken for a null.
pub type Cell = null | empty | x | y

// A generated table. It's small because the model takes exponential time.
pub data Sample { rows: List<[Cell; 4]>, nulls: Nulls } where rows.size <= 8

// A generated limit.
pub type Small = Int where 0 <= it <= 5

// The names aren't in alphabetical order, so that it can't pass for the table's order.
pub fn Sample.model(self) -> Model {
  Model { fields: ["c", "a", "d", "b"], rows: @rows.map(row => row.map(text_of)), nulls: @nulls }
}

fn text_of(cell: Cell) -> Text? {
  match cell {
    :null => none
    :empty => ""
    :x => "x"
    :y => "y"
  }
}

pub fn Model.table(self) -> Table {
  var records = Table.new(@fields, @nulls)
  for row in @rows { records.add(row) }
  records
}

// The table as it would be if it had never had these fields.
pub fn Model.without(self, left_out: [Text]) -> Model {
  fields = @fields.filter(name => not left_out.has(name))
  Model { fields, rows: @rows.map(row => fields.map(name => row[@position(name)])), nulls: @nulls }
}

fn Model.position(self, name: Text) -> Int {
  @fields.find(name) else panic("the model has no such field")
}

fn Model.rows_match(self, a: Int, b: Int, name: Text) -> Bool {
  field = @position(name)
  @rows[a][field] == @rows[b][field] and (@rows[a][field] is not none or @nulls is :matching)
}

pub fn Model.breaks(self, rule: Rule, a: Int, b: Int) -> Bool {
  a != b and match rule {
    :key(fields) => fields.all(name => @rows_match(a, b, name))
    :dependency(fields, dependent) => {
      fields.all(name => @rows_match(a, b, name)) and not @rows_match(a, b, dependent)
    }
  }
}

// Every pair of rows that breaks a rule.
pub fn Model.conflicts(self, rule: Rule) -> List<(Int, Int)> {
  var pairs = List<(Int, Int)>()
  for a in 0..@rows.size {
    for b in 0..a {
      if @breaks(rule, a, b) { pairs.push((a, b)) }
    }
  }

  pairs
}

pub fn Model.fewest_to_remove(self, rule: Rule) -> Int { fewest_to_part(@conflicts(rule)) }

// One of the first pair's rows has to go, so this tries each.
fn fewest_to_part(pairs: [(Int, Int)]) -> Int {
  (a, b) = pairs.first() else return 0
  1 + min(fewest_to_part(without_row(pairs, a)), fewest_to_part(without_row(pairs, b)))
}

fn without_row(pairs: [(Int, Int)], row: Int) -> List<(Int, Int)> {
  pairs.filter(((a, b)) => a != row and b != row)
}

// The rows that break a rule with the first row that stays in their group, in order.
pub fn Model.exceptions(self, rule: Rule) -> List<Exception> {
  var found = List<Exception>()
  for row in 0..@rows.size {
    kept = @first_to_stay(rule, row)
    if @breaks(rule, row, kept) { found.push(Exception { row, conflicts_with: kept }) }
  }

  found
}

// Of the rows that match this one on a rule's fields, the first that has the fewest conflicts.
fn Model.first_to_stay(self, rule: Rule, row: Int) -> Int {
  group = List.filled_by(@rows.size, other => other).filter(other => {
    other == row or fields_of(rule).all(name => @rows_match(row, other, name))
  })

  group.min_by(a => (group.count(b => @breaks(rule, a, b)), a)) else panic("a row is in its group")
}

pub fn Model.evidence(self, rule: Rule) -> Evidence {
  exception_count = @fewest_to_remove(rule)
  rises =
    fields_of(rule).map(lost => @fewest_to_remove(without_field(rule, lost)) - exception_count)
  Evidence { support: @support(rule), margin: rises.min(), exception_count }
}

fn Model.support(self, rule: Rule) -> Int {
  gone = @exceptions(rule).map(it => it.row)
  staying = List.filled_by(@rows.size, row => row).filter(row => not gone.has(row))
  staying.count(row => match rule {
    :key(fields) =>
      @nulls is :matching or fields.all(name => @rows[row][@position(name)] is not none)
    :dependency(fields, _) => {
      staying.any(other => other < row and fields.all(name => @rows_match(other, row, name)))
    }
  })
}

fn without_field(rule: Rule, lost: Text) -> Rule {
  rest = fields_of(rule).filter(name => name != lost)
  if rule is :dependency(_, dependent) { :dependency(rest, dependent) } else { :key(rest) }
}

// Every key and dependency that could be stated, including those such as (a, b) -> a. They're made
// in the order that rules are listed in, and not sorted into it.
pub fn Model.rules(self) -> List<Rule> {
  var rules = List<Rule>()
  for size in 0..=@fields.size {
    for fields in choices(@fields, size) {
      for dependent in @fields { rules.push(:dependency(fields, dependent)) }
      rules.push(:key(fields))
    }
  }

  rules
}

// Every way to choose `size` of the names. Those that have the first name come first.
fn choices(names: [Text], size: Int) -> List<List<Text>> {
  if size == 0 { return [[]] }
  if names.is_empty() { return [] }
  choices(names[1..], size - 1).map(rest => names[..1] + rest) + choices(names[1..], size)
}

// The rules that hold if `limit` rows may go, and wouldn't with any smaller set of their fields.
pub fn Model.minimal_rules(self, max_fields: Int, limit: Int) -> List<Rule> {
  simplest(@rules().filter(rule => @fewest_to_remove(rule) <= limit), max_fields)
}

// It's made in order, one strength and count of exceptions at a time, and not sorted.
pub fn Model.shortlist(self, max_fields: Int, limit: Int, min_strength: Int) -> List<RankedRule> {
  found = @minimal_rules(max_fields, 0) + @minimal_rules(max_fields, limit)
  all = @rules().filter(rule => found.has(rule)).map(rule => {
    RankedRule { rule, evidence: @evidence(rule), exceptions: @exceptions(rule) }
  })

  var listed = List<RankedRule>()
  for strength in reverse min_strength..@rows.size + 1 {
    for count in 0..=limit {
      listed.extend(
        all.filter(it => strength_of(it.evidence) == strength and it.exceptions.size == count)
      )
    }
  }

  listed
}

pub fn is_sought(rule: Rule, seek: Seek) -> Bool {
  match seek {
    :everything => true
    :keys => rule is :key(_)
    :dependencies(names) => rule is :dependency(_, name) and names.has(name)
    :keys_and_dependencies(names) => is_sought(rule, :keys) or is_sought(rule, :dependencies(names))
  }
}

fn strength_of(evidence: Evidence) -> Int {
  min(evidence.support, evidence.margin else evidence.support)
}

// Leaves out each rule that's too long, says nothing, or has a simpler form among the others.
pub fn simplest(within: [Rule], max_fields: Int) -> List<Rule> {
  within.filter(rule => {
    fields = fields_of(rule)
    fields.size <= max_fields
      and not (dependent_of(rule) is some(name) and fields.has(name))
      and not within.any(other => is_simpler(other, rule))
  })
}

fn is_simpler(a: Rule, b: Rule) -> Bool {
  a != b and dependent_of(a) == dependent_of(b) and fields_of(a).all(it => fields_of(b).has(it))
}

pub fn fields_of(rule: Rule) -> List<Text> {
  match rule {
    :key(fields) | :dependency(fields, _) => fields
  }
}

fn dependent_of(rule: Rule) -> Text? {
  if rule is :dependency(_, name) { name } else { none }
}
