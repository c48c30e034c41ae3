// The level-by-level search. Level k tries the sets of k fields, and skips whatever a smaller set
// has already settled. A Checker says which of a set's rules hold, and a Weigher counts their
// evidence.
//
// Fields and targets are positions, as in scanner.stet.

import ./checker { Checker, Trial }
import ./column { Column }
import ./evidence { CheckedRule, Evidence, Weigher }
import ./exceptions { Exception }
import ./groups { Groups }
import ./rules
import ./scanner { Scanner }

part proofs/search, proofs/complete

// What to search for.
pub data Query {
  max_fields: Size,
  max_exceptions: Size,
  // The search treats these fields as if they weren't there.
  left_out: List<Size> = [],
  // Whether to keep the findings for each target.
  is_sought: List<Bool>,
  // If this is given, each finding comes with its evidence, and weaker ones are dropped.
  min_strength: Size? = none,
}

// Whether sets of this size are tried on a target. One that isn't sought is still tried if there
// are larger sets to come, since knowing what a set determines lets the search skip some of those.
fn Query.tries(self, target: Size, size: Size) -> Bool {
  not @left_out.has(target) and (size < @max_fields or @is_sought.get(target) == true)
}

fn Query.targets(self, size: Size) -> List<Size> {
  claim @are_targets(result, size)

  all: List<Size> = List.filled_by(@is_sought.size, target => target)
  all.filter(target => @tries(target, size))
}

// A trial for each of these targets that's still wanted.
fn Query.trials(self, targets: [Size], wanted: [Wanted]) -> List<Trial> {
  proved require wanted.size == @is_sought.size and targets.all_distinct(target => target)
  proved require every target in targets { target < wanted.size }
  claim @are_trials(result, wanted)
  claim every target in targets { wanted[target] is :nothing or has_target(result, target) }

  var trials = List<Trial>()
  trials.reserve(targets.size)
  for at, target in targets {
    invariant @are_trials(trials, wanted) and every it in trials { targets[..at].has(it.target) }

    if wanted[target] is :nothing { continue }
    needs_evidence = @min_strength is not none and @is_sought[target]
    trials.push(Trial { target, limit: wanted[target].limit(@max_exceptions), needs_evidence })
  }

  trials
}

// The fields determine the target once the exceptions are gone.
pub data Finding {
  fields: List<Size>,
  target: Size,
  exceptions: List<Exception>,
  // It's behind a pointer, so that it costs little where there are millions of findings without it.
  evidence: Frozen<Evidence>?,
}

// What's still worth reporting about a target, for a set of fields and those that contain it.
type Wanted =
  | near_or_exact
  // Some of the fields come near already, but more of them may make the rule exact.
  | exact
  | nothing

// The most exceptions that a finding may have.
fn Wanted.limit(self, max_exceptions: Size) -> Size {
  if self is :near_or_exact { max_exceptions } else { 0 }
}

table narrower(a: Wanted, b: Wanted) -> Wanted {
  :nothing       | _        => :nothing
  _              | :nothing => :nothing
  :exact         | _        => :exact
  :near_or_exact | _        => b
}

// The sets of one size that are worth extending, with what's wanted for each target. Sets that
// start with the same fields are next to each other.
type Level = Map<List<Size>, List<Wanted>>

type Search {
  scanner: Scanner,
  query: Query,
  checker: Checker,
  weigher: Weigher = Weigher.new(),
  found: List<Finding> = [],
}
  claim @checker.is_of(@scanner.columns) and @weigher.is_of(@scanner.columns)
  claim every finding in @found {
    finding.is_right(@scanner.columns, @query.max_fields, @query.max_exceptions)
  }
  claim @query.fits(@scanner.columns)
    and every finding in @found { finding.answers(@scanner.columns, @query) }
  claim are_different(@found)

// Returns the findings in the order that they're reported in.
pub fn run(columns: [Column], query: Query) -> List<Finding> {
  spec max_fields = query.max_fields
  spec max_exceptions = query.max_exceptions

  proved require rules.is_table(columns) and query.fits(columns)
  claim every finding in result { finding.is_right(columns, max_fields, max_exceptions) }
  claim every finding in result { finding.answers(columns, query) }
  claim are_sorted(result) and every finding in result { is_ascending(finding.fields) }
  claim misses_nothing(result, columns, query)

  var scanner = Scanner.new(columns)
  key = scanner.key_target()
  order = by_variety(columns[..scanner.field_count()], query.left_out)
  checker = Checker.new(order, edit scanner)
  var search = Search { scanner, query, checker }

  targets = query.targets(0)
  var level = Level(), at_start = wanting(targets, columns.size)
  search.examine([], targets, edit at_start)
  if at_start[key] is not :nothing { level[[]] = at_start }

  for size in 1..min(query.max_fields, order.size) + 1 {
    // A level only wants what its sets fall short of, which is why a finding can spare no field.
    invariant is_level(level, size - 1, order, columns, query)

    // It only lacks sets whose extensions could all spare a field, which is why nothing is missed.
    invariant search.has_finished(level, size - 1, order)

    level = search.next_level(level, size, order)
  }

  spec finished = search
  spec unsorted = search.found
  var found = search.found
  sort_fields(edit found)
  proof sets_differ(unsorted, found, order, max_fields)
  prove every at, finding in found {
    finding.is_right(columns, max_fields, max_exceptions) and finding.answers(columns, query)
  } by {
    right_when_sorted(unsorted[at], finding, columns, query)
  }

  proof nothing_is_missed(finished, level, order, found)
  spec in_any_order = found
  sort_findings(edit found)
  proof missed_in_any_order(in_any_order, found, columns, query)
  found
}

// Puts each finding's fields back in the table's order.
fn sort_fields(edit found: [Finding]) {
  proved require every finding in found { finding.fields.all_distinct(field => field) }
  claim are_sorted_forms(found, old found)

  for edit finding in found { finding.fields.sort() }
}

fn sort_findings(edit found: [Finding]) {
  proved require are_different(found)
  claim is_permutation(found, old found) and are_sorted(found)

  found.sort_by(finding => (finding.fields.size, finding.fields[..], finding.target))
  prove every j in 0..found.size {
    every i in 0..j { not found[j].is_before(found[i]) }
  }

  prove every j in 0..found.size {
    every i in 0..j { found[i].is_before(found[j]) }
  } by {
    one_is_before(found[i], found[j])
  }
}

// A set lists its fields in this order. The most varied come first, since they leave the fewest
// rows in groups for the other fields to split.
fn by_variety(columns: [Column], left_out: [Size]) -> List<Size> {
  claim is_order(result, columns.size, left_out)

  varieties = columns.map(column => column.variety())
  fields: List<Size> = List.filled_by(columns.size, field => field)
  fields.filter(field => not left_out.has(field)).sorted_by(field => -varieties[field])
}

// Tries the sets of `size` fields, given the level before theirs.
fn Search.next_level(edit self, level: Level, size: Size, order: [Size]) -> Level {
  proved require 1 <= size <= @query.max_fields
    and is_order(order, rules.field_count(@scanner.columns), @query.left_out)
  proved require is_level(level, size - 1, order, @scanner.columns, @query)
  proved require are_sets(@found, order, size - 1)
  proved require @has_finished(level, size - 1, order)
  claim @has_finished(result, size, order)
  claim is_level(result, size, order, @scanner.columns, @query)
  claim are_sets(@found, order, size)
  claim @has_settings_of(old self)

  targets = @query.targets(size)
  var next = Level()
  for parent, _ in level {
    invariant @has_settings_of(old self) and is_level(next, size, order, @scanner.columns, @query)
    invariant are_sets(@found, order, size)
    invariant every it in @found {
      it.fields.size < size or not _rest.has(it.fields[..size - 1])
    }

    invariant every done, _ in level { _rest.has(done) or @has_extended(next, done, order, 0) }

    spec before = self
    spec next_before = next
    @extend(parent, level, order, targets, edit next)
    proof stays_handled(before, next_before, self, next)
  }

  proof level_is_finished(old self, level, self, next, size, order)
  next
}

// Tries each set that's `parent` and one later field, and adds to `next` those worth extending.
fn Search.extend(
  edit self,
  parent: [Size],
  level: Level,
  order: [Size],
  targets: [Size],
  edit next: Level,
) {
  proved require parent.size < @query.max_fields
    and is_order(order, rules.field_count(@scanner.columns), @query.left_out)
  proved require is_set(order, parent) and @query.are_targets(targets, parent.size + 1)
  proved require is_level(level, parent.size, order, @scanner.columns, @query)
  proved require is_level(next, parent.size + 1, order, @scanner.columns, @query)
  proved require every it in @found { not extends(it.fields, parent) }
  proved require is_full(level, parent.size, order, @scanner.columns)
  claim is_level(next, parent.size + 1, order, @scanner.columns, @query)
  claim adds_extensions(old @found, @found, parent, order, 0)
  claim @has_extended(next, parent, order, 0) and keeps_sets(old next, next)
  claim @has_settings_of(old self)

  key = @scanner.key_target()
  for at, field in reverse order {
    invariant adds_extensions(old @found, @found, parent, order, at)
    invariant @has_extended(next, parent, order, at) and keeps_sets(old next, next)

    if parent.last() == field { break }
    fields = copy parent + [field]
    proof one_later(order, parent, at)
    var wanted = inherited(level, fields, targets, @scanner.columns.size) else {
      proof skips_nothing(self, level, next, order, fields)
      continue
    }

    spec before = self
    spec next_before = next
    proof inherits_due(level, parent.size, order, @scanner.columns, fields, targets, wanted, @query)
    proof inherits_open(level, parent.size, order, @scanner.columns, fields, wanted, @query)
    @examine(fields, targets, edit wanted)

    // A key determines everything, so it leaves nothing for a larger set to find.
    if fields.size < @query.max_fields and wanted[key] is not :nothing { next[fields] = wanted }
    proof stays_handled(before, next_before, self, next)
    proof one_more_extension(self, next, parent, order, at)
  }
}

// Wants everything of these targets, and nothing of the others.
fn wanting(targets: [Size], target_count: Size) -> List<Wanted> {
  proved require every target in targets { target < target_count }
  claim result.size == target_count and every target, it in result {
    it == if targets.has(target) { Wanted.near_or_exact } else { Wanted.nothing }
  }

  var wanted = List.filled(target_count, Wanted.nothing)
  for target in targets { wanted[target] = :near_or_exact }
  wanted
}

// Works out what's wanted of a set from the sets that have one field fewer. Returns none if it has
// a field that the others determine, since then it and every larger set could spare that field.
fn inherited(level: Level, fields: [Size], targets: [Size], target_count: Size) -> List<Wanted>? {
  proved require every target in targets { target < target_count }
  proved require every field in fields { field < target_count }
  proved require every _, list in level { list.size == target_count }
  claim if result is some(list) {
    list.size == target_count
      and inherits(level, fields, fields.size, list)
      and drops_no_more(level, fields, targets, list)
  } else {
    any at in 0..fields.size { rules_out(level, fields, at) }
  }

  var wanted = wanting(targets, target_count)
  for at, field in fields {
    invariant inherits(level, fields, at, wanted) and drops_no_more(level, fields, targets, wanted)

    before = try level.get(fields[..at] + fields[at + 1..])
    if before[field] is :nothing { return none }
    for target in targets { wanted[target] = narrower(wanted[target], before[target]) }
    wanted[field] = :nothing  // A set always determines its own fields.
  }

  wanted
}

// Tries a set of fields on each target that's still wanted.
fn Search.examine(edit self, fields: [Size], targets: [Size], edit wanted: [Wanted]) {
  proved require fields.size <= @query.max_fields
    and every field in fields { field < rules.field_count(@scanner.columns) }
  proved require fields.all_distinct(field => field) and @query.allows(fields)
  proved require is_open(@scanner.columns, fields, wanted, @query.max_exceptions)
  proved require every it in @found { it.fields != fields }
  proved require @query.are_targets(targets, fields.size)
  proved require is_settled(@scanner.columns, fields, wanted, @query)
  proved require wants_all_due(@scanner.columns, fields, wanted, @query)
  claim is_spent(@scanner.columns, fields, wanted, @query.max_exceptions)
  claim is_settled(@scanner.columns, fields, wanted, @query)
  claim covers(@found, @scanner.columns, fields, @query)
  claim adds_only(old @found, @found, fields)
  claim @has_settings_of(old self)

  trials = @checker.unrefuted(fields, @query.trials(targets, wanted), edit @scanner)
  if trials.is_empty() { return }

  sifted = @checker.groups_for(fields, trials, edit @scanner)
  for at, trial in trials {
    invariant every later in trials[at..] { wanted[later.target] == (old wanted)[later.target] }
    invariant is_spent_but(@scanner.columns, fields, wanted, @query.max_exceptions, trials[at..])
    invariant every it in @found {
      it.fields != fields or not has_target(trials[at..], it.target)
    }

    invariant every it in 0..wanted.size {
      wanted[it] == (old wanted)[it]
        or reports(@found, fields, it)
        or not @query.asks_for(@scanner.columns, fields, it)
    }

    in_the_way = @checker.confirm(proof_only(fields), trial, sifted, edit @scanner) else continue
    proof rules.answer_is_enough(@scanner.columns, fields, trial.target, in_the_way)
    wanted[trial.target] = if in_the_way.is_empty() { :nothing } else { :exact }
    if trial.needs_evidence {
      @keep_if_strong(fields, trial.target, in_the_way, sifted.all())
    } else if @query.is_sought[trial.target] {
      @found.push(Finding { fields, target: trial.target, exceptions: in_the_way, evidence: none })
    }
  }

  @checker.learn_from(
    fields,
    targets,
    it => wanted.get(it) is some(:exact | :nothing),
    edit @scanner,
  )
}

// Keeps a rule with its evidence, unless it's too weak. The search goes on in the same way if it's
// dropped, so that never brings in a rule with more fields.
fn Search.keep_if_strong(
  edit self,
  fields: [Size],
  target: Size,
  take in_the_way: List<Exception>,
  groups: Groups,
) {
  proved require rules.is_grouping(groups.lists, @scanner.columns, fields)
  proved require Finding { fields, target, exceptions: in_the_way, evidence: none }.is_right(
    @scanner.columns, @query.max_fields, @query.max_exceptions,
  )
  proved require @query.allows(fields) and @query.seeks(target) and @query.min_strength is not none
  proved require not reports(@found, fields, target)
  claim if @query.asks_for(@scanner.columns, fields, target) { reports(@found, fields, target) }
  claim adds_only(old @found, @found, fields)
  claim every at in (old @found.size)..@found.size { @found[at].target == target }
  claim @has_settings_of(old self)

  proof rules.answer_is_enough(@scanner.columns, fields, target, in_the_way)
  rule = CheckedRule { fields, target, groups, exception_count: in_the_way.size }
  counted = @weigher.weigh(rule, @query.min_strength else never, edit @scanner) else return
  @found.push(Finding { fields, target, exceptions: in_the_way, evidence: Frozen.of(counted) })
}

// The claims above are written in terms of these definitions.

// Without any one of these fields, more than `limit` rows would have to go.
pub spec fn spares_none(columns: [Column], fields: [Size], target: Int, limit: Int) -> Bool {
  every at in 0..fields.size {
    rules.needs(columns, fields[..at] + fields[at + 1..], target, limit + 1)
  }
}

pub spec fn Finding.is_right(
  self,
  columns: [Column],
  max_fields: Int,
  max_exceptions: Int,
) -> Bool {
  @fields.size <= max_fields
    and (every field in @fields { field < rules.field_count(columns) })
    and @fields.all_distinct(field => field)
    and @target < columns.size
    and not @fields.has(@target)
    and @exceptions.size <= max_exceptions
    and rules.is_answer(columns, @fields, @target, @exceptions)
    and spares_none(
      columns,
      @fields,
      @target,
      if @exceptions.size == 0 { 0 } else { max_exceptions },
    )
}

pub spec fn Query.fits(self, columns: [Column]) -> Bool {
  @is_sought.size == columns.size
    and every field in @left_out { field < rules.field_count(columns) }
}

pub spec fn Query.allows(self, fields: [Size]) -> Bool {
  every field in fields { not @left_out.has(field) }
}

pub spec fn Query.seeks(self, target: Size) -> Bool {
  @is_sought.get(target) == true and not @left_out.has(target)
}

// A rule's target is sought, and the rule is strong enough.
pub spec fn Query.asks_for(self, columns: [Column], fields: [Size], target: Size) -> Bool {
  opaque
  least = @min_strength else return @seeks(target)
  @seeks(target) and any counted: Evidence {
    evidence.is_evidence(columns, fields, target, counted) and counted.strength() >= least
  }
}

// The query asks for this finding, and it has its evidence if that's needed.
pub spec fn Finding.answers(self, columns: [Column], query: Query) -> Bool {
  opaque
  if not query.allows(@fields) or not query.seeks(@target) { return false }
  least = query.min_strength else return true
  counted = @evidence else return false
  evidence.is_evidence(columns, @fields, @target, counted.value)
    and counted.value.strength() >= least
}

pub spec fn is_ascending(fields: [Size]) -> Bool { fields.strictly_sorted((a, b) => a < b) }

spec fn Finding.is_before(self, other: Finding) -> Bool {
  if @fields.size != other.fields.size { return @fields.size < other.fields.size }
  if @fields == other.fields { return @target < other.target }
  any at in 0..@fields.size {
    @fields[..at] == other.fields[..at] and @fields[at] < other.fields[at]
  }
}

pub spec fn are_sorted(found: [Finding]) -> Bool {
  every j in 0..found.size {
    every i in 0..j { found[i].is_before(found[j]) }
  }
}

// A rule holds if `limit` rows may go, and wouldn't without any one of its fields.
pub spec fn is_minimal(columns: [Column], fields: [Size], target: Int, limit: Int) -> Bool {
  not rules.needs(columns, fields, target, limit + 1)
    and spares_none(columns, fields, target, limit)
}

// A rule has to be reported, as exact or as a near miss.
pub spec fn is_due(columns: [Column], fields: [Size], target: Int, max_exceptions: Size) -> Bool {
  opaque
  not fields.has(target)
    and (is_minimal(columns, fields, target, 0)
      or is_minimal(columns, fields, target, max_exceptions))
}

pub spec fn reports(found: [Finding], fields: [Size], target: Int) -> Bool {
  any it in found { it.fields == fields and it.target == target }
}

// Every rule that's due for these fields, and that the query asks for, is among the findings.
pub spec fn covers(found: [Finding], columns: [Column], fields: [Size], query: Query) -> Bool {
  every target in 0..columns.size {
    if is_due(columns, fields, target, query.max_exceptions)
        and query.asks_for(columns, fields, target) {
      reports(found, fields, target)
    }
  }
}

pub spec fn misses_nothing(found: [Finding], columns: [Column], query: Query) -> Bool {
  opaque
  every fields: List<Size> {
    if is_choice(fields, rules.field_count(columns), query) {
      covers(found, columns, fields, query)
    }
  }
}

// Up to `max_fields` of the first `count` positions, in order, and none that's left out.
pub spec fn is_choice(fields: [Size], count: Int, query: Query) -> Bool {
  fields.size <= query.max_fields
    and query.allows(fields)
    and is_ascending(fields)
    and every field in fields { field < count }
}
