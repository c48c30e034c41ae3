part of search

// It lists each of the first `count` positions once, apart from those that are left out.
spec fn is_order(order: [Size], count: Int, left_out: [Size]) -> Bool {
  order.all_distinct(field => field) and every field: Size {
    order.has(field) == (field < count and not left_out.has(field))
  }
}

spec fn rank(order: [Size], field: Size) -> Int { order.find(field) else order.size }

// A set of fields is only ever written in one way, which follows the order.
spec fn is_set(order: [Size], fields: [Size]) -> Bool {
  every j, field in fields {
    order.has(field) and every i in 0..j { rank(order, fields[i]) < rank(order, field) }
  }
}

proof fn one_later(order: [Size], parent: [Size], at: Int) {
  require order.all_distinct(field => field), is_set(order, parent), 0 <= at < order.size
  require parent.last() != order[at], every it in parent { rank(order, it) <= at }
  claim every it in parent { rank(order, it) < at }
  claim rank(order, order[at]) == at
  claim is_set(order, parent + [order[at]]) and (parent + [order[at]]).all_distinct(it => it)
}

// No set with one field fewer has what's wanted for any target, and its own fields aren't wanted.
spec fn is_open(columns: [Column], fields: [Size], wanted: [Wanted], max_exceptions: Size) -> Bool {
  wanted.size == columns.size and every target, it in wanted {
    it is :nothing
      or (not fields.has(target) and spares_none(columns, fields, target, it.limit(max_exceptions)))
  }
}

// The set itself doesn't have what's wanted for any target.
spec fn is_spent(
  columns: [Column],
  fields: [Size],
  wanted: [Wanted],
  max_exceptions: Size,
) -> Bool {
  wanted.size == columns.size and every target, it in wanted {
    it is :nothing or rules.needs(columns, fields, target, it.limit(max_exceptions) + 1)
  }
}

spec fn is_level(level: Level, size: Int, order: [Size], columns: [Column], query: Query) -> Bool {
  every fields, wanted in level {
    fields.size == size
      and is_set(order, fields)
      and is_spent(columns, fields, wanted, query.max_exceptions)
      and is_settled(columns, fields, wanted, query)
  }
}

spec fn is_spent_but(
  columns: [Column],
  fields: [Size],
  wanted: [Wanted],
  max_exceptions: Size,
  trials: [Trial],
) -> Bool {
  wanted.size == columns.size and every target, it in wanted {
    it is :nothing
      or has_target(trials, target)
      or rules.needs(columns, fields, target, it.limit(max_exceptions) + 1)
  }
}

spec fn has_target(trials: [Trial], target: Int) -> Bool {
  any it in trials { it.target == target }
}

// Each trial asks for just what's wanted of its target, and no target comes twice.
spec fn Query.are_trials(self, trials: [Trial], wanted: [Wanted]) -> Bool {
  trials.all_distinct(it => it.target) and every it in trials {
    it.target < wanted.size
      and wanted[it.target] is not :nothing
      and it.limit == wanted[it.target].limit(@max_exceptions)
      and it.needs_evidence == (@min_strength is not none and @is_sought.get(it.target) == true)
  }
}

spec fn Search.has_settings_of(self, other: Search) -> Bool {
  identical(@scanner.columns, other.scanner.columns) and identical(@query, other.query)
}

// No more is wanted than of the set without any one of its first `count` fields.
spec fn inherits(level: Level, fields: [Size], count: Int, wanted: [Wanted]) -> Bool {
  every at in 0..min(count, fields.size) {
    level.get(fields[..at] + fields[at + 1..]) is some(before)
      and wanted.get(fields[at]) == Wanted.nothing
      and every target, it in wanted { target < before.size and narrower(it, before[target]) == it }
  }
}

proof fn inherits_open(
  level: Level,
  size: Int,
  order: [Size],
  columns: [Column],
  fields: [Size],
  wanted: [Wanted],
  query: Query,
) {
  require is_level(level, size, order, columns, query)
  require wanted.size == columns.size, inherits(level, fields, fields.size, wanted)
  claim is_open(columns, fields, wanted, query.max_exceptions)
}

// Each finding's fields are a set of at most this size.
spec fn are_sets(found: [Finding], order: [Size], size: Int) -> Bool {
  every it in found { it.fields.size <= size and is_set(order, it.fields) }
}

spec fn extends(fields: [Size], parent: [Size]) -> Bool {
  fields.size == parent.size + 1 and fields[..parent.size] == parent
}

// No finding is lost, and the new ones have these fields.
spec fn adds_only(before: [Finding], after: [Finding], fields: [Size]) -> Bool {
  before.is_prefix_of(after) and every at in before.size..after.size { after[at].fields == fields }
}

// No finding is lost, and the new ones have the parent's fields and one of `order[from..]`.
spec fn adds_extensions(
  before: [Finding],
  after: [Finding],
  parent: [Size],
  order: [Size],
  from: Int,
) -> Bool {
  before.is_prefix_of(after) and every at in before.size..after.size {
    is_set(order, after[at].fields)
      and extends(after[at].fields, parent)
      and rank(order, after[at].fields[parent.size]) >= from
  }
}

spec fn are_different(found: [Finding]) -> Bool { found.all_distinct(it => (it.fields, it.target)) }

spec fn is_sorted_form(sorted: Finding, finding: Finding) -> Bool {
  is_ascending(sorted.fields)
    and sorted.fields.size == finding.fields.size
    and rules.same_fields(sorted.fields, finding.fields)
    and sorted.target == finding.target
    and sorted.exceptions == finding.exceptions
    and identical(sorted.evidence, finding.evidence)
}

spec fn are_sorted_forms(sorted: [Finding], found: [Finding]) -> Bool {
  sorted.size == found.size and every at in 0..found.size { is_sorted_form(sorted[at], found[at]) }
}

proof fn sets_differ(found: [Finding], sorted: [Finding], order: [Size], size: Int) {
  require are_sets(found, order, size), are_different(found), are_sorted_forms(sorted, found)
  claim are_different(sorted)

  prove every j in 0..found.size {
    every i in 0..j {
      if sorted[i].fields == sorted[j].fields { found[i].fields == found[j].fields }
    }
  } by {
    same_members_sorted(found[i].fields, found[j].fields, (a, b) => rank(order, a) < rank(order, b))
  }
}

proof fn spares_none_in_any_order(
  columns: [Column],
  fields: [Size],
  others: [Size],
  target: Int,
  limit: Int,
) {
  require rules.same_fields(others, fields), others.all_distinct(field => field)
  require spares_none(columns, fields, target, limit)
  claim spares_none(columns, others, target, limit)

  prove every at, field in others {
    rules.needs(columns, others.without(at), target, limit + 1)
  } by {
    there = fields.find(field) else 0
    rules.fewer_fields(columns, others.without(at), fields.without(there), target, limit + 1)
  }
}

proof fn right_when_sorted(finding: Finding, sorted: Finding, columns: [Column], query: Query) {
  require is_sorted_form(sorted, finding),
    finding.is_right(columns, query.max_fields, query.max_exceptions)
  require finding.answers(columns, query)
  claim sorted.is_right(columns, query.max_fields, query.max_exceptions)
  claim sorted.answers(columns, query)

  limit = if finding.exceptions.size == 0 { 0 } else { query.max_exceptions }
  spares_none_in_any_order(columns, finding.fields, sorted.fields, finding.target, limit)
  evidence.same_in_any_order(columns, finding.fields, sorted.fields)
  rules.answer_in_any_order(
    columns, finding.fields, sorted.fields, finding.target, finding.exceptions,
  )
}

proof fn one_is_before(a: Finding, b: Finding) {
  require a.fields != b.fields or a.target != b.target
  claim a.is_before(b) or b.is_before(a)

  if a.fields.size == b.fields.size { first_difference(a.fields, b.fields, a.fields.size) }
}

proof fn first_difference(a: [Size], b: [Size], count: Int) {
  require 0 <= count <= a.size, a.size == b.size
  decreases count
  claim a[..count] == b[..count] or any at in 0..count { a[..at] == b[..at] and a[at] != b[at] }

  if count > 0 { first_difference(a, b, count - 1) }
}

spec fn Query.are_targets(self, targets: [Size], size: Size) -> Bool {
  targets.all_distinct(target => target) and every target: Size {
    targets.has(target) == (target < @is_sought.size and @tries(target, size))
  }
}
