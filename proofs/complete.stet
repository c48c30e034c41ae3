// Why the search misses nothing. It gives up on a target only once a smaller set has settled it,
// and skips a set only if one of its fields is determined by the others.

part of search

// Whatever is no longer wanted of a set, the set already has, unless it isn't tried.
spec fn is_settled(columns: [Column], fields: [Size], wanted: [Wanted], query: Query) -> Bool {
  every target, it in wanted {
    if not query.tries(target, fields.size) {
      it is :nothing
    } else {
      it.is_earned(columns, fields, target, query.max_exceptions)
    }
  }
}

spec fn Wanted.is_earned(
  self,
  columns: [Column],
  fields: [Size],
  target: Int,
  max_exceptions: Size,
) -> Bool {
  match self {
    :near_or_exact => true
    :exact => not rules.needs(columns, fields, target, max_exceptions + 1)
    :nothing => not rules.needs(columns, fields, target, 1)
  }
}

// Each rule that's due is wanted, with room for all of its exceptions.
spec fn wants_all_due(columns: [Column], fields: [Size], wanted: [Wanted], query: Query) -> Bool {
  every target, it in wanted {
    if is_due(columns, fields, target, query.max_exceptions) and query.tries(target, fields.size) {
      it is not :nothing
        and not rules.needs(columns, fields, target, it.limit(query.max_exceptions) + 1)
    }
  }
}

// Only the targets are wanted. Less is wanted of one only if it's among the set's own fields, or a
// set with one field fewer wants less.
spec fn drops_no_more(level: Level, fields: [Size], targets: [Size], wanted: [Wanted]) -> Bool {
  every target, it in wanted {
    if not targets.has(target) {
      it is :nothing
    } else {
      it is :near_or_exact or fields.has(target) or any at in 0..fields.size {
        level.get(fields.without(at)) is some(before) and before.get(target) == it
      }
    }
  }
}

// The other fields aren't worth extending, or they determine the one at this position.
spec fn rules_out(level: Level, fields: [Size], at: Int) -> Bool {
  require 0 <= at < fields.size

  before = level.get(fields.without(at)) else return true
  before.get(fields[at]) == Wanted.nothing
}

spec fn has_spare(columns: [Column], fields: [Size]) -> Bool {
  opaque
  any at in 0..fields.size { not rules.needs(columns, fields.without(at), fields[at], 1) }
}

// Every larger set has a field to spare.
spec fn is_dead_end(columns: [Column], fields: [Size]) -> Bool {
  has_spare(columns, fields) or not rules.needs(columns, fields, rules.key_target(columns), 1)
}

// The level has every set of this size, except for dead ends.
spec fn is_full(level: Level, size: Int, order: [Size], columns: [Column]) -> Bool {
  opaque
  every fields: List<Size> {
    if fields.size == size and is_set(order, fields) {
      level.has(fields) or is_dead_end(columns, fields)
    }
  }
}

spec fn keeps_sets(before: Level, after: Level) -> Bool {
  every fields: List<Size> {
    if before.has(fields) { after.has(fields) }
  }
}

// A set's rules have been found, and it's in the level if a larger set could need it.
spec fn Search.has_handled(self, level: Level, fields: [Size]) -> Bool {
  opaque
  covers(@found, @scanner.columns, fields, @query)
    and (fields.size >= @query.max_fields
      or level.has(fields)
      or is_dead_end(@scanner.columns, fields))
}

// Each set that has the parent's fields and then one of `order[from..]` has been handled.
spec fn Search.has_extended(self, next: Level, parent: [Size], order: [Size], from: Int) -> Bool {
  every fields: List<Size> {
    if is_set(order, fields)
        and extends(fields, parent)
        and rank(order, fields[parent.size]) >= from {
      @has_handled(next, fields)
    }
  }
}

// The rules of every set up to this size have been found, and the level is ready for the next.
spec fn Search.has_finished(self, level: Level, size: Int, order: [Size]) -> Bool {
  (size >= @query.max_fields or is_full(level, size, order, @scanner.columns))
    and every fields: List<Size> {
      if fields.size <= size and is_set(order, fields) {
        covers(@found, @scanner.columns, fields, @query)
      }
    }
}

proof fn inherits_due(
  level: Level,
  size: Int,
  order: [Size],
  columns: [Column],
  fields: [Size],
  targets: [Size],
  wanted: [Wanted],
  query: Query,
) {
  require fields.size <= query.max_fields, query.are_targets(targets, fields.size)
  require wanted.size == query.is_sought.size, drops_no_more(level, fields, targets, wanted)
  require is_level(level, size, order, columns, query)
  require fields.size > 0, inherits(level, fields, fields.size, wanted)
  claim is_settled(columns, fields, wanted, query)
  claim wants_all_due(columns, fields, wanted, query)

  prove every target, it in wanted {
    every at in 0..fields.size {
      if it.is_earned(columns, fields.without(at), target, query.max_exceptions) {
        it.is_earned(columns, fields, target, query.max_exceptions)
      }
    }
  } by {
    count = if it is :exact { query.max_exceptions + 1 } else { 1 }
    if rules.needs(columns, fields, target, count) {
      rules.fewer_fields(columns, fields.without(at), fields, target, count)
    }
  }
}

proof fn past_a_dead_end(columns: [Column], fields: [Size], at: Int) {
  require rules.is_table(columns), 0 <= at < fields.size, is_dead_end(columns, fields.without(at))
  claim has_spare(columns, fields)

  rest = fields.without(at)
  if not rules.needs(columns, rest, rules.key_target(columns), 1) {
    rules.key_determines_all(columns, rest, fields[at])
  }

  prove every spare in 0..rest.size {
    if not rules.needs(columns, rest.without(spare), rest[spare], 1) { has_spare(columns, fields) }
  } by {
    here = if spare < at { spare } else { spare + 1 }
    if rules.needs(columns, fields.without(here), fields[here], 1) {
      rules.fewer_fields(columns, rest.without(spare), fields.without(here), fields[here], 1)
    }
  }
}

proof fn spare_is_never_due(columns: [Column], fields: [Size], max_exceptions: Size) {
  require has_spare(columns, fields)
  claim every target in 0..columns.size { not is_due(columns, fields, target, max_exceptions) } by {
    spare_is_not_minimal(columns, fields, target, 0)

    // The same goes for a near miss.
    spare_is_not_minimal(columns, fields, target, max_exceptions)
  }
}

proof fn spare_is_not_minimal(columns: [Column], fields: [Size], target: Int, limit: Int) {
  require has_spare(columns, fields)
  claim not is_minimal(columns, fields, target, limit)

  prove every at in 0..fields.size {
    if spares_none(columns, fields, target, limit)
        and not rules.needs(columns, fields.without(at), fields[at], 1) {
      rules.needs(columns, fields, target, limit + 1)
    }
  } by {
    rules.spare_field(columns, fields, at, target, limit + 1)
  }
}

proof fn skips_nothing(search: Search, level: Level, next: Level, order: [Size], fields: [Size]) {
  require is_order(order, rules.field_count(search.scanner.columns), search.query.left_out)
  require is_set(order, fields), fields.size <= min(search.query.max_fields, Size.max_items())
  require is_level(level, fields.size - 1, order, search.scanner.columns, search.query)
  require is_full(level, fields.size - 1, order, search.scanner.columns)
  require any at in 0..fields.size { rules_out(level, fields, at) }
  claim search.has_handled(next, fields)

  prove every at in 0..fields.size {
    if rules_out(level, fields, at) { has_spare(search.scanner.columns, fields) }
  } by {
    if not level.has(fields.without(at)) { past_a_dead_end(search.scanner.columns, fields, at) }
  }

  spare_is_never_due(search.scanner.columns, fields, search.query.max_exceptions)
}

proof fn stays_handled(before: Search, next_before: Level, after: Search, next: Level) {
  require after.has_settings_of(before),
    before.found.is_prefix_of(after.found),
    keeps_sets(next_before, next)
  claim every fields: List<Size> {
    if before.has_handled(next_before, fields) { after.has_handled(next, fields) }
  }
}

proof fn one_more_extension(search: Search, next: Level, parent: [Size], order: [Size], at: Int) {
  require 0 <= at < order.size, search.has_extended(next, parent, order, at + 1)
  require search.has_handled(next, parent + [order[at]])
  claim search.has_extended(next, parent, order, at)
}

proof fn level_is_finished(
  before: Search,
  level: Level,
  after: Search,
  next: Level,
  size: Int,
  order: [Size],
) {
  require 1 <= size <= before.query.max_fields, before.has_finished(level, size - 1, order)
  require after.has_settings_of(before), before.found.is_prefix_of(after.found)
  require every parent, _ in level { after.has_extended(next, parent, order, 0) }
  claim after.has_finished(next, size, order)

  prove every fields: List<Size> {
    if fields.size == size and is_set(order, fields) { after.has_handled(next, fields) }
  } by {
    parent = fields.without(size - 1)
    if not level.has(parent) {
      past_a_dead_end(after.scanner.columns, fields, size - 1)
      spare_is_never_due(after.scanner.columns, fields, after.query.max_exceptions)
    }
  }
}

// Any choice of fields is one of the search's sets, in another order.
proof fn nothing_is_missed(search: Search, level: Level, order: [Size], sorted: [Finding]) {
  require is_order(order, rules.field_count(search.scanner.columns), search.query.left_out)
  require are_sorted_forms(sorted, search.found)
  require search.has_finished(level, min(search.query.max_fields, order.size), order)
  claim misses_nothing(sorted, search.scanner.columns, search.query)

  prove every fields: List<Size> {
    if is_choice(fields, rules.field_count(search.scanner.columns), search.query) {
      covers(sorted, search.scanner.columns, fields, search.query)
    }
  } by {
    set = order.filter(field => fields.has(field))
    filter_is_set(order, fields, order.size)
    pigeonhole(set, field => field, fields)
    covers_when_sorted(search.found, sorted, search.scanner.columns, set, fields, search.query)
  }
}

proof fn filter_is_set(order: [Size], fields: [Size], count: Int) {
  require order.all_distinct(field => field), 0 <= count <= order.size
  decreases count
  claim is_set(order, order[..count].filter(field => fields.has(field)))

  if count > 0 { filter_is_set(order, fields, count - 1) }
}

proof fn covers_when_sorted(
  found: [Finding],
  sorted: [Finding],
  columns: [Column],
  set: [Size],
  fields: [Size],
  query: Query,
) {
  require are_sorted_forms(sorted, found), covers(found, columns, set, query)
  require rules.same_fields(set, fields), set.all_distinct(field => field), is_ascending(fields)
  claim covers(sorted, columns, fields, query)

  prove every target in 0..columns.size {
    if is_due(columns, fields, target, query.max_exceptions) {
      is_due(columns, set, target, query.max_exceptions)
    }
  } by {
    limit = if is_minimal(columns, fields, target, 0) { 0 } else { query.max_exceptions }
    spares_none_in_any_order(columns, fields, set, target, limit)
    if rules.needs(columns, set, target, limit + 1) {
      rules.fewer_fields(columns, fields, set, target, limit + 1)
    }
  }

  evidence.same_in_any_order(columns, fields, set)
  prove every at, it in found {
    if it.fields == set { sorted[at].fields == fields }
  } by {
    same_members_sorted(sorted[at].fields, fields, (a, b) => a < b)
  }
}

proof fn missed_in_any_order(found: [Finding], sorted: [Finding], columns: [Column], query: Query) {
  require misses_nothing(found, columns, query), is_permutation(sorted, found)
  claim misses_nothing(sorted, columns, query)
}
