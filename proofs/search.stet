part of search

// It lists each of the first `count` positions once.
spec fn is_order(order: [Size], count: Int) -> Bool {
  order.size == count
    and order.all_distinct(field => field)
    and every field: Size { order.has(field) == (field < count) }
}

spec fn rank(order: [Size], field: Size) -> Int { order.find(field) else order.size }

// A set of fields is only ever written in one way, which follows the order.
spec fn is_set(order: [Size], fields: [Size]) -> Bool {
  every j, field in fields {
    field < order.size and every i in 0..j { rank(order, fields[i]) < rank(order, field) }
  }
}

proof fn one_later(order: [Size], parent: [Size], at: Int) {
  require is_order(order, order.size), is_set(order, parent), 0 <= at < order.size
  require parent.last() != order[at], every it in parent { rank(order, it) <= at }
  claim every it in parent { rank(order, it) < at }
  claim rank(order, order[at]) == at
  claim is_set(order, parent + [order[at]]) and (parent + [order[at]]).all_distinct(it => it)
}

// No set with one field fewer has what's wanted for any target, and its own fields aren't wanted.
spec fn is_open(columns: [Column], fields: [Size], wanted: [Wanted], max_exceptions: Size) -> Bool {
  wanted.size == columns.size and every target, it in wanted {
    it is :nothing
      or (not fields.has(target) and spares_none(columns, fields, target, it.limit(max_exceptions)))
  }
}

// The set itself doesn't have what's wanted for any target.
spec fn is_spent(
  columns: [Column],
  fields: [Size],
  wanted: [Wanted],
  max_exceptions: Size,
) -> Bool {
  wanted.size == columns.size and every target, it in wanted {
    it is :nothing or rules.needs(columns, fields, target, it.limit(max_exceptions) + 1)
  }
}

spec fn is_level(
  level: Level,
  size: Int,
  order: [Size],
  columns: [Column],
  max_exceptions: Size,
) -> Bool {
  every fields, wanted in level {
    fields.size == size
      and is_set(order, fields)
      and is_spent(columns, fields, wanted, max_exceptions)
  }
}

spec fn is_spent_but(
  columns: [Column],
  fields: [Size],
  wanted: [Wanted],
  max_exceptions: Size,
  open: [Size],
) -> Bool {
  wanted.size == columns.size and every target, it in wanted {
    it is :nothing
      or open.has(target)
      or rules.needs(columns, fields, target, it.limit(max_exceptions) + 1)
  }
}

spec fn is_open_list(open: [Size], wanted: [Wanted]) -> Bool {
  open.all_distinct(it => it)
    and every target in open { target < wanted.size and wanted[target] is not :nothing }
}

spec fn Search.has_settings_of(self, other: Search) -> Bool {
  identical(@columns, other.columns)
    and @max_fields == other.max_fields
    and @max_exceptions == other.max_exceptions
}

// No more is wanted than of the set without any one of its first `count` fields.
spec fn inherits(level: Level, fields: [Size], count: Int, wanted: [Wanted]) -> Bool {
  every at in 0..min(count, fields.size) {
    level.get(fields[..at] + fields[at + 1..]) is some(before)
      and wanted.get(fields[at]) == Wanted.nothing
      and every target, it in wanted { target < before.size and narrower(it, before[target]) == it }
  }
}

proof fn inherits_open(
  level: Level,
  size: Int,
  order: [Size],
  columns: [Column],
  fields: [Size],
  wanted: [Wanted],
  max_exceptions: Size,
) {
  require is_level(level, size, order, columns, max_exceptions)
  require wanted.size == columns.size, inherits(level, fields, fields.size, wanted)
  claim is_open(columns, fields, wanted, max_exceptions)
}
