// A rule has only one right answer for its evidence and for its exceptions, so all calls agree.

part of keydeps

spec fn Table.is_answer(self, rule: Rule, found: [Exception]) -> Bool {
  @has_exceptions(rule, found) and is_by_row(found) and @keeps_earliest(rule, found)
}

// Each answer keeps the first row that could stay in the group, so they keep the same one.
proof fn same_counterexample(
  records: Table,
  rule: Rule,
  a: List<Exception>,
  b: List<Exception>,
  i: Int,
  j: Int,
) {
  require records.is_answer(rule, a), records.is_answer(rule, b), a.size == b.size
  require 0 <= i < a.size, 0 <= j < b.size, b[j].row == a[i].row or b[j].row == a[i].conflicts_with
  claim a[i].conflicts_with == b[j].conflicts_with

  first = a[i].conflicts_with
  second = b[j].conflicts_with
  prove every name in rule.fields() { records.rows_match(name, first, second) }
  prove not records.must_go(rule, first, a.size)
  prove not records.must_go(rule, second, a.size)
}

proof fn has_each_exception(records: Table, rule: Rule, a: List<Exception>, b: List<Exception>) {
  require records.is_answer(rule, a), records.is_answer(rule, b)
  claim every i, it in a { b.has(it) } by {
    j = b.find_where(other => other.row == it.row or other.row == it.conflicts_with) else 0
    same_counterexample(records, rule, a, b, i, j)
  }
}

proof fn only_exceptions(records: Table, rule: Rule, a: List<Exception>, b: List<Exception>) {
  require records.is_answer(rule, a), records.is_answer(rule, b)
  claim a == b

  has_each_exception(records, rule, a, b)
  has_each_exception(records, rule, b, a)
  same_members_sorted(a, b, (x, y) => x.row < y.row)
}

proof fn answers_are_unique(records: Table, rule: Rule) {
  claim every a: Evidence {
    every b: Evidence {
      if records.has_evidence(rule, a) and records.has_evidence(rule, b) { a == b }
    }
  }

  claim every a: List<Exception> {
    every b: List<Exception> {
      if records.is_answer(rule, a) and records.is_answer(rule, b) { a == b }
    }
  } by {
    only_exceptions(records, rule, a, b)
  }
}
