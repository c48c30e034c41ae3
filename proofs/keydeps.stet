part of keydeps

// Whether these names are those of the fields at these positions.
spec fn Table.are_at(self, names: [Text], fields: [Size]) -> Bool {
  (every field in fields { field < @fields.size and names.has(@fields[field]) })
    and every name in names {
      any field in fields { field < @fields.size and @fields[field] == name }
    }
}

spec fn Table.is_target(self, dependent: Text?, target: Int) -> Bool {
  if dependent is some(name) {
    0 <= target < @fields.size and @fields[target] == name
  } else {
    target == @fields.size
  }
}

// A rule means the same by its cells and names as by its codes and positions.
proof fn same_breaks(records: Table, names: [Text], dependent: Text?, fields: [Size], target: Int) {
  require records.are_at(names, fields), records.is_target(dependent, target)
  claim every a: Int {
    every b: Int {
      records.breaks(names, dependent, a, b) == rules.breaks(records.columns, fields, target, a, b)
    }
  }
}

proof fn same_needs(
  records: Table,
  names: [Text],
  dependent: Text?,
  fields: [Size],
  target: Int,
  count: Int,
) {
  require records.are_at(names, fields), records.is_target(dependent, target)
  claim records.needs(names, dependent, count)
    == rules.needs(records.columns, fields, target, count)

  same_breaks(records, names, dependent, fields, target)
}

proof fn same_answer(records: Table, rule: Rule, fields: [Size], target: Int, found: [Exception]) {
  require records.are_at(rule.fields(), fields), records.is_target(rule.dependent(), target)
  require rules.is_answer(records.columns, fields, target, found)
  claim records.has_exceptions(rule, found)
  claim is_by_row(found) and records.keeps_earliest(rule, found)

  same_breaks(records, rule.fields(), rule.dependent(), fields, target)
  same_needs(records, rule.fields(), rule.dependent(), fields, target, found.size)
  same_earliest(records, rule, fields, target, found)
  rules.needs_at_most_all(records.columns, fields, target)
  prove records.has_exceptions(rule, found)
  prove every at in 1..found.size { found[at - 1].row != found[at].row } by {
    no_row_twice(records, rule, found, at)
  }
}

proof fn same_earliest(
  records: Table,
  rule: Rule,
  fields: [Size],
  target: Int,
  found: [Exception],
) {
  require records.are_at(rule.fields(), fields), records.is_target(rule.dependent(), target)
  require rules.keeps_earliest(records.columns, fields, target, found)
  require every it in found { it.conflicts_with < records.row_count }
  claim records.keeps_earliest(rule, found)

  same_breaks(records, rule.fields(), rule.dependent(), fields, target)
  same_breaks(records, rule.fields(), none, fields, records.fields.size)
  prove every it in found {
    every row in 0..it.conflicts_with {
      if every name in rule.fields() { records.rows_match(name, row, it.conflicts_with) } {
        records.must_go(rule, row, found.size)
      }
    }
  } by {
    prove records.breaks(rule.fields(), none, row, it.conflicts_with)
  }
}

// If a row were listed twice, one fewer would do.
proof fn no_row_twice(records: Table, rule: Rule, found: [Exception], at: Int) {
  require records.has_exceptions(rule, found), 0 < at < found.size <= max_rows
  claim found[at - 1].row != found[at].row

  gone = found.map(it => it.row)
  if gone[at - 1] == gone[at] {
    prove records.holds_without(rule.fields(), rule.dependent(), gone.without(at))
  }
}

proof fn same_finding(
  records: Table,
  rule: Rule,
  finding: search.Finding,
  max_fields: Int,
  max_exceptions: Int,
) {
  spec limit = if finding.exceptions.size == 0 { 0 } else { max_exceptions }

  require records.are_at(rule.fields(), finding.fields),
    records.is_target(rule.dependent(), finding.target)
  require finding.is_right(records.columns, max_fields, max_exceptions)

  claim records.has_exceptions(rule, finding.exceptions) and records.spares_none(rule, limit)
  claim is_by_row(finding.exceptions) and records.keeps_earliest(rule, finding.exceptions)

  same_answer(records, rule, finding.fields, finding.target, finding.exceptions)
  fields = finding.fields
  prove every at, field in fields {
    records.needs(
      rule.fields().filter(name => name != records.fields[field]),
      rule.dependent(),
      limit + 1,
    )
  } by {
    rest = fields.filter(it => it != field)
    rules.fewer_fields(
      records.columns,
      rest,
      fields[..at] + fields[at + 1..],
      finding.target,
      limit + 1,
    )
    same_needs(
      records,
      rule.fields().filter(name => name != records.fields[field]),
      rule.dependent(),
      rest,
      finding.target,
      limit + 1,
    )
  }
}

proof fn finding_is_candidate(
  records: Table,
  rule: Rule,
  finding: search.Finding,
  max_fields: Int,
  max_exceptions: Int,
) {
  require finding.is_right(records.columns, max_fields, max_exceptions)
  require search.is_ascending(finding.fields)
  require records.is_rule_of(rule, finding), records.are_at(rule.fields(), finding.fields)
  claim records.is_candidate(rule, max_fields)
}

spec fn Table.is_rule_of(self, rule: Rule, finding: search.Finding) -> Bool {
  @places(rule.fields()) == finding.fields and @is_target(rule.dependent(), finding.target)
}

proof fn comes_last(records: Table, rule: Rule, found: [search.Finding], at: Int) {
  require search.are_sorted(found), 0 <= at < found.size, records.is_rule_of(rule, found[at])
  claim every other: Rule {
    every done in 0..at {
      if records.is_rule_of(other, found[done]) { records.comes_before(other, rule) }
    }
  }
}

// The finding's rule is in the list where it belongs.
spec fn Table.lists(self, exact: [Rule], near_misses: [NearMiss], finding: search.Finding) -> Bool {
  if finding.exceptions.size == 0 {
    any rule in exact { @is_rule_of(rule, finding) }
  } else {
    any miss in near_misses { @is_rule_of(miss.rule, finding) }
  }
}

spec fn Table.target_of(self, rule: Rule) -> Size {
  if rule.dependent() is some(name) { @place(name) } else { @fields.size }
}

proof fn same_minimal(records: Table, rule: Rule, fields: [Size], target: Int, limit: Int) {
  require records.are_at(rule.fields(), fields), records.is_target(rule.dependent(), target)
  require search.is_ascending(fields), records.spares_none(rule, limit)
  require not records.needs(rule.fields(), rule.dependent(), limit + 1)
  claim search.is_minimal(records.columns, fields, target, limit)

  same_needs(records, rule.fields(), rule.dependent(), fields, target, limit + 1)
  prove every at, field in fields {
    rules.needs(records.columns, fields.without(at), target, limit + 1)
  } by {
    rest = rule.fields().filter(name => name != records.fields[field])
    same_needs(records, rest, rule.dependent(), fields.without(at), target, limit + 1)
  }
}

proof fn has_finding(records: Table, rule: Rule, found: [search.Finding], query: search.Query) {
  spec limit = if records.holds(rule) { 0 } else { query.max_exceptions }
  spec fields = records.places(rule.fields())
  spec target = records.target_of(rule)

  require search.misses_nothing(found, records.columns, query)
  require records.is_candidate(rule, query.max_fields), records.spares_none(rule, limit)
  require records.holds(rule) or records.nearly_holds(rule, query.max_exceptions)
  require query.allows(fields), query.asks_for(records.columns, fields, target)

  claim any finding in found { records.is_rule_of(rule, finding) }

  same_minimal(records, rule, fields, target, limit)
}

// A finding stands for just one rule, and has no exceptions exactly if that holds.
proof fn has_one_rule(
  records: Table,
  rule: Rule,
  finding: search.Finding,
  max_fields: Int,
  max_exceptions: Int,
) {
  require finding.is_right(records.columns, max_fields, max_exceptions)
  require records.is_candidate(rule, max_fields), records.is_rule_of(rule, finding)
  claim records.holds(rule) == (finding.exceptions.size == 0)
  claim every other: Rule {
    if records.is_rule_of(other, finding) { other == rule }
  }

  same_answer(records, rule, finding.fields, finding.target, finding.exceptions)
}

proof fn lists_every_rule(
  records: Table,
  found: [search.Finding],
  exact: [Rule],
  near_misses: [NearMiss],
  query: search.Query,
) {
  spec max_fields = query.max_fields
  spec max_exceptions = query.max_exceptions

  require query.left_out.size == 0, query.min_strength is none
  require every target in 0..records.columns.size { query.seeks(target) }
  require search.misses_nothing(found, records.columns, query)
  require every finding in found {
    finding.is_right(records.columns, max_fields, max_exceptions)
      and records.lists(exact, near_misses, finding)
  }

  claim every rule: Rule {
    if records.is_candidate(rule, max_fields)
        and (records.holds(rule) or records.nearly_holds(rule, max_exceptions))
        and records.spares_none(rule, if records.holds(rule) { 0 } else { max_exceptions }) {
      if records.holds(rule) {
        exact.has(rule)
      } else {
        any miss in near_misses { miss.rule == rule }
      }
    }
  } by {
    has_finding(records, rule, found, query)
    if found.first_where(it => records.is_rule_of(rule, it)) is some(finding) {
      has_one_rule(records, rule, finding, max_fields, max_exceptions)
    }
  }
}
