// Evidence and queries mean the same by a table's cells and names as by its codes and positions.

part of keydeps

proof fn same_support(records: Table, rule: Rule, fields: [Size], target: Int, gone: [Int]) {
  require records.are_at(rule.fields(), fields), records.is_target(rule.dependent(), target)
  claim records.support(rule, gone)
    == evidence.support_without(records.columns, fields, target, gone)

  prove every row in 0..records.row_count {
    every earlier in 0..row {
      rules.agree(records.columns, fields, earlier, row)
        == every name in rule.fields() { records.rows_match(name, earlier, row) }
    }
  }

  count_same(
    range_list(0, records.row_count),
    row => records.supports(rule, gone, row),
    row => evidence.supports(records.columns, fields, target, gone, row),
  )
}

proof fn same_needs_without(records: Table, rule: Rule, fields: [Size], target: Int, count: Int) {
  require records.are_at(rule.fields(), fields), records.is_target(rule.dependent(), target)
  claim records.spares_none(rule, count - 1)
    == evidence.each_loss_needs(records.columns, fields, target, count)

  prove every lost in fields {
    records.needs(
      rule.fields().filter(name => name != records.fields[lost]),
      rule.dependent(),
      count,
    ) == rules.needs(records.columns, fields.filter(field => field != lost), target, count)
  } by {
    names = rule.fields().filter(name => name != records.fields[lost])
    same_needs(
      records,
      names,
      rule.dependent(),
      fields.filter(field => field != lost),
      target,
      count,
    )
  }
}

proof fn same_evidence(records: Table, rule: Rule, fields: [Size], target: Int, counted: Evidence) {
  require records.are_at(rule.fields(), fields), records.is_target(rule.dependent(), target)
  claim records.has_evidence(rule, counted)
    == evidence.is_evidence(records.columns, fields, target, counted)

  count = counted.exception_count
  same_breaks(records, rule.fields(), rule.dependent(), fields, target)
  same_needs(records, rule.fields(), rule.dependent(), fields, target, count)
  same_needs(records, rule.fields(), rule.dependent(), fields, target, count + 1)
  prove every gone: List<Int> {
    records.support(rule, gone) == evidence.support_without(records.columns, fields, target, gone)
  } by {
    same_support(records, rule, fields, target, gone)
  }

  prove (fields.size == 0) == (rule.fields().size == 0)
  if counted.margin is some(rise) {
    same_needs_without(records, rule, fields, target, count + rise)
    same_needs_without(records, rule, fields, target, count + rise + 1)
  }
}

spec fn Table.are_sought(self, is_sought: [Bool], seek: Seek) -> Bool {
  is_sought.size == @fields.size + 1
    and is_sought[@fields.size] == (seek is not :dependencies(_))
    and every field, name in @fields {
      is_sought[field] == (seek is :everything or seek.dependents().has(name))
    }
}

spec fn Table.is_query_for(self, query: search.Query, without: [Text], seek: Seek) -> Bool {
  @are_at(without, query.left_out) and @are_sought(query.is_sought, seek)
}

proof fn same_question(
  records: Table,
  rule: Rule,
  fields: [Size],
  target: Size,
  query: search.Query,
  without: [Text],
  seek: Seek,
) {
  require records.are_at(rule.fields(), fields), records.is_target(rule.dependent(), target)
  require records.is_query_for(query, without, seek)
  claim rule.is_asked_for(without, seek) == (query.allows(fields) and query.seeks(target))
}

spec fn Table.stands_for(self, it: RankedRule, finding: search.Finding) -> Bool {
  @is_rule_of(it.rule, finding)
    and @are_at(it.rule.fields(), finding.fields)
    and it.exceptions == finding.exceptions
    and finding.evidence is some(counted)
    and counted.value == it.evidence
}

proof fn belongs_on_shortlist(
  records: Table,
  it: RankedRule,
  finding: search.Finding,
  query: search.Query,
  without: [Text],
  seek: Seek,
  min_strength: Size,
) {
  require records.stands_for(it, finding), search.is_ascending(finding.fields)
  require records.is_query_for(query, without, seek), query.min_strength == min_strength
  require finding.is_right(records.columns, query.max_fields, query.max_exceptions)
  require finding.answers(records.columns, query)
  claim records.is_reportable(it.rule, query.max_fields, query.max_exceptions)
  claim it.rule.is_asked_for(without, seek) and it.evidence.strength() >= min_strength
  claim records.is_accurate(it)

  same_finding(records, it.rule, finding, query.max_fields, query.max_exceptions)
  same_evidence(records, it.rule, finding.fields, finding.target, it.evidence)
}

proof fn is_shortlisted(
  records: Table,
  rule: Rule,
  listed: [RankedRule],
  found: [search.Finding],
  query: search.Query,
  without: [Text],
  seek: Seek,
  min_strength: Size,
) {
  require records.is_query_for(query, without, seek), query.min_strength == min_strength
  require search.misses_nothing(found, records.columns, query), listed.size == found.size
  require every at, finding in found {
    records.stands_for(listed[at], finding)
      and finding.is_right(records.columns, query.max_fields, query.max_exceptions)
  }

  require records.is_reportable(rule, query.max_fields, query.max_exceptions)
  require rule.is_asked_for(without, seek), records.has_strength(rule, min_strength)
  claim any it in listed { it.rule == rule }

  fields = records.places(rule.fields())
  target = records.target_of(rule)
  same_question(records, rule, fields, target, query, without, seek)
  prove every counted: Evidence {
    records.has_evidence(rule, counted)
      == evidence.is_evidence(records.columns, fields, target, counted)
  } by {
    same_evidence(records, rule, fields, target, counted)
  }

  has_finding(records, rule, found, query)
  if found.find_where(it => records.is_rule_of(rule, it)) is some(at) {
    has_one_rule(records, rule, found[at], query.max_fields, query.max_exceptions)
  }
}

proof fn keeps_search_order(records: Table, listed: [RankedRule], found: [search.Finding]) {
  require search.are_sorted(found), listed.size == found.size
  require every at, finding in found { records.is_rule_of(listed[at].rule, finding) }
  claim records.are_in_order(listed.map(it => it.rule)) and listed.all_distinct(it => it.rule)
}
