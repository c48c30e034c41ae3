// Evidence means the same by a table's cells and names as by its codes and positions.

part of keydeps

proof fn same_support(records: Table, rule: Rule, fields: [Size], target: Int, gone: [Int]) {
  require records.are_at(rule.fields(), fields), records.is_target(rule.dependent(), target)
  claim records.support(rule, gone)
    == evidence.support_without(records.columns, fields, target, gone)

  prove every row in 0..records.row_count {
    every earlier in 0..row {
      rules.agree(records.columns, fields, earlier, row)
        == every name in rule.fields() { records.rows_match(name, earlier, row) }
    }
  }

  count_same(
    range_list(0, records.row_count),
    row => records.supports(rule, gone, row),
    row => evidence.supports(records.columns, fields, target, gone, row),
  )
}

proof fn same_needs_without(records: Table, rule: Rule, fields: [Size], target: Int, count: Int) {
  require records.are_at(rule.fields(), fields), records.is_target(rule.dependent(), target)
  claim records.spares_none(rule, count - 1)
    == evidence.each_loss_needs(records.columns, fields, target, count)

  prove every lost in fields {
    records.needs(
      rule.fields().filter(name => name != records.fields[lost]),
      rule.dependent(),
      count,
    ) == rules.needs(records.columns, fields.filter(field => field != lost), target, count)
  } by {
    names = rule.fields().filter(name => name != records.fields[lost])
    same_needs(
      records,
      names,
      rule.dependent(),
      fields.filter(field => field != lost),
      target,
      count,
    )
  }
}

proof fn same_evidence(records: Table, rule: Rule, fields: [Size], target: Int, counted: Evidence) {
  require records.are_at(rule.fields(), fields), records.is_target(rule.dependent(), target)
  require evidence.is_evidence(records.columns, fields, target, counted)
  claim records.has_evidence(rule, counted)

  count = counted.exception_count
  same_breaks(records, rule.fields(), rule.dependent(), fields, target)
  same_needs(records, rule.fields(), rule.dependent(), fields, target, count)
  same_needs(records, rule.fields(), rule.dependent(), fields, target, count + 1)
  prove every gone: List<Int> {
    records.support(rule, gone) == evidence.support_without(records.columns, fields, target, gone)
  } by {
    same_support(records, rule, fields, target, gone)
  }

  prove (fields.size == 0) == (rule.fields().size == 0)
  if counted.margin is some(rise) {
    same_needs_without(records, rule, fields, target, count + rise)
    same_needs_without(records, rule, fields, target, count + rise + 1)
  }
}
