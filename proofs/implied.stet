// Any rule that holds can be cut down to one that has no field to spare.

part of keydeps

spec fn Table.has_every_minimal(self, exact: [Rule], max_fields: Int) -> Bool {
  every rule: Rule {
    if @is_candidate(rule, max_fields) and @holds(rule) and @spares_none(rule, 0) {
      exact.has(rule)
    }
  }
}

spec fn Rule.with_fields(self, names: [Text]) -> Rule {
  require names.size <= Size.max_items()

  if @dependent() is some(name) { :dependency(names, name) } else { :key(names) }
}

proof fn filter_keeps_order(records: Table, names: [Text], keep: fn(Text) -> Bool) {
  require search.is_ascending(records.places(names))
  decreases names.size
  claim search.is_ascending(records.places(names.filter(keep)))

  if names.size > 0 { filter_keeps_order(records, names[..names.size - 1], keep) }
}

proof fn candidate_is_implied(records: Table, rule: Rule, exact: [Rule], max_fields: Int) {
  require records.has_every_minimal(exact, max_fields)
  require records.is_candidate(rule, max_fields), records.holds(rule)
  decreases rule.fields().size
  claim any reported in exact { reported.implies(rule) }

  names = rule.fields()
  spare = names.first_where(
    it => not records.needs(names.filter(name => name != it), rule.dependent(), 1)
  )
  if spare is some(spared) {
    shorter = rule.with_fields(names.filter(name => name != spared))
    filter_keeps_order(records, names, name => name != spared)
    candidate_is_implied(records, shorter, exact, max_fields)
  } else {
    prove records.spares_none(rule, 0)
  }
}

proof fn implied_in_any_order(records: Table, rule: Rule, exact: [Rule], max_fields: Int) {
  require records.has_every_minimal(exact, max_fields)
  require records.is_discoverable(rule, max_fields)
  claim any reported in exact { reported.implies(rule) }

  names = records.fields.filter(name => rule.fields().has(name))
  filter_keeps_order(records, records.fields, name => rule.fields().has(name))
  pigeonhole(names, name => name, rule.fields())
  prove every name in rule.fields() { names.has(name) }
  candidate_is_implied(records, rule.with_fields(names), exact, max_fields)
}
