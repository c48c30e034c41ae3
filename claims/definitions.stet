// The claims in keydeps.stet are written in terms of these definitions, which are never compiled.
// They speak only of the cells that were added, and not of codes or groups.

part of keydeps

// The cells that were added for the field at this position. Only claims can read them.
pub spec fn Table.cells(self, field: Int) -> [Text?] {
  if 0 <= field < @columns.size { @columns[field].cells } else { [] }
}

pub spec fn Table.has_fields_of(self, rule: Rule) -> Bool {
  (every name in rule.fields() { @fields.has(name) })
    and if rule.dependent() is some(name) { @fields.has(name) } else { true }
}

// The rule has this name, and the table doesn't.
pub spec fn Table.lacks_field_of(self, rule: Rule, name: Text) -> Bool {
  not @fields.has(name) and (rule.fields().has(name) or rule.dependent() == name)
}

// A field's position. A name that the table doesn't have comes after them all.
pub spec fn Table.place(self, name: Text) -> Size { @fields.find(name) else @fields.size }

pub spec fn Table.places(self, names: [Text]) -> [Size] { names.map(name => @place(name)) }

// A rule that's worth asking about. It has up to `max_fields` of the table's fields, each once and
// in the table's order, and any dependent field is another of the table's.
pub spec fn Table.is_candidate(self, rule: Rule, max_fields: Int) -> Bool {
  opaque
  rule.fields().size <= max_fields
    and @has_fields_of(rule)
    and @places(rule.fields()).strictly_sorted((a, b) => a < b)
    and not (rule.dependent() is some(name) and rule.fields().has(name))
}

// Rules go by their number of fields, then by the first field that differs, and then by their
// dependent field, with a key last.
pub spec fn Table.comes_before(self, a: Rule, b: Rule) -> Bool {
  opaque
  left = @places(a.fields())
  right = @places(b.fields())
  if left.size != right.size { return left.size < right.size }
  if left != right {
    return any at in 0..left.size { left[..at] == right[..at] and left[at] < right[at] }
  }

  first = a.dependent() else return false
  if b.dependent() is some(second) { @place(first) < @place(second) } else { true }
}

pub spec fn Table.are_in_order(self, listed: [Rule]) -> Bool {
  every j in 0..listed.size {
    every i in 0..j { @comes_before(listed[i], listed[j]) }
  }
}

// The two rules have the same dependent field, if any, and the other has all of this one's fields.
pub spec fn Rule.implies(self, other: Rule) -> Bool {
  @dependent() == other.dependent() and every name in @fields() { other.fields().has(name) }
}

pub spec fn Table.rows_match(self, name: Text, a: Int, b: Int) -> Bool {
  field = @fields.find(name) else return false
  cells = @cells(field)
  0 <= a < cells.size
    and 0 <= b < cells.size
    and cells[a] == cells[b]
    and (cells[a] is not none or @nulls is :matching)
}

// Whether two rows break a dependency, or a key if there's no dependent field.
pub spec fn Table.breaks(self, fields: [Text], dependent: Text?, a: Int, b: Int) -> Bool {
  a != b
    and 0 <= a < @row_count
    and 0 <= b < @row_count
    and (every name in fields { @rows_match(name, a, b) })
    and not (dependent is some(name) and @rows_match(name, a, b))
}

pub spec fn Table.holds_without(self, fields: [Text], dependent: Text?, gone: [Int]) -> Bool {
  every a: Int {
    every b: Int {
      if @breaks(fields, dependent, a, b) { gone.has(a) or gone.has(b) }
    }
  }
}

pub spec fn Table.holds(self, rule: Rule) -> Bool {
  @holds_without(rule.fields(), rule.dependent(), [])
}

// A rule holds, has up to `max_fields` of the table's fields, and isn't one such as `(a) -> a`.
pub spec fn Table.is_discoverable(self, rule: Rule, max_fields: Int) -> Bool {
  @holds(rule)
    and @has_fields_of(rule)
    and rule.fields().size <= max_fields
    and not (rule.dependent() is some(name) and rule.fields().has(name))
}

// A rule doesn't hold, but would if up to `limit` rows were gone.
pub spec fn Table.nearly_holds(self, rule: Rule, limit: Int) -> Bool {
  not @holds(rule) and any gone: List<Int> {
    gone.size <= limit and @holds_without(rule.fields(), rule.dependent(), gone)
  }
}

// At least this many rows would have to go for a rule to hold.
pub spec fn Table.needs(self, fields: [Text], dependent: Text?, count: Int) -> Bool {
  every gone: List<Int> {
    if @holds_without(fields, dependent, gone) { gone.size >= count }
  }
}

// Each exception breaks the rule with a row that stays, the rule holds among the rows that stay,
// and no fewer would do.
pub spec fn Table.has_exceptions(self, rule: Rule, found: [Exception]) -> Bool {
  opaque
  gone = found.map(it => it.row)
  (every it in found {
    @breaks(rule.fields(), rule.dependent(), it.row, it.conflicts_with)
      and not gone.has(it.conflicts_with)
  })
    and @holds_without(rule.fields(), rule.dependent(), gone)
    and @needs(rule.fields(), rule.dependent(), found.size)
}

// The exceptions are in order of their rows, and no row is listed twice.
pub spec fn is_by_row(found: [Exception]) -> Bool {
  every at in 1..found.size { found[at - 1].row < found[at].row }
}

// Every way to make a rule hold that removes no more than `count` rows removes this one.
pub spec fn Table.must_go(self, rule: Rule, row: Int, count: Int) -> Bool {
  every gone: List<Int> {
    if @holds_without(rule.fields(), rule.dependent(), gone) and gone.size <= count {
      gone.has(row)
    }
  }
}

// Each counterexample is the first row of its group that could stay, without more rows having to
// go. That settles which rows stay in a tie, too.
pub spec fn Table.keeps_earliest(self, rule: Rule, found: [Exception]) -> Bool {
  opaque
  every it in found {
    every row in 0..it.conflicts_with {
      if every name in rule.fields() { @rows_match(name, row, it.conflicts_with) } {
        @must_go(rule, row, found.size)
      }
    }
  }
}

// Without any one of a rule's determining fields, more than `limit` rows would have to go.
pub spec fn Table.spares_none(self, rule: Rule, limit: Int) -> Bool {
  opaque
  every spared in rule.fields() {
    @needs(rule.fields().filter(name => name != spared), rule.dependent(), limit + 1)
  }
}

// Whether a row counts toward a rule's support, once these rows are gone.
pub spec fn Table.supports(self, rule: Rule, gone: [Int], row: Int) -> Bool {
  if gone.has(row) { return false }
  if rule.dependent() is none {
    // Only a distinct null doesn't match itself.
    return every name in rule.fields() { @rows_match(name, row, row) }
  }

  any earlier in 0..row {
    not gone.has(earlier) and every name in rule.fields() { @rows_match(name, earlier, row) }
  }
}

pub spec fn Table.support(self, rule: Rule, gone: [Int]) -> Int {
  range_list(0, @row_count).count(row => @supports(rule, gone, row))
}

// The count is the fewest rows that would have to go, and the support is right whichever of them
// do. Losing any field would raise the count by at least the margin, and losing some field by no
// more.
pub spec fn Table.has_evidence(self, rule: Rule, counted: Evidence) -> Bool {
  opaque
  count = counted.exception_count
  @needs(rule.fields(), rule.dependent(), count)
    and not @needs(rule.fields(), rule.dependent(), count + 1)
    and (every gone: List<Int> {
      if @holds_without(rule.fields(), rule.dependent(), gone) and gone.size == count {
        @support(rule, gone) == counted.support
      }
    })
    and if counted.margin is some(rise) {
      @spares_none(rule, count + rise - 1) and not @spares_none(rule, count + rise)
    } else {
      rule.fields().size == 0
    }
}

pub spec fn Table.has_strength(self, rule: Rule, least: Int) -> Bool {
  any counted: Evidence { @has_evidence(rule, counted) and counted.strength() >= least }
}

// A rule that `discover` reports under these limits, as exact or as a near miss.
pub spec fn Table.is_reportable(self, rule: Rule, max_fields: Int, max_exceptions: Int) -> Bool {
  opaque
  @is_candidate(rule, max_fields)
    and if @holds(rule) {
      @spares_none(rule, 0)
    } else {
      @nearly_holds(rule, max_exceptions) and @spares_none(rule, max_exceptions)
    }
}

pub spec fn Seek.dependents(self) -> [Text] {
  if self is :dependencies(names) | :keys_and_dependencies(names) { names } else { [] }
}

// A rule is sought, and names no field that's left out.
pub spec fn Rule.is_asked_for(self, without: [Text], seek: Seek) -> Bool {
  opaque
  (every name in @fields() { not without.has(name) })
    and if @dependent() is some(name) {
      not without.has(name) and (seek is :everything or seek.dependents().has(name))
    } else {
      seek is :everything | :keys | :keys_and_dependencies(_)
    }
}

// The evidence and the exceptions are the rule's own.
pub spec fn Table.is_accurate(self, it: RankedRule) -> Bool {
  opaque
  @has_evidence(it.rule, it.evidence)
    and it.evidence.exception_count == it.exceptions.size
    and @has_exceptions(it.rule, it.exceptions)
    and is_by_row(it.exceptions)
    and @keeps_earliest(it.rule, it.exceptions)
}

// The stronger rule comes first, then the one with fewer exceptions.
pub spec fn Table.ranks_before(self, a: RankedRule, b: RankedRule) -> Bool {
  if a.evidence.strength() != b.evidence.strength() {
    return a.evidence.strength() > b.evidence.strength()
  }

  if a.exceptions.size != b.exceptions.size { return a.exceptions.size < b.exceptions.size }
  @comes_before(a.rule, b.rule)
}

pub spec fn Table.are_ranked(self, listed: [RankedRule]) -> Bool {
  every j in 0..listed.size {
    every i in 0..j { @ranks_before(listed[i], listed[j]) }
  }
}

// The two rules are the same but for their names, each of which is in its short form.
pub spec fn Table.is_short_form(self, short: Rule, rule: Rule, max_chars: Size) -> Bool {
  short.fields().size == rule.fields().size
    and (every at, name in rule.fields() {
      short.fields()[at] == short_form(name, @fields, max_chars)
    })
    and if rule.dependent() is some(name) {
      short.dependent() is some(it) and it == short_form(name, @fields, max_chars)
    } else {
      short.dependent() is none
    }
}
