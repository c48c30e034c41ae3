// What a rule means in terms of the columns' codes, and what a grouping says about that. This
// module is only for proofs. A rule's fields and target are positions in the list of columns.

import ./column { Column, Row, max_rows }
import ./exceptions { Exception, conflict, removes }
import ./groups { are_disjoint, are_within, code_of, is_refinement, together }

pub spec fn codes_of(columns: [Column], field: Int) -> [Row] {
  if 0 <= field < columns.size { columns[field].codes } else { [] }
}

pub spec fn row_count(columns: [Column]) -> Int { codes_of(columns, 0).size }

// Every column but the last is a field's.
pub spec fn field_count(columns: [Column]) -> Int { columns.size - 1 }

// A key is a rule that determines the last column.
pub spec fn key_target(columns: [Column]) -> Int { columns.size - 1 }

// The columns all have the same rows, and no two of those match in the last one.
pub spec fn is_table(columns: [Column]) -> Bool {
  columns.size > 0
    and (every it in columns { it.codes.size == row_count(columns) })
    and columns[key_target(columns)].codes.all_distinct(code => code)
}

// Whether two rows are different, are both in the table, and match on all of these fields.
pub spec fn agree(columns: [Column], fields: [Size], a: Int, b: Int) -> Bool {
  a != b
    and 0 <= a < row_count(columns)
    and 0 <= b < row_count(columns)
    and every field in fields { same_code(columns, field, a, b) }
}

pub spec fn same_code(columns: [Column], field: Int, a: Int, b: Int) -> Bool {
  code_of(codes_of(columns, field), a) == code_of(codes_of(columns, field), b)
}

pub spec fn breaks(columns: [Column], fields: [Size], target: Int, a: Int, b: Int) -> Bool {
  agree(columns, fields, a, b) and not same_code(columns, target, a, b)
}

pub spec fn holds_without(columns: [Column], fields: [Size], target: Int, gone: [Int]) -> Bool {
  every a: Int {
    every b: Int {
      if breaks(columns, fields, target, a, b) { gone.has(a) or gone.has(b) }
    }
  }
}

// At least this many rows would have to go for the rule to hold.
pub spec fn needs(columns: [Column], fields: [Size], target: Int, count: Int) -> Bool {
  every gone: List<Int> {
    if holds_without(columns, fields, target, gone) { gone.size >= count }
  }
}

// Each exception breaks the rule with a row that stays, the rule holds among the rows that stay,
// and no fewer would do. They're in order, and no answer as small keeps an earlier row of a group.
pub spec fn is_answer(columns: [Column], fields: [Size], target: Int, found: [Exception]) -> Bool {
  opaque
  (every it in found {
    breaks(columns, fields, target, it.row, it.conflicts_with)
      and not removes(found, it.conflicts_with)
  })
    and (every a: Int {
      every b: Int {
        if breaks(columns, fields, target, a, b) { removes(found, a) or removes(found, b) }
      }
    })
    and needs(columns, fields, target, found.size)
    and exceptions.is_in_order(found)
    and keeps_earliest(columns, fields, target, found)
}

pub spec fn keeps_earliest(
  columns: [Column],
  fields: [Size],
  target: Int,
  found: [Exception],
) -> Bool {
  opaque
  every it in found {
    every row in 0..it.conflicts_with {
      if agree(columns, fields, row, it.conflicts_with) {
        must_go(columns, fields, target, row, found.size)
      }
    }
  }
}

// Every way to make the rule hold that removes no more than `count` rows removes this one.
pub spec fn must_go(columns: [Column], fields: [Size], target: Int, row: Int, count: Int) -> Bool {
  every gone: List<Int> {
    if holds_without(columns, fields, target, gone) and gone.size <= count { gone.has(row) }
  }
}

// Two rows are in a group exactly if they agree on the fields.
pub spec fn is_grouping(lists: [[Row]], columns: [Column], fields: [Size]) -> Bool {
  are_within(lists, row_count(columns)) and every a: Row {
    every b: Row {
      a == b or together(lists, a, b) == agree(columns, fields, a, b)
    }
  }
}

// Rows that are in a group agree on the fields, but some that agree may be missing.
pub spec fn is_sample(lists: [[Row]], columns: [Column], fields: [Size]) -> Bool {
  are_within(lists, row_count(columns)) and every a: Row {
    every b: Row {
      if a != b and together(lists, a, b) { agree(columns, fields, a, b) }
    }
  }
}

// A sample that has every pair of rows that breaks this target's rule, so it gives the same answer
// as a grouping.
pub spec fn has_conflicts(lists: [[Row]], columns: [Column], fields: [Size], target: Int) -> Bool {
  is_sample(lists, columns, fields) and every a: Row {
    every b: Row {
      if breaks(columns, fields, target, a, b) { together(lists, a, b) }
    }
  }
}

pub proof fn one_more_field(
  after: [[Row]],
  before: [[Row]],
  columns: [Column],
  fields: [Size],
  field: Size,
) {
  require is_refinement(after, before, codes_of(columns, field))
  claim if is_grouping(before, columns, fields) { is_grouping(after, columns, fields + [field]) }
  claim if is_sample(before, columns, fields) { is_sample(after, columns, fields + [field]) }
  claim every target: Size {
    if has_conflicts(before, columns, fields, target) {
      has_conflicts(after, columns, fields + [field], target)
    }
  }
}

// The rows that have to go from a sample have to go from the whole table too.
pub proof fn sample_needs(
  lists: [[Row]],
  columns: [Column],
  fields: [Size],
  target: Int,
  count: Int,
) {
  require is_sample(lists, columns, fields)
  require exceptions.needs(lists, codes_of(columns, target), count)
  claim needs(columns, fields, target, count)
}

pub proof fn grouping_needs(lists: [[Row]], columns: [Column], fields: [Size], target: Int) {
  require is_grouping(lists, columns, fields), row_count(columns) <= max_rows
  claim every count: Int {
    exceptions.needs(lists, codes_of(columns, target), count)
      == needs(columns, fields, target, count)
  }
}

pub proof fn grouping_answers(
  lists: [[Row]],
  columns: [Column],
  fields: [Size],
  target: Int,
  found: [Exception],
) {
  require has_conflicts(lists, columns, fields, target), are_disjoint(lists)
  require row_count(columns) <= max_rows
  require exceptions.resolves(lists, codes_of(columns, target), found)
  require exceptions.needs(lists, codes_of(columns, target), found.size)
  require exceptions.is_in_order(found),
    exceptions.keeps_earliest(lists, codes_of(columns, target), found)
  claim is_answer(columns, fields, target, found)

  prove every a: Int {
    every b: Int {
      conflict(lists, codes_of(columns, target), a, b) == breaks(columns, fields, target, a, b)
    }
  }

  // A row that agrees with a counterexample's two rows conflicts with one of them.
  prove every it in found {
    every row in 0..it.conflicts_with {
      if agree(columns, fields, row, it.conflicts_with) {
        any list in lists {
          exceptions.is_in(list, row) and exceptions.is_in(list, it.conflicts_with)
        }
      }
    }
  } by {
    prove breaks(columns, fields, target, it.row, it.conflicts_with)
  }
}

// Taking fields away can't lower the number of rows that have to go.
pub proof fn fewer_fields(
  columns: [Column],
  fewer: [Size],
  fields: [Size],
  target: Int,
  count: Int,
) {
  require every field in fewer { fields.has(field) }
  require needs(columns, fields, target, count)
  claim needs(columns, fewer, target, count)
}

// Any rule holds once all the rows are gone.
pub proof fn needs_at_most_all(columns: [Column], fields: [Size], target: Int) {
  require row_count(columns) <= max_rows
  claim not needs(columns, fields, target, row_count(columns) + 1)

  prove holds_without(columns, fields, target, range_list(0, row_count(columns)))
}

pub spec fn same_fields(a: [Size], b: [Size]) -> Bool {
  (every field in a { b.has(field) }) and every field in b { a.has(field) }
}

pub proof fn answer_in_any_order(
  columns: [Column],
  fields: [Size],
  others: [Size],
  target: Int,
  found: [Exception],
) {
  require same_fields(others, fields), is_answer(columns, fields, target, found)
  claim is_answer(columns, others, target, found)

  prove every a: Int {
    every b: Int { agree(columns, others, a, b) == agree(columns, fields, a, b) }
  }

  prove keeps_earliest(columns, others, target, found)
}

pub spec fn holds(columns: [Column], fields: [Size], target: Int) -> Bool {
  every a: Int {
    every b: Int { not breaks(columns, fields, target, a, b) }
  }
}

pub proof fn holds_needs_none(columns: [Column], fields: [Size], target: Int) {
  claim holds(columns, fields, target) == not needs(columns, fields, target, 1)
}

// A field that the others determine splits no group, so it makes no difference to any rule.
pub proof fn spare_field(columns: [Column], fields: [Size], at: Int, target: Int, count: Int) {
  require 0 <= at < fields.size, not needs(columns, fields.without(at), fields[at], 1)
  require needs(columns, fields.without(at), target, count)
  claim needs(columns, fields, target, count)

  holds_needs_none(columns, fields.without(at), fields[at])
}

pub proof fn key_determines_all(columns: [Column], fields: [Size], target: Int) {
  require is_table(columns), not needs(columns, fields, key_target(columns), 1)
  claim not needs(columns, fields, target, 1)
}

pub proof fn answer_is_enough(columns: [Column], fields: [Size], target: Int, found: [Exception]) {
  require is_answer(columns, fields, target, found), found.size <= Size.max_items()
  claim not needs(columns, fields, target, found.size + 1)

  prove holds_without(columns, fields, target, found.map(it => it.row))
}
