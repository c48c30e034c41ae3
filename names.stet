// Callers give fields by their names, and the other modules know them by their positions. These
// helpers go from one to the other, and refuse a name that the table doesn't have.

part of keydeps

fn Table.position(self, name: Text) -> Size fails Problem {
  @fields.find(name) else fail :unknown_field(name)
}

fn Table.positions(self, names: [Text]) -> List<Size> fails Problem {
  claim succeeds == every name in names { @fields.has(name) }
  claim if succeeds { @are_at(names, result) }

  names.map(name => @position(name))
}

// A key's target is the column that comes after the fields.
fn Table.key_target(self) -> Size { @fields.size }

fn Table.fields_and_target(self, rule: Rule) -> (List<Size>, Size) fails Problem {
  claim succeeds == @has_fields_of(rule)
  claim if succeeds {
    @are_at(rule.fields(), result.0) and @is_target(rule.dependent(), result.1)
  }

  fields = @positions(rule.fields())
  (fields, if rule.dependent() is some(name) { @position(name) } else { @key_target() })
}

fn without_repeats(fields: [Size]) -> List<Size> {
  claim rules.same_fields(result, fields)

  var once = List<Size>()
  for field in fields { once.push_unique(field) }
  once
}

// Whether the rules that determine each column are sought. The last column stands for keys.
fn Table.sought_targets(self, seek: Seek) -> List<Bool> fails Problem {
  claim succeeds == every name in seek.dependents() { @fields.has(name) }
  claim if succeeds { @are_sought(result, seek) }

  var is_sought = List.filled(@columns.size, seek is :everything)
  if seek is :dependencies(names) | :keys_and_dependencies(names) {
    for field in @positions(names) { is_sought[field] = true }
  }

  is_sought[@key_target()] = seek is not :dependencies(_)
  is_sought
}

fn Table.rule(self, fields: [Size], target: Size) -> Rule {
  proved require target <= @fields.size and every field in fields { field < @fields.size }
  claim @places(result.fields()) == fields
  claim @are_at(result.fields(), fields) and @is_target(result.dependent(), target)

  names = fields.map(field => @fields[field])
  if target == @key_target() { :key(names) } else { :dependency(names, @fields[target]) }
}

// The result is only for printing, since its names may not be the table's.
fn Table.with_short_names(self, rule: Rule, max_chars: Size) -> Rule fails Problem {
  claim succeeds == @has_fields_of(rule)
  claim if succeeds { @is_short_form(result, rule, max_chars) }

  fields = rule.fields().map(name => @short_name(name, max_chars))
  dependent = rule.dependent() else return :key(fields)
  :dependency(fields, @short_name(dependent, max_chars))
}

fn Table.short_name(self, name: Text, max_chars: Size) -> Text fails Problem {
  shortened(@fields[@position(name)], @fields, max_chars)
}
