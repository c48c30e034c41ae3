// Names are compared by their bytes, and that agrees with counting their characters.

part of printing

// A start that ends between characters has fewer of them than any longer start.
proof fn count_grows(name: Str, at: Int, end: Int) {
  require 0 <= at < end <= name.size, name.is_boundary(at)
  claim name.bytes[..at].char_count() < name.bytes[..end].char_count()
}

proof fn starts_alike(name: Str, start: Str, max_chars: Size) {
  require start.char_count() == max_chars
  claim (name.size > start.size and name.starts_with(start))
    == (name.char_count() > max_chars and name.first_chars(max_chars) == start)

  if name.size > start.size and name.starts_with(start) { count_grows(name, start.size, name.size) }
}

// A field's short form is neither another field's name nor its short form.
pub proof fn stay_apart(a: Text, b: Text, fields: List<Text>, max_chars: Size) {
  require fields.has(a), fields.has(b), a != b
  claim short_form(a, fields, max_chars) != b
  claim short_form(a, fields, max_chars) != short_form(b, fields, max_chars)

  if a.char_count() > max_chars { starts_alike(b, a.first_chars(max_chars), max_chars) }
}
