// Names are compared by their bytes, and that agrees with counting their characters.

part of printing

proof fn count_splits(bytes: [u8], at: Int) {
  require 0 <= at <= bytes.size
  decreases bytes.size
  claim bytes.char_count() == bytes[..at].char_count() + bytes[at..].char_count()

  if at < bytes.size {
    count_splits(bytes[..bytes.size - 1], at)
    prove bytes[at..][..bytes.size - at - 1] == bytes[..bytes.size - 1][at..]
    prove bytes[..bytes.size - 1][..at] == bytes[..at]
  }
}

// A start that ends between characters has fewer of them than any longer start.
proof fn count_grows(name: Str, at: Int, end: Int) {
  require 0 <= at < end <= name.size, name.is_boundary(at)
  claim name.bytes[..at].char_count() < name.bytes[..end].char_count()

  count_splits(name.bytes[..end], at + 1)
  prove name.bytes[..end][..at + 1] == name.bytes[..at + 1]
  prove name.bytes[..at + 1][..at] == name.bytes[..at]
}

proof fn is_long_if_cut(name: Str, max_chars: Size) {
  claim (name.first_chars(max_chars).size < name.size) == (name.char_count() > max_chars)

  start = name.first_chars(max_chars)
  prove start.bytes == name.bytes[..start.size]
  if start.size < name.size { count_grows(name, start.size, name.size) }
}

proof fn starts_alike(name: Str, start: Str, max_chars: Size) {
  require start.char_count() == max_chars
  claim (name.size > start.size and name.starts_with(start))
    == (name.char_count() > max_chars and name.first_chars(max_chars) == start)

  is_long_if_cut(name, max_chars)
  own = name.first_chars(max_chars)
  prove own.bytes == name.bytes[..own.size]
  if name.size > start.size and name.starts_with(start) {
    prove start.bytes == name.bytes[..start.size]
    prove name.is_boundary(start.size)
    count_grows(name, start.size, name.size)
    if start.size < own.size { count_grows(name, start.size, own.size) }
    if own.size < start.size { count_grows(name, own.size, start.size) }
  }
}

// A field's short form is neither another field's name nor its short form.
pub proof fn stay_apart(a: Text, b: Text, fields: List<Text>, max_chars: Size) {
  require fields.has(a), fields.has(b), a != b
  claim short_form(a, fields, max_chars) != b
  claim short_form(a, fields, max_chars) != short_form(b, fields, max_chars)

  if a.char_count() > max_chars { starts_alike(b, a.first_chars(max_chars), max_chars) }
  if b.char_count() > max_chars { starts_alike(a, b.first_chars(max_chars), max_chars) }
}
