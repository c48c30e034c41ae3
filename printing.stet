// Prints a field's name so that it can't be taken for another name, for two, or for none.

import unicode

part proofs/printing

// Cuts a long name to its first `max_chars` characters and `…`. It stays whole if another of the
// table's `fields` would be cut to the same text, since either could be taken for the other.
pub fn shortened(name: Text, fields: [Text], max_chars: Size) -> Text {
  claim result == short_form(name, fields, max_chars)

  start = name.first_chars(max_chars)
  if start.size == name.size { return name }

  prove every it in fields {
    (it.size > start.size and it.starts_with(start))
      == (it.char_count() > max_chars and it.first_chars(max_chars) == start)
  } by {
    starts_alike(it, start, max_chars)
  }

  is_shared = fields.any(it => it.size > start.size and it.starts_with(start) and it != name)
  if is_shared { name } else { "{start}…" }
}

// A name is cut just if it's long, and no other long name has the same first `max_chars`
// characters.
pub spec fn short_form(name: Text, fields: [Text], max_chars: Size) -> [u8] {
  start = name.first_chars(max_chars)
  is_cut = name.char_count() > max_chars and every other in fields {
    other == name or other.char_count() <= max_chars or other.first_chars(max_chars) != start
  }

  if is_cut { start + "…" } else { name }
}

// An ordinary name is left as it is, and any other is quoted.
pub fn quoted_if_needed(name: Text) -> Text {
  is_ordinary = not name.is_empty()
    and name.trim() == name
    and not rule_marks.any(mark => name.contains(mark))
    and name.chars.all(is_visible)
  if is_ordinary { name } else { quoted(name) }
}

// The punctuation of a printed rule.
const rule_marks: List<Text> = ["(", ")", ",", "->", "\""]

// Puts a name in double quotes, and spells out each character that can't be seen.
pub fn quoted(name: Text) -> Text {
  var out = "\""
  for c in name.chars {
    if c is '"' | '\\' { out.push('\\') }
    if is_visible(c) { out.push_char(c) } else { out.add("\\u\{{Int(c).hex(1)}\}") }
  }

  out + "\""
}

// The plain space counts as visible, but no other does.
fn is_visible(c: Char) -> Bool {
  unicode.is_printable(c) and not unicode.is_default_ignorable(c)
}
