// What follows from the claims in keydeps.stet, for someone who combines several calls.

part of keydeps

// Someone who's told of no key can conclude that no `max_fields` fields identify the rows.
pub proof fn no_key_means_none(
  records: Table,
  fields: List<Text>,
  max_fields: Size,
  max_exceptions: Size,
) {
  require fields.size <= max_fields, every name in fields { records.fields.has(name) }
  claim if records.discover(max_fields, max_exceptions) returns found {
    if found.keys().is_empty() {
      any a in 0..records.row_count {
        any b in 0..records.row_count {
          a != b and every name in fields { records.rows_match(name, a, b) }
        }
      }
    }
  }
}

// A rule is on the shortlist just if `discover` reports it, it's asked for, and `evidence` says
// that it's strong enough. It has that same evidence there, and the same exceptions as in other
// calls.
pub proof fn calls_agree(
  records: Table,
  rule: Rule,
  max_fields: Size,
  max_exceptions: Size,
  min_strength: Size,
  without: List<Text>,
  seek: Seek,
) {
  claim if records.shortlist(max_fields, max_exceptions, min_strength, without, seek) returns listed
      and records.discover(max_fields, max_exceptions) returns found
      and records.evidence(rule) returns counted
      and records.exceptions(rule) returns in_the_way {
    is_found = found.exact.has(rule) or any miss in found.near_misses { miss.rule == rule }
    is_listed = any it in listed { it.rule == rule }
    is_listed
        == (is_found and rule.is_asked_for(without, seek) and counted.strength() >= min_strength)
      and (every it in listed {
        if it.rule == rule { it.evidence == counted and it.exceptions == in_the_way }
      })
      and every miss in found.near_misses {
        if miss.rule == rule { miss.exceptions == in_the_way }
      }
  }

  answers_are_unique(records, rule)
}

// Shortening never makes two rules alike, nor one like another that's in full.
pub proof fn short_rules_stay_apart(
  records: Table,
  a: Rule,
  b: Rule,
  short: Rule,
  max_chars: Size,
) {
  require records.has_fields_of(a), records.has_fields_of(b)
  require records.is_short_form(short, a, max_chars)
  claim if short == b or records.is_short_form(short, b, max_chars) { a == b }

  prove every x in records.fields {
    every y in records.fields {
      if x != y {
        short_form(x, records.fields, max_chars) != short_form(y, records.fields, max_chars)
          and short_form(x, records.fields, max_chars) != y
      }
    }
  } by {
    stay_apart(x, y, records.fields, max_chars)
  }
}
