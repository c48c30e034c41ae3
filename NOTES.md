# Notes

## Open questions about the spec
- **Should a key's dependencies be listed?** A key determines every other field, and here each of
  those is a rule. On a wide table with few rows they're nearly the whole answer, and can use up the
  memory: 100 rows of 1,000 fields did, with `max_fields: 2`. Listing only the key would shrink that
  answer several hundred times, but a caller would have to infer the rest.
- **Is a blank line in a CSV file of one column a null?** The demo skips it, as it does any blank
  line. But some databases export a null that way, and then the demo can call a rule exact that
  those rows break. Reading it as a null would make a stray blank line into a row.
- **Does a null on the determined side count against a dependency?** The spec applies the choice
  about nulls "throughout", so here it does. If nulls are distinct, two rows that match on `zip` and
  both have a null `city` break `zip -> city`. Some SQL profilers ignore those nulls instead.
- **How near is a near miss?** The spec doesn't say. The caller gives the most rows that may stand
  in the way. A near miss is reported only if none of its fields can be spared within that number.
  So a larger number can hide a close rule: with 6, the demo's sample gives `() -> city` but for 6
  rows, and no longer `(zip) -> city` but for 1. The alternative is to report both.
- **Can a rule have no fields?** Here it can. A field that never varies is determined by no fields,
  and no fields are needed to identify the rows of a table that has at most one.

## Rules that must always hold
1. A key or a dependency that I'm told is exact holds in all of my records.
2. None of its determining fields can be spared.
3. Nothing is missed: every such key and dependency, up to the number of fields that I chose, is
   reported, and so is every near miss.
4. If I remove the rows that I'm told stand in the way, the rule holds, and no fewer rows would do.
5. Each counterexample is a real pair of rows that breaks the rule.
6. My choice about whether nulls match is applied everywhere, on both sides of a rule.
7. A rule that I'm told of names only my table's fields, and none twice. I'm told of it only once.
8. No call panics or runs forever, whatever I pass it, as long as there's enough memory.
9. A printed rule can't be taken for another, whatever my fields are called.

## Other rules
- Rules are listed by their number of fields, and then by the order of the table's fields. A key
  comes after the dependencies that have the same fields. Exceptions are in order of their rows.
- A reported rule lists its determining fields in the table's order.
- A printed rule puts a name in double quotes if it's empty, starts or ends with a space, or has a
  comma, a parenthesis, a double quote, `->` or a character that can't be seen. A `Problem` quotes
  every name. Inside the quotes, `"` is `\"`, `\` is `\\`, and an unseen character is as in `\u{a}`.
- If several values are equally common in a group, the rows with the earliest one stay. An
  exception's counterexample is the first row that stays in its group.
- A key determines every other field, and those dependencies are reported too, unless fewer fields
  would do. A field is never reported as determining itself.
- A near miss doesn't hide an exact rule that has more fields. Both are reported.
- Rows that are the same in every field count separately, so such a table has no exact key, unless
  a distinct null tells them apart.
- An empty text is a value and not a null. Only the demo reads an empty CSV cell as a null, even if
  it's quoted. It refuses a file in which two columns have no name.
- A table holds at most 4,294,967,295 rows, and refuses more.
