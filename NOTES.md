# Notes

## Open questions about the spec
None.

## Rules that must always hold
1. A key or a dependency that I'm told is exact holds in all of my records. For the demo, that's
   every row of my file, nulls included.
2. None of its determining fields can be spared.
3. Nothing is missed: `discover` reports every such key and dependency, up to the number of fields
   that I chose, and every near miss.
4. If I remove the rows that I'm told stand in the way, the rule holds, and no fewer rows would do.
5. Each counterexample is a real pair of rows that breaks the rule.
6. My choice about whether nulls match is applied everywhere, on both sides of a rule.
7. A rule that I'm told of names only my table's fields, and none twice. I'm told of it only once.
8. No call panics or runs forever, whatever I pass it, as long as there's enough memory.
9. A printed rule can't be taken for another, whatever my fields are called, and even if their names
   are shortened. They differ in their bytes, and may still look alike.
10. The shortlist has exactly those rules of `discover`, under the same limits, that I seek, that
    name no field that I left out, and that are strong enough. Each comes once, with the same
    exceptions. The strongest come first, then those with fewer exceptions, and then `discover`'s
    order decides. Dropping a weak rule never brings in one with more fields.
11. Support and margin are exact counts over all my rows. A rule's evidence is the same however I
    ask for it.
12. Rules that the shortlist drops don't pile up in memory.
13. Shortening changes only how names are printed. I get the same rules, in the same order, with the
    same evidence and exceptions.

## Other rules
- Rules are listed by their number of fields, and then by the order of the table's fields. A key
  comes after the dependencies that have the same fields. Exceptions are in order of their rows.
- A reported rule lists its determining fields in the table's order.
- A printed rule puts a name in double quotes if it's empty, starts or ends with a space, or has a
  comma, a parenthesis, a double quote, `->` or a character that can't be seen. A `Problem` quotes
  every name. Inside the quotes, `"` is `\"`, `\` is `\\`, and an unseen character is as in `\u{a}`.
- Shortened to N characters, a name of more than N code points is printed as its first N and `…`,
  and that text is then quoted if it needs to be. It's printed whole if another of the table's
  fields would be cut to the same text, even one that's left out or that no listed rule names.
- Names are shortened only in a printed rule, and only if I ask. I give them in full, and returned
  rules and error messages have them in full.
- Strength doesn't allow for luck, so a key by chance can be strong.
- If several values are equally common in a group, the rows with the earliest one stay. An
  exception's counterexample is the first row that stays in its group.
- A key determines every other field, and `discover` reports those dependencies too, unless fewer
  fields would do. They have no support, so the shortlist drops them by default. A field is never
  reported as determining itself.
- A rule may have no fields. A field that never varies is determined by no fields, and no fields are
  needed to identify the rows of a table that has at most one.
- If nulls are distinct, two rows that match on `zip` and both have a null `city` break
  `(zip) -> city`.
- Near is a count of rows. A near miss is reported only if none of its fields can be spared within
  that count, so a rougher near miss may hide a closer one.
- A near miss doesn't hide an exact rule that has more fields. Both are reported.
- Rows that are the same in every field count separately, so such a table has no exact key, unless
  a distinct null tells them apart. A row that's a copy of another counts as support.
- An empty text is a value and not a null. Only the demo reads an empty CSV cell as a null, even if
  it's quoted. It refuses a file in which two columns have no name, or the same one, even if
  `--without` names them.
- In a file whose header has one column, the demo reads every blank line after the header as a row
  with a null, even at the end. The line break that ends the last line starts no row. It skips blank
  lines before the header, and in a file of several columns.
- Seeking the dependencies of an empty list of fields finds none.
- If a shortlist is given several unknown names, it's refused for the first one that's left out, or
  else the first one that's sought.
- A table holds at most 4,294,967,295 rows, and refuses more.
