# Notes

## Open questions about the spec
None.

## Rules that must always hold
1. A key or a dependency that I'm told is exact holds in all of my records, and none of its
   determining fields can be spared. For the demo, that's every row of my file, nulls included.
2. Nothing is missed: `discover` reports every such key and dependency, up to the number of fields
   that I chose, and every near miss.
3. If I remove the rows that I'm told stand in the way, the rule holds, and no fewer rows would do.
   Each counterexample is a real pair of rows that breaks the rule.
4. My choice about whether nulls match is applied everywhere, on both sides of a rule. So if they're
   distinct, two rows that match on `zip` and both have a null `city` break `(zip) -> city`.
5. A rule that I'm told of names only my table's fields, and none twice. I'm told of it only once.
6. No call panics or runs forever, whatever I pass it, as long as there's enough memory.
7. A printed rule can't be taken for another, whatever my fields are called, and even if their names
   are shortened. They differ in their bytes, and may still look alike.
8. The shortlist has exactly those rules of `discover`, under the same limits, that I seek, that
   name no field that I left out, and that are strong enough, with the same exceptions. So dropping
   a weak rule never brings in one with more fields. The strongest come first, then those with fewer
   exceptions, and then `discover`'s order decides.
9. Support and margin are exact counts over all my rows. A rule's evidence is the same however I
   ask for it.
10. Rules that the shortlist drops don't pile up in memory.
11. Names are shortened only if I ask, and only in a printed rule. I get the same rules, in the same
    order, with the same evidence and exceptions.

## Other rules
- A printed rule puts a name in double quotes if it's empty, starts or ends with a space, or has a
  comma, a parenthesis, a double quote, `->` or a character that can't be seen. A `Problem` quotes
  every name. Inside the quotes, `"` is `\"`, `\` is `\\`, and an unseen character is as in `\u{a}`.
- A field keeps another's name from being shortened to the same text even if it's left out, or no
  listed rule names it.
- A rule may have no fields. A field that never varies is determined by no fields, and no fields are
  needed to identify the rows of a table that has at most one.
- A near miss doesn't hide an exact rule that has more fields. Both are reported.
- Rows that are the same in every field count separately, so such a table has no exact key, unless
  a distinct null tells them apart. A row that's a copy of another counts as support.
- An empty text is a value and not a null. Only the demo reads an empty CSV cell as a null, even if
  it's quoted.
- The demo refuses a file in which two columns have no name, or the same one, even if `--without`
  names them.
- The line break that ends a file's last line starts no row, even in a file of one column.
- Seeking the dependencies of an empty list of fields finds none.
- If a shortlist is given several unknown names, it's refused for the first one that's left out, or
  else the first one that's sought.
- A table holds at most 4,294,967,295 rows, and refuses more.
