# keydeps

A Stet package that finds what really identifies a table's rows. It reports the smallest sets of
fields that are unique (*keys*) or that determine another field (*dependencies*). For a near miss,
it returns the fewest rows that stand in the way, each with a counterexample.

Add it with `stet add DIR local/keydeps`, where DIR is this folder.

```stet
import local/keydeps { Table }

fn main() {
  var people = Table.new(["name", "zip", "city"], nulls: :matching)
  people.add(["Ann", "0150", "Oslo"])
  people.add(["Bo", "0150", "Oslo"])
  people.add(["Cy", "0150", "Olso"])
  people.add(["Di", "5003", "Bergen"])
  people.add(["Ed", "5003", "Bergen"])
  people.add(["Flo", none, "Bergen"])  // none is a null.

  found = people.discover(max_fields: 2, max_exceptions: 1)
  for rule in found.exact { Console.print("{rule}") }
  for miss in found.near_misses {
    for it in miss.exceptions {
      Console.print("nearly {miss.rule}: row {it.row} conflicts with row {it.conflicts_with}")
    }
  }
}
```
```text
(name) -> zip
(name) -> city
key (name)
nearly (zip) -> city: row 2 conflicts with row 0
nearly (city) -> zip: row 5 conflicts with row 3
```

| Call | What it does |
|-|-|
| `Table.new(fields, nulls)` | Makes an empty table. With `:matching`, one null matches another, and with `:distinct` it doesn't. |
| `table.add(cells)` | Adds a row. Rows are numbered from 0. Cells are texts, compared byte for byte. |
| `table.discover(max_fields, max_exceptions = 0)` | Returns the `exact` rules and the `near_misses`. Its result's `keys()` lists just the exact keys' fields. |
| `table.exceptions(rule)` | Returns the fewest rows that would have to go for one rule, such as `:key(["name"])` or `:dependency(["zip"], "city")`. There are none if it holds. |

A near miss has from 1 to `max_exceptions` rows in its way, and would go over that limit if it
lost a field. So raising the limit can replace a near miss with a rougher one that has fewer fields.
`exceptions` still gives the rows for any rule that you name.

A repeated or unknown field name, or a row of the wrong width, fails with a `Problem`.

## The demo
It examines any CSV file that has a header.

    stet build demo/main.stet -o tmp/demo
    tmp/demo demo/orders.csv --fields 2 --exceptions 1 --nulls distinct

## Speed
bench/main.stet searches a million rows of 20 fields in 4 to 6 s for up to three fields, and 12 to
17 s for up to four, on one core and in under 300 MB. The work grows with the number of sets of
fields, so on a wide table, start with a small `max_fields`. Fields that are nearly constant, or a
`max_exceptions` in the thousands, can make a search 10 to 25 times slower than on random data.

Each rule that's found takes about 200 bytes, and a key brings a dependency for nearly every other
field. A wide table with few rows has many keys by chance, so its answer can be huge. With
`max_fields: 2`, 100 random rows of 200 fields gave 690,000 rules in 140 MB, and 1,000 fields needed
more than 23 GB.

## What's proved
These hold for every table. They're stated in keydeps.stet, in terms of the cells that were added.

**What's reported is right.**
- Every exact key and dependency holds in all the rows, and wouldn't without any one of its
  determining fields.
- A near miss has from 1 to `max_exceptions` exceptions, and would have more than that without any
  one of its determining fields.
- A reported rule names only the table's fields. It has at most `max_fields` determining ones, each
  once and in the table's order, and its dependent field isn't among them.
- No rule is reported twice. Both lists go by the number of fields, then by the table's order of
  those fields, and then by its order of the dependent one, with a key last.

**Nothing is missed.**
- Every exact rule and near miss that fits the description above is reported.
- If a rule of up to `max_fields` fields holds, it's reported with those fields or with some of
  them, unless it's one such as `(a, b) -> a`.
- `keys()` lists just the exact keys, in order. If it's empty, then whichever fields you choose, up
  to `max_fields` of them, two rows match on them all. A key with more fields may still exist.

**Exceptions,** both those of a near miss and those from `exceptions`:
- A rule holds once its exceptions are removed, and removing fewer rows can't make it hold.
- Each exception breaks the rule together with the row that it `conflicts_with`, and that row stays.
- Of the rows that match it on the determining fields, that row is the first that could stay without
  more having to go. So in a tie, the rows with the earliest value stay.
- They're in order of their rows, and no row is listed twice.

**Calls.**
- In all of the above, nulls match or don't as the table was told, on both sides of a rule.
- `add` stores just the cells that it's given, and a row that's refused changes nothing.
- `Table.new` fails just if a name is repeated, `add` if the row has the wrong width or the table is
  full, and `exceptions` if a name is unknown. The `Problem` says which it was, and has the name or
  the two widths.
- No call of the package panics. `Table.new`, `add`, `discover` and `exceptions` always end.

The proofs stop at memory and time. They assume that neither runs out, and that a level's sets of
fields fit in a Map, which holds about four billion. A wide table can exhaust those even with a
small `max_fields` (see Speed). The proofs also rely on what Stet's own library claims, such as that
its sorts sort.

## What's only tested
- The printed forms of rules and problems. They're read back, with awkward field names, to see that
  no two print alike.
- The demo, including how it reads a CSV file.
- That a large table is practical. A script looks for the rules planted in a million rows. The times
  and memory above were measured by hand.
- That the claims mean what the spec does. A brute-force model, written from the spec's words, has
  to give the same rules, exceptions and counterexamples on small generated tables, in the same
  order. On tables of 4,500 rows, `discover` is compared with `exceptions` of every rule.

No test fills a table to its limit of rows, which would take at least 16 GB.
