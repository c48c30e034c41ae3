# keydeps

A Stet package that finds what really identifies a table's rows. It reports the smallest sets of
fields that are unique (*keys*) or that determine another field (*dependencies*). For a near miss,
it returns the fewest rows that stand in the way, each with a counterexample.

Add it with `stet add DIR local/keydeps`, where DIR is this folder.

```stet
import local/keydeps { Table }

fn main() {
  var people = Table.new(["name", "zip", "city"], nulls: :matching)
  people.add(["Ann", "0150", "Oslo"])
  people.add(["Bo", "0150", "Oslo"])
  people.add(["Cy", "0150", "Olso"])
  people.add(["Di", "5003", "Bergen"])
  people.add(["Ed", "5003", "Bergen"])
  people.add(["Flo", none, "Bergen"])  // none is a null.

  found = people.discover(max_fields: 2, max_exceptions: 1)
  for rule in found.exact { Console.print("{rule}") }
  for miss in found.near_misses {
    for it in miss.exceptions {
      Console.print("nearly {miss.rule}: row {it.row} conflicts with row {it.conflicts_with}")
    }
  }
}
```
```text
(name) -> zip
(name) -> city
key (name)
nearly (zip) -> city: row 2 conflicts with row 0
nearly (city) -> zip: row 5 conflicts with row 3
```

| Call | What it does |
|-|-|
| `Table.new(fields, nulls)` | Makes an empty table. With `:matching`, one null matches another, and with `:distinct` it doesn't. |
| `table.add(cells)` | Adds a row. Rows are numbered from 0. Cells are texts, compared byte for byte. |
| `table.discover(max_fields, max_exceptions = 0)` | Returns the `exact` rules and the `near_misses`. Its result's `keys()` lists just the exact keys' fields. |
| `table.exceptions(rule)` | Returns the fewest rows that would have to go for one rule, such as `:key(["name"])` or `:dependency(["zip"], "city")`. There are none if it holds. |

A near miss has from 1 to `max_exceptions` rows in its way, and would have more if it lost a field.
A repeated or unknown field name, or a row of the wrong width, fails with a `Problem`.

## The demo
It examines any CSV file that has a header.

    stet build demo/main.stet -o tmp/demo
    tmp/demo demo/orders.csv --fields 2 --exceptions 1 --nulls distinct

## Speed
bench/main.stet searches a million rows of 20 fields in 4 to 6 s for up to three fields, and 12 to
17 s for up to four, on one core and in under 300 MB. The work grows with the number of sets of
fields, so on a wide table, start with a small `max_fields`.

## What's proved
These hold for every table, whenever a call returns. They're stated in keydeps.stet, in terms of the
cells that were added.
- Every exact key and dependency holds in all the rows, and wouldn't without any one of its
  determining fields.
- A rule holds once its exceptions are removed, and removing fewer rows can't make it hold. That
  covers both the near misses and `exceptions`.
- Each exception breaks the rule together with the row that it `conflicts_with`, and that row stays.
- A near miss has from 1 to `max_exceptions` exceptions, and would have more than that without any
  one of its determining fields. No rule that's found has more than `max_fields` of those.
- In all of the above, nulls match or don't as the table was told, on both sides of a rule.
- `add` stores just the cells that it's given, and a row that's refused changes nothing.

## What's only tested
- That `discover` misses nothing, and reports nothing twice or trivial, such as `(a) -> a`. It's
  compared with a brute-force model on small generated tables, and with `exceptions` of every rule
  on tables of 4,500 rows. A script also looks for the rules planted in a million rows.
- The order of the results, which rows stay in a tie, `keys()`, the printed forms and the demo.
- That calls end without a panic. Some indexes are checked at run time.
