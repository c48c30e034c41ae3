# keydeps

A Stet package that finds what really identifies a table's rows. It reports the smallest sets of
fields that are unique (*keys*) or that determine another field (*dependencies*). For a near miss,
it returns the fewest rows that stand in the way, each with a counterexample. It can also rank the
rules by the evidence for each.

Add it with `stet add DIR local/keydeps`, where DIR is this folder.

```stet
import local/keydeps { Table }

fn main() {
  var people = Table.new(["name", "zip", "city"], nulls: :matching)
  people.add(["Ann", "0150", "Oslo"])
  people.add(["Bo", "0150", "Oslo"])
  people.add(["Cy", "0150", "Olso"])
  people.add(["Di", "5003", "Bergen"])
  people.add(["Ed", "5003", "Bergen"])
  people.add(["Flo", none, "Bergen"])  // none is a null.

  found = people.discover(max_fields: 2, max_exceptions: 1)
  for rule in found.exact { Console.print("{rule}") }
  for miss in found.near_misses {
    for it in miss.exceptions {
      Console.print("nearly {miss.rule}: row {it.row} conflicts with row {it.conflicts_with}")
    }
  }
}
```
```text
(name) -> zip
(name) -> city
key (name)
nearly (zip) -> city: row 2 conflicts with row 0
nearly (city) -> zip: row 5 conflicts with row 3
```

| Call | What it does |
|-|-|
| `Table.new(fields, nulls)` | Makes an empty table. With `:matching`, one null matches another, and with `:distinct` it doesn't. |
| `table.add(cells)` | Adds a row. Rows are numbered from 0. Cells are texts, compared byte for byte. |
| `table.discover(max_fields, max_exceptions = 0)` | Returns the `exact` rules and the `near_misses`. Its result's `keys()` lists just the exact keys' fields. |
| `table.exceptions(rule)` | Returns the fewest rows that would have to go for one rule, such as `:key(["name"])` or `:dependency(["zip"], "city")`. There are none if it holds. |
| `table.shortlist(max_fields, max_exceptions = 0, min_strength = 1, without = [], seek = :everything)` | Returns one list of exact rules and near misses, strongest first. Each item has its `rule`, `evidence` and `exceptions`. |
| `table.evidence(rule)` | Returns the `support`, `margin`, `strength()` and `exception_count` of any rule. A field that's listed twice counts once. |
| `table.shortened_text(rule, max_chars)` | Returns a rule's printed form, with its long names cut short. |

A near miss has from 1 to `max_exceptions` rows in its way, and would go over that limit if it
lost a field. So raising the limit can replace a near miss with a rougher one that has fewer fields.
`exceptions` still gives the rows for any rule that you name.

A repeated or unknown field name, or a row of the wrong width, fails with a `Problem`.

## The shortlist
```stet
for it in people.shortlist(max_fields: 2, max_exceptions: 1) {
  Console.print("{it.rule}: strength {it.evidence.strength()}")
}
```
```text
key (name): strength 5
(zip) -> city: strength 2
(city) -> zip: strength 2
```

The rows that *stay* are those that aren't a rule's exceptions.
- A dependency's *support* counts the rows that stay and match an earlier row that stays, on all the
  determining fields. So an exact key's dependencies have none, and are dropped by default.
- A key's support counts the rows that stay. If nulls are distinct, a row with a null in any of the
  key's fields doesn't count.
- A rule's *margin* is the least by which its count of exceptions would rise if it lost one
  determining field. It's `none` for a rule with no fields.
- Its *strength* is the smaller of the two, or its support if it has no margin. Strength doesn't
  allow for luck, so a key by chance can be strong, as many are in a wide table with few rows.

The shortlist has those of `discover`'s rules that have at least `min_strength`, name no field in
`without`, and are what you `seek`. That's `:everything`, `:keys`, `:dependencies(["city"])` or
`:keys_and_dependencies(["city"])`, where the names are of the fields that are determined. Of two
rules that are equally strong, the one with fewer exceptions comes first, and then `discover`'s
order decides. Dropping a weak rule never brings in one with more fields.

## Long names
`people.shortened_text(:dependency(["name"], "zip"), 3)` returns `(nam…) -> zip`. A name of more
than `max_chars` Unicode code points is cut to that many, and `…`. What's left is quoted and escaped
like any other name, which doesn't count toward the limit. You still give names in full, and
returned rules and error messages have them in full.

If several of a table's fields would be cut to the same text, they're printed whole, so that one
rule can't be taken for another. `Rate the staff` and `Rate the store` stay whole up to a limit of
11, and are cut at 12.

## The demo
It examines any CSV file that has a header.

    stet build demo/main.stet -o tmp/demo
    tmp/demo demo/orders.csv --fields 2 --exceptions 1 --nulls distinct
    tmp/demo demo/orders.csv --strength 5 --without price --keys --for city
    tmp/demo demo/orders.csv --shorten 4

With `--strength`, `--without`, `--keys` or `--for`, it prints a shortlist in place of its two lists.
`--without` and `--for` may be repeated. `--shorten N` cuts long names in whichever it prints.

An empty cell is a null. In a file of one column, so is each blank line after the header, even at
the end. A stray blank line can't be told from a null there, so it counts as a row too. Blank lines
before the header, or in a file of several columns, are skipped.

It splits only at commas, so it may read a file with tabs or semicolons as one column.

## Speed
bench/main.stet searches a million rows of 20 fields in 4 to 6 s for up to three fields, and 12 to
17 s for up to four, on one core and in under 300 MB. The work grows with the number of sets of
fields, so on a wide table, start with a small `max_fields`. The times here come from several
machines, and a busy one took up to twice as long.

Each rule that's found takes about 200 bytes, and a key brings a dependency for nearly every other
field. A wide table with few rows has many keys by chance, so its answer can be huge. With
`max_fields: 2`, 100 random rows of 200 fields gave 690,000 rules in 140 MB, and 1,000 fields needed
more than 23 GB.

`shortlist` drops a rule as soon as it's found, so only those that it keeps take memory. These were
measured on one core, where `discover` takes 3 to 5 s for the million rows:

| Run | Table and limits | Rules listed | Time | Peak memory |
|-|-|-|-|-|
| bench/wide.stet | 100 rows of 1,000 fields, each cell drawn from 100 values; up to two fields, no exceptions and a least strength of 5 | 303,112 | 5 to 6 s | under 100 MB |
| bench/main.stet `--strength 1` | A million rows of 20 fields; up to three fields and 100 exceptions | 665 | 7 to 13 s | 290 MB |

With the demo's one exception, such a wide table took 8 to 10 s and 150 MB. Its rules are keys by
chance, which can still be strong. Leaving fields out shortens the search. So does seeking less,
since the largest sets are then tried only on what's sought. A shortlist's margins share their
counts, but `evidence` groups the rows again without each field. On a million rows, it took 0.07 s
for a rule of three fields, and 3 s for one of 20.

Shortening compares each name with all of the table's. That added 1 to 2 s to printing 300,000 keys
of a table with 1,000 long names.

The order of the rows matters little, and so do repeated rows. These are runs of the demo, and
include reading the file:

| Table | Options | Time |
|-|-|-|
| 300,000 rows of 60 fields, where half of the rows leave 30 blank, in any of four orders | `--fields 3` | 4 to 6 s |
| 100,000 rows of 100 fields | | 3 to 5 s |
| The same, loaded twice | | 6 to 9 s |
| Loaded twice, with a new id and a batch number | | 8 to 12 s |
| Loaded twice, where the copies support 485,100 rules | `--strength 1` | 30 s |
| 100,000 rows of 60 fields, with one row repeated | `--strength 1` | 6 to 10 s |
| 100 rows of 2,000 fields | `--for f0` | 5 s |

### What's still slow
Samples of the rows refute most rules. One that holds or comes close has to be checked in full, and
so a table with many of those can take minutes.
- **A nearly constant field,** such as a rare flag. One that's set in three rows took the 300,000
  rows above from 5 s to 107 s.
- **A join,** which repeats whole records of other tables. 200,000 rows, each with 50 fields from
  each of two tables, took a minute.
- **A `max_exceptions` in the thousands.** With up to three fields, 200,000 rows of 30 took 1 s with
  one exception, and 90 s with 5,000.
- **Thousands of fields, if everything is sought.** The 2,000 fields above took 270 s with
  `--strength 5` in place of `--for f0`.
- **The `evidence` of a rule with hundreds of fields.** A key of 300 sparse ones took 46 s on
  100,000 rows.

## What's proved
These hold for every table. They're stated in keydeps.stet, in terms of the cells that were added.

**What `discover` reports is right.**
- Every exact key and dependency holds in all the rows, and wouldn't without any one of its
  determining fields.
- A near miss has from 1 to `max_exceptions` exceptions, and would have more than that without any
  one of its determining fields.
- A reported rule names only the table's fields. It has at most `max_fields` determining ones, each
  once and in the table's order, and its dependent field isn't among them.
- No rule is reported twice. Both lists go by the number of fields, then by the table's order of
  those fields, and then by its order of the dependent one, with a key last.

**It misses nothing.**
- Every exact rule and near miss that fits the description above is reported.
- If a rule of up to `max_fields` fields holds, it's reported with those fields or with some of
  them. The exception is a field that determines itself, as in `(a, b) -> a`.
- `keys()` lists just the exact keys, in order. If it's empty, then whichever fields you choose, up
  to `max_fields` of them, two rows match on them all. A key with more fields may still exist.

**Exceptions,** both those of a near miss and those from `exceptions`:
- A rule holds once its exceptions are removed, and removing fewer rows can't make it hold.
- Each exception breaks the rule together with the row that it `conflicts_with`, and that row stays.
- Among rows that match on the determining fields, a tie goes to the value that comes first. An
  exception `conflicts_with` the first of those rows that stays.
- They're in order of their rows, and no row is listed twice.

**Evidence and the shortlist.**
- Support, margin, strength and the count of exceptions are exactly as defined above, over all the
  rows. The support would be the same whichever rows stayed in a tie.
- A rule is on the shortlist just if `discover` reports it under the same limits, it's sought, it
  names no field that's left out, and it's strong enough. Each comes once, in the order above.
- It has the same evidence there as `evidence` gives, and the same exceptions as `discover` and
  `exceptions` give.

**Shortened names.** Choosing the names is proved. Quoting them and laying out the rule are only
tested.
- `shortened_text` prints the rule that it's given, with only its names changed.
- A name of more than `max_chars` code points is cut to that many, and `…`, unless another of the
  table's fields would be cut to the same text. Any other name is whole. This is `short_form` in
  printing.stet.
- Shortening never turns two of a table's rules into the same one, whether both are shortened to one
  limit or one is left in full. Names are compared by their bytes, so two may still look the same,
  as Latin and Cyrillic `a` do.

**Calls.**
- In all of the above, nulls match or don't as the table was told, on both sides of a rule.
- `add` stores just the cells that it's given, and a row that's refused changes nothing.
- `Table.new` fails just if a name is repeated, `add` if the row has the wrong width or the table is
  full, and `exceptions`, `evidence`, `shortlist` and `shortened_text` if a name is unknown. The
  `Problem` says which it was, and has the name or the two widths.
- No call of the package panics. `Table.new`, `add`, `discover`, `exceptions`, `evidence`,
  `shortlist` and `shortened_text` always end.

The proofs say nothing about how much time or memory a call takes. They assume that neither runs
out, and that the search never has to keep more than about four billion sets of fields of one size.
A wide table can break those assumptions even with a small `max_fields` (see Speed). The proofs also
rely on what Stet's own library claims, such as that its sorts sort.

## What's only tested
- The printed forms of rules and problems. They're read back, with awkward field names, to see that
  no two print alike. A shortened rule is quoted and laid out by the same code.
- The demo, including how it reads a CSV file.
- That a large table is practical. A script looks for the rules planted in a million rows,
  another shortlists the 1,000 fields, and a third shortens 1,000 long names. Four more give the
  demo 45 s for blank rows, a doubled table, a repeated row and one field of 2,000.
  bench/shapes.stet draws more tables of those kinds, and compares their times. The times and memory
  above were measured by hand, and no test sets a limit on memory.
- That the claims mean what the spec does. A brute-force model, written from the spec's words, has
  to give the same rules, exceptions, counterexamples, evidence and shortlists on small generated
  tables, in the same order. It leaves a field out by deleting it from the table. On tables of 4,500
  rows or more, `discover` is compared with `exceptions` of every rule, and `shortlist` with both of
  those and `evidence`.

No test fills a table to its limit of rows, which would take at least 16 GB.
