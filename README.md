# keydeps

keydeps is a Stet package for a programmer who has inherited a table, and needs to know what really
identifies its rows. It finds two kinds of *rule*, each with no field to spare. A *key* is a set of
fields on which no two rows match. A *dependency*, such as `(zip) -> city`, says that rows that
match on some fields also match on another.

A rule that almost holds is a *near miss*. Its *exceptions* are the fewest rows that stand in its
way, and each comes with a row that it conflicts with. The package can also rank the rules by the
evidence for each.

## A first example
Run these commands in an empty folder, where DIR is the folder that holds this README.

    stet new . tool empty
    stet add DIR local/keydeps

Replace src/main.stet with this program.

```stet
import local/keydeps { Table }

fn main() {
  var people = Table.new(["name", "zip", "city"], nulls: :matching)
  people.add(["Ann", "0150", "Oslo"])
  people.add(["Bo", "0150", "Oslo"])
  people.add(["Cy", "0150", "Olso"])
  people.add(["Di", "5003", "Bergen"])
  people.add(["Ed", "5003", "Bergen"])
  people.add(["Flo", none, "Bergen"])  // none is a null.

  found = people.discover(max_fields: 2, max_exceptions: 1)
  for rule in found.exact { Console.print("{rule}") }
  for miss in found.near_misses {
    for it in miss.exceptions {
      Console.print("nearly {miss.rule}: row {it.row} conflicts with row {it.conflicts_with}")
    }
  }
}
```

Then `stet run src/main.stet` prints the rules, and points out the misspelled city.

```text
(name) -> zip
(name) -> city
key (name)
nearly (zip) -> city: row 2 conflicts with row 0
nearly (city) -> zip: row 5 conflicts with row 3
```

## The calls
| Call | What it does |
|-|-|
| `Table.new(fields, nulls)` | Makes an empty table. With `:matching`, one null matches another, and with `:distinct` it doesn't. |
| `table.add(cells)` | Adds a row. Rows are numbered from 0. Cells are texts, compared byte for byte. |
| `table.discover(max_fields, max_exceptions = 0)` | Returns the `exact` rules and the `near_misses`. Its result's `keys()` lists just the exact keys' fields. |
| `table.exceptions(rule)` | Returns the fewest rows that would have to go for one rule, such as `:key(["name"])` or `:dependency(["zip"], "city")`. There are none if it holds. |
| `table.shortlist(max_fields, max_exceptions = 0, min_strength = 1, without = [], seek = :everything)` | Returns one list of exact rules and near misses, strongest first. Each item has its `rule`, `evidence` and `exceptions`. |
| `table.evidence(rule)` | Returns the `support`, `margin`, `strength()` and `exception_count` of any rule. A field that's listed twice counts once. |
| `table.shortened_text(rule, max_chars)` | Returns a rule's printed form, with its long names cut short. |

A key determines every other field, so `discover` reports those dependencies too, unless fewer
fields would do.

A near miss has from 1 to `max_exceptions` rows in its way, and would go over that limit if it
lost a field. So raising the limit can replace a near miss with a rougher one that has fewer fields.
`exceptions` still gives the rows for any rule that you name.

A repeated or unknown field name, or a row of the wrong width, fails with a `Problem`.

## The shortlist
A shortlist puts the most believable rules first. Add this loop to the end of the example's `main`,
and it prints three more lines.

```stet
for it in people.shortlist(max_fields: 2, max_exceptions: 1) {
  Console.print("{it.rule}: strength {it.evidence.strength()}")
}
```
```text
key (name): strength 5
(zip) -> city: strength 2
(city) -> zip: strength 2
```

The rows that *stay* are those that aren't a rule's exceptions.
- A dependency's *support* counts the rows that stay and match an earlier row that stays, on all the
  determining fields. So an exact key's dependencies have none, and are dropped by default.
- A key's support counts the rows that stay. If nulls are distinct, a row with a null in any of the
  key's fields doesn't count.
- A rule's *margin* is the least by which its count of exceptions would rise if it lost one
  determining field. It's `none` for a rule with no fields.
- Its *strength* is the smaller of the two, or its support if it has no margin. Strength doesn't
  allow for luck, so a key by chance can be strong, as many are in a wide table with few rows.

The shortlist has those of `discover`'s rules that have at least `min_strength`, name no field in
`without`, and are what you `seek`. That's `:everything`, `:keys`, `:dependencies(["city"])` or
`:keys_and_dependencies(["city"])`, where the names are of the fields that are determined. Of two
rules that are equally strong, the one with fewer exceptions comes first, and then `discover`'s
order decides. Dropping a weak rule never brings in one with more fields.

## Long names
`people.shortened_text(:dependency(["name"], "zip"), 3)` returns `(nam…) -> zip`. A name of more
than `max_chars` Unicode code points is cut to that many, and `…`. What's left is quoted and escaped
like any other name, which doesn't count toward the limit. You still give names in full, and
returned rules and error messages have them in full.

If several of a table's fields would be cut to the same text, they're printed whole, so that one
rule can't be taken for another. `Rate the staff` and `Rate the store` stay whole up to a limit of
11, and are cut at 12.

## The demo
The demo examines any CSV file that has a header. Build it and run it in this folder.

    stet build demo/main.stet -o tmp/demo
    tmp/demo demo/orders.csv

```text
Exact:
  () -> currency
  (order) -> zip
  (order) -> city
  (item) -> price
  (order, line) -> item
  (order, line) -> price
  key (order, line)
Near misses:
  (zip) -> city, but for 1 row
    line 7 conflicts with line 2
  (order, price) -> item, but for 1 row
    line 5 conflicts with line 4
  (city, item) -> zip, but for 1 row
    line 2 conflicts with line 8
```

| Option | What it sets | Default |
|-|-|-|
| `--fields N` | The most determining fields in a rule | 2 |
| `--exceptions N` | The most rows that may stand in a near miss's way | 1 |
| `--nulls NAME` | Whether nulls are `matching` or `distinct` | `matching` |
| `--shorten N` | How many characters of a long name to print | The whole name |
| `--strength N` | The least strength on the shortlist | 1 |
| `--without NAME` | A field to leave out | None |
| `--keys`, `--for NAME` | Whether to seek keys, what determines a field, or both | Everything |

With `--strength`, `--without`, `--keys` or `--for`, it prints a shortlist in place of its two
lists. `--without` and `--for` may be repeated.

    tmp/demo demo/orders.csv --keys --for city

```text
Shortlist:
  key (order, line): strength 7, support 13, margin 7
  (order) -> city: strength 6, support 7, margin 6
  (zip) -> city, but for 1 row: strength 5, support 9, margin 5
    line 7 conflicts with line 2
```

An empty cell is a null. In a file of one column, so is each blank line after the header, even at
the end. A stray blank line can't be told from a null there, so it counts as a row too. Blank lines
before the header, or in a file of several columns, are skipped.

It splits only at commas, so it may read a file with tabs or semicolons as one column.

## Speed
The work grows with the number of sets of fields, so on a wide table, start with a small
`max_fields`. Leaving fields out or seeking less shortens a shortlist's search. The order of the
rows matters little, and so do repeated rows. These times are for one core, and a busy machine took
up to twice as long.

| Table | Search | Time |
|-|-|-|
| A million rows of 20 fields | `discover`, with up to three fields and 100 exceptions | 4 to 6 s |
| The same | `shortlist`, with those limits | 7 to 13 s |
| 100 rows of 1,000 fields | `shortlist`, with up to two fields and a least strength of 5 | about 6 s |
| 100,000 rows of 100 fields, loaded twice | The demo, with its defaults | 6 to 9 s |
| 100 rows of 2,000 fields | The demo, with `--for f0` | 5 s |

**`discover` can run out of memory on a wide table.** The million rows need less than 300 MB, but
each rule that's found takes about 200 bytes, and a wide table with few rows has millions by chance.
With `max_fields: 2`, the 1,000 fields needed more than 23 GB. `shortlist` drops a weak rule as soon
as it's found, and needed less than 100 MB for them.

**Some searches are still slow.** Samples of the rows refute most rules, but one that holds or comes
close has to be checked in full.
- A nearly constant field, such as a rare flag, took a search of 300,000 rows and 60 fields from 5 s
  to 107 s, with up to three fields.
- A join of 200,000 rows, each with 50 fields from each of two tables, took a minute.
- Allowing 5,000 exceptions in place of one took 200,000 rows of 30 fields from 1 s to 90 s.
- Seeking everything among the 2,000 fields took 270 s, and shortlisting the table that was loaded
  twice took 30 s.
- The `evidence` for a key of 300 sparse fields took 46 s on 100,000 rows.

## What's proved
These hold for every table, and `stet prove` checks them. They're stated in keydeps.stet and
claims/, in terms of the cells that were added.

**What `discover` reports is right.**
- Every exact key and dependency holds in all the rows, and wouldn't without any one of its
  determining fields.
- A near miss has from 1 to `max_exceptions` exceptions, and would have more than that without any
  one of its determining fields.
- A reported rule names only the table's fields. It has at most `max_fields` determining ones, each
  once and in the table's order, and its dependent field isn't among them.
- No rule is reported twice. Both lists go by the number of fields, then by the table's order of
  those fields, and then by its order of the dependent one, with a key last.

**It misses nothing.**
- Every exact rule and near miss that fits the description above is reported.
- If a rule of up to `max_fields` fields holds, it's reported with those fields or with some of
  them. The exception is a field that determines itself, as in `(a, b) -> a`.
- `keys()` lists just the exact keys, in order. If it's empty, then whichever fields you choose, up
  to `max_fields` of them, two rows match on them all. A key with more fields may still exist.

**The exceptions are right,** both those of a near miss and those from `exceptions`.
- A rule holds once its exceptions are removed, and removing fewer rows can't make it hold.
- Each exception breaks the rule together with the row that it `conflicts_with`, and that row stays.
- Among rows that match on the determining fields, a tie goes to the value that comes first. An
  exception `conflicts_with` the first of those rows that stays.
- They're in order of their rows, and no row is listed twice.

**The evidence and the shortlist are right.**
- Support, margin, strength and the count of exceptions are exactly as defined above, over all the
  rows. The support would be the same whichever rows stayed in a tie.
- A rule is on the shortlist just if `discover` reports it under the same limits, it's sought, it
  names no field that's left out, and it's strong enough. Each comes once, in the order above.
- It has the same evidence there as `evidence` gives, and the same exceptions as `discover` and
  `exceptions` give.

**Names are shortened as described.** Quoting them and laying out the rule are only tested.
- `shortened_text` prints the rule that it's given, with only its names changed.
- A name of more than `max_chars` code points is cut to that many, and `…`, unless another of the
  table's fields would be cut to the same text. Any other name is whole. This is `short_form` in
  printing.stet.
- Shortening never turns two of a table's rules into the same one, whether both are shortened to one
  limit or one is left in full. Names are compared by their bytes, so two may still look the same,
  as Latin and Cyrillic `a` do.

**Each call answers or is plainly refused.**
- In all of the above, nulls match or don't as the table was told, on both sides of a rule.
- `add` stores just the cells that it's given, and a row that's refused changes nothing.
- `Table.new` fails just if a name is repeated, `add` if the row has the wrong width or the table is
  full, and `exceptions`, `evidence`, `shortlist` and `shortened_text` if a name is unknown. The
  `Problem` says which it was, and has the name or the two widths.
- No call of the package panics. `Table.new`, `add`, `discover`, `exceptions`, `evidence`,
  `shortlist` and `shortened_text` always end.

The proofs say nothing about how much time or memory a call takes. They assume that neither runs
out, and that the search never has to keep more than about four billion sets of fields of one size.
A wide table can break those assumptions even with a small `max_fields` (see Speed). The proofs also
rely on what Stet's own library claims, such as that its sorts sort.

## What's only tested
`stet test --scripts` runs these checks.
- The printed forms of rules and problems are read back, with awkward field names, to see that no
  two print alike. A shortened rule is quoted and laid out by the same code.
- The demo is tested, including how it reads a CSV file, and so is the first example above.
- The scripts in test/ check that large tables are practical. They search a million rows, thousands
  of fields, and tables with blank or repeated rows. Four limit the demo to 45 s, and one compares
  the times of searches that should cost about the same. The figures under Speed were measured by
  hand, and no test sets a limit on memory.
- A brute-force model, written from the spec's words, checks that the claims mean what the spec
  does. It has to give the same rules, exceptions, counterexamples, evidence and shortlists on small
  generated tables, in the same order. It leaves a field out by deleting it from the table. On
  tables of 4,500 rows or more, `discover` is compared with `exceptions` of every rule, and
  `shortlist` with both of those and `evidence`.

No test fills a table to its limit of rows, which would take at least 16 GB.
