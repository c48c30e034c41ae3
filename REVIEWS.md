# Reviews

The bugs from the reviews at 8d3b234 and 9f42f90 are fixed, and their questions are settled.

## 2027-01-08, at 8d3b234

I found no wrong answer and no panic, and one case that's far too slow.

### What I tried
- 4,000 generated CSV files through the demo, against a brute-force model of my own. They had up to
  6 fields and 2,500 rows, ties, planted rules, both kinds of nulls, awkward names, cells of several
  lines and blank lines, with all the options mixed. Every output was the same, byte for byte.
- Odd files and options: empty, only a header, a byte-order mark, CR LF, bad UTF-8, ragged rows, a
  repeated header, a pipe, and the largest limits. Each was answered rightly or plainly refused.
- README.md's examples from another project, and rules with no fields, repeated or unknown ones.
- Large tables, changing one argument at a time: a million rows that are random, sorted or all the
  same, a table of nearly all nulls, one with a repeated row, and one of 2,000 fields.

### Bug: one repeated row makes a shortlist take minutes
The input is 100,000 rows of 60 numbers, with the first row there twice, as in a careless export:

```sh
awk 'BEGIN {
  srand(1)
  for (f = 0; f < 60; f++) printf "%sf%d", (f ? "," : ""), f
  print ""
  for (r = 0; r < 100000; r++) {
    s = int(rand() * 100000)
    for (f = 1; f < 60; f++) s = s "," int(rand() * 100000)
    print s
    if (r == 0) print s
  }
}' > tmp/twice.csv
tmp/demo tmp/twice.csv --strength 1 > tmp/shortlist
```

**Right:** a shortlist in seconds. These are the default limits and strength. The demo's two lists,
which have as many lines, take 4 s, and the shortlist takes 15 s without the repeated row. The
margins don't need minutes either: a throwaway C program got those of all 93,443 dependencies on two
fields in 7 s, and they agreed with the demo's.

**Seen:** 174 s, on an otherwise idle machine. Another such table took 147 s, and 8 s with
`--strength 2`. README.md's example has a shortlist take about four times as long as `discover`, and
this takes about 40.

### For the owner to decide
1. **The demo can call a key exact that isn't.** It skips blank lines in a file of one column, where
   they may be nulls. With the lines `email`, `a@x`, two blank ones and `b@x`, it prints
   `key (email)` as exact, with no warning. README.md says so. Should it count them, or refuse?
2. **`--shorten` does nothing for questions that start alike,** which is common in surveys. At 20,
   `How satisfied are you with the staff?` and `How satisfied are you with the store?` stay whole,
   though the ticket says to cut them. This is the open question in NOTES.md.
3. **Shortening is slow on very wide tables.** With 20 rows of 2,000 unique fields, named as in
   `Q0001 How happy were you with this?`, `--fields 1` prints 4 million rules in 4 s. With
   `--shorten 10` it takes 59 s. README.md names the cost, but only its case of 1 to 2 s.
4. **A shortlist can be slow without a repeated row, too.** A million rows of 20 fields, each drawn
   from 50,000 values, took 9 s with `--fields 3`, and 92 s with `--strength 1` as well. That's in
   line with README.md's 0.07 s for each rule's evidence, but not with its table's 10 to 11 s.
5. **Different names can look the same in a printed rule.** `café` with one code point for `é` and
   with two both print as `key (café)`. So do Latin and Cyrillic `a`, and `id` with and without a
   blank Braille cell (U+2800) after it. The bytes differ. Does rule 9 in NOTES.md ask for more?
6. **Strength doesn't allow for luck,** as you've settled. In the bug's table, about 93,000
   dependencies hold or nearly hold by chance, and the repeated row's support of 1 puts them on the
   default shortlist. Without that row, it has 2,210 lines in place of 129,029. Should a row that's
   a copy of another count as support?

## 2027-01-08, at 9f42f90

A second look at the same code. I found no wrong answer and no panic, and two more cases that are
far too slow. Both are in the demo's two lists, so unlike the bug above, they count no evidence.

### What I tried
- The same rows in different orders, with fields that are null in half of them, under both kinds of
  nulls. The order changed no rule, but it did change the time.
- A table that holds all its rows twice, sparse 0/1 fields, thousands of fields with few rows, and
  up to 10,000 exceptions.
- About 30 more odd files and options: a lone CR, stray and unclosed quotes, tabs, semicolons,
  UTF-16, NUL bytes, a file cut short, and names that are empty or look like options. Each was read
  as the CSV that it is, or plainly refused.
- From another project: adding rows between searches, a copy of a table, a refused row, a table with
  no fields, leaving every field out, and `evidence` for a key of hundreds of fields.

### Bug 1: the first row decides whether a search takes 4 s or 5 minutes
The input is 300,000 rows of an id and 59 answers from 0 to 4. Every other row leaves the last 30
blank, as when a survey has an optional part. The second file has the first row moved to the end.

```sh
awk 'BEGIN {
  srand(1)
  printf "id"
  for (f = 1; f < 60; f++) printf ",f%d", f
  print ""
  for (r = 0; r < 300000; r++) {
    s = r
    for (f = 1; f < 60; f++) s = s "," (f >= 30 && r % 2 == 0 ? "" : int(rand() * 5))
    print s
  }
}' > tmp/optional.csv
sed '2{h;d};$G' tmp/optional.csv > tmp/moved.csv
tmp/demo tmp/optional.csv --fields 3
tmp/demo tmp/moved.csv --fields 3
```

**Right:** a few seconds for each. They have the same rows, and print the same 62 lines: `key (id)`
and its dependencies. README.md's warning doesn't cover this. No field is nearly constant, only one
exception is allowed, and the cost is far over its "10 to 25 times".

**Seen:** 324 s for the first file, and 4 s for the second. The default options show it too: a
million such rows of 100 fields, with the last 50 optional, took 243 s, and 5 s with that row moved.
The rows needn't alternate. With 100,000 rows of 60 fields and `--fields 3`, a table whose older half
has the blanks took 43 s, and 59 s when shuffled, but 1.3 s with its newest row first.

### Bug 2: a table that was loaded twice takes 60 times as long
The input is 100,000 rows of 100 numbers, and then the same rows again, as after a repeated import:

```sh
awk 'BEGIN {
  srand(1)
  for (f = 0; f < 100; f++) printf "%sf%d", (f ? "," : ""), f
  print ""
  for (r = 0; r < 100000; r++) {
    s = int(rand() * 1000000)
    for (f = 1; f < 100; f++) s = s "," int(rand() * 1000000)
    print s
  }
}' > tmp/once.csv
(cat tmp/once.csv; tail -n +2 tmp/once.csv) > tmp/doubled.csv
tmp/demo tmp/once.csv > tmp/once
tmp/demo tmp/doubled.csv > tmp/doubled
```

**Right:** about twice the time of the first file. These are the default options, and the answer is
no longer: it's the first file's exact dependencies, with no keys and no near misses.

**Seen:** 340 s, against 6 s for the first file. The answer was right. With `--keys`, it took 318 s
to print an empty shortlist. With `--fields 3`, 50,000 rows of 60 fields, each drawn from 1,000
values, took 5 s, and I stopped their doubled table after 200 s.

### For the owner to decide
1. **Seeking one field is slow on a wide table.** With 100 rows of 2,000 fields, each drawn from 20
   values, `--for f0` took 124 s to list 67 rules. A throwaway C program counted the same number in
   1 s. With 3,000 fields, I stopped it after 450 s. README.md says that seeking less only saves
   counting evidence. Should it shorten the search too?
2. **`evidence` is slow for a rule of many fields,** such as the key of them all, which asks whether
   any row is repeated. On 100,000 rows of 300 fields that are 99% zeros, it took 46 s, where
   `exceptions` took 0.15 s. README.md names the cost, but only its case of 3 s.
3. **The demo reads a file with tabs or semicolons as one column,** if it has no comma or quote. With
   the lines `id;size`, `1;a` and `1;b`, it prints `key (id;size)`, which looks like a key of two
   fields, though `size` alone is one. Should it warn, or refuse?
