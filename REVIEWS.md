# Reviews

## 2027-01-08, at 8d3b234

I found no wrong answer and no panic, and one case that's far too slow.

### What I tried
- 4,000 generated CSV files through the demo, against a brute-force model of my own. They had up to
  6 fields and 2,500 rows, ties, planted rules, both kinds of nulls, awkward names, cells of several
  lines and blank lines, with all the options mixed. Every output was the same, byte for byte.
- Odd files and options: empty, only a header, a byte-order mark, CR LF, bad UTF-8, ragged rows, a
  repeated header, a pipe, and the largest limits. Each was answered rightly or plainly refused.
- README.md's examples from another project, and rules with no fields, repeated or unknown ones.
- Large tables, changing one argument at a time: a million rows that are random, sorted or all the
  same, a table of nearly all nulls, one with a repeated row, and one of 2,000 fields.

### Bug: one repeated row makes a shortlist take minutes
The input is 100,000 rows of 60 numbers, with the first row there twice, as in a careless export:

```sh
awk 'BEGIN {
  srand(1)
  for (f = 0; f < 60; f++) printf "%sf%d", (f ? "," : ""), f
  print ""
  for (r = 0; r < 100000; r++) {
    s = int(rand() * 100000)
    for (f = 1; f < 60; f++) s = s "," int(rand() * 100000)
    print s
    if (r == 0) print s
  }
}' > tmp/twice.csv
tmp/demo tmp/twice.csv --strength 1 > tmp/shortlist
```

**Right:** a shortlist in seconds. These are the default limits and strength. The demo's two lists,
which have as many lines, take 4 s, and the shortlist takes 15 s without the repeated row. The
margins don't need minutes either: a throwaway C program got those of all 93,443 dependencies on two
fields in 7 s, and they agreed with the demo's.

**Seen:** 174 s, on an otherwise idle machine. Another such table took 147 s, and 8 s with
`--strength 2`. README.md's example has a shortlist take about four times as long as `discover`, and
this takes about 40.

### For the owner to decide
1. **The demo can call a key exact that isn't.** It skips blank lines in a file of one column, where
   they may be nulls. With the lines `email`, `a@x`, two blank ones and `b@x`, it prints
   `key (email)` as exact, with no warning. README.md says so. Should it count them, or refuse?
2. **`--shorten` does nothing for questions that start alike,** which is common in surveys. At 20,
   `How satisfied are you with the staff?` and `How satisfied are you with the store?` stay whole,
   though the ticket says to cut them. This is the open question in NOTES.md.
3. **Shortening is slow on very wide tables.** With 20 rows of 2,000 unique fields, named as in
   `Q0001 How happy were you with this?`, `--fields 1` prints 4 million rules in 4 s. With
   `--shorten 10` it takes 59 s. README.md names the cost, but only its case of 1 to 2 s.
4. **A shortlist can be slow without a repeated row, too.** A million rows of 20 fields, each drawn
   from 50,000 values, took 9 s with `--fields 3`, and 92 s with `--strength 1` as well. That's in
   line with README.md's 0.07 s for each rule's evidence, but not with its table's 10 to 11 s.
5. **Different names can look the same in a printed rule.** `café` with one code point for `é` and
   with two both print as `key (café)`. So do Latin and Cyrillic `a`, and `id` with and without a
   blank Braille cell (U+2800) after it. The bytes differ. Does rule 9 in NOTES.md ask for more?
6. **Strength doesn't allow for luck,** as you've settled. In the bug's table, about 93,000
   dependencies hold or nearly hold by chance, and the repeated row's support of 1 puts them on the
   default shortlist. Without that row, it has 2,210 lines in place of 129,029. Should a row that's
   a copy of another count as support?
