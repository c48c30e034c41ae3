#!/bin/sh
set -e
# A table that was loaded twice is searched in seconds. Each pair of fields determines the others.
. test/support/demo.sh

draw 100000 100 1000000 > rows
{ header 100; cat rows rows; } > reloaded.csv
awk 'BEGIN {
  print "Exact:"
  for (a = 0; a < 100; a++) for (b = a + 1; b < 100; b++) for (c = 0; c < 100; c++) {
    if (c != a && c != b) printf "  (f%d, f%d) -> f%d\n", a, b, c
  }
  print "Near misses:"
}' > expected

demo reloaded.csv > printed
cmp printed expected
demo reloaded.csv --keys > printed
echo 'Shortlist:' | cmp printed -
