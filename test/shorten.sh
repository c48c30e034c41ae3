#!/bin/sh
set -e
# Has the demo shorten a wide survey's shortlist, and checks that only the names change.
. test/support/work.sh
build_and_enter demo/main.stet demo

# Of the 1,000 questions, the first two start alike, so they stay whole.
awk 'BEGIN {
  srand(1)
  printf "Rate the staff,Rate the store"
  for (field = 2; field < 1000; field++) printf ",Q%03d How happy were you?", field
  for (row = 0; row < 100; row++) {
    for (field = 0; field < 1000; field++) printf "%s%d", (field ? "," : "\n"), rand() * 100
  }
  print ""
}' > survey.csv

./demo survey.csv --exceptions 0 --strength 5 > full
./demo survey.csv --exceptions 0 --strength 5 --shorten 8 > short
grep -q 'key (Rate the staff, Q[0-9]* How…)' short
sed 's/ happy were you?/…/g' full | cmp - short
