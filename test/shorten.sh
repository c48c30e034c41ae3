#!/bin/sh
set -e
# Has the demo shorten a wide survey's shortlist, and checks that only the names change.
work=$(mktemp -d)
trap 'rm -rf "$work"' EXIT
stet build demo/main.stet -o "$work/demo"

# Of the 1,000 questions, the first two start alike, so they stay whole.
awk 'BEGIN {
  srand(1)
  printf "Rate the staff,Rate the store"
  for (field = 2; field < 1000; field++) printf ",Q%03d How happy were you?", field
  for (row = 0; row < 100; row++) {
    for (field = 0; field < 1000; field++) printf "%s%d", (field ? "," : "\n"), rand() * 100
  }
  print ""
}' > "$work/survey.csv"

"$work/demo" "$work/survey.csv" --exceptions 0 --strength 5 > "$work/full"
"$work/demo" "$work/survey.csv" --exceptions 0 --strength 5 --shorten 8 > "$work/short"
grep -q 'key (Rate the staff, Q[0-9]* How…)' "$work/short"
sed 's/ happy were you?/…/g' "$work/full" | cmp - "$work/short"
