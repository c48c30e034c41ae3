#!/bin/sh
set -e
# A survey whose even rows leave half of it blank is searched in seconds, in any of three orders.
. test/support/demo.sh

draw 300000 60 5 | awk -F , -v OFS=, '{
  $1 = NR - 1
  if ($1 % 2 == 0) for (field = 31; field <= 60; field++) $field = ""
  print
}' > rows
{ header 60; cat rows; } > alternating.csv
{ header 60; sed 1d rows; sed 1q rows; } > moved.csv
{ header 60; awk 'NR % 2' rows; awk 'NR % 2 == 0' rows; } > blanks_first.csv
{ echo 'Exact:'; seq -f '  (f0) -> f%g' 59; echo '  key (f0)'; echo 'Near misses:'; } > expected

for file in moved.csv alternating.csv blanks_first.csv; do
  demo $file --fields 3 > printed
  cmp printed expected
done
