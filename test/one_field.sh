#!/bin/sh
set -e
# What determines one of 2,000 fields is found in seconds.
. test/support/demo.sh

{ header 2000; draw 100 2000 20; } > wide.csv
cat > expected <<END
Shortlist:
  (f1659, f1900) -> f0, but for 1 row: strength 4, support 4, margin 66
    line 41 conflicts with line 40
  (f854, f862) -> f0: strength 2, support 2, margin 68
END

demo wide.csv --for f0 > printed
sed 4q printed | cmp - expected
test "$(grep -c ': strength' printed)" = 49
test "$(grep -c 'but for' printed)" = 42
