#!/bin/sh
set -e
# One repeated row gives support to many dependencies by chance. They're shortlisted in seconds.
. test/support/demo.sh

{ header 60; draw 100000 60 100000 | sed 1p; } > repeated.csv
cat > expected <<END
Shortlist:
  key (f11, f46), but for 1 row: strength 37004, support 100000, margin 37004
    line 3 conflicts with line 2
  key (f11, f14), but for 1 row: strength 36997, support 100000, margin 36997
END

demo repeated.csv --strength 1 > printed
sed 4q printed | cmp - expected
test "$(grep -c ': strength' printed)" = 94415
test "$(grep -c 'but for' printed)" = 7473
