#!/bin/sh
# Checks the rules on a large file, through the built program, $PROGRAM, and the real Python.
set -eu

"$PROGRAM" invent --customers 50000 > journeys.csv
"$PROGRAM" split journeys.csv > credits.csv

# Each order's credits add up to its value. Both are counted in cents.
tr -d '".' < journeys.csv > journeys.cents
tr -d '".' < credits.csv > credits.cents
awk -F, '
  FNR == 1 { next }
  FILENAME == "journeys.cents" { if ($5 != "") { owed[$5] += $6; orders++ }; next }
  { owed[$2] -= $6 }
  END {
    for (order in owed) if (owed[order] != 0) { print order " is out by " owed[order]; exit 1 }
    if (orders < 50000) { print "only " orders " orders were checked"; exit 1 }
  }
' journeys.cents credits.cents

# Logging every visit twice, and reversing the rows, changes no new credit.
{
  head -n 1 journeys.csv
  { tail -n +2 journeys.csv; grep ',,$' journeys.csv; } | sort -r
} > doubled.csv
"$PROGRAM" split doubled.csv | cmp - credits.csv

# In the comparison, it changes the old credits and not the new ones.
column() { awk -v field="$1" 'NR >= 4 && NR <= 12 { print $1, $field }' "$2"; }
"$PROGRAM" compare journeys.csv > report
"$PROGRAM" compare doubled.csv > doubled.report
test "$(column 6 report)" = "$(column 6 doubled.report)"
test "$(column 2 report)" != "$(column 2 doubled.report)"
