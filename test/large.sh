#!/bin/sh
# Checks the rules on a large file, through the built program, $PROGRAM, and the real Python.
set -eu

"$PROGRAM" invent --customers 50000 > journeys.csv
"$PROGRAM" split journeys.csv > credits.csv

# Each order's credits add up to its value. Both are counted in cents.
tr -d '".' < journeys.csv > journeys.cents
tr -d '".' < credits.csv > credits.cents
awk -F, '
  FNR == 1 { next }
  FILENAME == "journeys.cents" { if ($5 != "") { owed[$5] += $6; orders++ }; next }
  { owed[$2] -= $6 }
  END {
    for (order in owed) if (owed[order] != 0) { print order " is out by " owed[order]; exit 1 }
    if (orders < 50000) { print "only " orders " orders were checked"; exit 1 }
  }
' journeys.cents credits.cents

# Logging every visit twice, and reversing the rows, changes no new credit.
{
  head -n 1 journeys.csv
  { tail -n +2 journeys.csv; grep ',,$' journeys.csv; } | sort -r
} > doubled.csv
"$PROGRAM" split doubled.csv | cmp - credits.csv

# In the comparison, it changes the old credits and not the new ones.
column() { awk -v field="$1" 'NR >= 4 && NR <= 12 { print $1, $field }' "$2"; }
"$PROGRAM" compare journeys.csv > report
"$PROGRAM" compare doubled.csv > doubled.report
test "$(column 6 report)" = "$(column 6 doubled.report)"
test "$(column 2 report)" != "$(column 2 doubled.report)"

# Other windows and shares move the new credits, but not Old, Arithmetic or Double counting.
printf 'advertising search 2d\nadvertising display 3650d\nshares 0 0 100\n' > policy.txt
"$PROGRAM" compare --policy policy.txt journeys.csv > policy.report
for field in 2 3 4; do
  test "$(column $field report | sort)" = "$(column $field policy.report | sort)"
done
test "$(column 6 report | sort)" != "$(column 6 policy.report | sort)"

# Under last-click credit, each order has just one row.
"$PROGRAM" split --policy policy.txt journeys.csv > policy.csv
test "$(tail -n +2 policy.csv | wc -l)" -eq "$(tail -n +2 journeys.csv | grep -vc ',,$')"

# Three periods that meet have each of the file's rows once, and their reports add up to its own.
: > periods.csv
: > periods.report
for ends in '--before 2026-02-01' \
    '--from 2026-02-01 --before 2026-03-01T00:00:00-05:00' '--from 2026-03-01T05:00:00Z'; do
  "$PROGRAM" split $ends journeys.csv > period.csv
  test "$(wc -l < period.csv)" -gt 10000
  tail -n +2 period.csv >> periods.csv
  "$PROGRAM" compare $ends journeys.csv >> periods.report
done
sort periods.csv > periods.sorted
tail -n +2 credits.csv | sort | cmp - periods.sorted

# The count of orders, their worth and the old routine's total.
summary() {
  grep ' orders, worth ' "$1" | tr -d ',.' |
    awk '{ count += $1; worth += $4; old += $NF } END { printf "%d %.0f %.0f", count, worth, old }'
}
test "$(summary periods.report)" = "$(summary report)"
