#!/bin/sh
# Checks the rules on a large file, through the built program, $PROGRAM, and the real Python.
set -eu

"$PROGRAM" invent --customers 50000 > journeys.csv
"$PROGRAM" split journeys.csv > credits.csv

# Each order's credits add up to its value. Both are counted in cents. An order's id is
# field 5 of the journeys and field 2 of the credits, and the amount is field 6 of both.
tr -d '".' < journeys.csv > journeys.cents
tr -d '".' < credits.csv > credits.cents
awk -F, '
  FNR == 1 { next }
  FILENAME == "journeys.cents" { if ($5 != "") { owed[$5] += $6; orders++ }; next }
  { owed[$2] -= $6 }
  END {
    for (order in owed) if (owed[order] != 0) { print order " is out by " owed[order]; exit 1 }
    if (orders < 50000) { print "only " orders " orders were checked"; exit 1 }
  }
' journeys.cents credits.cents

# Logging every visit twice, and reversing the rows, changes no new credit. A visit's row is one
# that ends in two commas, since it has no order or value.
{
  head -n 1 journeys.csv
  { tail -n +2 journeys.csv; grep ',,$' journeys.csv; } | sort -r
} > doubled.csv
"$PROGRAM" split doubled.csv | cmp - credits.csv

# Prints each line's label and one of its amounts, from a report's first table. No made-up campaign
# has a space in its name, so the label is field 1 and the amounts are these.
old=2 arithmetic=3 double_counting=4 new=6
column() {
  awk -v field="$1" '
    is_in_table { print $1, $field }
    $1 == "Campaign" { is_in_table = 1 }
    $1 == "Total" { exit }
  ' "$2"
}

# In the comparison, doubling the visits changes the old credits and not the new ones.
"$PROGRAM" compare journeys.csv > report
"$PROGRAM" compare doubled.csv > doubled.report
test "$(column $new report)" = "$(column $new doubled.report)"
test "$(column $old report)" != "$(column $old doubled.report)"

# Other windows and shares move the new credits, but not Old, Arithmetic or Double counting.
printf 'advertising search 2d\nadvertising display 3650d\nshares 0 0 100\n' > policy.txt
"$PROGRAM" compare --policy policy.txt journeys.csv > policy.report
for field in $old $arithmetic $double_counting; do
  test "$(column $field report | sort)" = "$(column $field policy.report | sort)"
done
test "$(column $new report | sort)" != "$(column $new policy.report | sort)"

# Under last-click credit, each order has just one row.
"$PROGRAM" split --policy policy.txt journeys.csv > policy.csv
test "$(tail -n +2 policy.csv | wc -l)" -eq "$(tail -n +2 journeys.csv | grep -vc ',,$')"

# Three periods that meet have each of the file's rows once, and their reports add up to its own.
: > periods.csv
: > periods.report
for ends in '--before 2026-02-01' \
    '--from 2026-02-01 --before 2026-03-01T00:00:00-05:00' '--from 2026-03-01T05:00:00Z'; do
  "$PROGRAM" split $ends journeys.csv > period.csv
  test "$(wc -l < period.csv)" -gt 10000
  tail -n +2 period.csv >> periods.csv
  "$PROGRAM" compare $ends journeys.csv >> periods.report
done
sort periods.csv > periods.sorted
tail -n +2 credits.csv | sort | cmp - periods.sorted

# The count of orders, their worth and the old routine's total, added up over lines such as
# "9 orders, worth 814.99. The old routine accounts for 795.00."
summary() {
  grep ' orders, worth ' "$1" | tr -d ',.' |
    awk '{ count += $1; worth += $4; old += $NF } END { printf "%d %.0f %.0f", count, worth, old }'
}
test "$(summary periods.report)" = "$(summary report)"
