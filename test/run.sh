#!/bin/sh
# Runs the built program, $PROGRAM, in an empty folder.
set -eu

cat > journeys.csv <<'END'
customer,time,channel,campaign,order,value
ann,2026-03-01T09:00:00Z,search,shoes,,
ann,2026-03-03T18:00:00Z,email,newsletter,,
ann,2026-03-03T18:20:00Z,,,A1,100.00
END

"$PROGRAM" split journeys.csv > credits.csv
grep -qx 'ann,A1,2026-03-01T09:00:00Z,search,shoes,50.00' credits.csv

"$PROGRAM" compare journeys.csv > report
grep -qx '1 order, worth 100.00. The old routine accounts for 80.00.' report

code=0
"$PROGRAM" split missing.csv 2> error || code=$?
test "$code" = 2
grep -q 'no such file or folder' error

# A policy can come from a file or a pipe, but not from a folder.
echo 'advertising search 1d' > policy.txt
"$PROGRAM" split --policy policy.txt journeys.csv > credits.csv
grep -qx 'ann,A1,2026-03-03T18:00:00Z,email,newsletter,100.00' credits.csv
cat policy.txt | "$PROGRAM" split --policy /dev/stdin journeys.csv | cmp - credits.csv

code=0
"$PROGRAM" split --policy . journeys.csv 2> error || code=$?
test "$code" = 2
