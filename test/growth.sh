#!/bin/sh
# Checks that the time doesn't grow with the square of the input, whichever way a file is large.
# Each run takes a few seconds at most.
set -eu

# Writes 300,000 visits, a minute apart, and 30,000 orders. The arguments are how many customers and
# campaigns there are, whether the orders come before, among or after the visits, and what each is
# worth if that isn't 99.99.
write_journeys() {
  awk -v customers="$1" -v campaigns="$2" -v placed="$3" -v value="${4:-99.99}" 'BEGIN {
    print "customer,time,channel,campaign,order,value"
    year = placed == "before" ? 2025 : placed == "among" ? 2026 : 2027
    for (n = 0; n < 300000; n++) {
      customer = int(n / 10) % customers
      time = sprintf("%02d-%02dT%02d:%02d:00Z",
        n / 40320 + 1, n / 1440 % 28 + 1, n / 60 % 24, n % 60)
      print customer ",2026-" time ",search,c" n % campaigns ",,"
      if (n % 10 == 9) print customer "," year "-" time ",,,A" n "," value
    }
  }' > journeys.csv
}

expect_rows() {
  timeout 60 "$PROGRAM" split --policy policy.txt journeys.csv > credits.csv
  test "$(tail -n +2 credits.csv | wc -l)" -eq "$1"
}

: > policy.txt

# One customer. With a single campaign, all the records are reloads of one visit.
write_journeys 1 50 among; expect_rows 300000
write_journeys 1 1 among; expect_rows 30000
write_journeys 1 50 before; expect_rows 30000
write_journeys 1 50 after; expect_rows 30000
timeout 60 "$PROGRAM" explain journeys.csv A9 > report

# Free orders use up no visits, but each goes back no further than the windows of the customer's.
write_journeys 1 50 after 0.00; expect_rows 30000
echo 'advertising search 9m' > policy.txt
write_journeys 1 50 among 0.00; expect_rows 300000
: > policy.txt

# Many customers and campaigns. Only here is compare run, since the old routine has to be given all
# of a customer's records for each order.
write_journeys 30000 100000 among; expect_rows 300000
timeout 60 "$PROGRAM" compare journeys.csv > report

# With the longest reload gap, any of a customer's records could be a reload of the very first.
# That leaves one visit for each of the 50 campaigns. The first 5 orders have 10 of them each, and
# every later order has one unattributed row.
echo 'reload 3650d' > policy.txt
write_journeys 1 50 among; expect_rows $((5 * 10 + (30000 - 5)))
