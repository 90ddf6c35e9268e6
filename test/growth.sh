#!/bin/sh
# Checks that the time doesn't grow with the square of the input. Each run takes about a second.
set -eu

# One customer with 300,000 visits, a minute apart, and an order after every tenth.
awk 'BEGIN {
  print "customer,time,channel,campaign,order,value"
  for (n = 0; n < 300000; n++) {
    time = sprintf("2026-%02d-%02dT%02d:%02d:00Z",
      n / 40320 + 1, n / 1440 % 28 + 1, n / 60 % 24, n % 60)
    print "guest," time ",search,c" n % 50 ",,"
    if (n % 10 == 9) print "guest," time ",,,A" n ",99.99"
  }
}' > journeys.csv
timeout 60 "$PROGRAM" split journeys.csv > credits.csv
test "$(wc -l < credits.csv)" -eq 300001
