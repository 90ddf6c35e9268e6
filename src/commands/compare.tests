// The report that `compare` prints.
import server/scenarios { run_command }
import ../legacy { Legacy }
import ./helpers { printed, refused, run_on, squeezed, with_tool }

test "compare explains the example's changes" with scenarios {
  expected = """
    9 orders, worth 814.99. The old routine accounts for 795.00.

    Campaign           Old  Arithmetic  Double counting  Policy     New
    shoes           192.00      +10.00            +8.00  +65.00  275.00
    newsletter      160.00       +9.99                .  +75.00  244.99
    spring          153.00           .           +12.00  -25.00  140.00
    banners         152.00           .           -12.00  -80.00   60.00
    coupons          48.00           .            -8.00       .   40.00
    (direct)         90.00           .                .  -60.00   30.00
    (unattributed)    0.00           .                .  +25.00   25.00
    Total           795.00      +19.99                .       .  814.99

    Campaign        Two visits  Rounding  Duplicates  Reloads  Windows  Repeats  Direct
    shoes               +10.00         .       +8.00        .   +20.00        .  +45.00
    newsletter          +10.00     -0.01           .        .   +60.00        .  +15.00
    spring                   .         .           .   +12.00        .   -25.00       .
    banners                  .         .           .   -12.00   -80.00        .       .
    coupons                  .         .       -8.00        .        .        .       .
    (direct)                 .         .           .        .        .        .  -60.00
    (unattributed)           .         .           .        .        .   +25.00       .
    Total               +20.00     -0.01           .        .        .        .       .

    Correction  Cause            Orders changed  New rule
    Two visits  Arithmetic                    1  two visits share all of a sale, and not 80%
    Rounding    Arithmetic                    1  rounding neither loses nor invents a cent
    Duplicates  Double counting               1  a record that was logged twice counts once
    Reloads     Double counting               1  a reload is part of the visit before it
    Windows     Policy                        1  a visit expires after its channel's window
    Repeats     Policy                        1  a purchase uses up the visits before it
    Direct      Policy                        1  direct arrivals give way to advertising
    """
  with_tool(() => {
    expect run_command("compare example.csv") == printed(expected)
  })
}

test "compare takes a file with no orders" with scenarios {
  expect run_on("compare -", "").stdout.starts_with("0 orders, worth 0.00.")
}

test "compare is exact when the orders add up to the limit" with scenarios {
  rows = """
    ann,2026-03-01T09:00:00Z,search,shoes,,
    ann,2026-03-01T10:00:00Z,email,newsletter,,
    ann,2026-03-01T11:00:00Z,,,A,999999999999999.99
    bob,2026-03-01T11:00:00Z,,,B,0.01
    """
  lines = run_on("compare -", rows).stdout.lines()
  expect squeezed(lines[3..7]) == [
    "shoes 400,000,000,000,000.00 +100,000,000,000,000.00 . . 500,000,000,000,000.00",
    "newsletter 400,000,000,000,000.00 +99,999,999,999,999.99 . . 499,999,999,999,999.99",
    "(unattributed) 0.01 . . . 0.01",
    "Total 800,000,000,000,000.01 +199,999,999,999,999.99 . . 1,000,000,000,000,000.00",
  ]
}

test "compare prints nothing if it can't explain the old routine" with scenarios {
  Legacy.split_sale.answer_next(Map.of_pairs([("2shoes", 100)]))
  with_tool(() => {
    expect run_command("compare example.csv")
      == refused(4, "no correction explains the old answer for order A1")
  })
}

test "direct comes first in a tie, and its line is sorted like any unpaid channel's"
    with scenarios {
  policy = "unpaid app 1d\nunpaid blog 1d\n"
  rows = """
    ann,2026-03-01T09:00:00Z,blog,,,
    ann,2026-03-01T09:00:00Z,app,,,
    ann,2026-03-01T09:00:00Z,direct,,,
    bob,2026-03-01T09:00:00Z,search,Total,,
    bob,2026-03-01T09:00:00Z,app,,,
    bob,2026-03-01T09:30:00Z,email,newsletter,,
    ann,2026-03-01T10:00:00Z,,,A1,100.00
    bob,2026-03-01T10:00:00Z,,,B1,50.00
    """
  expected = """
    2 orders, worth 150.00. The old routine accounts for 150.00.

    Campaign       Old  Arithmetic  Double counting  Policy     New
    "Total"      10.00           .                .  +15.00   25.00
    newsletter   20.00           .                .   +5.00   25.00
    (blog)       40.00           .                .       .   40.00
    (direct)     40.00           .                .       .   40.00
    (app)        40.00           .                .  -20.00   20.00
    Total       150.00           .                .       .  150.00

    Campaign    Two visits  Rounding  Duplicates  Reloads  Windows  Repeats  Direct
    "Total"              .         .           .        .        .        .  +15.00
    newsletter           .         .           .        .        .        .   +5.00
    (blog)               .         .           .        .        .        .       .
    (direct)             .         .           .        .        .        .       .
    (app)                .         .           .        .        .        .  -20.00
    Total                .         .           .        .        .        .       .

    Correction  Cause            Orders changed  New rule
    Two visits  Arithmetic                    0  two visits share all of a sale, and not 80%
    Rounding    Arithmetic                    0  rounding neither loses nor invents a cent
    Duplicates  Double counting               0  a record that was logged twice counts once
    Reloads     Double counting               0  a reload is part of the visit before it
    Windows     Policy                        0  a visit expires after its channel's window
    Repeats     Policy                        0  a purchase uses up the visits before it
    Direct      Policy                        1  unpaid visits give way to advertising
    """
  expect run_on("compare -", rows, policy) == printed(expected)
}
