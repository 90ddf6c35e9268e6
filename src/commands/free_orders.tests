// An order of 0.00 is reported like any other, but uses up no visits.
import server/scenarios
import ./helpers { printed, run_on }

const with_gifts = """
  ann,2026-03-01T09:00:00Z,search,shoes,,
  bob,2026-03-01T09:00:00Z,social,spring,,
  bob,2026-03-03T09:00:00Z,email,newsletter,,
  bob,2026-03-05T09:00:00Z,affiliate,coupons,,
  ann,2026-03-01T10:00:00Z,,,GIFT,0.00
  ann,2026-03-01T10:00:01Z,,,A1,200.00
  bob,2026-03-02T10:00:00Z,,,B1,0.01
  bob,2026-03-04T10:00:00Z,,,SAMPLE,0.00
  bob,2026-03-06T10:00:00Z,,,B2,80.00
  """

test "an order of 0.00 has its rows, and leaves its visits for the next sale" with scenarios {
  expected = """
    customer,order,visited,channel,campaign,credit
    ann,GIFT,2026-03-01T09:00:00Z,search,shoes,0.00
    ann,A1,2026-03-01T09:00:00Z,search,shoes,200.00
    bob,B1,2026-03-01T09:00:00Z,social,spring,0.01
    bob,SAMPLE,2026-03-03T09:00:00Z,email,newsletter,0.00
    bob,B2,2026-03-03T09:00:00Z,email,newsletter,40.00
    bob,B2,2026-03-05T09:00:00Z,affiliate,coupons,40.00
    """
  expect run_on("split -", with_gifts) == printed(expected)
}

test "explain says that an order of 0.01 used up a visit, and one of 0.00 didn't" with scenarios {
  expected = """
    Order B2, worth 80.00, was placed by bob at 2026-03-06T10:00:00Z.

    Visited               Channel    Campaign    Under the new rules
    2026-03-01T09:00:00Z  social     spring      nothing: a purchase uses up the visits before it
    2026-03-03T09:00:00Z  email      newsletter  shares the sale
    2026-03-05T09:00:00Z  affiliate  coupons     shares the sale

    Campaign      Old  Arithmetic  Double counting  Policy    New
    coupons     32.00           .                .   +8.00  40.00
    newsletter  16.00           .                .  +24.00  40.00
    spring      32.00           .                .  -32.00   0.00
    Total       80.00           .                .       .  80.00

    Campaign    Two visits  Rounding  Duplicates  Reloads  Windows  Repeats  Direct
    coupons              .         .           .        .        .    +8.00       .
    newsletter           .         .           .        .        .   +24.00       .
    spring               .         .           .        .        .   -32.00       .
    Total                .         .           .        .        .        .       .
    """
  expect run_on("explain - B2", with_gifts) == printed(expected)
}

test "an order of 0.00 uses up no visits, in a period or before it" with scenarios {
  expected = """
    Period: from 2026-03-01T10:00:01Z.
    4 orders, worth 280.01. The old routine accounts for 280.01.

    Campaign       Old  Arithmetic  Double counting  Policy     New
    shoes       200.00           .                .       .  200.00
    coupons      32.00           .                .   +8.00   40.00
    newsletter   16.00           .                .  +24.00   40.00
    spring       32.01           .                .  -32.00    0.01
    Total       280.01           .                .       .  280.01

    Campaign    Two visits  Rounding  Duplicates  Reloads  Windows  Repeats  Direct
    shoes                .         .           .        .        .        .       .
    coupons              .         .           .        .        .    +8.00       .
    newsletter           .         .           .        .        .   +24.00       .
    spring               .         .           .        .        .   -32.00       .
    Total                .         .           .        .        .        .       .

    Correction  Cause            Orders changed  New rule
    Two visits  Arithmetic                    0  two visits share all of a sale, and not 80%
    Rounding    Arithmetic                    0  rounding neither loses nor invents a cent
    Duplicates  Double counting               0  a record that was logged twice counts once
    Reloads     Double counting               0  a reload is part of the visit before it
    Windows     Policy                        0  a visit expires after its channel's window
    Repeats     Policy                        1  a purchase uses up the visits before it
    Direct      Policy                        0  direct arrivals give way to advertising
    """
  expect run_on("compare --from 2026-03-01T10:00:01Z -", with_gifts) == printed(expected)
}
