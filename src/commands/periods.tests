// How --from and --before choose the orders to report.
import server/scenarios { run_command }
import ./helpers { printed, refused, run_on, squeezed, with_tool }

const march = "--from 2026-03-01 --before 2026-04-01"

const three_months = """
  ann,2026-02-10T09:00:00Z,social,winter,,
  ann,2026-02-11T09:00:00Z,,,A1,70.00
  bob,2026-03-05T09:00:00Z,search,shoes,,
  bob,2026-03-08T09:00:00Z,email,newsletter,,
  bob,2026-03-08T12:00:00Z,,,B1,100.00
  bob,2026-04-09T09:00:00Z,affiliate,coupons,,
  bob,2026-04-10T09:00:00Z,,,B2,30.00
  cy,2026-03-20T09:00:00Z,display,banners,,
  cy,2026-03-25T09:00:00Z,search,shoes,,
  cy,2026-03-25T09:10:00Z,search,shoes,,
  cy,2026-03-25T10:00:00Z,,,C1,50.00
  """

// The purchase in February uses up the first visit, and leaves the second for March.
const across_months = """
  ann,2026-02-26T09:00:00Z,search,spent,,
  ann,2026-02-27T09:00:00Z,,,A1,70.00
  ann,2026-02-28T09:00:00Z,search,left,,
  ann,2026-03-02T09:00:00Z,,,A2,10.00
  """

test "split has rows for just the period's orders" with scenarios {
  expected = """
    customer,order,visited,channel,campaign,credit
    bob,B1,2026-03-05T09:00:00Z,search,shoes,50.00
    bob,B1,2026-03-08T09:00:00Z,email,newsletter,50.00
    cy,C1,2026-03-25T09:00:00Z,search,shoes,50.00
    """
  expect run_on("split {march} -", three_months) == printed(expected)
  expect run_on("split --before 2026-02-01 -", three_months) == run_on("split -", "")
}

test "a period has its first nanosecond and not its end, whatever an order's offset"
    with scenarios {
  rows = """
    a,2026-02-28T23:59:59.999999999Z,search,shoes,,
    a,2026-02-28T23:59:59.999999999Z,,,A1,1.00
    b,2026-03-01T00:00:00Z,search,shoes,,
    b,2026-03-01T00:00:00Z,,,B1,2.00
    c,2026-03-31T23:59:59.999999999Z,search,shoes,,
    c,2026-03-31T23:59:59.999999999Z,,,C1,3.00
    d,2026-04-01T00:00:00Z,search,shoes,,
    d,2026-04-01T00:00:00Z,,,D1,4.00
    e,2026-02-28T20:00:00-05:00,search,shoes,,
    e,2026-02-28T20:00:00-05:00,,,E1,5.00
    f,2026-03-31T21:00:00-04:00,search,shoes,,
    f,2026-03-31T21:00:00-04:00,,,F1,6.00
    """
  expected = """
    customer,order,visited,channel,campaign,credit
    b,B1,2026-03-01T00:00:00Z,search,shoes,2.00
    c,C1,2026-03-31T23:59:59.999999999Z,search,shoes,3.00
    e,E1,2026-03-01T01:00:00Z,search,shoes,5.00
    """
  expect run_on("split {march} -", rows) == printed(expected)
  expect run_on("split --from 2026-03-31T23:59:59.999999999Z --before 2026-04-01 -", rows).stdout
      .lines()[1..]
    == ["c,C1,2026-03-31T23:59:59.999999999Z,search,shoes,3.00"]
}

test "visits and purchases from before a period still count for its orders" with scenarios {
  expect run_on("split {march} -", across_months).stdout.lines()[1..]
    == ["ann,A2,2026-02-28T09:00:00Z,search,left,10.00"]
}

test "the old routine still counts a visit that a purchase before the period used up"
    with scenarios {
  lines = run_on("compare {march} -", across_months).stdout.lines()
  expect squeezed(lines[4..7]) == [
    "left 4.00 +1.00 . +5.00 10.00",
    "spent 4.00 +1.00 . -5.00 0.00",
    "Total 8.00 +2.00 . . 10.00",
  ]
}

test "compare names the period, and has only the lines that its orders give" with scenarios {
  expected = """
    Period: from 2026-03-01T00:00:00Z, before 2026-04-01T00:00:00Z.
    2 orders, worth 150.00. The old routine accounts for 130.00.

    Campaign       Old  Arithmetic  Double counting  Policy     New
    shoes        70.00      +10.00            -5.00  +25.00  100.00
    newsletter   40.00      +10.00                .       .   50.00
    banners      20.00           .            +5.00  -25.00    0.00
    Total       130.00      +20.00                .       .  150.00

    Campaign    Two visits  Rounding  Duplicates  Reloads  Windows  Repeats  Direct
    shoes           +10.00         .           .    -5.00   +25.00        .       .
    newsletter      +10.00         .           .        .        .        .       .
    banners              .         .           .    +5.00   -25.00        .       .
    Total           +20.00         .           .        .        .        .       .

    Correction  Cause            Orders changed  New rule
    Two visits  Arithmetic                    1  two visits share all of a sale, and not 80%
    Rounding    Arithmetic                    0  rounding neither loses nor invents a cent
    Duplicates  Double counting               0  a record that was logged twice counts once
    Reloads     Double counting               1  a reload is part of the visit before it
    Windows     Policy                        1  a visit expires after its channel's window
    Repeats     Policy                        0  a purchase uses up the visits before it
    Direct      Policy                        0  direct arrivals give way to advertising
    """
  expect run_on("compare {march} -", three_months) == printed(expected)
}

test "compare takes one end with an offset, and a policy" with scenarios {
  rows = """
    ann,2026-03-01T03:00:00Z,social,winter,,
    ann,2026-03-01T04:00:00Z,,,A1,70.00
    bob,2026-03-01T06:00:00Z,search,shoes,,
    bob,2026-03-02T09:00:00Z,sms,flash,,
    bob,2026-03-02T12:00:00Z,,,B1,100.00
    """
  expected = """
    Period: from 2026-03-01T05:00:00Z.
    1 order, worth 100.00. The old routine accounts for 80.00.

    Campaign    Old  Arithmetic  Double counting  Policy     New
    flash     40.00      +10.00                .  +50.00  100.00
    shoes     40.00      +10.00                .  -50.00    0.00
    Total     80.00      +20.00                .       .  100.00

    Campaign  Two visits  Rounding  Duplicates  Reloads  Windows  Repeats  Direct  Shares
    flash         +10.00         .           .        .        .        .       .  +50.00
    shoes         +10.00         .           .        .        .        .       .  -50.00
    Total         +20.00         .           .        .        .        .       .       .

    Correction  Cause            Orders changed  New rule
    Two visits  Arithmetic                    1  two visits share all of a sale, and not 80%
    Rounding    Arithmetic                    0  rounding neither loses nor invents a cent
    Duplicates  Double counting               0  a record that was logged twice counts once
    Reloads     Double counting               0  a reload is part of the visit before it
    Windows     Policy                        0  a visit expires after its channel's window
    Repeats     Policy                        0  a purchase uses up the visits before it
    Direct      Policy                        0  direct arrivals give way to advertising
    Shares      Policy                        1  a visit gets only what the policy gives its place
    """
  policy = "advertising sms 2d\nshares 0 0 100\n"
  expect run_on("compare --from 2026-03-01T00:00:00-05:00 -", rows, policy) == printed(expected)
}

test "a period with no orders is compared as a file with none is" with scenarios {
  expected = """
    Period: before 2026-02-01T00:00:00Z.
    0 orders, worth 0.00. The old routine accounts for 0.00.

    Campaign   Old  Arithmetic  Double counting  Policy   New
    Total     0.00           .                .       .  0.00

    Campaign  Two visits  Rounding  Duplicates  Reloads  Windows  Repeats  Direct
    Total              .         .           .        .        .        .       .

    Correction  Cause            Orders changed  New rule
    Two visits  Arithmetic                    0  two visits share all of a sale, and not 80%
    Rounding    Arithmetic                    0  rounding neither loses nor invents a cent
    Duplicates  Double counting               0  a record that was logged twice counts once
    Reloads     Double counting               0  a reload is part of the visit before it
    Windows     Policy                        0  a visit expires after its channel's window
    Repeats     Policy                        0  a purchase uses up the visits before it
    Direct      Policy                        0  direct arrivals give way to advertising
    """
  expect run_on("compare --before 2026-02-01 -", three_months) == printed(expected)
  expect run_on("compare -", "") == printed(expected.lines()[1..].join("\n"))
}

test "an end may be written as any time in the file, and is shown in UTC" with scenarios {
  (written, shown) = each(
    ("0000-01-01", "0000-01-01T00:00:00Z"),
    ("2028-02-29", "2028-02-29T00:00:00Z"),
    ("9999-12-31", "9999-12-31T00:00:00Z"),
    ("2026-03-01t05:30:00.250+0530", "2026-03-01T00:00:00.25Z"),
    ("2026-03-01T00:00:00.000000001000z", "2026-03-01T00:00:00.000000001Z"),
  )
  expect run_on("compare --from {written} -", "").stdout.lines()[0] == "Period: from {shown}."
}

test "an end that isn't a real date or time is refused before any file is read" with scenarios {
  command = each("split", "compare")
  option = each("--from", "--before")
  when = each(
    "2026-02-30",
    "2026-03",
    "2026-3-1",
    "",
    "2026-03-01T00:00:00",
    "2026-03-01T24:00:00Z",
    "2016-12-31T23:59:60Z",
    "2026-03-01T00:00:00.0000000001Z",
    "9999-12-31T23:59:59-05:00",
  )
  examples = "such as 2026-03-01 or 2026-03-01T00:00:00-05:00"
  with_tool(() => {
    expect run_command("{command} --policy missing {option}={when} missing")
      == refused(2, "{option} has to be a date or a time, {examples} (see --help)")
  })
}

test "a period has to end after it begins" with scenarios {
  command = each("split", "compare")
  end = each("2026-03-01", "2026-02-28T19:00:00-05:00", "2026-02-01")
  with_tool(() => {
    expect run_command("{command} --policy missing --from 2026-03-01 --before {end} missing")
      == refused(2, "--before has to be later than --from (see --help)")
  })
}

test "a bad row outside the period still refuses the file" with scenarios {
  command = each("split", "compare")
  expect run_on("{command} {march} -", "{three_months}\ndee,2026-06-01T09:00:00Z,,,D1,-5.00")
    == refused(
      1,
      "line 13: the value should be a whole number of cents, from 0.00 up, such as 12.50",
    )
}

test "explain takes no period" with scenarios {
  option = each("--from", "--before")
  with_tool(() => {
    result = run_command("explain example.csv D1 {option} 2026-03-01")
    expect result.exit_code == 2 and result.stdout == "" and result.stderr.contains(option)
  })
}
