// These tests run the real main on a simulated machine.
import server/scenarios { CommandResult, run_command, start_command }
import ./commands/helpers { header, printed, refused, run_on, squeezed, with_tool }

test "a purchase in a leap second is refused, and not moved past a later visit" with scenarios {
  rows = "ann,2016-12-31T23:59:60.9Z,,,A,1\nann,2017-01-01T00:00:00.1Z,search,late,,\n"
  expect run_on("split -", rows)
    == refused(1, "line 2: the time can't be finer than a nanosecond, or in a leap second")
}

test "a name can't put control characters in a report" with scenarios {
  name = "a\u{1b}[2J"
  rows = "{name},2026-03-01T09:00:00Z,search,{name},,\n{name},2026-03-01T09:00:00Z,,,A,1\n"
  for command in ["compare -", "explain - A"] {
    result = run_on(command, rows)
    expect result.exit_code == 0 and not result.stdout.contains("\u{1b}")
  }
}

// Returns the label of each line that `compare` prints for an order that these campaigns share.
fn labels_for(campaigns: [Text]) -> List<Text> {
  var rows = "ann,2026-03-01T09:00:00Z,,,A,1\n"
  for campaign in campaigns {
    rows += "ann,2026-03-01T09:00:00Z,search,\"{campaign.replace("\"", "\"\"")}\",,\n"
  }

  lines = run_on("compare -", rows).stdout.lines()
  lines[3..4 + campaigns.size].map(line => "{line.cut_text("  ").0}")
}

test "a campaign's line can't pass for the total, or for another's" with scenarios {
  expect labels_for(["Total"]) == [`"Total"`, "Total"]
  expect labels_for(["(direct\u{200e})"]) == [`"(direct\u{200e})"`, "Total"]
  expect labels_for(["shoes", "sho\u{200b}es"]) == [`"shoes"`, `"sho\u{200b}es"`, "Total"]
  expect labels_for(["shoes", "shoes\u{200c}"]) == [`"shoes"`, `"shoes\u{200c}"`, "Total"]
}

// Ways to spell a name, and what a reader sees of each.
table Spelling | text: Str                 | seen: Str {
  total        | "Total"                   | "Total"
  quoted_total | "\"Total\""               | "\"Total\""
  direct       | "(dir\u{ad}ect)"          | "(direct)"
  unattributed | "(\u{2060}unattributed)"  | "(unattributed)"
  composed     | "caf\u{e9} sale"          | "caf\u{e9} sale"
  decomposed   | "cafe\u{301} sale"        | "caf\u{e9} sale"
  no_break     | "caf\u{e9}\u{a0}sale"     | "caf\u{e9} sale"
  marked       | "caf\u{e9}\u{200f} sale"  | "caf\u{e9} sale"
  control      | "a\u{1}b"                 | "a\u{fffd}b"
  line_break   | "a\nb"                    | "a\u{fffd}b"
  replaced     | "a\u{fffd}b"              | "a\u{fffd}b"
  escaped      | "a\\u\{1}b"               | "a\\u\{1}b"
  emoji        | "\u{2600}\u{fe0f} summer" | "\u{2600}\u{fe0f} summer"
}

test "no two lines look the same, whatever the campaigns are called" with scenarios {
  chosen = Set.of([each(Spelling.all), each(Spelling.all), Spelling.emoji]).keys()
  labels = labels_for(chosen.map(spelling => "{spelling.text}"))
  var seen = Set.of(["(direct)", "(unattributed)"].map(label => "{label}"))
  for label in labels {
    seen.add(Spelling.all.first_where(spelling => spelling.text == label)?.seen else label)
  }

  expect seen.size == labels.size + 2
  expect labels.has(Spelling.emoji.text)  // A name that's like no other is left alone.
}

test "a campaign's name can't run as a spreadsheet formula" with scenarios {
  rows = "ann,2026-03-01T09:00:00Z,search,=1+1,,\nann,2026-03-01T09:00:00Z,,,A,1\n"
  expect run_on("split -", rows).stdout.contains("'=1+1")
}

test "part of a name can't run as a formula in a spreadsheet with another separator"
    with scenarios {
  rows = "ann,2026-03-01T09:00:00Z,search,shoes;+running,,\nann,2026-03-01T09:00:00Z,,,A,1\n"
  expect run_on("split -", rows).stdout.contains("shoes;'+running")
}

test "made-up journeys can be split" with scenarios {
  with_tool(() => {
    made_up = run_command("invent --customers 20 --seed 3").stdout
    expect made_up != run_command("invent --customers 20").stdout
    expect run_command("split -", input: made_up).stdout.contains("c0020,c0020-1,")
    expect run_command("invent --customers 0") == CommandResult { stdout: header }
    expect run_command("invent --customers -1").exit_code == 2
  })
}

test "input that can't be used is refused, and nothing is printed" with scenarios {
  with_tool(() => {
    expect run_command("split x") == refused(2, "\"x\": no such file or folder")
    expect run_command("split -", input: [0xff]) == refused(1, "the file isn't UTF-8")
    expect run_command("split -") == refused(1, "the header has no column named customer")
    expect run_command("").exit_code == 2
  })

  expect run_on("split -", "ann,2026-03-01T09:00:00Z,email,,,")
    == refused(1, "line 2: the campaign is missing")
}

test "a reader that goes away ends the tool with 141" with scenarios {
  with_tool(() => {
    process = start_command("split example.csv")
    process.close_output()
    expect process.wait_for_exit(1m) == 141
  })
}

test "a channel that the policy doesn't have is refused with those that it has" with scenarios {
  row = "ann,2026-03-01T09:00:00Z,radio,jingle,,"
  message = "line 2: the channel should be one of search, affiliate, email, social, display, direct"
  expect run_on("split -", row, policy: "") == refused(1, message)
  expect run_on("split -", row, policy: "advertising sms 1d\nadvertising app 1d")
    == refused(1, "{message}, app, sms")
}

const march = "--from 2026-03-01 --before 2026-04-01"

const three_months = """
  ann,2026-02-10T09:00:00Z,social,winter,,
  ann,2026-02-11T09:00:00Z,,,A1,70.00
  bob,2026-03-05T09:00:00Z,search,shoes,,
  bob,2026-03-08T09:00:00Z,email,newsletter,,
  bob,2026-03-08T12:00:00Z,,,B1,100.00
  bob,2026-04-09T09:00:00Z,affiliate,coupons,,
  bob,2026-04-10T09:00:00Z,,,B2,30.00
  cy,2026-03-20T09:00:00Z,display,banners,,
  cy,2026-03-25T09:00:00Z,search,shoes,,
  cy,2026-03-25T09:10:00Z,search,shoes,,
  cy,2026-03-25T10:00:00Z,,,C1,50.00
  """

test "split has rows for just the period's orders" with scenarios {
  expected = """
    customer,order,visited,channel,campaign,credit
    bob,B1,2026-03-05T09:00:00Z,search,shoes,50.00
    bob,B1,2026-03-08T09:00:00Z,email,newsletter,50.00
    cy,C1,2026-03-25T09:00:00Z,search,shoes,50.00
    """
  expect run_on("split {march} -", three_months) == printed(expected)
  expect run_on("split --before 2026-02-01 -", three_months) == run_on("split -", "")
}

test "a period has its first nanosecond and not its end, whatever an order's offset"
    with scenarios {
  rows = """
    a,2026-02-28T23:59:59.999999999Z,search,shoes,,
    a,2026-02-28T23:59:59.999999999Z,,,A1,1.00
    b,2026-03-01T00:00:00Z,search,shoes,,
    b,2026-03-01T00:00:00Z,,,B1,2.00
    c,2026-03-31T23:59:59.999999999Z,search,shoes,,
    c,2026-03-31T23:59:59.999999999Z,,,C1,3.00
    d,2026-04-01T00:00:00Z,search,shoes,,
    d,2026-04-01T00:00:00Z,,,D1,4.00
    e,2026-02-28T20:00:00-05:00,search,shoes,,
    e,2026-02-28T20:00:00-05:00,,,E1,5.00
    f,2026-03-31T21:00:00-04:00,search,shoes,,
    f,2026-03-31T21:00:00-04:00,,,F1,6.00
    """
  expected = """
    customer,order,visited,channel,campaign,credit
    b,B1,2026-03-01T00:00:00Z,search,shoes,2.00
    c,C1,2026-03-31T23:59:59.999999999Z,search,shoes,3.00
    e,E1,2026-03-01T01:00:00Z,search,shoes,5.00
    """
  expect run_on("split {march} -", rows) == printed(expected)
  expect run_on("split --from 2026-03-31T23:59:59.999999999Z --before 2026-04-01 -", rows).stdout
      .lines()[1..]
    == ["c,C1,2026-03-31T23:59:59.999999999Z,search,shoes,3.00"]
}

// The purchase in February uses up the first visit, and leaves the second for March.
const across_months = """
  ann,2026-02-26T09:00:00Z,search,spent,,
  ann,2026-02-27T09:00:00Z,,,A1,70.00
  ann,2026-02-28T09:00:00Z,search,left,,
  ann,2026-03-02T09:00:00Z,,,A2,10.00
  """

test "visits and purchases from before a period still count for its orders" with scenarios {
  expect run_on("split {march} -", across_months).stdout.lines()[1..]
    == ["ann,A2,2026-02-28T09:00:00Z,search,left,10.00"]
}

test "an end that isn't a real date or time is refused before any file is read" with scenarios {
  command = each("split", "compare")
  option = each("--from", "--before")
  when = each(
    "2026-02-30",
    "2026-03",
    "2026-3-1",
    "",
    "2026-03-01T00:00:00",
    "2026-03-01T24:00:00Z",
    "2016-12-31T23:59:60Z",
    "2026-03-01T00:00:00.0000000001Z",
    "9999-12-31T23:59:59-05:00",
  )
  examples = "such as 2026-03-01 or 2026-03-01T00:00:00-05:00"
  with_tool(() => {
    expect run_command("{command} --policy missing {option}={when} missing")
      == refused(2, "{option} has to be a date or a time, {examples} (see --help)")
  })
}

test "a period has to end after it begins" with scenarios {
  command = each("split", "compare")
  end = each("2026-03-01", "2026-02-28T19:00:00-05:00", "2026-02-01")
  with_tool(() => {
    expect run_command("{command} --policy missing --from 2026-03-01 --before {end} missing")
      == refused(2, "--before has to be later than --from (see --help)")
  })
}

test "a bad row outside the period still refuses the file" with scenarios {
  command = each("split", "compare")
  expect run_on("{command} {march} -", "{three_months}\ndee,2026-06-01T09:00:00Z,,,D1,-5.00")
    == refused(
      1,
      "line 13: the value should be a whole number of cents, from 0.00 up, such as 12.50",
    )
}

test "explain takes no period" with scenarios {
  option = each("--from", "--before")
  with_tool(() => {
    result = run_command("explain example.csv D1 {option} 2026-03-01")
    expect result.exit_code == 2 and result.stdout == "" and result.stderr.contains(option)
  })
}

test "compare names the period, and has only the lines that its orders give" with scenarios {
  expected = """
    Period: from 2026-03-01T00:00:00Z, before 2026-04-01T00:00:00Z.
    2 orders, worth 150.00. The old routine accounts for 130.00.

    Campaign       Old  Arithmetic  Double counting  Policy     New
    shoes        70.00      +10.00            -5.00  +25.00  100.00
    newsletter   40.00      +10.00                .       .   50.00
    banners      20.00           .            +5.00  -25.00    0.00
    Total       130.00      +20.00                .       .  150.00

    Campaign    Two visits  Rounding  Duplicates  Reloads  Windows  Repeats  Direct
    shoes           +10.00         .           .    -5.00   +25.00        .       .
    newsletter      +10.00         .           .        .        .        .       .
    banners              .         .           .    +5.00   -25.00        .       .
    Total           +20.00         .           .        .        .        .       .

    Correction  Cause            Orders changed  New rule
    Two visits  Arithmetic                    1  two visits share all of a sale, and not 80%
    Rounding    Arithmetic                    0  rounding neither loses nor invents a cent
    Duplicates  Double counting               0  a record that was logged twice counts once
    Reloads     Double counting               1  a reload is part of the visit before it
    Windows     Policy                        1  a visit expires after its channel's window
    Repeats     Policy                        0  a purchase uses up the visits before it
    Direct      Policy                        0  direct arrivals give way to advertising
    """
  expect run_on("compare {march} -", three_months) == printed(expected)
}

test "compare takes one end with an offset, and a policy" with scenarios {
  rows = """
    ann,2026-03-01T03:00:00Z,social,winter,,
    ann,2026-03-01T04:00:00Z,,,A1,70.00
    bob,2026-03-01T06:00:00Z,search,shoes,,
    bob,2026-03-02T09:00:00Z,sms,flash,,
    bob,2026-03-02T12:00:00Z,,,B1,100.00
    """
  expected = """
    Period: from 2026-03-01T05:00:00Z.
    1 order, worth 100.00. The old routine accounts for 80.00.

    Campaign    Old  Arithmetic  Double counting  Policy     New
    flash     40.00      +10.00                .  +50.00  100.00
    shoes     40.00      +10.00                .  -50.00    0.00
    Total     80.00      +20.00                .       .  100.00

    Campaign  Two visits  Rounding  Duplicates  Reloads  Windows  Repeats  Direct  Shares
    flash         +10.00         .           .        .        .        .       .  +50.00
    shoes         +10.00         .           .        .        .        .       .  -50.00
    Total         +20.00         .           .        .        .        .       .       .

    Correction  Cause            Orders changed  New rule
    Two visits  Arithmetic                    1  two visits share all of a sale, and not 80%
    Rounding    Arithmetic                    0  rounding neither loses nor invents a cent
    Duplicates  Double counting               0  a record that was logged twice counts once
    Reloads     Double counting               0  a reload is part of the visit before it
    Windows     Policy                        0  a visit expires after its channel's window
    Repeats     Policy                        0  a purchase uses up the visits before it
    Direct      Policy                        0  direct arrivals give way to advertising
    Shares      Policy                        1  a visit gets only what the policy gives its place
    """
  policy = "advertising sms 2d\nshares 0 0 100\n"
  expect run_on("compare --from 2026-03-01T00:00:00-05:00 -", rows, policy) == printed(expected)
}

test "a period with no orders is compared as a file with none is" with scenarios {
  expected = """
    Period: before 2026-02-01T00:00:00Z.
    0 orders, worth 0.00. The old routine accounts for 0.00.

    Campaign   Old  Arithmetic  Double counting  Policy   New
    Total     0.00           .                .       .  0.00

    Campaign  Two visits  Rounding  Duplicates  Reloads  Windows  Repeats  Direct
    Total              .         .           .        .        .        .       .

    Correction  Cause            Orders changed  New rule
    Two visits  Arithmetic                    0  two visits share all of a sale, and not 80%
    Rounding    Arithmetic                    0  rounding neither loses nor invents a cent
    Duplicates  Double counting               0  a record that was logged twice counts once
    Reloads     Double counting               0  a reload is part of the visit before it
    Windows     Policy                        0  a visit expires after its channel's window
    Repeats     Policy                        0  a purchase uses up the visits before it
    Direct      Policy                        0  direct arrivals give way to advertising
    """
  expect run_on("compare --before 2026-02-01 -", three_months) == printed(expected)
  expect run_on("compare -", "") == printed(expected.lines()[1..].join("\n"))
}

test "an end may be written as any time in the file, and is shown in UTC" with scenarios {
  (written, shown) = each(
    ("0000-01-01", "0000-01-01T00:00:00Z"),
    ("2028-02-29", "2028-02-29T00:00:00Z"),
    ("9999-12-31", "9999-12-31T00:00:00Z"),
    ("2026-03-01t05:30:00.250+0530", "2026-03-01T00:00:00.25Z"),
    ("2026-03-01T00:00:00.000000001000z", "2026-03-01T00:00:00.000000001Z"),
  )
  expect run_on("compare --from {written} -", "").stdout.lines()[0] == "Period: from {shown}."
}

test "the old routine still counts a visit that a purchase before the period used up"
    with scenarios {
  lines = run_on("compare {march} -", across_months).stdout.lines()
  expect squeezed(lines[4..7]) == [
    "left 4.00 +1.00 . +5.00 10.00",
    "spent 4.00 +1.00 . -5.00 0.00",
    "Total 8.00 +2.00 . . 10.00",
  ]
}

const with_gifts = """
  ann,2026-03-01T09:00:00Z,search,shoes,,
  bob,2026-03-01T09:00:00Z,social,spring,,
  bob,2026-03-03T09:00:00Z,email,newsletter,,
  bob,2026-03-05T09:00:00Z,affiliate,coupons,,
  ann,2026-03-01T10:00:00Z,,,GIFT,0.00
  ann,2026-03-01T10:00:01Z,,,A1,200.00
  bob,2026-03-02T10:00:00Z,,,B1,0.01
  bob,2026-03-04T10:00:00Z,,,SAMPLE,0.00
  bob,2026-03-06T10:00:00Z,,,B2,80.00
  """

test "an order of 0.00 has its rows, and leaves its visits for the next sale" with scenarios {
  expected = """
    customer,order,visited,channel,campaign,credit
    ann,GIFT,2026-03-01T09:00:00Z,search,shoes,0.00
    ann,A1,2026-03-01T09:00:00Z,search,shoes,200.00
    bob,B1,2026-03-01T09:00:00Z,social,spring,0.01
    bob,SAMPLE,2026-03-03T09:00:00Z,email,newsletter,0.00
    bob,B2,2026-03-03T09:00:00Z,email,newsletter,40.00
    bob,B2,2026-03-05T09:00:00Z,affiliate,coupons,40.00
    """
  expect run_on("split -", with_gifts) == printed(expected)
}

test "explain says that an order of 0.01 used up a visit, and one of 0.00 didn't" with scenarios {
  expected = """
    Order B2, worth 80.00, was placed by bob at 2026-03-06T10:00:00Z.

    Visited               Channel    Campaign    Under the new rules
    2026-03-01T09:00:00Z  social     spring      nothing: a purchase uses up the visits before it
    2026-03-03T09:00:00Z  email      newsletter  shares the sale
    2026-03-05T09:00:00Z  affiliate  coupons     shares the sale

    Campaign      Old  Arithmetic  Double counting  Policy    New
    coupons     32.00           .                .   +8.00  40.00
    newsletter  16.00           .                .  +24.00  40.00
    spring      32.00           .                .  -32.00   0.00
    Total       80.00           .                .       .  80.00

    Campaign    Two visits  Rounding  Duplicates  Reloads  Windows  Repeats  Direct
    coupons              .         .           .        .        .    +8.00       .
    newsletter           .         .           .        .        .   +24.00       .
    spring               .         .           .        .        .   -32.00       .
    Total                .         .           .        .        .        .       .
    """
  expect run_on("explain - B2", with_gifts) == printed(expected)
}

test "an order of 0.00 uses up no visits, in a period or before it" with scenarios {
  expected = """
    Period: from 2026-03-01T10:00:01Z.
    4 orders, worth 280.01. The old routine accounts for 280.01.

    Campaign       Old  Arithmetic  Double counting  Policy     New
    shoes       200.00           .                .       .  200.00
    coupons      32.00           .                .   +8.00   40.00
    newsletter   16.00           .                .  +24.00   40.00
    spring       32.01           .                .  -32.00    0.01
    Total       280.01           .                .       .  280.01

    Campaign    Two visits  Rounding  Duplicates  Reloads  Windows  Repeats  Direct
    shoes                .         .           .        .        .        .       .
    coupons              .         .           .        .        .    +8.00       .
    newsletter           .         .           .        .        .   +24.00       .
    spring               .         .           .        .        .   -32.00       .
    Total                .         .           .        .        .        .       .

    Correction  Cause            Orders changed  New rule
    Two visits  Arithmetic                    0  two visits share all of a sale, and not 80%
    Rounding    Arithmetic                    0  rounding neither loses nor invents a cent
    Duplicates  Double counting               0  a record that was logged twice counts once
    Reloads     Double counting               0  a reload is part of the visit before it
    Windows     Policy                        0  a visit expires after its channel's window
    Repeats     Policy                        1  a purchase uses up the visits before it
    Direct      Policy                        0  direct arrivals give way to advertising
    """
  expect run_on("compare --from 2026-03-01T10:00:01Z -", with_gifts) == printed(expected)
}

test "an invisible character around a cell doesn't make another customer or campaign"
    with scenarios {
  rows = """
    \u{feff}ann,2026-03-01T09:00:00Z,search,shoes\u{200b} ,,
    \u{feff}
    ann\u{2060},2026-03-01T09:10:00Z,search, \u{200e}shoes\u{200f},\u{200b},
    ann,2026-03-01T10:00:00Z,,,A1,\u{200e}200.0000
    """
  expected = """
    customer,order,visited,channel,campaign,credit
    ann,A1,2026-03-01T09:00:00Z,search,shoes,200.00
    """
  expect run_on("split -", rows) == printed(expected)
}

test "a campaign that's just an invisible character is missing" with scenarios {
  rows = "ann,2026-03-01T10:00:00Z,,,A1,20.00\nann,2026-03-01T09:00:00Z,search,\u{200b},,\n"
  expect run_on("compare -", rows) == refused(1, "line 3: the campaign is missing")
}

test "a value that may have a dot between thousands is refused" with scenarios {
  rows = """
    ann,2026-03-01T10:00:00Z,,,A1,990
    bob,2026-03-01T10:00:00Z,,,B1,12.9900
    cy,2026-03-01T10:00:00Z,,,C1,12.990
    """
  problem = "the value can't end in a point and three digits, which could be thousands or decimals"
  advice = "write two decimals and nothing between thousands, as in 12990.00 or 12.99"
  expect run_on(each("split -", "compare -", "split --before 2026-01-01 -"), rows)
    == refused(1, "line 4: {problem}: {advice}")
}

test "an option that's given twice is refused before any file is read" with scenarios {
  (command, option, first, second) = each(
    ("split missing", "--policy", "shares.txt", "windows.txt"),
    ("split missing", "--from", "2026-03-01", "2026-03-05"),
    ("split missing", "--before", "2026-03-01", "2026-03-05"),
    ("compare missing", "--policy", "shares.txt", "windows.txt"),
    ("compare missing", "--from", "2026-03-01", "2026-03-05"),
    ("compare missing", "--before", "2026-03-01", "2026-03-05"),
    ("explain missing A1", "--policy", "shares.txt", "windows.txt"),
    ("invent", "--customers", "1", "2"),
    ("invent", "--seed", "1", "2"),
  )
  twice = "{option} {each(first, second, "junk")} {option}{each(" ", "=")}{second}"
  with_tool(() => {
    expect run_command("{command} {twice}") == refused(2, "{option} was given twice (see --help)")
  })
}
