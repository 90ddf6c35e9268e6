// What the commands accept as a file of journeys, and how they refuse the rest.
import server/scenarios { run_command }
import ./helpers { printed, refused, run_on, with_tool }

test "columns may come in any order and case, and a row of joiners is blank" with scenarios {
  file = """
    Value,Order,note,Campaign,Channel,Time,Customer
    ,,first,shoes,search,2026-03-01T14:30:00.250+05:30,ann
    \u{200c},\u{200d}
    12.5,A1,,,,2026-03-01T10:00:00Z,ann
    """
  expected = """
    customer,order,visited,channel,campaign,credit
    ann,A1,2026-03-01T09:00:00.25Z,search,shoes,12.50
    """
  with_tool(() => {
    expect run_command("split -", input: file) == printed(expected)
  })
}

test "an invisible character around a cell doesn't make another customer or campaign"
    with scenarios {
  rows = """
    \u{feff}ann,2026-03-01T09:00:00Z,search,shoes\u{200b} ,,
    \u{feff}
    ann\u{2060},2026-03-01T09:10:00Z,search, \u{200e}shoes\u{200f},\u{200b},
    ann,2026-03-01T10:00:00Z,,,A1,\u{200e}200.0000
    """
  expected = """
    customer,order,visited,channel,campaign,credit
    ann,A1,2026-03-01T09:00:00Z,search,shoes,200.00
    """
  expect run_on("split -", rows) == printed(expected)
}

test "input that can't be used is refused, and nothing is printed" with scenarios {
  with_tool(() => {
    expect run_command("split x") == refused(2, "\"x\": no such file or folder")
    expect run_command("split -", input: [0xff]) == refused(1, "the file isn't UTF-8")
    expect run_command("split -") == refused(1, "the header has no column named customer")
    expect run_command("").exit_code == 2
  })

  expect run_on("split -", "ann,2026-03-01T09:00:00Z,email,,,")
    == refused(1, "line 2: the campaign is missing")
}

test "a direct arrival with a campaign is refused in words of its own" with scenarios {
  expect run_on("split -", "ann,2026-03-01T09:00:00Z,direct,shoes,,\n")
    == refused(1, "line 2: a direct arrival can't have a campaign")
}

test "a campaign that's just an invisible character is missing" with scenarios {
  rows = "ann,2026-03-01T10:00:00Z,,,A1,20.00\nann,2026-03-01T09:00:00Z,search,\u{200b},,\n"
  expect run_on("compare -", rows) == refused(1, "line 3: the campaign is missing")
}

test "a channel that the policy doesn't have is refused with those that it has" with scenarios {
  row = "ann,2026-03-01T09:00:00Z,radio,jingle,,"
  message = "line 2: the channel should be one of search, affiliate, email, social, display, direct"
  expect run_on("split -", row, policy: "") == refused(1, message)
  expect run_on("split -", row, policy: "advertising sms 1d\nadvertising app 1d")
    == refused(1, "{message}, app, sms")
}

test "a purchase in a leap second is refused, and not moved past a later visit" with scenarios {
  rows = "ann,2016-12-31T23:59:60.9Z,,,A,1\nann,2017-01-01T00:00:00.1Z,search,late,,\n"
  expect run_on("split -", rows)
    == refused(1, "line 2: the time can't be finer than a nanosecond, or in a leap second")
}

test "a leap second with no fraction is refused too" with scenarios {
  expect run_on("compare -", "ann,2016-12-31T23:59:60Z,,,A1,10.00\n")
    == refused(1, "line 2: the time can't be finer than a nanosecond, or in a leap second")
}

test "a value that may have a dot between thousands is refused" with scenarios {
  rows = """
    ann,2026-03-01T10:00:00Z,,,A1,990
    bob,2026-03-01T10:00:00Z,,,B1,12.9900
    cy,2026-03-01T10:00:00Z,,,C1,12.990
    """
  problem = "the value can't end in a point and three digits, which could be thousands or decimals"
  advice = "write two decimals and nothing between thousands, as in 12990.00 or 12.99"
  expect run_on(each("split -", "compare -", "split --before 2026-01-01 -"), rows)
    == refused(1, "line 4: {problem}: {advice}")
}
