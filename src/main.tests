// These tests run the real main on a simulated machine.
import server/scenarios { CommandResult, run_command, start_command }
import ./commands/helpers { header, printed, refused, run_on, with_tool }

test "a purchase in a leap second is refused, and not moved past a later visit" with scenarios {
  rows = "ann,2016-12-31T23:59:60.9Z,,,A,1\nann,2017-01-01T00:00:00.1Z,search,late,,\n"
  expect run_on("split -", rows)
    == refused(1, "line 2: the time can't be finer than a nanosecond, or in a leap second")
}

test "a name can't put control characters in a report" with scenarios {
  name = "a\u{1b}[2J"
  rows = "{name},2026-03-01T09:00:00Z,search,{name},,\n{name},2026-03-01T09:00:00Z,,,A,1\n"
  for command in ["compare -", "explain - A"] {
    result = run_on(command, rows)
    expect result.exit_code == 0 and not result.stdout.contains("\u{1b}")
  }
}

// Returns the label of each line that `compare` prints for an order that these campaigns share.
fn labels_for(campaigns: [Text]) -> List<Text> {
  var rows = "ann,2026-03-01T09:00:00Z,,,A,1\n"
  for campaign in campaigns {
    rows += "ann,2026-03-01T09:00:00Z,search,\"{campaign.replace("\"", "\"\"")}\",,\n"
  }

  lines = run_on("compare -", rows).stdout.lines()
  lines[3..4 + campaigns.size].map(line => "{line.cut_text("  ").0}")
}

test "a campaign's line can't pass for the total, or for another's" with scenarios {
  expect labels_for(["Total"]) == [`"Total"`, "Total"]
  expect labels_for(["(direct\u{200e})"]) == [`"(direct\u{200e})"`, "Total"]
  expect labels_for(["shoes", "sho\u{200b}es"]) == [`"shoes"`, `"sho\u{200b}es"`, "Total"]
  expect labels_for(["shoes", "shoes\u{200c}"]) == [`"shoes"`, `"shoes\u{200c}"`, "Total"]
}

// Ways to spell a name, and what a reader sees of each.
table Spelling | text: Str                 | seen: Str {
  total        | "Total"                   | "Total"
  quoted_total | "\"Total\""               | "\"Total\""
  direct       | "(dir\u{ad}ect)"          | "(direct)"
  unattributed | "(\u{2060}unattributed)"  | "(unattributed)"
  composed     | "caf\u{e9} sale"          | "caf\u{e9} sale"
  decomposed   | "cafe\u{301} sale"        | "caf\u{e9} sale"
  no_break     | "caf\u{e9}\u{a0}sale"     | "caf\u{e9} sale"
  marked       | "caf\u{e9}\u{200f} sale"  | "caf\u{e9} sale"
  control      | "a\u{1}b"                 | "a\u{fffd}b"
  line_break   | "a\nb"                    | "a\u{fffd}b"
  replaced     | "a\u{fffd}b"              | "a\u{fffd}b"
  escaped      | "a\\u\{1}b"               | "a\\u\{1}b"
  emoji        | "\u{2600}\u{fe0f} summer" | "\u{2600}\u{fe0f} summer"
}

test "no two lines look the same, whatever the campaigns are called" with scenarios {
  chosen = Set.of([each(Spelling.all), each(Spelling.all), Spelling.emoji]).keys()
  labels = labels_for(chosen.map(spelling => "{spelling.text}"))
  var seen = Set.of(["(direct)", "(unattributed)"].map(label => "{label}"))
  for label in labels {
    seen.add(Spelling.all.first_where(spelling => spelling.text == label)?.seen else label)
  }

  expect seen.size == labels.size + 2
  expect labels.has(Spelling.emoji.text)  // A name that's like no other is left alone.
}

test "a campaign's name can't run as a spreadsheet formula" with scenarios {
  rows = "ann,2026-03-01T09:00:00Z,search,=1+1,,\nann,2026-03-01T09:00:00Z,,,A,1\n"
  expect run_on("split -", rows).stdout.contains("'=1+1")
}

test "part of a name can't run as a formula in a spreadsheet with another separator"
    with scenarios {
  rows = "ann,2026-03-01T09:00:00Z,search,shoes;+running,,\nann,2026-03-01T09:00:00Z,,,A,1\n"
  expect run_on("split -", rows).stdout.contains("shoes;'+running")
}

test "made-up journeys can be split" with scenarios {
  with_tool(() => {
    made_up = run_command("invent --customers 20 --seed 3").stdout
    expect made_up != run_command("invent --customers 20").stdout
    expect run_command("split -", input: made_up).stdout.contains("c0020,c0020-1,")
    expect run_command("invent --customers 0") == CommandResult { stdout: header }
    expect run_command("invent --customers -1").exit_code == 2
  })
}

test "input that can't be used is refused, and nothing is printed" with scenarios {
  with_tool(() => {
    expect run_command("split x") == refused(2, "\"x\": no such file or folder")
    expect run_command("split -", input: [0xff]) == refused(1, "the file isn't UTF-8")
    expect run_command("split -") == refused(1, "the header has no column named customer")
    expect run_command("").exit_code == 2
  })

  expect run_on("split -", "ann,2026-03-01T09:00:00Z,email,,,")
    == refused(1, "line 2: the campaign is missing")
}

test "a reader that goes away ends the tool with 141" with scenarios {
  with_tool(() => {
    process = start_command("split example.csv")
    process.close_output()
    expect process.wait_for_exit(1m) == 141
  })
}

test "a channel that the policy doesn't have is refused with those that it has" with scenarios {
  row = "ann,2026-03-01T09:00:00Z,radio,jingle,,"
  message = "line 2: the channel should be one of search, affiliate, email, social, display, direct"
  expect run_on("split -", row, policy: "") == refused(1, message)
  expect run_on("split -", row, policy: "advertising sms 1d\nadvertising app 1d")
    == refused(1, "{message}, app, sms")
}

test "an invisible character around a cell doesn't make another customer or campaign"
    with scenarios {
  rows = """
    \u{feff}ann,2026-03-01T09:00:00Z,search,shoes\u{200b} ,,
    \u{feff}
    ann\u{2060},2026-03-01T09:10:00Z,search, \u{200e}shoes\u{200f},\u{200b},
    ann,2026-03-01T10:00:00Z,,,A1,\u{200e}200.0000
    """
  expected = """
    customer,order,visited,channel,campaign,credit
    ann,A1,2026-03-01T09:00:00Z,search,shoes,200.00
    """
  expect run_on("split -", rows) == printed(expected)
}

test "a campaign that's just an invisible character is missing" with scenarios {
  rows = "ann,2026-03-01T10:00:00Z,,,A1,20.00\nann,2026-03-01T09:00:00Z,search,\u{200b},,\n"
  expect run_on("compare -", rows) == refused(1, "line 3: the campaign is missing")
}

test "a value that may have a dot between thousands is refused" with scenarios {
  rows = """
    ann,2026-03-01T10:00:00Z,,,A1,990
    bob,2026-03-01T10:00:00Z,,,B1,12.9900
    cy,2026-03-01T10:00:00Z,,,C1,12.990
    """
  problem = "the value can't end in a point and three digits, which could be thousands or decimals"
  advice = "write two decimals and nothing between thousands, as in 12990.00 or 12.99"
  expect run_on(each("split -", "compare -", "split --before 2026-01-01 -"), rows)
    == refused(1, "line 4: {problem}: {advice}")
}

test "an option that's given twice is refused before any file is read" with scenarios {
  (command, option, first, second) = each(
    ("split missing", "--policy", "shares.txt", "windows.txt"),
    ("split missing", "--from", "2026-03-01", "2026-03-05"),
    ("split missing", "--before", "2026-03-01", "2026-03-05"),
    ("compare missing", "--policy", "shares.txt", "windows.txt"),
    ("compare missing", "--from", "2026-03-01", "2026-03-05"),
    ("compare missing", "--before", "2026-03-01", "2026-03-05"),
    ("explain missing A1", "--policy", "shares.txt", "windows.txt"),
    ("invent", "--customers", "1", "2"),
    ("invent", "--seed", "1", "2"),
  )
  twice = "{option} {each(first, second, "junk")} {option}{each(" ", "=")}{second}"
  with_tool(() => {
    expect run_command("{command} {twice}") == refused(2, "{option} was given twice (see --help)")
  })
}
