// A name from the file can't mislead a reader, a terminal or a spreadsheet.
import server/scenarios
import ./helpers { run_on }

// Returns the label of each line that `compare` prints for an order that these campaigns share.
fn labels_for(campaigns: [Text]) -> List<Text> {
  var rows = "ann,2026-03-01T09:00:00Z,,,A,1\n"
  for campaign in campaigns {
    rows += "ann,2026-03-01T09:00:00Z,search,\"{campaign.replace("\"", "\"\"")}\",,\n"
  }

  lines = run_on("compare -", rows).stdout.lines()
  lines[3..4 + campaigns.size].map(line => "{line.cut_text("  ").0}")
}

// Ways to spell a name, and what a reader sees of each.
table Spelling | text: Str                 | seen: Str {
  total        | "Total"                   | "Total"
  quoted_total | "\"Total\""               | "\"Total\""
  direct       | "(dir\u{ad}ect)"          | "(direct)"
  unattributed | "(\u{2060}unattributed)"  | "(unattributed)"
  composed     | "caf\u{e9} sale"          | "caf\u{e9} sale"
  decomposed   | "cafe\u{301} sale"        | "caf\u{e9} sale"
  no_break     | "caf\u{e9}\u{a0}sale"     | "caf\u{e9} sale"
  marked       | "caf\u{e9}\u{200f} sale"  | "caf\u{e9} sale"
  control      | "a\u{1}b"                 | "a\u{fffd}b"
  line_break   | "a\nb"                    | "a\u{fffd}b"
  replaced     | "a\u{fffd}b"              | "a\u{fffd}b"
  escaped      | "a\\u\{1}b"               | "a\\u\{1}b"
  emoji        | "\u{2600}\u{fe0f} summer" | "\u{2600}\u{fe0f} summer"
}

test "a campaign's line can't pass for the total, or for another's" with scenarios {
  expect labels_for(["Total"]) == [`"Total"`, "Total"]
  expect labels_for(["(direct\u{200e})"]) == [`"(direct\u{200e})"`, "Total"]
  expect labels_for(["shoes", "sho\u{200b}es"]) == [`"shoes"`, `"sho\u{200b}es"`, "Total"]
  expect labels_for(["shoes", "shoes\u{200c}"]) == [`"shoes"`, `"shoes\u{200c}"`, "Total"]
}

test "no two lines look the same, whatever the campaigns are called" with scenarios {
  chosen = Set.of([each(Spelling.all), each(Spelling.all), Spelling.emoji]).keys()
  labels = labels_for(chosen.map(spelling => "{spelling.text}"))
  var seen = Set.of(["(direct)", "(unattributed)"].map(label => "{label}"))
  for label in labels {
    seen.add(Spelling.all.first_where(spelling => spelling.text == label)?.seen else label)
  }

  expect seen.size == labels.size + 2
  expect labels.has(Spelling.emoji.text)  // A name that's like no other is left alone.
}

test "a name can't put control characters in a report" with scenarios {
  name = "a\u{1b}[2J"
  rows = "{name},2026-03-01T09:00:00Z,search,{name},,\n{name},2026-03-01T09:00:00Z,,,A,1\n"
  for command in ["compare -", "explain - A"] {
    result = run_on(command, rows)
    expect result.exit_code == 0 and not result.stdout.contains("\u{1b}")
  }
}

test "a campaign's name can't run as a spreadsheet formula" with scenarios {
  rows = "ann,2026-03-01T09:00:00Z,search,=1+1,,\nann,2026-03-01T09:00:00Z,,,A,1\n"
  expect run_on("split -", rows).stdout.contains("'=1+1")
}

test "part of a name can't run as a formula in a spreadsheet with another separator"
    with scenarios {
  rows = "ann,2026-03-01T09:00:00Z,search,shoes;+running,,\nann,2026-03-01T09:00:00Z,,,A,1\n"
  expect run_on("split -", rows).stdout.contains("shoes;'+running")
}
