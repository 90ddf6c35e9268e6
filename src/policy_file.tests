import ./policies { defaults }

test "whatever isn't mentioned keeps its default" {
  expect parse("") == defaults

  var expected = Policy {
    ..defaults,
    reload_gap: 5m,
    shares: Shares { first: 0, between: 30, last: 70 },
  }

  expected.windows[:email] = 72h
  expected.windows[:direct] = 2h
  expect parse("unpaid direct 2h\nshares 0 030 70\nreload 5m\nadvertising email 3d") == expected
}

test "new channels come after the six, by name, and may be called like a setting" {
  policy = parse("advertising reload 1d\nreload 5m\nunpaid a_1 2d\nadvertising -0 0m")
  expect policy.channels().map(channel => channel.name()).join(" ")
    == "search affiliate email social display direct -0 a_1 reload"
  expect policy.channels()[6..].map(channel => policy.windows[channel]) == [0s, 48h, 24h]
  expect policy.channels()[6..].map(channel => channel.is_unpaid()) == [false, true, false]
}

test "spaces, blank lines, comments, Windows line endings and a byte-order mark are ignored" {
  text = "\u{feff}\t reload \t5m  \r\n\r\n \t\r\n  #reload 6m\r\n# \u{a0}\r\n"
  expect parse(text) == parse("reload 5m")
  expect parse(concat(["# caf", [0xe9], "\nreload 5m"])) == parse("reload 5m")
}

test "a length is from zero to 3650 days, in any unit" {
  for word in ["0m", "0h", "000d"] { expect parse("reload {word}").reload_gap == 0s }
  for word in ["5256000m", "87600h", "3650d", "03650d"] {
    expect parse("reload {word}").reload_gap == 87_600h
  }

  too_long = ["5256001m", "87601h", "3651d", "9223372036854775807d", "18446744073709551617m"]
  for word in too_long[..]
      + ["0", "d", "5s", "5M", "5dd", "1h5m", "1.5h", "+5m", "-0m", "1_0m", "５m"] {
    expect parse("reload {word}") fails BadLine { line: 1, problem: :bad_length }
  }
}

test "the first bad line is refused with its number" {
  cases: List<(Text, Problem)> = [
    ("reload 5m\rshares 0 0 100", :bare_cr),
    ("window email 3d", :unknown_line),
    ("Reload 5m", :unknown_line),
    ("reload\u{a0}5m", :unknown_line),
    ("\u{feff}reload 5m", :unknown_line),
    ("advertising search", :bad_channel_line),
    ("unpaid direct 1 d", :bad_channel_line),
    ("reload", :bad_reload_line),
    ("reload 5m # shorter", :bad_reload_line),
    ("advertising Search 1d", :bad_name),
    ("advertising caf\u{e9} 1d", :bad_name),
    ("advertising (sms) 1d", :bad_name),
    ("advertising unattributed 1d", :reserved_name),
    ("unpaid unattributed 1d", :reserved_name),
    ("unpaid search 1d", :changed_kind),
    ("advertising direct 1d", :changed_kind),
    ("advertising search soon", :bad_length),
    ("shares 50 50", :bad_shares_line),
    ("shares 25 25 25 25", :bad_shares_line),
    ("shares 40% 20% 40%", :bad_percent),
    ("shares 60 -20 60", :bad_percent),
    ("shares 40.0 20 40", :bad_percent),
    ("shares 9223372036854775807 9223372036854775807 102", :bad_percent),
    ("shares 33 33 33", :bad_total),
    ("shares 100 1 0", :bad_total),
    ("advertising email 3d", :repeated_channel),
  ]
  for (row, problem) in cases {
    _ = parse("# Ours\n\nadvertising email 3d\n{row}\nnonsense\n") catch bad {
      expect bad == BadLine { line: 4, problem }
      continue
    }

    panic("{row} was accepted")
  }
}

test "a setting can't be given twice, even with its default" {
  line = each("reload 30m", "shares 40 20 40")
  expect parse("{line}\n{line}") fails BadLine { line: 2, problem: :repeated_setting }
}

test "a damaged policy is read or refused, and never panics" (position: u16, new_byte: u8?) {
  var input =
    concat(["# Ours\nadvertising email 3650d\nunpaid direct 1h\nreload 5m\nshares 0 0 100"])
  index = Int(position) % input.size
  if new_byte is some(byte) { input[index] = byte } else { input.truncate(index) }
  _ = parse(input) catch _ {}
}

test "a policy reads back as it was written" (minutes: u16, hours: u16, shares: Shares) {
  var policy = Policy { ..defaults, reload_gap: 1m * minutes, shares }
  policy.windows[:unpaid(Frozen.of("organic"))] = 1h * hours
  policy.windows[:advertising(Frozen.of("sms"))] = 1m * minutes
  expect parse(write(policy)) == policy
}

table Ending  | text: Str {
  lf          | "\n"
  cr_lf       | "\r\n"
  cr          | "\r"
  cr_cr_lf    | "\r\r\n"
  cr_space_lf | "\r \n"
}

test "a policy is read whole, or refused at its first bare CR" (
  endings: [Ending; 5],
  has_mark: Bool,
) {
  lines = ["# Ours", "shares 0 0 100", "", "reload 5m", "  # The end"]
  count = each(1..=5)
  var text = ""
  if has_mark { text += "\u{feff}" }
  for at in 0..count { text += "{lines[at]}{endings[at].text}" }

  bytes = text.bytes
  for at, byte in bytes {
    if byte == '\r' and bytes.get(at + 1) != '\n' {
      _ = parse(text) catch bad {
        expect bad.line == text[..at].count("\n") + 1
        return
      }

      panic("the policy was accepted")
    }
  }

  expect parse(text) == parse(lines[..count].join("\n"))
}
