// How the commands follow a policy, and refuse a bad one.
import server/scenarios { run_command, write_file }
import ./helpers { printed, refused, run_on, squeezed, with_tool }

test "policy prints the defaults, which change no answer, and nor does an empty policy"
    with scenarios {
  expected = """
    advertising search 30d
    advertising affiliate 30d
    advertising email 14d
    advertising social 7d
    advertising display 1d
    unpaid direct 1d
    reload 30m
    shares 40 20 40
    """
  with_tool(() => {
    expect run_command("policy") == printed(expected)
    write_file("team.txt", each("", expected))
    for command in ["split example.csv", "compare example.csv", "explain example.csv G1"] {
      expect run_command("{command} --policy team.txt") == run_command(command)
    }
  })
}

test "each command follows the policy's windows and reload gap" with scenarios {
  policy = "advertising email 1h\nreload 0m\n"
  rows = """
    ann,2026-03-01T08:59:59Z,email,newsletter,,
    ann,2026-03-01T09:00:00Z,email,newsletter,,
    ann,2026-03-01T09:00:00Z,email,newsletter,,
    ann,2026-03-01T10:00:00Z,,,A,10
    """
  expect run_on("split -", rows, policy).stdout.lines()[1..]
    == ["ann,A,2026-03-01T09:00:00Z,email,newsletter,10.00"]
  expect not run_on("compare -", rows, policy).stdout.contains("(unattributed)")
  expect squeezed(run_on("explain - A", rows, policy).stdout.lines()[3..6]) == [
    "2026-03-01T08:59:59Z email newsletter nothing: a visit expires after its channel's window",
    "2026-03-01T09:00:00Z email newsletter shares the sale",
    "2026-03-01T09:00:00Z email newsletter nothing: a record that was logged twice counts once",
  ]
}

test "a policy can add a channel, which comes after the six in a tie" with scenarios {
  policy = "# Our own channels\nadvertising sms 48h\n\nreload 5m\n  advertising   email 3d\n"
  rows = """
    ann,2026-03-01T11:59:59Z,email,newsletter,,
    ann,2026-03-01T12:00:00Z,search,shoes,,
    ann,2026-03-02T12:00:00Z,sms,flash,,
    ann,2026-03-04T11:00:00Z,social,spring,,
    ann,2026-03-04T11:05:00Z,social,spring,,
    ann,2026-03-04T11:10:01Z,social,spring,,
    ann,2026-03-04T12:00:00Z,,,A1,100.00
    bob,2026-03-05T09:00:00Z,sms,flash,,
    bob,2026-03-05T09:00:00Z,display,flash,,
    bob,2026-03-05T10:00:00Z,,,B1,10.01
    """
  expected = """
    customer,order,visited,channel,campaign,credit
    ann,A1,2026-03-01T12:00:00Z,search,shoes,40.00
    ann,A1,2026-03-02T12:00:00Z,sms,flash,10.00
    ann,A1,2026-03-04T11:00:00Z,social,spring,10.00
    ann,A1,2026-03-04T11:10:01Z,social,spring,40.00
    bob,B1,2026-03-05T09:00:00Z,display,flash,5.01
    bob,B1,2026-03-05T09:00:00Z,sms,flash,5.00
    """
  expect run_on("split -", rows, policy) == printed(expected)
}

test "unpaid visits share one split, and tie in the same order under Old" with scenarios {
  policy = "unpaid zine 1d\nunpaid blog 1d\nunpaid app 1d\n"
  rows = """
    ann,2026-03-01T09:00:00Z,zine,,,
    ann,2026-03-01T09:00:00Z,blog,,,
    ann,2026-03-01T09:00:00Z,app,,,
    ann,2026-03-01T09:00:00Z,direct,,,
    ann,2026-03-01T10:00:00Z,,,A,100
    """
  lines = run_on("compare -", rows, policy).stdout.lines()
  expect squeezed(lines[3..7]) == [
    "(direct) 40.00 . . . 40.00",
    "(zine) 40.00 . . . 40.00",
    "(app) 10.00 . . . 10.00",
    "(blog) 10.00 . . . 10.00",
  ]
  expect lines[lines.size - 1].ends_with("0  unpaid visits give way to advertising")
}

test "an unpaid visit comes before any campaign at the same moment, under Old too" with scenarios {
  campaign = each("\u{0}", "!", "1organic", "organic")
  rows = """
    ann,2026-03-01T09:00:00Z,search,{campaign},,
    ann,2026-03-01T09:00:00Z,organic,,,
    ann,2026-03-01T09:30:00Z,email,newsletter,,
    ann,2026-03-01T10:00:00Z,,,A,100
    """
  lines = run_on("explain - A", rows, policy: "unpaid organic 1d").stdout.lines()
  expect lines[3].ends_with("nothing: unpaid visits give way to advertising")
  expect squeezed(lines)[10] == "(organic) 40.00 . . -40.00 0.00"
}

test "an unpaid channel has no campaign, and none can have its label" with scenarios {
  policy = "unpaid organic 7d\nadvertising sms 1d\n"
  order = "ann,2026-03-01T10:00:00Z,,,A1,10.00\n"
  expect run_on("split -", "ann,2026-03-01T09:00:00Z,organic,shoes,,\n{order}", policy)
    == refused(1, "line 2: an unpaid visit can't have a campaign")
  expect run_on("split -", "ann,2026-03-01T09:00:00Z,sms,,,\n{order}", policy)
    == refused(1, "line 2: the campaign is missing")
  expect run_on("split -", "ann,2026-03-01T09:00:00Z,search,(organic),,\n{order}", policy)
    == refused(1, "line 2: a campaign can't be called (direct) or (organic) or (unattributed)")
  expect run_on("split -", "ann,2026-03-01T09:00:00Z,search,(direct),,\n{order}", policy: "")
    == refused(1, "line 2: a campaign can't be called (direct) or (unattributed)")

  // A name that only looks like the label is spelled out, even if the channel has no line.
  for (name, label) in [("(organic\u{200b})", `"(organic\u{200b})"`), ("(sms)", "(sms)")] {
    result = run_on("compare -", "ann,2026-03-01T09:00:00Z,search,{name},,\n{order}", policy)
    expect result.stdout.lines()[3].starts_with("{label} ")
  }
}

test "split follows the policy's shares" with scenarios {
  policy = "shares 30 10 60\n"
  rows = """
    ann,2026-03-01T09:00:00Z,search,shoes,,
    ann,2026-03-02T09:00:00Z,social,spring,,
    ann,2026-03-03T09:00:00Z,affiliate,coupons,,
    ann,2026-03-04T09:00:00Z,email,newsletter,,
    ann,2026-03-04T10:00:00Z,,,A1,10.09
    bob,2026-03-01T09:00:00Z,search,shoes,,
    bob,2026-03-02T09:00:00Z,email,newsletter,,
    bob,2026-03-02T10:00:00Z,,,B1,100.00
    cho,2026-03-01T09:00:00Z,social,spring,,
    cho,2026-03-01T10:00:00Z,,,C1,25.00
    """
  expected = """
    customer,order,visited,channel,campaign,credit
    ann,A1,2026-03-01T09:00:00Z,search,shoes,3.03
    ann,A1,2026-03-02T09:00:00Z,social,spring,0.51
    ann,A1,2026-03-03T09:00:00Z,affiliate,coupons,0.50
    ann,A1,2026-03-04T09:00:00Z,email,newsletter,6.05
    bob,B1,2026-03-01T09:00:00Z,search,shoes,33.33
    bob,B1,2026-03-02T09:00:00Z,email,newsletter,66.67
    cho,C1,2026-03-01T09:00:00Z,social,spring,25.00
    """
  expect run_on("split -", rows, policy) == printed(expected)
}

test "a share of 0% has no row, and one that rounds to 0.00 has" with scenarios {
  policy = "shares 0 100 0\n"
  rows = """
    ann,2026-03-01T09:00:00Z,search,shoes,,
    ann,2026-03-02T09:00:00Z,social,spring,,
    ann,2026-03-03T09:00:00Z,affiliate,coupons,,
    ann,2026-03-04T09:00:00Z,email,newsletter,,
    ann,2026-03-04T10:00:00Z,,,A1,0.01
    bob,2026-03-01T09:00:00Z,search,shoes,,
    bob,2026-03-02T09:00:00Z,email,newsletter,,
    bob,2026-03-02T10:00:00Z,,,B1,50.01
    """
  expected = """
    customer,order,visited,channel,campaign,credit
    ann,A1,2026-03-02T09:00:00Z,social,spring,0.01
    ann,A1,2026-03-03T09:00:00Z,affiliate,coupons,0.00
    bob,B1,2026-03-01T09:00:00Z,search,shoes,25.01
    bob,B1,2026-03-02T09:00:00Z,email,newsletter,25.00
    """
  expect run_on("split -", rows, policy) == printed(expected)
}

test "compare shows a policy's own shares as an eighth correction" with scenarios {
  policy = "unpaid organic 7d\nunpaid blog 2d\nadvertising sms 2d\nshares 20 20 60\n"
  rows = """
    ann,2026-03-01T09:00:00Z,search,shoes,,
    ann,2026-03-02T09:00:00Z,sms,flash,,
    ann,2026-03-02T09:10:00Z,sms,flash,,
    ann,2026-03-03T08:00:00Z,organic,,,
    ann,2026-03-03T09:00:00Z,,,A1,100.00
    bob,2026-03-04T09:00:00Z,blog,,,
    bob,2026-03-04T09:00:00Z,direct,,,
    bob,2026-03-04T09:20:00Z,organic,,,
    bob,2026-03-04T10:00:00Z,,,B1,50.00
    cho,2026-03-01T09:00:00Z,sms,flash,,
    cho,2026-03-02T09:00:00Z,blog,,,
    cho,2026-03-06T09:00:00Z,,,C1,30.00
    """
  expected = """
    3 orders, worth 180.00. The old routine accounts for 174.00.

    Campaign           Old  Arithmetic  Double counting  Policy     New
    flash            32.00       +3.00                .  +40.00   75.00
    shoes            40.00           .                .  -15.00   25.00
    (organic)        60.00           .                .  -30.00   30.00
    (blog)           22.00       +3.00                .  -15.00   10.00
    (direct)         20.00           .                .  -10.00   10.00
    (unattributed)    0.00           .                .  +30.00   30.00
    Total           174.00       +6.00                .       .  180.00

    Campaign        Two visits  Rounding  Duplicates  Reloads  Windows  Repeats  Direct  Shares
    flash                +3.00         .           .        .   -15.00        .  +30.00  +25.00
    shoes                    .         .           .        .        .        .  +10.00  -25.00
    (organic)                .         .           .        .        .        .  -40.00  +10.00
    (blog)               +3.00         .           .        .   -15.00        .       .       .
    (direct)                 .         .           .        .        .        .       .  -10.00
    (unattributed)           .         .           .        .   +30.00        .       .       .
    Total                +6.00         .           .        .        .        .       .       .

    Correction  Cause            Orders changed  New rule
    Two visits  Arithmetic                    1  two visits share all of a sale, and not 80%
    Rounding    Arithmetic                    0  rounding neither loses nor invents a cent
    Duplicates  Double counting               0  a record that was logged twice counts once
    Reloads     Double counting               0  a reload is part of the visit before it
    Windows     Policy                        1  a visit expires after its channel's window
    Repeats     Policy                        0  a purchase uses up the visits before it
    Direct      Policy                        1  unpaid visits give way to advertising
    Shares      Policy                        2  a visit gets only what the policy gives its place
    """
  expect run_on("compare -", rows, policy) == printed(expected)
}

test "explain says that a visit's place gets nothing" with scenarios {
  policy = "shares 0 0 100\nunpaid organic 7d\n"
  rows = """
    ann,2026-03-01T09:00:00Z,search,shoes,,
    ann,2026-03-02T09:00:00Z,email,newsletter,,
    ann,2026-03-03T08:00:00Z,organic,,,
    ann,2026-03-03T09:00:00Z,,,A1,200.00
    """
  expected = """
    Order A1, worth 200.00, was placed by ann at 2026-03-03T09:00:00Z.

    Visited               Channel  Campaign    Under the new rules
    2026-03-01T09:00:00Z  search   shoes       nothing: a visit gets only what the policy gives its place
    2026-03-02T09:00:00Z  email    newsletter  shares the sale
    2026-03-03T08:00:00Z  organic              nothing: unpaid visits give way to advertising

    Campaign       Old  Arithmetic  Double counting   Policy     New
    newsletter   40.00           .                .  +160.00  200.00
    shoes        80.00           .                .   -80.00    0.00
    (organic)    80.00           .                .   -80.00    0.00
    Total       200.00           .                .        .  200.00

    Campaign    Two visits  Rounding  Duplicates  Reloads  Windows  Repeats  Direct   Shares
    newsletter           .         .           .        .        .        .  +60.00  +100.00
    shoes                .         .           .        .        .        .  +20.00  -100.00
    (organic)            .         .           .        .        .        .  -80.00        .
    Total                .         .           .        .        .        .       .        .
    """
  expect run_on("explain - A1", rows, policy) == printed(expected)
}

test "a policy that can't be used is refused, and nothing is printed" with scenarios {
  command = each("split -", "compare -", "explain - A")
  expect run_on(command, "a bad row", policy: "\nreload\n")
    == refused(1, "policy line 2: reload needs just a length, as in: reload 30m")
  with_tool(() => {
    expect run_command("{command} --policy x") == refused(2, "\"x\": no such file or folder")
  })
}

test "a second line for a channel is refused, even as another kind" with scenarios {
  rows = "ann,2026-03-01T09:00:00Z,search,shoes,,\nann,2026-03-01T10:00:00Z,,,A1,10.00\n"
  expect run_on("compare -", rows, policy: "# A slip\nadvertising sms 2d\nunpaid sms 3d\n")
    == refused(1, "policy line 3: an earlier line has the same channel")
}

test "a policy whose lines end in a bare CR is refused, and not taken for one comment"
    with scenarios {
  rows = """
    ann,2026-03-01T09:00:00Z,search,shoes,,
    ann,2026-03-03T18:00:00Z,email,newsletter,,
    ann,2026-03-03T19:00:00Z,,,A1,100.00
    """
  command = each("split -", "compare -", "explain - A1")
  expect run_on(command, rows, policy: "# Last click\rshares 0 0 100\r")
    == refused(1, "policy line 1: a CR has to be followed by LF, so end each line in LF or CR LF")
}
