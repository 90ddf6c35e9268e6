// What `explain` says of one order.
import server/scenarios { run_command }
import ./helpers { printed, refused, run_on, with_tool }

test "explain shows one order" with scenarios {
  expected = """
    Order D1, worth 120.00, was placed by dev at 2026-03-08T20:15:00Z.

    Visited               Channel  Campaign  Under the new rules
    2026-03-07T10:00:00Z  social   spring    shares the sale
    2026-03-08T20:00:00Z  display  banners   shares the sale
    2026-03-08T20:01:00Z  display  banners   nothing: a reload is part of the visit before it
    2026-03-08T20:04:00Z  display  banners   nothing: a reload is part of the visit before it

    Campaign     Old  Arithmetic  Double counting  Policy     New
    banners    72.00           .           -12.00       .   60.00
    spring     48.00           .           +12.00       .   60.00
    Total     120.00           .                .       .  120.00

    Campaign  Two visits  Rounding  Duplicates  Reloads  Windows  Repeats  Direct
    banners            .         .           .   -12.00        .        .       .
    spring             .         .           .   +12.00        .        .       .
    Total              .         .           .        .        .        .       .
    """
  with_tool(() => {
    expect run_command("explain example.csv D1") == printed(expected)
    expect run_command("explain example.csv Z9") == refused(1, "the file has no order Z9")
  })
}

test "explain gives each record the first rule that leaves it out" with scenarios {
  rows = """
    ann,2026-03-01T09:00:00Z,display,banners,,
    ann,2026-03-02T09:00:00Z,search,shoes,,
    ann,2026-03-04T09:00:00Z,email,newsletter,,
    ann,2026-03-04T09:00:00Z,email,newsletter,,
    ann,2026-03-04T09:30:00Z,email,newsletter,,
    ann,2026-03-05T08:00:00Z,social,spring,,
    ann,2026-03-05T09:00:00Z,direct,,,
    ann,2026-03-05T11:00:00Z,affiliate,coupons,,
    ann,2026-03-03T09:00:00Z,,,A1,10.00
    ann,2026-03-05T10:00:00Z,,,A2,99.99
    """
  expected = """
    Order A2, worth 99.99, was placed by ann at 2026-03-05T10:00:00Z.

    Visited               Channel    Campaign    Under the new rules
    2026-03-01T09:00:00Z  display    banners     nothing: a visit expires after its channel's window
    2026-03-02T09:00:00Z  search     shoes       nothing: a purchase uses up the visits before it
    2026-03-04T09:00:00Z  email      newsletter  shares the sale
    2026-03-04T09:00:00Z  email      newsletter  nothing: a record that was logged twice counts once
    2026-03-04T09:30:00Z  email      newsletter  nothing: a reload is part of the visit before it
    2026-03-05T08:00:00Z  social     spring      shares the sale
    2026-03-05T09:00:00Z  direct                 nothing: direct arrivals give way to advertising
    2026-03-05T11:00:00Z  affiliate  coupons     nothing: it came after the purchase

    Campaign       Old  Arithmetic  Double counting  Policy    New
    newsletter   12.00           .            -5.33  +43.33  50.00
    spring        4.00           .            +2.66  +43.33  49.99
    banners      40.00           .                .  -40.00   0.00
    shoes         4.00           .            +2.67   -6.67   0.00
    (direct)     40.00       -0.01                .  -39.99   0.00
    Total       100.00       -0.01                .       .  99.99

    Campaign    Two visits  Rounding  Duplicates  Reloads  Windows  Repeats  Direct
    newsletter           .         .       -2.00    -3.33    +3.33   +30.00  +10.00
    spring               .         .       +1.00    +1.66    +3.34   +10.00  +29.99
    banners              .         .           .        .   -40.00        .       .
    shoes                .         .       +1.00    +1.67   +33.33   -40.00       .
    (direct)             .     -0.01           .        .        .        .  -39.99
    Total                .     -0.01           .        .        .        .       .
    """
  expect run_on("explain - A2", rows) == printed(expected)
}

test "explain finds an order only in the case that it was written in" with scenarios {
  expect run_on("explain - a1", "ann,2026-03-01T10:00:00Z,,,A1,10.00\n")
    == refused(1, "the file has no order a1")
}
