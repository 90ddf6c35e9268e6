// What `explain` says of one order.
import server/scenarios { run_command }
import ./helpers { printed, refused, with_tool }

test "explain shows one order" with scenarios {
  expected = """
    Order D1, worth 120.00, was placed by dev at 2026-03-08T20:15:00Z.

    Visited               Channel  Campaign  Under the new rules
    2026-03-07T10:00:00Z  social   spring    shares the sale
    2026-03-08T20:00:00Z  display  banners   shares the sale
    2026-03-08T20:01:00Z  display  banners   nothing: a reload is part of the visit before it
    2026-03-08T20:04:00Z  display  banners   nothing: a reload is part of the visit before it

    Campaign     Old  Arithmetic  Double counting  Policy     New
    banners    72.00           .           -12.00       .   60.00
    spring     48.00           .           +12.00       .   60.00
    Total     120.00           .                .       .  120.00

    Campaign  Two visits  Rounding  Duplicates  Reloads  Windows  Repeats  Direct
    banners            .         .           .   -12.00        .        .       .
    spring             .         .           .   +12.00        .        .       .
    Total              .         .           .        .        .        .       .
    """
  with_tool(() => {
    expect run_command("explain example.csv D1") == printed(expected)
    expect run_command("explain example.csv Z9") == refused(1, "the file has no order Z9")
  })
}
