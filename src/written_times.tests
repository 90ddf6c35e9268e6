// The proofs start from times that have been read. This checks the rules on times as they're
// written.
import ./attribution
import ./journey_file
import ./policies { defaults }

// These are around the leap second that ended 2016, and a day before it.
table Second | clock: Str            | zone: Str | number: Int {
  day_before | "2016-12-30T23:59:59" | "Z"       | -86_400
  last       | "2016-12-31T23:59:59" | "Z"       | 0
  last_east  | "2017-01-01t05:29:59" | "+05:30"  | 0
  leap       | "2016-12-31T23:59:60" | "Z"       | 1
  leap_west  | "2016-12-31 15:59:60" | "-08:00"  | 1
  next       | "2017-01-01T00:00:00" | "Z"       | 2
}

// The fraction has twelve digits, of which the one at `place` is 1. Place 0 leaves them all 0.
data Written { second: Second, place: Int }

fn any_written() -> Written { Written { second: each(Second.all), place: each(0..=12) } }

fn Written.fraction(self) -> Int {
  if @place == 0 { 0 } else { Int(10).pow(12 - @place) }
}

fn Written.picoseconds(self) -> Int { @second.number * 1_000_000_000_000 + @fraction() }
fn Written.cell(self) -> Text { "{@second.clock}.{@fraction().zero_pad(12)}{@second.zone}" }
fn Written.is_allowed(self) -> Bool { @place <= 9 and @second is not :leap | :leap_west }

test "a visit earns exactly if its written time is in the window up to the purchase" {
  (came, bought) = (any_written(), any_written())
  rows = "ann,{came.cell()},display,banners,,\nann,{bought.cell()},,,A,1\n"
  all = journey_file.parse(journey_file.header() + rows, defaults) catch _ {
    expect not came.is_allowed() or not bought.is_allowed()
    return
  }

  credits = attribution.credits(all[0], all[0].orders[0], defaults)
  age = bought.picoseconds() - came.picoseconds()
  expect (credits[0].visit is not none) == (0 <= age <= 86_400 * 1_000_000_000_000)
  expect came.is_allowed() and bought.is_allowed()
}
