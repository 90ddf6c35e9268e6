// Makes up journeys, with the habits that make the old and new rules disagree.
import random { Rng }
import time { Timestamp }
import ./journeys { Channel, Journey, Order, Visit }
import ./money { Money }

const first_day = Moment.from_seconds(1_767_225_600)  // 2026-01-01

// `early` and `late` say how often a source comes at the start of a customer's search, and how
// often just before they buy. `reloading` is the chance that a page load is followed by another.
table Source | channel: Channel | campaign: Str   | early: F64 | late: F64 | reloading: F64 {
  banners    | :display         | "banners"       | 5.0        | 1.0       | 0.5
  video      | :social          | "spring-video"  | 5.0        | 1.0       | 0.2
  shoes      | :search          | "running-shoes" | 3.0        | 2.0       | 0.1
  brand      | :search          | "brand-name"    | 1.0        | 4.0       | 0.1
  newsletter | :email           | "newsletter"    | 2.0        | 3.0       | 0.1
  coupons    | :affiliate       | "coupon-sites"  | 0.5        | 3.0       | 0.6
  typed      | :direct          | ""              | 1.0        | 5.0       | 0.1
}

fn minutes(edit rng: Rng, low: Int, high: Int) -> Duration {
  Duration.from_seconds(rng.between(low * 60, high * 60))
}

// Logs one visit with its reloads and duplicates, and returns when it ended.
fn log_visit(edit rng: Rng, edit records: List<Visit>, start: Moment, is_late: Bool) -> Moment {
  weights = Source.all.map(source => if is_late { source.late } else { source.early })
  source = Source.all[rng.weighted(weights) else panic("the weights are positive")]
  var now = start
  loop {
    record = Visit { time: Timestamp.of(now), campaign: source.campaign, channel: source.channel }
    records.push(record)
    if rng.chance(0.05) { records.push(record) }
    if not rng.chance(source.reloading) { return now }
    now += minutes(edit rng, 1, 10)
  }
}

// A seed and a number always give the same customer, however many others are made.
pub fn journey(seed: Int, number: Int) -> Journey {
  var rng = random.stream(seed, number), records = List<Visit>(), orders = List<Order>()
  var now = first_day + 24h * rng.below(60) + minutes(edit rng, 0, 24 * 60)
  customer = "c{number.zero_pad(4)}"
  loop {
    visit_count = if rng.chance(0.05) { 0 } else { rng.between(1, 5) }
    for left in reverse 0..visit_count {
      longest_pause = if rng.chance(0.2) { 20 } else { 2 }
      now += 24h * rng.below(longest_pause) + minutes(edit rng, 60, 600)
      now = log_visit(edit rng, edit records, now, is_late: left == 0)
    }

    if rng.chance(0.15) { break }  // They looked, and didn't buy.
    now += minutes(edit rng, 2, 90)
    value = Money.units(rng.between(1_500, 25_000))
    orders.push(Order { time: Timestamp.of(now), id: "{customer}-{orders.size + 1}", value })
    if not rng.chance(0.35) { break }
    now += 24h * rng.between(1, 20)
  }

  Journey.new(customer, records, orders)
}

test "a seed repeats its journeys, and another seed doesn't" {
  expect journey(1, 7) == journey(1, 7)
  expect journey(1, 7) != journey(2, 7)
}
