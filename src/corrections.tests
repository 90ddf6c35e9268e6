import time { Timestamp }
import ./journey_file
import ./policies { defaults }

const example: [u8] = embed "../examples/journeys.csv"

pub fn example_order(id: Str) -> (Journey, Order) {
  for journey in journey_file.parse(example.utf8_lossy(), defaults) {
    if journey.orders.first_where(order => order.id == id) is some(order) {
      return (journey, order)
    }
  }

  panic("the example has no order {id}")
}

fn example_stages(id: Str) -> [Tally; stage_count] {
  (journey, order) = example_order(id)
  stages(journey, order, defaults)
}

fn corrections_to(id: Str) -> List<Correction> {
  all = example_stages(id)
  Correction.all.filter(correction => all[Int(correction)] != all[Int(correction) + 1])
}

test "each of the example's orders is changed by the corrections that it was written for" {
  expect corrections_to("A1") == [:two_visits]
  expect corrections_to("B1") == [:rounding]
  expect corrections_to("C1") == [:duplicates]
  expect corrections_to("D1") == [:reloads]
  expect corrections_to("E1") == [:windows]
  expect corrections_to("F1").is_empty()
  expect corrections_to("F2") == [:repeats]
  expect corrections_to("G1") == [:direct]
  expect corrections_to("H1").is_empty()
}

test "a sale with no visit is unattributed at every stage" {
  order = Order { time: Timestamp.from_nanos(0), id: "A", value: 5 }
  for stage in stages(Journey.new("ann", [], [order]), order, defaults) {
    expect stage.size == 1 and stage[:unattributed] == 5
  }
}

fn answer_with(credits: [(Text, Money)]) {
  Legacy.split_sale.answer_next(Map.of(credits, ((name, amount)) => {
    (legacy.campaign_for(:campaign(name)) else panic("a campaign has a name"), amount)
  }))
}

test "an old answer that the known faults don't explain is refused" {
  answers: List<List<(Text, Money)>> = [
    [],
    [("shoes", 40)],
    [("shoes", 50), ("newsletter", 50)],
    [("shoes", 40.02), ("newsletter", 39.98)],
    [("shoes", 40.02), ("newsletter", 40)],
    [("shoes", 40), ("newsletter", 39.98)],
    [("shoes", 40), ("banners", 40)],
    [("shoes", 40), ("newsletter", 40), ("banners", 20)],
    [("shoes", 40), ("newsletter", Money.units(Int.min_value()))],
  ]
  answer_with(answers[each(0..answers.size)])
  expect example_stages("A1") fails Unexplained { order: "A1" }
}

test "an old answer is refused if it has a name that the old routine wasn't given" {
  answer_with([("shoes", 40), ("newsletter", 40)])
  _ = example_stages("A1")
  Legacy.split_sale.answer_next(Map.of_pairs([("shoes", 40), ("newsletter", 40)]))
  expect example_stages("A1") fails Unexplained { order: "A1" }
}

test "the real old routine is explained for any value" (value: Amount, count: u8) {
  order = Order { time: Timestamp.from_nanos(0), id: "A", value }
  records =
    List.filled_by(count, at => Visit { time: order.time, campaign: "{at}", channel: :email })
  _ = stages(Journey.new("ann", records, [order]), order, defaults)
}
