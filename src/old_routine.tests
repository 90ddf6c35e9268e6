// These go through `stages`, to show that no order is compared without the check.
import time { Timestamp }
import ./corrections { example_stages, stages }
import ./policies { defaults }

fn answer_with(credits: [(Text, Money)]) {
  Legacy.split_sale.answer_next(Map.of(credits, ((name, amount)) => {
    (legacy.campaign_for(:campaign(name)) else panic("a campaign has a name"), amount)
  }))
}

test "an old answer that the known faults don't explain is refused" {
  answers: List<List<(Text, Money)>> = [
    [],
    [("shoes", 40)],
    [("shoes", 50), ("newsletter", 50)],
    [("shoes", 40.02), ("newsletter", 39.98)],
    [("shoes", 40.02), ("newsletter", 40)],
    [("shoes", 40), ("newsletter", 39.98)],
    [("shoes", 40), ("banners", 40)],
    [("shoes", 40), ("newsletter", 40), ("banners", 20)],
    [("shoes", 40), ("newsletter", Money.units(Int.min_value()))],
  ]
  answer_with(answers[each(0..answers.size)])
  expect example_stages("A1") fails Unexplained { order: "A1" }
}

test "an old answer is refused if it has a name that the old routine wasn't given" {
  answer_with([("shoes", 40), ("newsletter", 40)])
  _ = example_stages("A1")
  Legacy.split_sale.answer_next(Map.of_pairs([("shoes", 40), ("newsletter", 40)]))
  expect example_stages("A1") fails Unexplained { order: "A1" }
}

test "the real old routine is explained for any value" (value: Amount, count: u8) {
  order = Order { time: Timestamp.from_nanos(0), id: "A", value }
  records =
    List.filled_by(count, at => Visit { time: order.time, campaign: "{at}", channel: :email })
  _ = stages(Journey.new("ann", records, [order]), order, defaults)
}
