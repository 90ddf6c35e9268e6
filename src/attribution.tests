import ./journeys { Channel }
import ./money { Amount, Money }
import ./policies { defaults }

const purchased = Moment.epoch()

fn visit(before: Duration, campaign: Str, channel: Channel = :search) -> Visit {
  Visit { time: Timestamp.of(purchased - before), campaign, channel }
}

// Splits an order of 100.00, which came this long after each of the customer's other orders.
fn split(
  take records: List<Visit>,
  since_others: [Duration] = [],
  policy: Policy = defaults,
) -> List<(Text, Money)> {
  order = Order { time: Timestamp.of(purchased), id: "this", value: 100 }
  others = since_others.map(since => Order {
    time: Timestamp.of(purchased - since),
    id: "other",
    value: 1,
  })

  credits(Journey.new("ann", records, others + [order]), order, policy)
    .map(credit => (credit.visit?.campaign else "nobody", credit.amount))
}

test "visits are put in order, and ties go by campaign" {
  expect split([visit(1h, "c"), visit(2h, "b"), visit(2h, "a")])
    == [("a", 40), ("b", 20), ("c", 40)]
}

test "ties within a campaign go by channel, as NOTES.md lists them" {
  channels: List<Channel> = [:search, :affiliate, :email, :social, :display]
  order = Order { time: Timestamp.of(purchased), id: "this", value: 100 }
  journey = Journey.new("ann", channels.reversed().map(channel => visit(1h, "a", channel)), [order])
  expect credits(journey, order, defaults).filter_map(credit => credit.visit?.channel) == channels
}

test "a visit at the moment of the purchase earns, and a later one doesn't" {
  expect split([visit(0s, "a"), visit(-1us, "b")]) == [("a", 100)]
  expect split([visit(-24h * 365_000, "b")]) == [("nobody", 100)]
}

test "each channel's window includes its last moment" {
  windows: List<(Channel, Int)> = [
    (:search, 30),
    (:affiliate, 30),
    (:email, 14),
    (:social, 7),
    (:display, 1),
    (:direct, 1),
  ]
  for (channel, days) in windows {
    expect split([visit(24h * days, "a", channel)]) == [("a", 100)]
    expect split([visit(24h * days + 1us, "a", channel)]) == [("nobody", 100)]
  }
}

test "a reload doesn't bring a visit back inside its window" {
  expect split([visit(24h + 5m, "a", :display), visit(24h - 5m, "a", :display)])
    == [("nobody", 100)]
}

test "a direct arrival earns only when no advertising visit can" {
  expect split([visit(2h, "a"), visit(1h, "", :direct)]) == [("a", 100)]
  expect split([visit(48h, "a", :display), visit(1h, "", :direct)]) == [("", 100)]
  expect split([visit(3h, "a"), visit(1h, "", :direct)], [2h]) == [("", 100)]
}

test "a repeat purchase looks back only as far as the one before it" {
  expect split([visit(3h, "a"), visit(2h, "b"), visit(1h, "c")], [2h, 5h]) == [("c", 100)]
  expect split([visit(3h, "a")], [2h]) == [("nobody", 100)]
}

test "an order at the same moment, or a later one, uses up no visits" {
  expect split([visit(3h, "a")], [0s, -1h]) == [("a", 100)]
}

test "duplicating a record changes nothing" {
  records: List<Visit> = [visit(3h, "a"), visit(3h, "a", :email), visit(0s, "b"), visit(-1h, "c")]
  expect split(records + [records[each(0..4)]]) == split(records)
}

test "the window and the reload gap are the policy's" {
  var policy = Policy { ..defaults, reload_gap: 5m }
  policy.windows[:search] = 1h
  expect split([visit(1h + 1us, "a"), visit(1h, "b")], policy: policy) == [("b", 100)]
  expect split([visit(5m, "a"), visit(0s, "a")], policy: policy) == [("a", 100)]
  expect split([visit(5m + 1us, "a"), visit(0s, "a")], policy: policy) == [("a", 50), ("a", 50)]
}
