import time { Timestamp }
import ./invent
import ./journeys { Visit }
import ./policies { defaults }

test "made-up journeys meet every correction, and only the arithmetic changes the total" {
  all = List.filled_by(300, number => invent.journey(1, number))
  comparison = Comparison.of(all, defaults, Period {})
  total = comparison.total()
  expect total.old_credit() < comparison.sales and total.new_credit() == comparison.sales
  for correction in corrections.listed(defaults) {
    expect comparison.orders_changed_by(correction) > 0
    expect correction.cause == :arithmetic or total.change(correction) == 0
  }
}

test "an order of 0.00 is counted, but never as changed" {
  order = Order { time: Timestamp.of(Moment.epoch()), id: "free", value: 0 }
  stale = Visit { time: Timestamp.of(Moment.epoch() - 48h), campaign: "banners", channel: :display }
  comparison = Comparison.of([Journey.new("ann", [stale], [order])], defaults, Period {})
  expect comparison.order_count == 1 and comparison.orders_changed_by(:windows) == 0
}
