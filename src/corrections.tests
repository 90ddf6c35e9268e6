import time { Timestamp }
import ./journey_file
import ./policies { defaults }

const example: [u8] = embed "../examples/journeys.csv"

pub fn example_order(id: Str) -> (Journey, Order) {
  for journey in journey_file.parse(example.utf8_lossy(), defaults) {
    if journey.orders.first_where(order => order.id == id) is some(order) {
      return (journey, order)
    }
  }

  panic("the example has no order {id}")
}

pub fn example_stages(id: Str) -> [Tally; stage_count] {
  (journey, order) = example_order(id)
  stages(journey, order, defaults)
}

fn corrections_to(id: Str) -> List<Correction> {
  all = example_stages(id)
  Correction.all.filter(correction => all[stage_before(correction)] != all[stage_after(correction)])
}

test "each of the example's orders is changed by the corrections that it was written for" {
  expect corrections_to("A1") == [:two_visits]
  expect corrections_to("B1") == [:rounding]
  expect corrections_to("C1") == [:duplicates]
  expect corrections_to("D1") == [:reloads]
  expect corrections_to("E1") == [:windows]
  expect corrections_to("F1").is_empty()
  expect corrections_to("F2") == [:repeats]
  expect corrections_to("G1") == [:direct]
  expect corrections_to("H1").is_empty()
}

test "a sale with no visit is unattributed at every stage" {
  order = Order { time: Timestamp.from_nanos(0), id: "A", value: 5 }
  for stage in stages(Journey.new("ann", [], [order]), order, defaults) {
    expect stage.size == 1 and stage[:unattributed] == 5
  }
}
