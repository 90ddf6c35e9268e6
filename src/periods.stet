// The stretch of time that a report covers.
import time { Timestamp }
import ./journeys { Journey, Order }

// An end that's none leaves that side open.
pub data Period { from: Timestamp? = none, before: Timestamp? = none }

// A period picks the orders to report, and the rules still need the whole journey: an earlier visit
// can earn, and an earlier purchase uses visits up.
pub fn Period.orders_of(self, journey: Journey) -> List<Order> {
  journey.orders.filter(order => @has(order.time))
}

fn Period.has(self, time: Timestamp) -> Bool {
  (@from is not some(start) or start <= time) and (@before is not some(end) or time < end)
}
