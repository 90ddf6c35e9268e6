// The stretch of time that a report covers.
import time { Timestamp }
import ./journeys { Journey, Order }

// An end that's none leaves that side open.
pub data Period { from: Timestamp? = none, before: Timestamp? = none }

// A period picks the orders to report, and the rules still need the whole journey: an earlier visit
// can earn, and an earlier order can use visits up.
pub fn Period.orders_of(self, journey: Journey) -> List<Order> {
  claim every order: Order {
    spec is_early = @from is some(start) and order.time < start
    spec is_late = @before is some(end) and order.time >= end
    result.count_of(order) == if is_early or is_late { 0 } else { journey.orders.count_of(order) }
  }

  claim if @from is none and @before is none { result == journey.orders }

  journey.orders.filter(order => @has(order.time))
}

fn Period.has(self, time: Timestamp) -> Bool {
  (@from is not some(start) or start <= time) and (@before is not some(end) or time < end)
}

// When one period ends just where the next begins, no order is in both, and none falls between
// them.
pub proof fn periods_that_meet_add_up(journey: Journey, whole: Period, cut: Timestamp) {
  require whole.from is not some(start) or start <= cut
  require whole.before is not some(end) or cut <= end

  spec earlier = Period { ..whole, before: cut }.orders_of(journey)
  spec later = Period { ..whole, from: cut }.orders_of(journey)
  claim every order in earlier { not later.has(order) }
  claim is_permutation(earlier + later, whole.orders_of(journey))
}
