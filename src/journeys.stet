// What customers did: their visits to the shop, and their orders.
import time { Timestamp }
import ./money { Amount }

// Every record has a channel, so the name of one that a policy adds is shared and not copied.
pub type Channel =
  | search
  | affiliate
  | email
  | social
  | display
  | direct
  | advertising(Frozen<Text>)
  | unpaid(Frozen<Text>)

table rank_and_name(channel: Channel) -> (Int, Str) {
  :search            => (0, "search")
  :affiliate         => (1, "affiliate")
  :email             => (2, "email")
  :social            => (3, "social")
  :display           => (4, "display")
  :direct            => (5, "direct")
  :advertising(name) => (6, name.value)
  :unpaid(name)      => (6, name.value)
}

pub fn Channel.name(self) -> Str { rank_and_name(self).1 }
pub fn Channel.is_unpaid(self) -> Bool { self is :direct | :unpaid(_) }

// No policy has two channels of one name, but proofs need any two to have an order.
pub fn Channel.is_before(self, other: Channel) -> Bool {
  (rank_and_name(self), @is_unpaid()) < (rank_and_name(other), other.is_unpaid())
}

// Whether `later` is at most `limit` after `earlier`, to the nanosecond.
pub fn is_within(limit: Duration, earlier: Timestamp, later: Timestamp) -> Bool {
  // Moments give the same answer, wherever their microseconds are fine enough to tell.
  spec age = later.moment() - earlier.moment()
  claim age == limit or result == (age < limit)

  nanos(later) - nanos(earlier) <= i128(limit.micros()) * 1000
}

fn nanos(time: Timestamp) -> i128 {
  (seconds, fraction) = time.to_parts()
  i128(seconds) * 1_000_000_000 + fraction
}

// An unpaid visit's campaign is empty.
pub data Visit { time: Timestamp, campaign: Text, channel: Channel }

// Ties in time go by campaign, as they do in the old routine, so the order of the rows in a file
// never decides who came first.
pub fn Visit.is_before(self, other: Visit) -> Bool {
  if @time != other.time { return @time < other.time }
  if @campaign != other.campaign { return @campaign < other.campaign }
  @channel.is_before(other.channel)
}

// Also rules out a visit that's listed twice.
pub spec fn is_in_order(visits: [Visit]) -> Bool {
  visits.strictly_sorted((a, b) => a.is_before(b))
}

pub data Order { time: Timestamp, id: Text, value: Amount }

Order is Ordered

// `records` has every visit that was logged, including reloads and duplicates.
pub type Journey {
  pub readonly customer: Text,
  pub readonly records: List<Visit>,
  pub readonly orders: List<Order>,
  // The times of the orders of 0.01 or more. Any order is a purchase, but only these use up visits.
  pub readonly cutoffs: List<Timestamp>,
}
  claim @records.sorted((a, b) => a.is_before(b)) and @orders.is_sorted() and @cutoffs.is_sorted()
  claim every time: Timestamp {
    @cutoffs.has(time) == @orders.any(order => order.time == time and order.value > 0)
  }

pub fn Journey.new(customer: Str, take records: List<Visit>, orders: [Order]) -> Journey {
  claim is_permutation(result.records, old records) and is_permutation(result.orders, orders)

  records.sort_with((a, b) => a.is_before(b))
  sorted = orders.sorted()
  cutoffs = sorted.filter(order => order.value > 0).map(order => order.time)
  Journey { customer, records, orders: sorted, cutoffs }
}
