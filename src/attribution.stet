// The new rules for which visits share a sale.
import time { Timestamp }
import ./journeys { Journey, Order, Visit, is_in_order, is_within }
import ./merging
import ./policies { Policy }
import ./shares { Credit }

// The visits that are still in the running for one order after each rule. Each list is in order of
// time, and is part of the one above it.
pub data Shortlist {
  logged: List<Visit>,     // Every record up to the purchase, which is what the old routine counts.
  distinct: List<Visit>,   // Without duplicate records.
  merged: List<Visit>,     // Without reloads.
  recent: List<Visit>,     // Without visits that are outside their windows.
  unspent: List<Visit>,    // Without visits that an earlier order used up.
  remaining: List<Visit>,  // Without unpaid visits, unless there's nothing else.
}

// The time of the latest earlier order that used up visits. Orders that are placed at the same
// moment don't count as earlier than each other.
pub fn previous_cutoff(journey: Journey, purchased: Timestamp) -> Timestamp? {
  claim if result is some(time) {
    time < purchased and journey.orders.any(order => order.time == time and order.value > 0)
  }

  claim every order in journey.orders {
    if order.time < purchased and order.value > 0 { result is some(time) and order.time <= time }
  }

  journey.cutoffs[..journey.cutoffs.partition_point(time => time < purchased)].last()
}

pub fn preferring_advertising(visits: [Visit]) -> List<Visit> {
  claim result.is_empty() == visits.is_empty()
  claim if is_in_order(visits) { is_in_order(result) }
  claim every visit: Visit {
    result.has(visit)
      == (visits.has(visit)
        and (not visit.channel.is_unpaid() or visits.all(other => other.channel.is_unpaid())))
  }

  advertising = visits.filter(visit => not visit.channel.is_unpaid())
  if advertising.is_empty() { copy visits } else { advertising }
}

pub fn shortlist(journey: Journey, order: Order, policy: Policy) -> Shortlist {
  // A record is there as often as it was logged.
  claim every visit: Visit {
    result.logged.count_of(visit)
      == if visit.time <= order.time { journey.records.count_of(visit) } else { 0 }
  }

  claim every visit: Visit {
    result.distinct.has(visit) == is_logged(visit, journey, order)
  }

  claim every visit: Visit {
    result.merged.has(visit) == starts_visit(visit, journey, order, policy)
  }

  claim every visit: Visit {
    result.recent.has(visit) == is_recent(visit, journey, order, policy)
  }

  claim every visit: Visit {
    result.unspent.has(visit) == qualifies(visit, journey, order, policy)
  }

  claim every visit: Visit {
    result.remaining.has(visit) == remains(visit, journey, order, policy)
  }

  claim result.remaining == preferring_advertising(result.unspent)
  claim result.logged.sorted((a, b) => a.is_before(b))
  claim is_in_order(result.distinct) and is_in_order(result.merged) and is_in_order(result.recent)
  claim is_in_order(result.unspent) and is_in_order(result.remaining)

  cutoff = previous_cutoff(journey, order.time)
  visits = apply_rules(journey.records, cutoff, order.time, policy)
  prove every visit: Visit {
    visits.unspent.has(visit) == qualifies(visit, journey, order, policy)
  }

  prove visits.unspent.all(other => other.channel.is_unpaid()) == every other in journey.records {
    other.channel.is_unpaid() or not qualifies(other, journey, order, policy)
  }

  visits
}

fn apply_rules(
  records: [Visit],
  cutoff: Timestamp?,
  purchased: Timestamp,
  policy: Policy,
) -> Shortlist {
  proved require records.sorted((a, b) => a.is_before(b))
  claim every visit: Visit {
    result.merged.has(visit)
      == (records.has(visit)
        and visit.time <= purchased
        and not merging.is_reload(visit, records, policy.reload_gap))
  }

  claim every visit: Visit {
    result.unspent.has(visit)
      == (result.merged.has(visit)
        and policy.is_in_window(visit, purchased)
        and (cutoff is not some(time) or visit.time > time))
  }

  claim result.remaining == preferring_advertising(result.unspent)
  claim is_in_order(result.unspent) and is_in_order(result.remaining)

  logged = records.filter(record => record.time <= purchased)
  distinct = merging.without_duplicates(logged)
  merged = merging.without_reloads(distinct, policy.reload_gap)
  recent = merged.filter(visit => policy.is_in_window(visit, purchased))
  unspent = recent.filter(visit => cutoff is not some(time) or visit.time > time)
  remaining = preferring_advertising(unspent)
  Shortlist { logged, distinct, merged, recent, unspent, remaining }
}

// The rules again, for one record and with no lists. Each adds one rule to the one above it.
pub spec fn is_logged(visit: Visit, journey: Journey, order: Order) -> Bool {
  journey.records.has(visit) and visit.time <= order.time
}

pub spec fn starts_visit(visit: Visit, journey: Journey, order: Order, policy: Policy) -> Bool {
  is_logged(visit, journey, order)
    and not merging.is_reload(visit, journey.records, policy.reload_gap)
}

pub spec fn is_recent(visit: Visit, journey: Journey, order: Order, policy: Policy) -> Bool {
  starts_visit(visit, journey, order, policy)
    and policy.windows.get(visit.channel) is some(window)
    and is_within(window, visit.time, order.time)
}

pub spec fn qualifies(visit: Visit, journey: Journey, order: Order, policy: Policy) -> Bool {
  is_recent(visit, journey, order, policy) and every other in journey.orders {
    other.value == 0 or not (visit.time <= other.time < order.time)
  }
}

// An unpaid visit gives way to any advertising visit that qualifies.
pub spec fn remains(visit: Visit, journey: Journey, order: Order, policy: Policy) -> Bool {
  qualifies(visit, journey, order, policy)
    and (not visit.channel.is_unpaid() or every other in journey.records {
      other.channel.is_unpaid() or not qualifies(other, journey, order, policy)
    })
}

// A visit that remains earns unless the policy gives its place 0%.
pub spec fn earns(visit: Visit, journey: Journey, order: Order, policy: Policy) -> Bool {
  shares.is_paid(visit, shortlist(journey, order, policy).remaining, policy.shares)
}

// The new result for one of a journey's orders.
pub fn credits(journey: Journey, order: Order, policy: Policy) -> List<Credit> {
  claim result.sum(credit => credit.amount.units) == order.value.units
  claim every credit in result { credit.amount >= 0 }
  claim every credit in result {
    if credit.visit is some(visit) { qualifies(visit, journey, order, policy) }
  }

  // Money is left unattributed only if no visit qualifies, and goes to an unpaid visit only if no
  // advertising visit does.
  claim every credit in result {
    every record in journey.records {
      if qualifies(record, journey, order, policy) {
        credit.visit is some(visit)
          and (not visit.channel.is_unpaid() or record.channel.is_unpaid())
      }
    }
  }

  // Each visit that earns has exactly one credit, and no other visit has any.
  claim every visit: Visit {
    result.count(credit => credit.visit == visit)
      == if earns(visit, journey, order, policy) { 1 } else { 0 }
  }

  // They're in order of time, so the first and last shares go to the earliest and the latest.
  claim every at in 1..result.size {
    result[at - 1].visit is some(earlier)
      and result[at].visit is some(later)
      and earlier.time <= later.time
      and earlier.is_before(later)
  }

  spec remaining = shortlist(journey, order, policy).remaining
  claim every credit in result {
    remaining.is_empty() or any place, visit in remaining {
      credit.visit == visit
        and shares.is_fair_share(
          credit.amount.units, order.value.units, place, remaining.size, policy.shares,
        )
    }
  }

  shares.split(order.value, shortlist(journey, order, policy).remaining, policy.shares)
}

// An order's credits depend on a journey only through which of its visits qualify.
proof fn same_visits_give_same_credits(a: Journey, b: Journey, order: Order, policy: Policy) {
  require every visit: Visit {
    qualifies(visit, a, order, policy) == qualifies(visit, b, order, policy)
  }

  claim credits(a, order, policy) == credits(b, order, policy)

  prove every visit: Visit {
    remains(visit, a, order, policy) == remains(visit, b, order, policy)
  }

  same_members_sorted(
    shortlist(a, order, policy).remaining,
    shortlist(b, order, policy).remaining,
    (x, y) => x.is_before(y),
  )
}

// Only the set of records matters, so neither duplicating nor reordering them changes anything.
pub proof fn duplicates_change_nothing(
  customer: Text,
  records: List<Visit>,
  other_records: List<Visit>,
  orders: List<Order>,
  order: Order,
  policy: Policy,
) {
  require every visit: Visit { records.has(visit) == other_records.has(visit) }
  claim credits(Journey.new(customer, records, orders), order, policy)
    == credits(Journey.new(customer, other_records, orders), order, policy)

  a = Journey.new(customer, records, orders)
  b = Journey.new(customer, other_records, orders)
  prove every visit: Visit { a.records.has(visit) == b.records.has(visit) }
  prove every visit: Visit {
    merging.is_reload(visit, a.records, policy.reload_gap)
      == merging.is_reload(visit, b.records, policy.reload_gap)
  }

  same_visits_give_same_credits(a, b, order, policy)
}

// Only the orders that cost something matter, so adding or removing free ones changes no credit.
pub proof fn free_orders_change_nothing(a: Journey, b: Journey, order: Order, policy: Policy) {
  require a.records == b.records
  require every other: Order {
    other.value == 0 or a.orders.has(other) == b.orders.has(other)
  }

  claim credits(a, order, policy) == credits(b, order, policy)

  same_visits_give_same_credits(a, b, order, policy)
}
