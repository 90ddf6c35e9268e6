// The fast way to an order's credits, which `split` takes. It's proved to give the same answer as
// `attribution.credits`, which has the rules.
import time { Timestamp }
import ./attribution { preferring_advertising, previous_cutoff, shortlist }
import ./journeys { Journey, Order, Visit, is_in_order, is_within }
import ./merging
import ./policies { Policy }
import ./shares { Credit }

// What any of a customer's orders looks back at, worked out once: the visits without duplicates and
// reloads, and the longest window that one of them has.
pub data Lookback { visits: List<Visit>, longest_window: Duration }

pub spec fn is_lookback_of(lookback: Lookback, journey: Journey, policy: Policy) -> Bool {
  is_in_order(lookback.visits)
    and every visit: Visit {
      lookback.visits.has(visit)
        == (journey.records.has(visit)
          and not merging.is_reload(visit, journey.records, policy.reload_gap))
    }
    and every visit in lookback.visits {
      policy.windows.get(visit.channel) is not some(window) or window <= lookback.longest_window
    }
}

pub fn Lookback.of(journey: Journey, policy: Policy) -> Lookback {
  claim is_lookback_of(result, journey, policy)

  visits = merging.without_reloads(merging.without_duplicates(journey.records), policy.reload_gap)
  var longest_window = 0s
  for visit in visits {
    if policy.windows.get(visit.channel) is some(window) {
      longest_window = max(longest_window, window)
    }
  }

  Lookback { visits, longest_window }
}

// Leaves out the visits that are too old for any window. After a run of free orders, that may be
// nearly all of those since the cutoff.
fn without_too_old(visits: [Visit], window: Duration, purchased: Timestamp) -> [Visit] {
  proved require is_in_order(visits)
  claim is_in_order(result)
  claim every visit: Visit {
    result.has(visit) == (visits.has(visit) and is_within(window, visit.time, purchased))
  }

  visits[visits.partition_point(visit => not is_within(window, visit.time, purchased))..]
}

// Keeps the visits that came after the cutoff, up to the purchase itself.
fn since_cutoff(visits: [Visit], cutoff: Timestamp?, purchased: Timestamp) -> [Visit] {
  proved require is_in_order(visits)
  claim is_in_order(result)
  claim every visit: Visit {
    result.has(visit)
      == (visits.has(visit)
        and visit.time <= purchased
        and (cutoff is not some(time) or visit.time > time))
  }

  earlier = visits[..visits.partition_point(visit => visit.time <= purchased)]
  earlier[earlier.partition_point(visit => cutoff is some(time) and visit.time <= time)..]
}

// This doesn't go through the customer's whole history for each order, however long the reload gap
// is.
pub fn credits_among(
  lookback: Lookback,
  journey: Journey,
  order: Order,
  policy: Policy,
) -> List<Credit> {
  proved require is_lookback_of(lookback, journey, policy)
  claim result == attribution.credits(journey, order, policy)

  cutoff = previous_cutoff(journey, order.time)
  recent = without_too_old(lookback.visits, lookback.longest_window, order.time)
  unspent =
    since_cutoff(recent, cutoff, order.time).filter(visit => policy.is_in_window(visit, order.time))

  prove if shortlist(journey, order, policy) returns listed { unspent == listed.unspent } by {
    same_members_sorted(
      unspent,
      shortlist(journey, order, policy).unspent,
      (a, b) => a.is_before(b),
    )
  }

  shares.split(order.value, preferring_advertising(unspent), policy.shares)
}
