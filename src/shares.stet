// Divides a sale among the visits that qualify for it.
import ./journeys { Visit, is_in_order }
import ./money { Amount, Money }
import ./policies { Shares }

// A credit with no visit is unattributed.
pub data Credit { visit: Visit?, amount: Money }

// Each of the visits between weighs their whole percentage, so the ends are scaled up to match.
fn weight(place: Int, count: Size, shares: Shares) -> Int {
  if count == 1 or (count == 2 and shares.between == 100) { return 1 }
  scale = max(count - 2, 1)
  if place == 0 { return shares.first * scale }
  if place == count - 1 { shares.last * scale } else { shares.between }
}

// A place's exact share of a sale as a fraction, in the rule's own terms and with no weights.
spec fn exact_share(place: Int, count: Int, shares: Shares) -> (Int, Int) {
  if count <= 1 { return (1, 1) }
  if count == 2 and shares.first == 0 and shares.last == 0 { return (1, 2) }
  whole = if count == 2 { shares.first + shares.last } else { 100 }
  if place == 0 { return (shares.first, whole) }
  if place == count - 1 { return (shares.last, whole) }
  (shares.between, 100 * (count - 2))
}

pub spec fn has_share(place: Int, count: Int, shares: Shares) -> Bool {
  opaque
  exact_share(place, count, shares).0 > 0
}

// Whether `cents` is less than a cent from its exact share of `value`.
pub spec fn is_fair_share(cents: Int, value: Int, place: Int, count: Int, shares: Shares) -> Bool {
  opaque
  (part, whole) = exact_share(place, count, shares)
  -whole < whole * cents - part * value < whole
}

// A weight out of the sum of them all is the same fraction as the exact share.
proof fn weights_are_fair(
  cents: Int,
  value: Int,
  place: Size,
  count: Size,
  shares: Shares,
  part: Int,
  whole: Int,
) {
  require place < count, part == weight(place, count, shares)
  require whole
    == if count > 2 {
      100 * (count - 2)
    } else if count == 2 {
      weight(0, 2, shares) + weight(1, 2, shares)
    } else {
      1
    }

  require -whole < whole * cents - part * value < whole
  claim is_fair_share(cents, value, place, count, shares)
}

// Returns the amount for each place, or none if its exact share is 0%.
fn divide(value: Amount, count: Size, shares: Shares) -> List<Money?> {
  proved require count > 0
  claim result.size == count
  claim result.sum(amount => amount?.units else 0) == value.units
  claim every place, amount in result { (amount is not none) == has_share(place, count, shares) }
  claim every place, amount in result {
    if amount is some(paid) {
      paid >= 0 and is_fair_share(paid.units, value.units, place, count, shares)
    }
  }

  weights = List.filled_by(count, place => weight(place, count, shares))
  amounts = Money(value).split_by_weights(weights) else panic("some weight is positive")
  prove if count > 2 { weights.sum() == 100 * (count - 2) } by {
    sum_bounds(weights[1..count - 1], weight => weight, shares.between, shares.between)
  }

  prove every place in 0..count { weights[place] > 0 or amounts[place] == 0 }
  prove every place in 0..count {
    is_fair_share(amounts[place].units, value.units, place, count, shares)
  } by {
    weights_are_fair(
      amounts[place].units,
      value.units,
      place,
      count,
      shares,
      weights[place],
      weights.sum(),
    )
  }

  List.filled_by(count, place => if weights[place] > 0 { amounts[place] } else { none })
}

// `visits` is in order of time. One whose exact share is 0% gets no credit.
pub fn split(value: Amount, visits: [Visit], shares: Shares) -> List<Credit> {
  claim result.sum(credit => credit.amount.units) == value.units
  claim every credit in result { credit.amount >= 0 }
  claim every credit in result {
    if credit.visit is some(visit) { visits.has(visit) } else { visits.is_empty() }
  }

  claim if visits.is_empty() { result == [Credit { visit: none, amount: value }] }
  claim every credit in result {
    visits.is_empty() or any place, visit in visits {
      credit.visit == visit
        and is_fair_share(credit.amount.units, value.units, place, visits.size, shares)
    }
  }

  claim if is_in_order(visits) {
    every visit: Visit {
      result.count(credit => credit.visit == visit)
        == if is_paid(visit, visits, shares) { 1 } else { 0 }
    }
  }

  claim if is_in_order(visits) { are_in_order(result) }

  // With no share of 0%, each record keeps its place, even one that's there twice.
  spec pays_all = shares.first > 0 and shares.between > 0 and shares.last > 0
  claim if pays_all {
    result.size == max(visits.size, 1) and every at, credit in result {
      credit.visit == visits.get(at)
        and is_fair_share(credit.amount.units, value.units, at, result.size, shares)
    }
  }

  if visits.is_empty() { return [Credit { visit: none, amount: value }] }
  amounts = divide(value, visits.size, shares)
  var credits = List<Credit>()
  for place, visit in visits {
    invariant every credit in credits {
      credit.amount >= 0
        and any at in 0..place { credit.visit == visits[at] and amounts[at] == credit.amount }
    }

    invariant if is_in_order(visits) {
      every each: Visit {
        credits.count(credit => credit.visit == each)
          == if visits[..place].has(each) and is_paid(each, visits, shares) { 1 } else { 0 }
      }
    }

    invariant if pays_all {
      credits.size == place and every at, credit in credits {
        credit.visit == visits[at] and amounts[at] == credit.amount
      }
    }

    if amounts[place] is some(amount) { credits.push(Credit { visit, amount }) }
  }

  credits
}

pub spec fn is_paid(visit: Visit, visits: [Visit], shares: Shares) -> Bool {
  visits.find(visit) is some(place) and has_share(place, visits.size, shares)
}

spec fn are_in_order(credits: [Credit]) -> Bool {
  every at in 1..credits.size {
    credits[at - 1].visit is some(earlier)
      and credits[at].visit is some(later)
      and earlier.is_before(later)
  }
}
