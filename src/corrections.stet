// Goes from the old routine's answer for an order to the new one, a correction at a time.
import ./attribution
import ./journeys { Journey, Order, Visit }
import ./legacy { Legacy, Record }
import ./money { Amount, Money }
import ./shares { Credit, Earner }

pub table Cause   | title: Str {
  arithmetic      | "Arithmetic"
  double_counting | "Double counting"
  policy          | "Policy"
}

// Each correction is made on top of those above it. The arithmetic comes first, so that all the
// others only move money between campaigns.
pub table Correction | title: Str   | cause: Cause     | rule: Str {
  two_visits         | "Two visits" | :arithmetic      | "two visits share all of a sale, and not 80%"
  rounding           | "Rounding"   | :arithmetic      | "rounding neither loses nor invents a cent"
  duplicates         | "Duplicates" | :double_counting | "a record that was logged twice counts once"
  reloads            | "Reloads"    | :double_counting | "a reload is part of the visit before it"
  windows            | "Windows"    | :policy          | "a visit expires after its channel's window"
  repeats            | "Repeats"    | :policy          | "a purchase uses up the visits before it"
  direct             | "Direct"     | :policy          | "direct arrivals give way to advertising"
}

pub type Tally = Map<Earner, Money>

// Stage 0 is the old routine's answer, and each later stage has one more correction.
pub const stage_count = Correction.all.size + 1

// The old routine did something that none of the corrections accounts for.
pub data Unexplained { order: Text }

pub fn tally(credits: [Credit]) -> Tally {
  claim result.values().sum(amount => amount.units) == credits.sum(credit => credit.amount.units)
  claim every earner: Earner {
    (result.get(earner) else 0).units
      == credits.sum(credit => if credit.earner() == earner { credit.amount.units } else { 0 })
  }

  var totals = Tally()
  for credit in credits { totals.get_or_insert(credit.earner(), 0) += credit.amount }
  totals
}

fn split(value: Amount, visits: [Visit]) -> Tally { tally(shares.split(value, visits)) }

// The old routine gets all of the customer's records, and picks from them by itself. It says
// nothing of a sale that has no visit, which is shown as unattributed.
fn ask_old_routine(journey: Journey, order: Order) -> Tally {
  records = journey.records.map(record => Record {
    micros: record.time.micros(),
    campaign: record.campaign,
  })

  answer = Legacy.split_sale(records, order.time.micros(), order.value)
  if answer.is_empty() { return split(order.value, []) }

  var totals = Tally()
  for campaign, amount in answer {
    totals[if campaign.is_empty() { :direct } else { :campaign(campaign) }] = amount
  }

  totals
}

// Whether the old answer is what its known faults would give: the new split of the same records,
// less a fifth if there are two, give or take a cent for each. Without this test, any other
// difference would be reported as rounding.
fn is_explained(old_answer: Tally, value: Amount, logged: [Visit]) -> Bool {
  paid_out = if logged.size == 2 { value - value.div(5, :half_up) } else { Money(value) }
  expected = shares.split(paid_out, logged)
  var slack = Tally()
  for credit in expected { slack.get_or_insert(credit.earner(), 0) += 0.01 }
  old_answer.size == slack.size
    and tally(expected).all(
      (earner, amount) => old_answer.get(earner) is some(paid)
        and amount - slack[earner] <= paid <= amount + slack[earner]
    )
}

// Returns who is credited with the order at each stage.
pub fn stages(journey: Journey, order: Order) -> [Tally; stage_count] {
  claim if succeeds {
    result[stage_count - 1] == tally(attribution.credits(journey, order))
  }

  claim if succeeds {
    every stage in 2..stage_count {
      result[stage].values().sum(amount => amount.units) == order.value.units
    }
  }

  visits = attribution.shortlist(journey, order)
  old_answer = ask_old_routine(journey, order)
  if not is_explained(old_answer, order.value, visits.logged) {
    fail Unexplained { order: order.id }
  }

  exact = split(order.value, visits.logged)
  [
    old_answer,
    if visits.logged.size == 2 { exact } else { old_answer },
    exact,
    split(order.value, visits.distinct),
    split(order.value, visits.merged),
    split(order.value, visits.recent),
    split(order.value, visits.unspent),
    split(order.value, visits.earning),
  ]
}

// What became of one record, for one order.
pub type Fate = shares_sale | after_purchase | removed_by(Correction)

// Returns the fate of each of the journey's records.
pub fn fates(journey: Journey, order: Order) -> List<Fate> {
  visits = attribution.shortlist(journey, order)
  survivors: List<(Correction, Set<Visit>)> = [
    (:reloads, Set.of(visits.merged)),
    (:windows, Set.of(visits.recent)),
    (:repeats, Set.of(visits.unspent)),
    (:direct, Set.of(visits.earning)),
  ]
  List.filled_by(journey.records.size, at => {
    record = journey.records[at]
    if record.time > order.time { return :after_purchase }
    if journey.records.get(at - 1) == record { return :removed_by(:duplicates) }
    for (correction, kept) in survivors {
      if not kept.has(record) { return :removed_by(correction) }
    }

    :shares_sale
  })
}
