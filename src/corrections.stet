// Goes from the old routine's answer for an order to the new one, a correction at a time.
import ./attribution
import ./earners { Earner }
import ./journeys { Journey, Order, Visit, is_in_order }
import ./legacy { Legacy }
import ./merging
import ./money { Amount }
import ./old_routine
import ./policies { Policy, standard_shares }
import ./shares { Credit }
import ./tallies { Tally }

pub table Cause   | title: Str {
  arithmetic      | "Arithmetic"
  double_counting | "Double counting"
  policy          | "Policy"
}

// Each correction is made on top of those above it. The arithmetic comes first, so that all the
// others only move money between campaigns.
pub table Correction | title: Str   | cause: Cause     | rule: Str {
  two_visits         | "Two visits" | :arithmetic      | "two visits share all of a sale, and not 80%"
  rounding           | "Rounding"   | :arithmetic      | "rounding neither loses nor invents a cent"
  duplicates         | "Duplicates" | :double_counting | "a record that was logged twice counts once"
  reloads            | "Reloads"    | :double_counting | "a reload is part of the visit before it"
  windows            | "Windows"    | :policy          | "a visit expires after its channel's window"
  repeats            | "Repeats"    | :policy          | "a purchase uses up the visits before it"
  direct             | "Direct"     | :policy          | "direct arrivals give way to advertising"
  shares             | "Shares"     | :policy          | "a visit gets only what the policy gives its place"
}

// Shares changes nothing unless the policy has its own, so it's only listed then.
pub fn listed(policy: Policy) -> List<Correction> {
  Correction.all.filter(correction => correction != :shares or policy.shares != standard_shares)
}

pub fn Correction.rule_under(self, policy: Policy) -> Str {
  if self == :direct and policy.adds_unpaid_channel() {
    "unpaid visits give way to advertising"
  } else {
    @rule
  }
}

// A stage is a point on the way from the old routine's answer to the new one. Each correction leads
// from one stage to the next.
pub const stage_count = Correction.all.size + 1

pub type Stage = Int where 0 <= it < stage_count

pub const old_stage: Stage = 0
pub const new_stage: Stage = stage_count - 1

pub fn stage_before(correction: Correction) -> Stage { Int(correction) }
pub fn stage_after(correction: Correction) -> Stage { Int(correction) + 1 }

// The code and its claims both go by these names, so this ties them to the table's order.
claim stage_before(:two_visits) == old_stage and stage_after(:shares) == new_stage

claim every place, correction in Correction.all {
  stage_before(correction) == place and stage_after(correction) == place + 1
}

// The arithmetic is exact from Rounding on. After Two visits, most orders still have the old
// routine's answer.
pub spec fn is_exact_after(correction: Correction) -> Bool { correction != :two_visits }

fn split(value: Amount, visits: [Visit]) -> Tally {
  tallies.of(shares.split(value, visits, standard_shares))
}

// An order's credits if the corrections stopped at this one, with exact arithmetic. After the last,
// they're the ones that `split` prints.
pub spec fn credits_after(
  correction: Correction,
  journey: Journey,
  order: Order,
  policy: Policy,
) -> [Credit] {
  visits = attribution.shortlist(journey, order, policy)
  match correction {
    :two_visits | :rounding => shares.split(order.value, visits.logged, standard_shares)
    :duplicates => shares.split(order.value, visits.distinct, standard_shares)
    :reloads => shares.split(order.value, visits.merged, standard_shares)
    :windows => shares.split(order.value, visits.recent, standard_shares)
    :repeats => shares.split(order.value, visits.unspent, standard_shares)
    :direct => shares.split(order.value, visits.remaining, standard_shares)
    :shares => attribution.credits(journey, order, policy)
  }
}

// One earner's part of those credits.
pub spec fn cents_after(
  correction: Correction,
  earner: Earner,
  journey: Journey,
  order: Order,
  policy: Policy,
) -> Int {
  opaque
  credits_after(correction, journey, order, policy)
    .sum(credit => if Earner.of_credit(credit) == earner { credit.amount.units } else { 0 })
}

// No policy moves the arithmetic, and only its reload gap moves the double counting. Old and Two
// visits also depend on the Python, which `stages` asks the same question under any policy.
pub proof fn policy_moves_only_its_own_columns(
  journey: Journey,
  order: Order,
  a: Policy,
  b: Policy,
) {
  claim attribution.shortlist(journey, order, a).logged
    == attribution.shortlist(journey, order, b).logged
  claim if attribution.shortlist(journey, order, a) returns _
      and attribution.shortlist(journey, order, b) returns _ {
    every correction: Correction {
      if correction.cause == :arithmetic
          or (correction.cause == :double_counting and a.reload_gap == b.reload_gap) {
        credits_after(correction, journey, order, a) == credits_after(correction, journey, order, b)
      }
    }
  }
}

// Whether none of the records is a duplicate or a reload.
spec fn counts_nothing_twice(records: [Visit], policy: Policy) -> Bool {
  every record in records {
    records.count_of(record) == 1 and not merging.is_reload(record, records, policy.reload_gap)
  }
}

// Returns who is credited with the order at each stage.
pub fn stages(journey: Journey, order: Order, policy: Policy) -> [Tally; stage_count] {
  // The old routine is asked about this order and all of the customer's records, under any
  // policy.
  claim before Legacy.split_sale(asked, purchased, value) {
    purchased == order.time.to_parts()
      and value == order.value
      and asked.size == journey.records.size
      and every at, record in journey.records {
        asked[at].time == record.time.to_parts()
          and asked[at].campaign == legacy.campaign_for(Earner.of(record.channel, record.campaign))
      }
  }

  // Old is just what it answered.
  claim if succeeds {
    last Legacy.split_sale returned answer and every earner: Earner {
      if legacy.campaign_for(earner) returns campaign {
        result[old_stage].get(earner) == old_routine.old_credit(campaign, answer, order.value)
      }
    }
  }

  // Two visits mends only an order that has exactly two records up to the purchase.
  claim if succeeds {
    result[stage_after(:two_visits)]
      == if attribution.shortlist(journey, order, policy).logged.size == 2 {
        result[stage_after(:rounding)]
      } else {
        result[old_stage]
      }
  }

  // From Rounding on, each stage is what the rules so far give. So the last is what `split` prints.
  claim if succeeds {
    every correction: Correction {
      if is_exact_after(correction) {
        result[stage_after(correction)]
          == tallies.of(credits_after(correction, journey, order, policy))
      }
    }
  }

  // The same, for one earner and in cents, which is the form that a Comparison adds up.
  claim if succeeds {
    every earner: Earner {
      every correction: Correction {
        if is_exact_after(correction) {
          (result[stage_after(correction)].get(earner) else 0).units
            == cents_after(correction, earner, journey, order, policy)
        }
      }
    }
  }

  // From Rounding on, no cent is lost or invented.
  claim if succeeds {
    every correction: Correction {
      if is_exact_after(correction) {
        result[stage_after(correction)].values().sum(amount => amount.units) == order.value.units
      }
    }
  }

  // A correction that a report leaves out has changed nothing.
  claim if succeeds {
    every correction: Correction {
      listed(policy).has(correction)
        or result[stage_after(correction)] == result[stage_before(correction)]
    }
  }

  // The old routine is never blamed for double counting that didn't happen.
  claim if succeeds and counts_nothing_twice(journey.records, policy) {
    every correction: Correction {
      correction.cause != :double_counting
        or result[stage_after(correction)] == result[stage_before(correction)]
    }
  }

  visits = attribution.shortlist(journey, order, policy)
  prove if counts_nothing_twice(journey.records, policy) {
    visits.logged == visits.distinct and visits.distinct == visits.merged
  } by {
    prove is_in_order(visits.logged)
    same_members_sorted(visits.logged, visits.distinct, (a, b) => a.is_before(b))
    same_members_sorted(visits.distinct, visits.merged, (a, b) => a.is_before(b))
  }

  old_answer = old_routine.checked_answer(journey, order, visits.logged)
  exact = split(order.value, visits.logged)
  [
    old_answer,
    if visits.logged.size == 2 { exact } else { old_answer },                // After Two visits
    exact,                                                                   // After Rounding
    split(order.value, visits.distinct),                                     // After Duplicates
    split(order.value, visits.merged),                                       // After Reloads
    split(order.value, visits.recent),                                       // After Windows
    split(order.value, visits.unspent),                                      // After Repeats
    split(order.value, visits.remaining),                                    // After Direct
    tallies.of(shares.split(order.value, visits.remaining, policy.shares)),  // After Shares
  ]
}
