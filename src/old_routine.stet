// Asks the old routine about an order, and checks that its known faults explain the answer.
import ./earners { Earner }
import ./journeys { Journey, Order, Visit }
import ./legacy { Legacy, Record }
import ./money { Amount, Money }
import ./policies { standard_shares }
import ./shares
import ./tallies { Tally }

// The old routine did something that none of the corrections accounts for.
pub data Unexplained { order: Text }

// `logged` has the customer's records up to the purchase.
pub fn checked_answer(journey: Journey, order: Order, logged: [Visit]) -> Tally {
  answer = ask(journey, order)
  if not is_explained(answer, order.value, logged) { fail Unexplained { order: order.id } }
  answer
}

// What the old routine's answer gives the earner who goes by this name, or else nobody.
pub spec fn old_credit(campaign: Text?, answer: Map<Text, Money>, value: Amount) -> Money? {
  if campaign is some(name) { return answer.get(name) }
  if answer.is_empty() { Money(value) } else { none }
}

// The old routine gets all of the customer's records, and picks from them by itself. It says
// nothing of a sale that has no visit, which is shown as unattributed.
fn ask(journey: Journey, order: Order) -> Tally {
  claim if succeeds {
    last Legacy.split_sale returned given and every earner: Earner {
      if legacy.campaign_for(earner) returns campaign {
        result.get(earner) == old_credit(campaign, given, order.value)
      }
    }
  }

  records = journey.records.map(record => Record {
    time: record.time.to_parts(),
    campaign: old_campaign(record),
  })

  answer = Legacy.split_sale(records, order.time.to_parts(), order.value)
  if answer.is_empty() {
    return Map.of_pairs([(Earner.unattributed, Money(order.value))])
  }

  var totals = Tally()
  for campaign, amount in answer {
    invariant every earner: Earner {
      totals.get(earner)
        == if legacy.campaign_for(earner) is some(name) and not _rest.has(name) {
          answer.get(name)
        } else {
          none
        }
    }

    earner = legacy.earner_for(campaign) else fail Unexplained { order: order.id }
    totals[earner] = amount
  }

  totals
}

// Whether the old answer is what its known faults would give: the new split of the same records,
// less a fifth if there are two, give or take a cent for each. Without this test, any other
// difference would be reported as rounding.
fn is_explained(old_answer: Tally, value: Amount, logged: [Visit]) -> Bool {
  paid_out = if logged.size == 2 { value - value.div(5, :half_up) } else { Money(value) }
  expected = shares.split(paid_out, logged, standard_shares)
  var slack = Tally()
  for credit in expected { slack.get_or_insert(Earner.of_credit(credit), 0) += 0.01 }
  old_answer.size == slack.size
    and tallies.of(expected).all(
      (earner, amount) => old_answer.get(earner) is some(paid)
        and amount - slack[earner] <= paid <= amount + slack[earner]
    )
}

fn old_campaign(record: Visit) -> Text {
  legacy.campaign_for(Earner.of(record.channel, record.campaign))
    else panic("a visit has an earner")
}

// The old routine sorts by time and then by this name, so it never reverses two records. The
// journey file gives a campaign to just the advertising visits.
pub proof fn old_routine_keeps_the_order(a: Visit, b: Visit) {
  require a.campaign.is_empty() == a.channel.is_unpaid()
  require b.campaign.is_empty() == b.channel.is_unpaid()
  claim if a.time == b.time and a.is_before(b) { old_campaign(a) <= old_campaign(b) }
}
