// Divides a sale among the visits that qualify for it.
import ./journeys { Channel, Visit }
import ./money { Amount, Money }
import ./policies { Policy }

// A credit with no visit is unattributed.
pub data Credit { visit: Visit?, amount: Money }

// The first and last visits each weigh twice as much as all those between, which gives them 40%
// each. With none between, they get half each.
fn weight(position: Int, count: Size) -> Int {
  is_end = position == 0 or position == count - 1
  if is_end and count > 2 { 2 * (count - 2) } else { 1 }
}

// Whether `cents` is less than a cent from its exact share of `value`, in the rule's own terms and
// with no weights.
pub spec fn is_fair_share(cents: Int, value: Int, position: Int, count: Int) -> Bool {
  if count <= 2 { return -count < count * cents - value < count }
  if position == 0 or position == count - 1 { return -100 < 100 * cents - 40 * value < 100 }
  between = count - 2
  -100 * between < 100 * between * cents - 20 * value < 100 * between
}

// `visits` is in order of time.
pub fn split(value: Amount, visits: [Visit]) -> List<Credit> {
  claim result.sum(credit => credit.amount.units) == value.units
  claim every credit in result { credit.amount >= 0 }
  claim every credit in result {
    if credit.visit is some(visit) { visits.has(visit) } else { visits.is_empty() }
  }

  claim result.size == max(visits.size, 1)
  claim every at, credit in result { credit.visit == visits.get(at) }
  claim every at, credit in result {
    is_fair_share(credit.amount.units, value.units, at, result.size)
  }

  if visits.is_empty() { return [Credit { visit: none, amount: value }] }
  weights = List.filled_by(visits.size, position => weight(position, visits.size))
  amounts = Money(value).split_by_weights(weights) else panic("every weight is positive")
  prove if visits.size <= 2 { weights.sum() == visits.size }
  prove if visits.size > 2 { weights.sum() == 5 * (visits.size - 2) } by {
    sum_bounds(weights[1..visits.size - 1], weight => weight, 1, 1)
  }

  List.filled_by(visits.size, at => Credit { visit: visits[at], amount: amounts[at] })
}

// Whose line a credit goes on. A campaign may run on several channels.
pub type Earner = campaign(Text) | direct | unpaid(Text) | unattributed

pub fn Earner.label(self) -> Text {
  match self {
    :campaign(name) => name
    :direct => "(direct)"
    :unpaid(name) => "({name})"
    :unattributed => "(unattributed)"
  }
}

pub fn Earner.of(channel: Channel, campaign: Str) -> Earner {
  match channel {
    :direct => :direct
    :unpaid(name) => :unpaid(name.value)
    else => :campaign(campaign)
  }
}

// The labels of the lines that aren't campaigns.
pub fn reserved_labels(policy: Policy) -> List<Text> {
  unpaid = policy.channels().filter(channel => channel.is_unpaid())
  unpaid.map(channel => Earner.of(channel, "").label()) + [Earner.unattributed.label()]
}

pub fn Credit.earner(self) -> Earner {
  // No campaign is paid for an unpaid visit, or for another campaign's visit.
  claim match result {
    :campaign(name) =>
      @visit is some(seen) and not seen.channel.is_unpaid() and seen.campaign == name
    :direct => @visit is some(seen) and seen.channel == :direct
    :unpaid(name) => @visit is some(seen) and seen.channel is :unpaid(own) and own.value == name
    :unattributed => @visit is none
  }

  visit = @visit else return :unattributed
  Earner.of(visit.channel, visit.campaign)
}
