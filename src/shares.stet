// Divides a sale among the visits that qualify for it.
import ./journeys { Visit }
import ./money { Amount, Money }

// A credit with no visit is unattributed.
pub data Credit { visit: Visit?, amount: Money }

// The first and last visits each weigh twice as much as all those between, which gives them 40%
// each. With none between, they get half each.
fn weight(position: Int, count: Size) -> Int {
  is_end = position == 0 or position == count - 1
  if is_end and count > 2 { 2 * (count - 2) } else { 1 }
}

// `visits` is in order of time.
pub fn split(value: Amount, visits: [Visit]) -> List<Credit> {
  claim result.sum(credit => credit.amount.units) == value.units
  claim every credit in result { credit.amount >= 0 }
  claim every credit in result {
    if credit.visit is some(visit) { visits.has(visit) } else { visits.is_empty() }
  }

  if visits.is_empty() { return [Credit { visit: none, amount: value }] }
  weights = List.filled_by(visits.size, position => weight(position, visits.size))
  amounts = Money(value).split_by_weights(weights) else panic("every weight is positive")
  List.filled_by(visits.size, at => Credit { visit: visits[at], amount: amounts[at] })
}

// Whose line a credit goes on. A campaign may run on several channels.
pub type Earner = campaign(Text) | direct | unattributed

pub fn Earner.label(self) -> Text {
  match self {
    :campaign(name) => name
    :direct => "(direct)"
    :unattributed => "(unattributed)"
  }
}

pub fn Credit.earner(self) -> Earner {
  visit = @visit else return :unattributed
  if visit.channel == :direct { :direct } else { :campaign(visit.campaign) }
}
