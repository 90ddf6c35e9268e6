// Divides a sale among the visits that qualify for it.
import ./journeys { Channel, Visit }
import ./money { Amount, Money }
import ./policies { Policy, Shares }

// A credit with no visit is unattributed.
pub data Credit { visit: Visit?, amount: Money }

// Each of the visits between weighs their whole percentage, so the ends are scaled up to match.
fn weight(place: Int, count: Size, shares: Shares) -> Int {
  if count == 1 or (count == 2 and shares.between == 100) { return 1 }
  scale = max(count - 2, 1)
  if place == 0 { return shares.first * scale }
  if place == count - 1 { shares.last * scale } else { shares.between }
}

// A place's exact share of a sale as a fraction, in the rule's own terms and with no weights.
spec fn exact_share(place: Int, count: Int, shares: Shares) -> (Int, Int) {
  if count <= 1 { return (1, 1) }
  if count == 2 and shares.first == 0 and shares.last == 0 { return (1, 2) }
  whole = if count == 2 { shares.first + shares.last } else { 100 }
  if place == 0 { return (shares.first, whole) }
  if place == count - 1 { return (shares.last, whole) }
  (shares.between, 100 * (count - 2))
}

pub spec fn has_share(place: Int, count: Int, shares: Shares) -> Bool {
  exact_share(place, count, shares).0 > 0
}

// Whether `cents` is less than a cent from its exact share of `value`.
pub spec fn is_fair_share(cents: Int, value: Int, place: Int, count: Int, shares: Shares) -> Bool {
  (part, whole) = exact_share(place, count, shares)
  -whole < whole * cents - part * value < whole
}

// `visits` is in order of time. One whose exact share is 0% gets no credit.
pub fn split(value: Amount, visits: [Visit], shares: Shares) -> List<Credit> {
  claim result.sum(credit => credit.amount.units) == value.units
  claim every credit in result { credit.amount >= 0 }
  claim every credit in result {
    if credit.visit is some(visit) { visits.has(visit) } else { visits.is_empty() }
  }

  spec count = max(visits.size, 1)
  spec places = range_list(0, count).filter(place => has_share(place, count, shares))
  claim result.size == places.size
  claim every at, credit in result { credit.visit == visits.get(places[at]) }
  claim every at, credit in result {
    is_fair_share(credit.amount.units, value.units, places[at], count, shares)
  }

  if visits.is_empty() { return [Credit { visit: none, amount: value }] }
  weights = List.filled_by(visits.size, place => weight(place, visits.size, shares))
  amounts = Money(value).split_by_weights(weights) else panic("some weight is positive")
  var credits = List<Credit>()
  for place, visit in visits {
    if weights[place] > 0 { credits.push(Credit { visit, amount: amounts[place] }) }
  }

  credits
}

// Whose line a credit goes on. A campaign may run on several channels.
pub type Earner = campaign(Text) | direct | unpaid(Text) | unattributed

pub fn Earner.label(self) -> Text {
  match self {
    :campaign(name) => name
    :direct => "(direct)"
    :unpaid(name) => "({name})"
    :unattributed => "(unattributed)"
  }
}

pub fn Earner.of(channel: Channel, campaign: Str) -> Earner {
  match channel {
    :direct => :direct
    :unpaid(name) => :unpaid(name.value)
    else => :campaign(campaign)
  }
}

// The labels of the lines that aren't campaigns.
pub fn reserved_labels(policy: Policy) -> List<Text> {
  unpaid = policy.channels().filter(channel => channel.is_unpaid())
  unpaid.map(channel => Earner.of(channel, "").label()) + [Earner.unattributed.label()]
}

pub fn Credit.earner(self) -> Earner {
  // No campaign is paid for an unpaid visit, or for another campaign's visit.
  claim match result {
    :campaign(name) =>
      @visit is some(seen) and not seen.channel.is_unpaid() and seen.campaign == name
    :direct => @visit is some(seen) and seen.channel == :direct
    :unpaid(name) => @visit is some(seen) and seen.channel is :unpaid(own) and own.value == name
    :unattributed => @visit is none
  }

  visit = @visit else return :unattributed
  Earner.of(visit.channel, visit.campaign)
}
