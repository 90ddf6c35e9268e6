// Whose line of a report a credit goes on.
import ./journeys { Channel }
import ./shares { Credit }

// A campaign may run on several channels.
pub type Earner = campaign(Text) | direct | unpaid(Text) | unattributed

pub fn Earner.of(channel: Channel, campaign: Str) -> Earner {
  match channel {
    :direct => :direct
    :unpaid(name) => :unpaid(name.value)
    else => :campaign(campaign)
  }
}

pub fn Earner.of_credit(credit: Credit) -> Earner {
  // No campaign is paid for an unpaid visit, or for another campaign's visit.
  claim match result {
    :campaign(name) =>
      credit.visit is some(seen) and not seen.channel.is_unpaid() and seen.campaign == name
    :direct => credit.visit is some(seen) and seen.channel == :direct
    :unpaid(name) =>
      credit.visit is some(seen) and seen.channel is :unpaid(own) and own.value == name
    :unattributed => credit.visit is none
  }

  visit = credit.visit else return :unattributed
  Earner.of(visit.channel, visit.campaign)
}
