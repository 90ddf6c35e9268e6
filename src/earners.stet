// Whose line of a report a credit goes on.
import ./journeys { Channel }
import ./shares { Credit }

pub type UnpaidChannel = Channel where it.is_unpaid()

// A campaign may run on several channels.
pub type Earner = campaign(Text) | unpaid(UnpaidChannel) | unattributed

pub fn Earner.of(channel: Channel, campaign: Str) -> Earner {
  if channel.is_unpaid() { :unpaid(channel) } else { :campaign(campaign) }
}

pub fn Earner.of_credit(credit: Credit) -> Earner {
  // No campaign is paid for an unpaid visit, or for another campaign's visit.
  claim match result {
    :campaign(name) =>
      credit.visit is some(seen) and not seen.channel.is_unpaid() and seen.campaign == name
    :unpaid(channel) => credit.visit is some(seen) and seen.channel == channel
    :unattributed => credit.visit is none
  }

  visit = credit.visit else return :unattributed
  Earner.of(visit.channel, visit.campaign)
}
