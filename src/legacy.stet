// The team's older Python function. legacy.py answers the port by calling old_attribution.py.
import ./earners { Earner }
import ./money { Money }

// Times cross as seconds since 1970 and nanoseconds, because Python's datetime stops at
// microseconds. The campaign comes from `campaign_for`.
pub data Record { time: (Int, Int), campaign: Text }

pub port Legacy {
  split_sale(records: [Record], purchased: (Int, Int), value: Money) readonly -> Map<Text, Money>
}

// The old routine knows nothing of channels, and sorts ties by campaign. So each earner goes by a
// name that's no other's, and that sorts as its visits do in a tie: unpaid channels with direct
// first, and then campaigns, whatever those are called.
pub fn campaign_for(earner: Earner) -> Text? {
  match earner {
    :unpaid(channel) => if channel == :direct { "" } else { "1" + channel.name() }
    :campaign(name) => "2" + name
    :unattributed => none
  }
}

pub fn earner_for(campaign: Str) -> Earner? {
  claim every earner: Earner { (result == earner) == (campaign_for(earner) == campaign) }

  if campaign.is_empty() { return :unpaid(:direct) }
  if campaign.strip_prefix("1") is some(name) { return :unpaid(:unpaid(Frozen.of("{name}"))) }
  :campaign(try campaign.strip_prefix("2"))
}
