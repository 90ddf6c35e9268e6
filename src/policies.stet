// The numbers in the new rules, which the team may choose.
import time { Timestamp }
import ./journeys { Channel, Visit, is_within }

pub const day = 24h

pub type Percent = Int where 0 <= it <= 100

// What the first visit gets, what those between get together, and what the last gets.
pub data Shares { first: Percent, between: Percent, last: Percent }
  where first + between + last == 100

// These are the old routine's too, so every correction but Shares divides by them.
pub const standard_shares = Shares { first: 40, between: 20, last: 40 }

pub data Policy {
  // How long before a purchase one of a channel's visits can still earn credit.
  windows: Map<Channel, Duration>,
  reload_gap: Duration,
  shares: Shares,
}

pub const defaults = Policy {
  windows: Map.of_pairs([
    (Channel.search, day * 30),
    (Channel.affiliate, day * 30),
    (Channel.email, day * 14),
    (Channel.social, day * 7),
    (Channel.display, day),
    (Channel.direct, day),
  ]),
  reload_gap: 30m,
  shares: standard_shares,
}

pub fn Policy.channels(self) -> List<Channel> {
  var channels = @windows.keys()
  channels.sort_with((a, b) => a.is_before(b))
  channels
}

pub fn Policy.adds_unpaid_channel(self) -> Bool {
  @windows.any((channel, _) => channel is :unpaid(_))
}

// Only the policy's own channels have a window, and journeys with any other are refused.
pub fn Policy.is_in_window(self, visit: Visit, purchased: Timestamp) -> Bool {
  @windows.get(visit.channel) is some(window) and is_within(window, visit.time, purchased)
}
