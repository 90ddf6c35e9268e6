// The team's older Python function. legacy.py answers the port by calling old_attribution.py.
import ./money { Money }

// The old routine knows nothing of channels, and a direct arrival's campaign is empty. Times cross
// as microseconds since 1970, because Python's datetime can't hold every Moment.
pub data Record { micros: Int, campaign: Text }

pub port Legacy {
  split_sale(records: [Record], purchased_micros: Int, value: Money) readonly -> Map<Text, Money>
}
