// The team's older Python function. legacy.py answers the port by calling old_attribution.py.
import ./money { Money }

// The old routine knows nothing of channels, and a direct arrival's campaign is empty. Times cross
// as seconds since 1970 and nanoseconds, because Python's datetime stops at microseconds.
pub data Record { time: (Int, Int), campaign: Text }

pub port Legacy {
  split_sale(records: [Record], purchased: (Int, Int), value: Money) readonly -> Map<Text, Money>
}
