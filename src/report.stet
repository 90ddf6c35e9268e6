// Lays out a comparison for people to read.
import printf
import unicode { Align }
import ./comparison { Comparison, Line }
import ./corrections { Cause, Correction }
import ./earners { Earner }
import ./fates { Fate }
import ./journeys { Journey, Order }
import ./labels
import ./money { Money }
import ./periods { Period }
import ./policies { Policy }

pub fn campaigns(comparison: Comparison) -> Text {
  orders = comparison.order_count.with_noun("order", "orders")
  old_total = amount(comparison.total().old_credit())
  summary =
    "{orders}, worth {amount(comparison.sales)}. The old routine accounts for {old_total}.\n"
  period_line(comparison.period)
    + [summary, by_cause(comparison), by_correction(comparison), legend(comparison)].join("\n")
}

fn period_line(period: Period) -> Text {
  var ends = List<Text>()
  if period.from is some(time) { ends.push("from {time}") }
  if period.before is some(time) { ends.push("before {time}") }
  if ends.is_empty() { "" } else { "Period: {ends.join(", ")}.\n" }
}

// Shows what became of each of the customer's records, and then the order's own changes.
pub fn one_order(journey: Journey, order: Order, policy: Policy) -> Text {
  var comparison = Comparison.new(policy)
  comparison.add(journey, order)
  worth = amount(order.value)
  summary = printf.replace_control_chars(
    "Order {order.id}, worth {worth}, was placed by {journey.customer} at {order.time}."
  )
  [
    summary + "\n",
    records(journey, order, policy),
    by_cause(comparison),
    by_correction(comparison),
  ].join("\n")
}

fn records(journey: Journey, order: Order, policy: Policy) -> Text {
  var rows: List<List<Text>> = [["Visited", "Channel", "Campaign", "Under the new rules"]]
  rules = Correction.all.map(correction => correction.rule_under(policy))
  for at, fate in fates.of(journey, order, policy) {
    record = journey.records[at]
    rows.push(["{record.time}", record.channel.name(), record.campaign, describe(fate, rules)])
  }

  unicode.format_table(rows, [])
}

fn describe(fate: Fate, rules: [Str]) -> Text {
  match fate {
    :shares_sale => "shares the sale"
    :after_purchase => "nothing: it came after the purchase"
    :removed_by(correction) => "nothing: {rules[Int(correction)]}"
  }
}

fn by_cause(comparison: Comparison) -> Text {
  var headings: List<Text> = ["Old"]
  for cause in Cause.all { headings.push(cause.title) }
  headings.push("New")
  campaign_table(comparison, headings, line => {
    var cells: List<Text> = [amount(line.old_credit())]
    for cause in Cause.all { cells.push(change(line.change_from(cause))) }
    cells.push(amount(line.new_credit()))
    cells
  })
}

fn by_correction(comparison: Comparison) -> Text {
  listed = corrections.listed(comparison.policy)
  headings = listed.map(correction => "{correction.title}")
  campaign_table(comparison, headings, line => listed.map(step => change(line.change(step))))
}

fn legend(comparison: Comparison) -> Text {
  var rows: List<List<Text>> = [["Correction", "Cause", "Orders changed", "New rule"]]
  for correction in corrections.listed(comparison.policy) {
    changed = comparison.orders_changed_by(correction).with_commas()
    rule = correction.rule_under(comparison.policy)
    rows.push([correction.title, correction.cause.title, changed, rule])
  }

  unicode.format_table(rows, [:left, :left, :right])
}

// Has a row for each earner, and then one for the total.
fn campaign_table(comparison: Comparison, headings: [Text], cells: fn(Line) -> List<Text>) -> Text {
  var earners = comparison.lines.keys(), rows: List<List<Text>> = [row("Campaign", headings)]
  earners.sort_by(
    earner => (rank(earner), -comparison.lines[earner].new_credit(), labels.plain(earner))
  )
  for at, label in labels.of(earners, comparison.policy) {
    rows.push(row(label, cells(comparison.lines[earners[at]])))
  }

  rows.push(row(labels.total, cells(comparison.total())))
  unicode.format_table(rows, [Align.left] + List.filled(headings.size, Align.right))
}

table rank(earner: Earner) -> Int {
  :campaign(_)  => 0
  :unpaid(_)    => 1
  :unattributed => 2
}

fn row(label: Str, cells: [Text]) -> List<Text> {
  var all: List<Text> = [label]
  all.extend(cells)
  all
}

fn amount(value: Money) -> Text { value.text().with_commas() }

fn change(value: Money) -> Text {
  if value == 0 { "." } else if value > 0 { "+{amount(value)}" } else { amount(value) }
}
