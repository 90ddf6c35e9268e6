// The CSV file of journeys, which has a row for each visit record and each order, in any order.
import csv
import time { Timestamp }
import unicode
import ./journeys { Channel, Journey, Order, Visit }
import ./labels
import ./money { Amount, Money }
import ./policies { Policy }

type Column = customer | time | channel | campaign | order | value

// A visit fills in channel and campaign, and an order fills in order and value.
data Row { customer: Str, time: Str, channel: Str, campaign: Str, order: Str, value: Str }

pub type Problem =
  | no_customer
  | bad_time
  | inexact_time
  | not_one_kind
  | unknown_channel(known: List<Text>)
  | no_campaign
  | unpaid_has_campaign(Channel)
  | reserved_campaign(labels: List<Text>)
  | bad_value
  | ambiguous_value
  | repeated_order
  | too_much_money

table message(problem: Problem) -> Text {
  :no_customer                  => "the customer is missing"
  :bad_time                     => "the time should look like 2026-03-01T09:30:00Z, or end in an offset"
  :inexact_time                 => "the time can't be finer than a nanosecond, or in a leap second"
  :not_one_kind                 => "a row needs either a channel, or an order and a value, but not both"
  :unknown_channel(known)       => "the channel should be one of {known.join(", ")}"
  :no_campaign                  => "the campaign is missing"
  :unpaid_has_campaign(:direct) => "a direct arrival can't have a campaign"
  :unpaid_has_campaign(_)       => "an unpaid visit can't have a campaign"
  :reserved_campaign(labels)    => "a campaign can't be called {labels.join(" or ")}"
  :bad_value                    => "the value should be a whole number of cents, from 0.00 up, such as 12.50"
  :ambiguous_value              =>
    "the value can't end in a point and three digits, which could be thousands or decimals: "
      + "write two decimals and nothing between thousands, as in 12990.00 or 12.99"
  :repeated_order               => "an earlier row has the same order"
  :too_much_money               => "the orders add up to more than {money.max_amount.text().with_commas()}"
}

pub data BadRow { line: Size, problem: Problem }
pub data MissingColumn { name: Text }

BadRow is Shown {
  fn text(self) -> Text { "line {@line}: {message(@problem)}" }
}

MissingColumn is Shown {
  fn text(self) -> Text { "the header has no column named {@name}" }
}

const decimal_digits = ascii_set("0123456789")

type Event = visit(Visit) | order(Order)

// The names that a policy gives a meaning to.
type Names { channels: Map<Text, Channel>, labels: Set<Text> }

fn Names.of(policy: Policy) -> Names {
  Names {
    channels: Map.of(policy.channels(), channel => ("{channel.name()}", channel)),
    labels: Set.of(labels.reserved(policy)),
  }
}

fn Row.event(self, names: Names) -> Event {
  if @customer.is_empty() { fail Problem.no_customer }
  time = read_time(@time)
  if not @channel.is_empty() {
    channel = names.channels.get(@channel) else fail Problem.unknown_channel(names.channels.keys())
    if not @order.is_empty() or not @value.is_empty() { fail Problem.not_one_kind }
    check_campaign(@campaign, channel, names)
    return :visit(Visit { time, campaign: @campaign, channel })
  }

  if @order.is_empty() or not @campaign.is_empty() { fail Problem.not_one_kind }
  :order(Order { time, id: @order, value: read_value(@value) })
}

// `Money.read` would take 12.990 for 12.99, though some exports mean 12,990.00 by it.
fn read_value(cell: Str) -> Amount {
  ending = cell.cut_last('.').1 else ""
  if ending.size == 3 and ending.bytes.all(byte => byte.is_digit()) { fail Problem.ambiguous_value }
  value = Money.read(cell) else fail Problem.bad_value
  if value < 0 { fail Problem.bad_value }
  Amount.of(value) else fail Problem.too_much_money
}

// `Timestamp.parse` drops digits after the ninth, and moves a leap second to the next one. Either
// could put a later visit before a purchase.
pub fn read_time(cell: Str) -> Timestamp {
  time = Timestamp.parse(cell) catch _ { fail Problem.bad_time }
  fraction = cell.cut('.').1 else ""
  digits = fraction[..fraction.skip(0, decimal_digits)].trim_end_chars("0")

  // The time has been parsed, so all that comes before its seconds has a fixed width.
  is_leap_second = cell["YYYY-MM-DDThh:mm:".size..].starts_with("60")
  if digits.size > 9 or is_leap_second { fail Problem.inexact_time }
  time
}

fn check_campaign(campaign: Str, channel: Channel, names: Names) {
  if channel.is_unpaid() and not campaign.is_empty() { fail Problem.unpaid_has_campaign(channel) }
  if not channel.is_unpaid() and campaign.is_empty() { fail Problem.no_campaign }
  if names.labels.has(campaign) { fail Problem.reserved_campaign(names.labels.keys()) }
}

type Customer { records: List<Visit> = [], orders: List<Order> = [] }

// What has been read so far.
type Gathered {
  customers: Map<Text, Customer> = Map(),
  order_ids: Set<Text> = Set(),
  sales: Amount = 0,
}

fn Gathered.add(edit self, row: Row, names: Names) {
  edit customer = @customers.get_or_insert(row.customer, Customer {})
  match row.event(names) {
    :visit(record) => customer.records.push(record)
    :order(order) => {
      if @order_ids.has(order.id) { fail Problem.repeated_order }
      @order_ids.add(order.id)
      @sales = Amount.of(@sales + order.value) else fail Problem.too_much_money
      customer.orders.push(order)
    }
  }
}

// Leaves out the spaces around a cell, and the invisible characters that come with joining exports
// or pasting text: a byte-order mark, a zero-width space, the direction marks and a word joiner.
fn trim(cell: Str) -> Str {
  // Nearly every cell ends in visible ASCII on both sides, and then needs no decoding.
  if cell.is_empty() or (cell[0] is '!'..='~' and cell[cell.size - 1] is '!'..='~') { return cell }
  unicode.trim_where(cell, char => {
    char.is_space() or char is '\u{feff}' | '\u{200b}' | '\u{200e}' | '\u{200f}' | '\u{2060}'
  })
}

// How many cells a row has, and which of them holds each Column. The csv library's named reader
// would refuse a blank row of another width, and a repeated name among the columns that we ignore.
type Layout { width: Size, places: List<Size> }

fn Layout.of(headings: [Text], line: Size) -> Layout {
  names = headings.map(heading => trim(heading).lower_ascii())
  places: List<Size> = Column.all.map(column => {
    place = names.find(column.name) else fail MissingColumn { name: column.name }
    if names[place + 1..].has(column.name) { fail csv.ParseError { line, kind: :duplicate_column } }
    place
  })

  Layout { width: names.size, places }
}

fn Layout.read(self, cells: [Text], line: Size) -> Row {
  if cells.size != @width { fail csv.ParseError { line, kind: :wrong_cell_count } }
  Row {
    customer: @cell(cells, :customer),
    time: @cell(cells, :time),
    channel: @cell(cells, :channel),
    campaign: @cell(cells, :campaign),
    order: @cell(cells, :order),
    value: @cell(cells, :value),
  }
}

fn Layout.cell(self, cells: [Text], column: Column) -> Str { trim(cells[@places[Int(column)]]) }

// Moves to the next row that isn't blank, and returns false if there's none. A blank cell may have
// characters that only `trim` ignores (the direction marks), around ones that only `is_blank` does
// (U+200C and U+200D, which count around a name).
fn next_row(edit reader: csv.Reader) -> Bool {
  while reader.next() {
    if not reader.row.all(cell => trim(cell).is_blank()) { return true }
  }

  false
}

// Returns the journeys in order of customer. One bad row spoils the whole file, since leaving it
// out would move credit without anyone noticing.
pub fn parse(text: Str, policy: Policy) -> List<Journey> {
  strict = csv.repair(text, ',', csv.Leniency { trim_around_quotes: true })
  var reader = csv.reader(strict, ','), gathered = Gathered {}
  layout = Layout.of(if next_row(edit reader) { reader.row } else { [] }, reader.line)
  names = Names.of(policy)
  while next_row(edit reader) {
    row = layout.read(reader.row, reader.line)
    gathered.add(row, names) catch problem { fail BadRow { line: reader.line, problem } }
  }

  var all = gathered.customers.map((name, rows) => Journey.new(name, rows.records, rows.orders))
  all.sort_by(journey => journey.customer[..])
  all
}

pub fn header() -> Text { Column.all.map(column => column.name).join(",") + "\n" }

// Returns one customer's rows in order of time, for `parse` to read.
pub fn rows(journey: Journey) -> Text {
  var timed = List<(Timestamp, List<Text>)>()
  for record in journey.records {
    timed.push((record.time, [record.channel.name(), record.campaign, "", ""]))
  }

  for order in journey.orders {
    timed.push((order.time, ["", "", order.id, "{order.value}"]))
  }

  timed.sort_by(row => row.0)

  var sheet = csv.Writer.for_programs(',', line_ending: :lf)
  for (time, cells) in timed {
    start: List<Text> = [journey.customer, "{time}"]
    sheet.write_row(start + cells)
  }

  sheet.take_text()
}
