// Checks the commands' output against a slow model, which is written from the rules in README.md
// and calls none of the program's code.
import csv
import server/scenarios { run_command }
import ./main

// Times are counted in nanoseconds.
const minute = 60_000_000_000
const day = 24 * 60 * minute

// There are few customers, sources and times, so that ties and the edges of each rule come up
// often.
type Customer = ann | bob

// These are in the order that breaks ties.
table Source | channel: Str | campaign: Str | window: Int {
  typed      | "direct"     | ""            | day
  a_found    | "search"     | "a"           | 30 * day
  a_sent     | "email"      | "a"           | 14 * day
  b          | "display"    | "b"           | day
  c          | "social"     | "c"           | 7 * day
  d          | "affiliate"  | "d"           | 30 * day
}

table Day   | number: Int {
  first     | 0
  second    | 1
  eighth    | 7
  fifteenth | 14
  last      | 30
}

table Minute | number: Int {
  zero       | 0
  one        | 1
  thirty     | 30
  thirty_one | 31
}

type Nanosecond = Int where 0 <= it <= 1

data When { day: Day, minute: Minute, nanosecond: Nanosecond }
data Logged { customer: Customer, when: When, source: Source }
data Sale { customer: Customer, when: When, cents: u16 }

fn Logged.name(self) -> Text {
  if @source == :typed { "(direct)" } else { @source.campaign }
}

fn When.nanos(self) -> Int { @day.number * day + @minute.number * minute + @nanosecond }

fn When.cell(self) -> Text {
  fraction = if @nanosecond == 0 { "" } else { ".{@nanosecond.zero_pad(9)}" }
  "2026-03-{(@day.number + 1).zero_pad(2)}T00:{@minute.number.zero_pad(2)}:00{fraction}Z"
}

fn file_of(log: [Logged], sales: [Sale]) -> Text {
  var file = "customer,time,channel,campaign,order,value\n"
  for id, sale in sales {
    value = "{sale.cents / 100}.{Int(sale.cents % 100).zero_pad(2)}"
    file += "{sale.customer.name},{sale.when.cell()},,,{id},{value}\n"
  }

  for row in log {
    file += "{row.customer.name},{row.when.cell()},{row.source.channel},{row.source.campaign},,\n"
  }

  file
}

fn records_of(log: [Logged], customer: Customer) -> List<Logged> {
  log.filter(row => row.customer == customer).sorted_by(row => (row.when.nanos(), Int(row.source)))
}

// The records that share a sale once this many of the rules have been brought in.
fn counted(log: [Logged], sales: [Sale], sale: Sale, rules: Int) -> List<Logged> {
  bought = sale.when.nanos()
  own = records_of(log, sale.customer)
  var kept = List<Logged>()
  for row in own {
    came = row.when.nanos()
    is_reload =
      own.any(other => other.source == row.source and 0 < came - other.when.nanos() <= 30 * minute)
    is_spent =
      sales.any(other => other.customer == sale.customer and came <= other.when.nanos() < bought)
    objections = [kept.has(row), is_reload, bought - came > row.source.window, is_spent]
    if came <= bought and not objections.first_items(rules).has(true) { kept.push(row) }
  }

  if rules == 5 and kept.any(row => row.source != :typed) {
    kept.retain(row => row.source != :typed)
  }

  kept
}

// Each share is rounded down, and then the cents that are left go to whoever is owed the most.
fn shares_of(cents: Int, rows: [Logged]) -> List<(Text, Int)> {
  count = rows.size
  if count == 0 { return [("(unattributed)", cents)] }
  whole = 100 * max(count - 2, 1)
  exact = List.filled_by(count, at => {
    if count <= 2 { return cents * whole / count }
    if at == 0 or at == count - 1 { cents * whole * 40 / 100 } else { cents * 20 }
  })

  var paid = exact.map(share => share / whole)
  while paid.sum() < cents {
    owed = List.filled_by(count, at => exact[at] - paid[at] * whole)
    paid[owed.find(owed.max() else 0) else panic("someone is owed most")] += 1
  }

  List.filled_by(count, at => (rows[at].name(), paid[at]))
}

// What legacy/old_attribution.py pays. It rounds each share by itself, with halves going up, and
// pays the middle 20% to nobody if there are two records.
fn old_shares_of(cents: Int, rows: [Logged]) -> List<(Text, Int)> {
  count = rows.size
  if count == 0 { return [("(unattributed)", cents)] }
  if count == 1 { return [(rows[0].name(), cents)] }
  List.filled_by(count, at => {
    (percent, whole) = if at == 0 or at == count - 1 { (40, 100) } else { (20, 100 * (count - 2)) }
    (rows[at].name(), (cents * percent + whole / 2) / whole)
  })
}

// Who is paid for a sale by the old routine, and then after each of the seven corrections.
fn stages_of(log: [Logged], sales: [Sale], sale: Sale) -> List<List<(Text, Int)>> {
  records = counted(log, sales, sale, 0)
  old_shares = old_shares_of(sale.cents, records)
  new_shares = List.filled_by(6, rules => shares_of(sale.cents, counted(log, sales, sale, rules)))
  [old_shares, if records.size == 2 { new_shares[0] } else { old_shares }] + new_shares
}

fn paid_to(name: Str, shares: [(Text, Int)]) -> Int {
  shares.filter(share => share.0 == name).sum(share => share.1)
}

// Each line's credit at each stage, in the order that a report has them.
fn lines_of(orders: [List<List<(Text, Int)>>]) -> List<(Text, [Int; 8])> {
  var totals = Map<Text, [Int; 8]>(), total = [0; 8]
  for stages in orders {
    for stage, shares in stages {
      for (name, cents) in shares {
        totals.get_or_insert(name, [0; 8])[stage] += cents
        total[stage] += cents
      }
    }
  }

  var lines = totals.map((name, amounts) => (name, amounts))
  lines.sort_by(
    ((name, amounts)) => (name == "(unattributed)", name == "(direct)", -amounts[7], name[..])
  )
  lines.push(("Total", total))
  lines
}

fn cents_in(cell: Str) -> Int {
  if cell == "." { return 0 }
  cell.replace(",", "").replace(".", "").to_int() else panic("{cell} isn't an amount")
}

fn output_of(command: Str, file: Str) -> Text {
  var output = ""
  scenarios.run(main.main, autostart: false, () => {
    result = run_command(command, input: file)
    expect result.exit_code == 0
    output = result.stdout
  })

  output
}

test "split agrees with the model" (log: List<Logged>, sales: List<Sale>) with scenarios {
  rows = csv.rows(output_of("split -", file_of(log, sales)), ',')[1..]
  var row_count = 0
  for id, sale in sales {
    printed = rows.filter(row => row[0] == sale.customer.name and row[1] == "{id}")
    earning = counted(log, sales, sale, 5)
    expect printed.map(row => (row[4], cents_in(row[5]))) == shares_of(sale.cents, earning)
    for at, visit in earning {
      expect printed[at][2] == visit.when.cell() and printed[at][3] == visit.source.channel
    }

    row_count += printed.size
  }

  expect rows.size == row_count
}

// The cells of a printed table, without its headings. Two spaces or more come between columns.
fn cells_of(printed: Str) -> List<List<Text>> {
  printed.lines()[1..].map(line => {
    line.split_text("  ").filter(cell => not cell.is_empty()).map(cell => "{cell.trim()}")
  })
}

fn amounts_in(printed: Str) -> List<(Text, List<Int>)> {
  cells_of(printed).map(row => (row[0], row[1..].map(cell => cents_in(cell))))
}

fn expect_tables(by_cause: Str, by_correction: Str, lines: [(Text, [Int; 8])]) {
  expect amounts_in(by_cause) == lines.map(((name, at)) => {
    cells: List<Int> = [at[0], at[2] - at[0], at[4] - at[2], at[7] - at[4], at[7]]
    (name, cells)
  })

  expect amounts_in(by_correction)
    == lines.map(((name, at)) => (name, List.filled_by(7, step => at[step + 1] - at[step])))
}

test "compare agrees with the model" (log: List<Logged>, sales: List<Sale>) with scenarios {
  orders = sales.map(sale => stages_of(log, sales, sale))
  lines = lines_of(orders)
  output = output_of("compare -", file_of(log, sales))
  [summary, by_cause, by_correction, legend] =
    output.split_text("\n\n").list() else panic("a report has four parts")
  expect_tables(by_cause, by_correction, lines)

  [count, _, _, worth, .., old_total] = summary.words().list() else panic("the summary is short")
  expect count.to_int() == sales.size and cents_in(worth) == sales.sum(sale => Int(sale.cents))
  expect cents_in(old_total) == lines[lines.size - 1].1[0]

  changed = List.filled_by(7, step => orders.count(stages => {
    lines.any(((name, _)) => paid_to(name, stages[step]) != paid_to(name, stages[step + 1]))
  }))

  expect cells_of(legend).map(row => row[2]) == changed.map(number => "{number}")
}

// What `explain` should say of a record, which has `earlier` above it.
fn fate_of(row: Logged, earlier: [Logged], log: [Logged], sales: [Sale], sale: Sale) -> Text {
  reasons = [
    "it came after the purchase",
    "a record that was logged twice counts once",
    "a reload is part of the visit before it",
    "a visit expires after its channel's window",
    "a purchase uses up the visits before it",
    "direct arrivals give way to advertising",
  ]
  for rules, reason in reasons {
    if counted(log, sales, sale, rules).count(kept => kept == row)
        <= earlier.count(seen => seen == row) {
      return "nothing: {reason}"
    }
  }

  "shares the sale"
}

test "explain agrees with the model" (log: List<Logged>, others: List<Sale>, sale: Sale)
    with scenarios {
  sales = others + [sale]
  output = output_of("explain - {others.size}", file_of(log, sales))
  [_, records, by_cause, by_correction] =
    output.split_text("\n\n").list() else panic("an explanation has four parts")
  expect_tables(by_cause, by_correction, lines_of([stages_of(log, sales, sale)]))

  own = records_of(log, sale.customer)
  expect cells_of(records) == List.filled_by(own.size, at => {
    row = own[at]
    cells: List<Text> = [
      row.when.cell(),
      row.source.channel,
      row.source.campaign,
      fate_of(row, own[..at], log, sales, sale),
    ]
    cells.filter(cell => not cell.is_empty())
  })
}
