// Checks the commands' output against a slow model, which is written from the rules in README.md
// and NOTES.md (which has those for ties and spare cents), and calls none of the program's code.
import csv
import server/scenarios { run_command, write_file }
import ./main

// Times are counted in nanoseconds.
const minute = 60_000_000_000
const day = 24 * 60 * minute

// There are few customers, sources and times, so that ties and the edges of each rule come up
// often.
type Customer = ann | bob

// These are in the order that breaks ties. Those with no window by default are added by a policy.
table Source | channel: Str | campaign: Str | window: Int? {
  typed      | "direct"     | ""            | day
  blog       | "blog"       | ""            | none
  organic    | "organic"    | ""            | none
  a_found    | "search"     | "a"           | 30 * day
  a_sent     | "email"      | "a"           | 14 * day
  a_pushed   | "app"        | "a"           | none
  a_texted   | "sms"        | "a"           | none
  b          | "display"    | "b"           | day
  c          | "social"     | "c"           | 7 * day
  d          | "affiliate"  | "d"           | 30 * day
}

fn Source.is_unpaid(self) -> Bool { @campaign.is_empty() }

table Length | word: Str | nanos: Int {
  instant    | "0h"      | 0
  brief      | "1m"      | minute
  usual      | "30m"     | 30 * minute
  daily      | "24h"     | day
  weekly     | "7d"      | 7 * day
  longest    | "3650d"   | 3650 * day
}

table Percent | number: Int {
  nothing     | 0
  least       | 1
  third       | 33
  usual       | 40
  half        | 50
  everything  | 100
}

// What a team's policy file mentions.
data Team {
  windows: [Length?; Source.all.size] = [none; Source.all.size],
  reload: Length? = none,
  ends: (Percent, Percent)? = none,
  is_reversed: Bool = false,
}

const usual_shares = [40, 20, 40]

fn Team.window(self, source: Source) -> Int? { @windows[Int(source)]?.nanos else source.window }
fn Team.gap(self) -> Int { @reload?.nanos else (30 * minute) }

fn Team.step_count(self) -> Int {
  if @shares() == usual_shares { 7 } else { 8 }
}

fn Team.shares(self) -> [Int; 3] {
  (first, wanted) = @ends else return usual_shares
  last = min(wanted.number, 100 - first.number)
  [first.number, 100 - first.number - last, last]
}

fn Team.file(self) -> Text {
  var lines = List<Text>()
  for source in Source.all {
    kind = if source.is_unpaid() { "unpaid" } else { "advertising" }
    if @windows[Int(source)] is some(length) { lines.push("{kind} {source.channel} {length.word}") }
  }

  if @reload is some(length) { lines.push("reload {length.word}") }
  if @ends is not none {
    lines.push("shares {@shares().map(share => "{share}").join(" ")}")
  }

  if @is_reversed { lines.reverse() }
  lines.join("\n")
}

// Moves the visits on channels that the policy doesn't have to ones that it does.
fn Team.accepted(self, log: [Logged]) -> List<Logged> {
  known = Source.all.filter(source => @window(source) is not none)
  log.map(row => {
    if known.has(row.source) {
      row
    } else {
      Logged { ..row, source: known[Int(row.source) % known.size] }
    }
  })
}

table Day   | number: Int {
  first     | 0
  second    | 1
  eighth    | 7
  fifteenth | 14
  last      | 30
}

table Minute | number: Int {
  zero       | 0
  one        | 1
  thirty     | 30
  thirty_one | 31
}

type Nanosecond = Int where 0 <= it <= 1

data When { day: Day, minute: Minute, nanosecond: Nanosecond }
data Logged { customer: Customer, when: When, source: Source }
data Sale { customer: Customer, when: When, cents: u16 }

fn Logged.name(self) -> Text {
  if @source.is_unpaid() { "({@source.channel})" } else { @source.campaign }
}

fn When.nanos(self) -> Int { @day.number * day + @minute.number * minute + @nanosecond }

fn When.cell(self) -> Text {
  fraction = if @nanosecond == 0 { "" } else { ".{@nanosecond.zero_pad(9)}" }
  "2026-03-{(@day.number + 1).zero_pad(2)}T00:{@minute.number.zero_pad(2)}:00{fraction}Z"
}

// What --from and --before are given.
data Span { from: When? = none, before: When? = none }
  where from is not some(start) or before is not some(end) or start.nanos() < end.nanos()

fn Span.leaves_out(self, sale: Sale) -> Bool {
  is_early = @from is some(start) and sale.when.nanos() < start.nanos()
  is_late = @before is some(end) and sale.when.nanos() >= end.nanos()
  is_early or is_late
}

fn Span.ends(self) -> List<(Text, When)> {
  named: List<(Text, When?)> = [("from", @from), ("before", @before)]
  named.filter_map(((name, when)) => (name, try when))
}

// Midnight is written as a date.
fn Span.options(self) -> Text {
  @ends().map(((name, when)) => " --{name} {when.cell().trim_suffix("T00:00:00Z")}").join("")
}

fn Span.heading(self) -> Text {
  ends = @ends().map(((name, when)) => "{name} {when.cell()}")
  if ends.is_empty() { "" } else { "Period: {ends.join(", ")}.\n" }
}

fn file_of(log: [Logged], sales: [Sale]) -> Text {
  var file = "customer,time,channel,campaign,order,value\n"
  for id, sale in sales {
    value = "{sale.cents / 100}.{Int(sale.cents % 100).zero_pad(2)}"
    file += "{sale.customer.name},{sale.when.cell()},,,{id},{value}\n"
  }

  for row in log {
    file += "{row.customer.name},{row.when.cell()},{row.source.channel},{row.source.campaign},,\n"
  }

  file
}

fn records_of(log: [Logged], customer: Customer) -> List<Logged> {
  log.filter(row => row.customer == customer).sorted_by(row => (row.when.nanos(), Int(row.source)))
}

// The records that share a sale once this many of the rules have been brought in.
fn counted(team: Team, log: [Logged], sales: [Sale], sale: Sale, rules: Int) -> List<Logged> {
  bought = sale.when.nanos()
  own = records_of(log, sale.customer)
  var kept = List<Logged>()
  for row in own {
    came = row.when.nanos()
    is_reload =
      own.any(other => other.source == row.source and 0 < came - other.when.nanos() <= team.gap())
    is_spent = sales.any(other => {
      other.customer == sale.customer and other.cents >= 1 and came <= other.when.nanos() < bought
    })

    window = team.window(row.source) else panic("the policy has the channel")
    objections = [kept.has(row), is_reload, bought - came > window, is_spent]
    if came <= bought and not objections.first_items(rules).has(true) { kept.push(row) }
  }

  if rules == 5 and kept.any(row => not row.source.is_unpaid()) {
    kept.retain(row => not row.source.is_unpaid())
  }

  kept
}

// Each visit's exact part of a sale, out of the sum of them all.
fn parts_of(count: Int, shares: [Int; 3]) -> List<Int> {
  [first, between, last] = shares
  if count <= 1 or (count == 2 and first + last == 0) { return List.filled(count, 1) }
  if count == 2 { return [first, last] }
  var parts = List.filled(count, between)
  parts[0] = first * (count - 2)
  parts[count - 1] = last * (count - 2)
  parts
}

fn earners_among(rows: [Logged], shares: [Int; 3]) -> List<Logged> {
  parts = parts_of(rows.size, shares)
  rows.filter(row => parts[rows.find(row) else panic("it's one of the rows")] > 0)
}

// Each share is rounded down, and then the cents that are left go to whoever is owed the most.
fn shares_of(cents: Int, left: [Logged], shares: [Int; 3] = usual_shares) -> List<(Text, Int)> {
  if left.is_empty() { return [("(unattributed)", cents)] }
  rows = earners_among(left, shares)
  count = rows.size
  parts = parts_of(left.size, shares).filter(part => part > 0)
  whole = parts.sum()
  exact = parts.map(part => cents * part)

  var paid = exact.map(share => share / whole)
  while paid.sum() < cents {
    owed = List.filled_by(count, at => exact[at] - paid[at] * whole)
    paid[owed.find(owed.max() else 0) else panic("someone is owed most")] += 1
  }

  List.filled_by(count, at => (rows[at].name(), paid[at]))
}

// What legacy/old_attribution.py pays. It rounds each share by itself, with halves going up, and
// pays the middle 20% to nobody if there are two records.
fn old_shares_of(cents: Int, rows: [Logged]) -> List<(Text, Int)> {
  count = rows.size
  if count == 0 { return [("(unattributed)", cents)] }
  if count == 1 { return [(rows[0].name(), cents)] }
  List.filled_by(count, at => {
    (percent, whole) = if at == 0 or at == count - 1 { (40, 100) } else { (20, 100 * (count - 2)) }
    (rows[at].name(), (cents * percent + whole / 2) / whole)
  })
}

// Who is paid for a sale by the old routine, and then after each of the eight corrections.
fn stages_of(team: Team, log: [Logged], sales: [Sale], sale: Sale) -> List<List<(Text, Int)>> {
  records = counted(team, log, sales, sale, 0)
  old_shares = old_shares_of(sale.cents, records)
  new_shares =
    List.filled_by(6, rules => shares_of(sale.cents, counted(team, log, sales, sale, rules)))
  final = shares_of(sale.cents, counted(team, log, sales, sale, 5), team.shares())
  [old_shares, if records.size == 2 { new_shares[0] } else { old_shares }] + new_shares + [final]
}

fn paid_to(name: Str, shares: [(Text, Int)]) -> Int {
  shares.filter(share => share.0 == name).sum(share => share.1)
}

// Each line's credit at each stage, in the order that a report has them.
fn lines_of(orders: [List<List<(Text, Int)>>]) -> List<(Text, [Int; 9])> {
  var totals = Map<Text, [Int; 9]>(), total = [0; 9]
  for stages in orders {
    for stage, shares in stages {
      for (name, cents) in shares {
        totals.get_or_insert(name, [0; 9])[stage] += cents
        total[stage] += cents
      }
    }
  }

  var lines = totals.map((name, amounts) => (name, amounts))
  lines.sort_by(
    ((name, amounts)) => (name == "(unattributed)", name.starts_with("("), -amounts[8], name[..])
  )
  lines.push(("Total", total))
  lines
}

fn cents_in(cell: Str) -> Int {
  if cell == "." { return 0 }
  cell.replace(",", "").replace(".", "").to_int() else panic("{cell} isn't an amount")
}

fn output_of(team: Team, command: Str, file: Str) -> Text {
  var output = ""
  scenarios.run(main.main, autostart: false, () => {
    write_file("team.txt", team.file())
    option = if team == Team {} { "" } else { " --policy team.txt" }
    result = run_command(command + option, input: file)
    expect result.exit_code == 0
    output = result.stdout
  })

  output
}

fn check_split(team: Team, log: [Logged], sales: [Sale], span: Span = Span {}) {
  rows = csv.rows(output_of(team, "split -{span.options()}", file_of(log, sales)), ',')[1..]
  var row_count = 0
  for id, sale in sales {
    if span.leaves_out(sale) { continue }
    printed = rows.filter(row => row[0] == sale.customer.name and row[1] == "{id}")
    left = counted(team, log, sales, sale, 5)
    expect printed.map(row => (row[4], cents_in(row[5])))
      == shares_of(sale.cents, left, team.shares())
    for at, visit in earners_among(left, team.shares()) {
      expect printed[at][2] == visit.when.cell() and printed[at][3] == visit.source.channel
    }

    row_count += printed.size
  }

  expect rows.size == row_count
}

// The cells of a printed table, without its headings. Two spaces or more come between columns.
fn cells_of(printed: Str) -> List<List<Text>> {
  printed.lines()[1..].map(line => {
    line.split_text("  ").filter(cell => not cell.is_empty()).map(cell => "{cell.trim()}")
  })
}

fn amounts_in(printed: Str) -> List<(Text, List<Int>)> {
  cells_of(printed).map(row => (row[0], row[1..].map(cell => cents_in(cell))))
}

fn expect_tables(team: Team, by_cause: Str, by_correction: Str, lines: [(Text, [Int; 9])]) {
  expect amounts_in(by_cause) == lines.map(((name, at)) => {
    cells: List<Int> = [at[0], at[2] - at[0], at[4] - at[2], at[8] - at[4], at[8]]
    (name, cells)
  })

  expect amounts_in(by_correction) == lines.map(
    ((name, at)) => (name, List.filled_by(team.step_count(), step => at[step + 1] - at[step]))
  )
}

fn check_compare(team: Team, log: [Logged], sales: [Sale], span: Span = Span {}) {
  reported = sales.filter(sale => not span.leaves_out(sale))
  orders = reported.map(sale => stages_of(team, log, sales, sale))
  lines = lines_of(orders)
  output = output_of(team, "compare -{span.options()}", file_of(log, sales))
  report = output.strip_prefix(span.heading()) else panic("the period comes first")
  [summary, by_cause, by_correction, legend] =
    report.split_text("\n\n").list() else panic("a report has four parts")
  expect_tables(team, by_cause, by_correction, lines)

  [count, _, _, worth, .., old_total] = summary.words().list() else panic("the summary is short")
  expect count.to_int() == reported.size
    and cents_in(worth) == reported.sum(sale => Int(sale.cents))
  expect cents_in(old_total) == lines[lines.size - 1].1[0]

  changed = List.filled_by(team.step_count(), step => orders.count(stages => {
    lines.any(((name, _)) => paid_to(name, stages[step]) != paid_to(name, stages[step + 1]))
  }))

  expect cells_of(legend).map(row => row[2]) == changed.map(number => "{number}")
}

// What `explain` should say of a record, which has `earlier` above it.
fn fate_of(
  team: Team,
  row: Logged,
  earlier: [Logged],
  log: [Logged],
  sales: [Sale],
  sale: Sale,
) -> Text {
  adds_unpaid = team.window(:blog) is not none or team.window(:organic) is not none
  reasons = [
    "it came after the purchase",
    "a record that was logged twice counts once",
    "a reload is part of the visit before it",
    "a visit expires after its channel's window",
    "a purchase uses up the visits before it",
    if adds_unpaid {
      "unpaid visits give way to advertising"
    } else {
      "direct arrivals give way to advertising"
    },
  ]
  for rules, reason in reasons {
    if counted(team, log, sales, sale, rules).count(kept => kept == row)
        <= earlier.count(seen => seen == row) {
      return "nothing: {reason}"
    }
  }

  if earners_among(counted(team, log, sales, sale, 5), team.shares()).has(row) {
    "shares the sale"
  } else {
    "nothing: a visit gets only what the policy gives its place"
  }
}

fn check_explain(team: Team, log: [Logged], others: [Sale], sale: Sale) {
  sales = others + [sale]
  output = output_of(team, "explain - {others.size}", file_of(log, sales))
  [_, records, by_cause, by_correction] =
    output.split_text("\n\n").list() else panic("an explanation has four parts")
  expect_tables(team, by_cause, by_correction, lines_of([stages_of(team, log, sales, sale)]))

  own = records_of(log, sale.customer)
  expect cells_of(records) == List.filled_by(own.size, at => {
    row = own[at]
    cells: List<Text> = [
      row.when.cell(),
      row.source.channel,
      row.source.campaign,
      fate_of(team, row, own[..at], log, sales, sale),
    ]
    cells.filter(cell => not cell.is_empty())
  })
}

test "split agrees with the model" (team: Team, log: List<Logged>, sales: List<Sale>)
    with scenarios {
  for each_team in [Team {}, team] { check_split(each_team, each_team.accepted(log), sales) }
}

test "compare agrees with the model" (team: Team, log: List<Logged>, sales: List<Sale>)
    with scenarios {
  for each_team in [Team {}, team] { check_compare(each_team, each_team.accepted(log), sales) }
}

test "explain agrees with the model" (team: Team, log: List<Logged>, others: List<Sale>, sale: Sale)
    with scenarios {
  for each_team in [Team {}, team] {
    check_explain(each_team, each_team.accepted(log), others, sale)
  }
}

test "split and compare agree with the model in any period" (
  team: Team,
  log: List<Logged>,
  sales: List<Sale>,
  span: Span,
) with scenarios {
  check_split(team, team.accepted(log), sales, span)
  check_compare(team, team.accepted(log), sales, span)
}

// The rows that `split` prints for these periods, and what their reports add up to for each line.
fn added_up(team: Team, file: Str, spans: [Span]) -> (List<Text>, Map<(Text, Int), Int>) {
  var rows = List<Text>(), totals = Map<(Text, Int), Int>()
  for span in spans {
    for row in output_of(team, "split -{span.options()}", file).lines()[1..] { rows.push(row) }
    by_cause = output_of(team, "compare -{span.options()}", file).split_text("\n\n").list()[1]
    for (name, cells) in amounts_in(by_cause) {
      for column, cents in cells { totals.get_or_insert((name, column), 0) += cents }
    }
  }

  (rows.sorted(), totals)
}

test "two periods that meet add up to the whole file" (
  team: Team,
  log: List<Logged>,
  sales: List<Sale>,
  cut: When,
) with scenarios {
  file = file_of(team.accepted(log), sales)
  expect added_up(team, file, [Span { before: cut }, Span { from: cut }])
    == added_up(team, file, [Span {}])
}

test "free orders change no other order's rows, and no amount in a report" (
  team: Team,
  log: List<Logged>,
  sales: List<Sale>,
  gifts: List<(Customer, When)>,
  span: Span,
) with scenarios {
  free = gifts.map(((customer, when)) => Sale { customer, when, cents: 0 })
  (rows, totals) = added_up(team, file_of(team.accepted(log), sales), [span])
  (all_rows, all_totals) = added_up(team, file_of(team.accepted(log), sales + free), [span])
  expect all_rows.filter(row => csv.rows(row, ',')[0][1].to_int() is some(id) and id < sales.size)
    == rows
  expect totals.all((cell, _) => all_totals.has(cell))
  expect all_totals.all((cell, cents) => cents == (totals.get(cell) else 0))
}

// The first few of Old, Arithmetic and Double counting, for each line that has any of them.
fn first_columns(team: Team, file: Str, count: Size) -> List<(Text, List<Int>)> {
  by_cause = output_of(team, "compare -", file).split_text("\n\n").list()[1]
  amounts_in(by_cause)
    .map(((name, cells)) => (name, copy cells[..count]))
    .filter(((_, cells)) => cells.any(cell => cell != 0))
    .sorted()
}

test "a policy can't move the columns that come before its own rules" (
  team: Team,
  other: Team,
  log: List<Logged>,
  sales: List<Sale>,
) with scenarios {
  file = file_of(
    log.filter(row => [team, other].all(each => each.window(row.source) is not none)),
    sales,
  )
  expect first_columns(team, file, 2) == first_columns(other, file, 2)
  expect first_columns(team, file, 3)
    == first_columns(Team { ..other, reload: team.reload }, file, 3)
}
