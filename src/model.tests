// Checks the commands' output against a slow model, which is written from the rules in README.md
// and calls none of the program's code.
import csv
import server/scenarios { run_command }
import ./main

const day = 24 * 60

// There are few customers, sources and times, so that ties and the edges of each rule come up
// often.
type Customer = ann | bob

// These are in the order that breaks ties.
table Source | channel: Str | campaign: Str | window: Int {
  typed      | "direct"     | ""            | day
  a_found    | "search"     | "a"           | 30 * day
  a_sent     | "email"      | "a"           | 14 * day
  b          | "display"    | "b"           | day
  c          | "social"     | "c"           | 7 * day
  d          | "affiliate"  | "d"           | 30 * day
}

table Day   | number: Int {
  first     | 0
  second    | 1
  eighth    | 7
  fifteenth | 14
  last      | 30
}

table Minute | number: Int {
  zero       | 0
  one        | 1
  thirty     | 30
  thirty_one | 31
}

data When { day: Day, minute: Minute }
data Logged { customer: Customer, when: When, source: Source }
data Sale { customer: Customer, when: When, cents: u16 }

fn When.minutes(self) -> Int { @day.number * day + @minute.number }

fn When.cell(self) -> Text {
  "2026-03-{(@day.number + 1).zero_pad(2)}T00:{@minute.number.zero_pad(2)}:00Z"
}

fn file_of(log: [Logged], sales: [Sale]) -> Text {
  var file = "customer,time,channel,campaign,order,value\n"
  for id, sale in sales {
    value = "{sale.cents / 100}.{Int(sale.cents % 100).zero_pad(2)}"
    file += "{sale.customer.name},{sale.when.cell()},,,{id},{value}\n"
  }

  for row in log {
    file += "{row.customer.name},{row.when.cell()},{row.source.channel},{row.source.campaign},,\n"
  }

  file
}

// The records that share a sale once this many of the rules have been brought in.
fn counted(log: [Logged], sales: [Sale], sale: Sale, rules: Int) -> List<Logged> {
  bought = sale.when.minutes()
  own = log.filter(row => row.customer == sale.customer)
  var kept = List<Logged>()
  for row in own.sorted_by(row => (row.when.minutes(), Int(row.source))) {
    came = row.when.minutes()
    is_reload =
      own.any(other => other.source == row.source and 0 < came - other.when.minutes() <= 30)
    is_spent =
      sales.any(other => other.customer == sale.customer and came <= other.when.minutes() < bought)
    objections = [kept.has(row), is_reload, bought - came > row.source.window, is_spent]
    if came <= bought and not objections.first_items(rules).has(true) { kept.push(row) }
  }

  if rules == 5 and kept.any(row => row.source != :typed) {
    kept.retain(row => row.source != :typed)
  }

  kept
}

// Each share is rounded down, and then the cents that are left go to whoever is owed the most.
fn shares_of(cents: Int, rows: [Logged]) -> List<(Text, Int)> {
  count = rows.size
  if count == 0 { return [("(unattributed)", cents)] }
  whole = 100 * max(count - 2, 1)
  exact = List.filled_by(count, at => {
    if count <= 2 { return cents * whole / count }
    if at == 0 or at == count - 1 { cents * whole * 40 / 100 } else { cents * 20 }
  })

  var paid = exact.map(share => share / whole)
  while paid.sum() < cents {
    owed = List.filled_by(count, at => exact[at] - paid[at] * whole)
    paid[owed.find(owed.max() else 0) else panic("someone is owed most")] += 1
  }

  List.filled_by(count, at => {
    name: Text = if rows[at].source == :typed { "(direct)" } else { rows[at].source.campaign }
    (name, paid[at])
  })
}

fn cents_in(cell: Str) -> Int {
  if cell == "." { return 0 }
  cell.replace(",", "").replace(".", "").to_int() else panic("{cell} isn't an amount")
}

fn output_of(command: Str, file: Str) -> Text {
  var output = ""
  scenarios.run(main.main, autostart: false, () => {
    result = run_command(command, input: file)
    expect result.exit_code == 0
    output = result.stdout
  })

  output
}

test "split agrees with the model" (log: List<Logged>, sales: List<Sale>) with scenarios {
  rows = csv.rows(output_of("split -", file_of(log, sales)), ',')
  for id, sale in sales {
    printed = rows.filter(row => row[1] == "{id}").map(row => (row[4], cents_in(row[5])))
    expect printed == shares_of(sale.cents, counted(log, sales, sale, 5))
  }
}

test "compare agrees with the model" (log: List<Logged>, sales: List<Sale>) with scenarios {
  // Each line's credit with exact arithmetic, and then after each of the five rules.
  var totals = Map<Text, [Int; 6]>()
  for sale in sales {
    for rules in 0..=5 {
      for (name, cents) in shares_of(sale.cents, counted(log, sales, sale, rules)) {
        totals.get_or_insert(name, [0; 6])[rules] += cents
        totals.get_or_insert("Total", [0; 6])[rules] += cents
      }
    }
  }

  lines = output_of("compare -", file_of(log, sales)).lines()
  for name, total in totals {
    [by_cause, by_correction] = lines
        .filter(line => line.starts_with("{name} "))
        .map(line => line.words().list()[1..].map(cell => cents_in(cell)))
      else panic("{name} should be in both tables")
    arithmetic = by_correction[0] + by_correction[1]
    expect by_correction[2..] == List.filled_by(5, rule => total[rule + 1] - total[rule])
    expect by_cause
      == [total[0] - arithmetic, arithmetic, total[2] - total[0], total[5] - total[2], total[5]]
  }
}
