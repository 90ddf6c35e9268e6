// The command line. Only this module reads files or prints.
import cli
import io
import system
import time { Date, Timestamp }
import ./comparison { Comparison }
import ./credit_sheet
import ./invent
import ./journey_file
import ./journeys { Journey }
import ./old_routine { Unexplained }
import ./periods { Period }
import ./policies { Policy }
import ./policy_file
import ./report

// Divides each sale among the visits that led to it. FILE is a CSV of journeys, or - for standard
// input.
data Options { command: Command }

type Command =
  | invent(Invention)  // print made-up journeys as CSV
  // explain each campaign's change from the old routine
  | compare(file: cli.FileOrDash, Rules, Ends)
  | explain(file: cli.FileOrDash, order: Text, Rules)  // show what happened to one order
  | policy  // print the default policy, in the form that --policy reads
  | split(file: cli.FileOrDash, Rules, Ends)  // print each order's new credits as CSV

data Invention {
  customers: Count = 1000,  // how many customers to make up
  seed: Int = 1,            // the same seed gives the same journeys
}

data Rules {
  policy: cli.File?,  // a text file of the team's own channels, windows, reload gap and shares
}

data Ends {
  from: When?,    // only orders placed at or after this date (in UTC) or time
  before: When?,  // only orders placed earlier than this date (in UTC) or time
}
  where from is not some(start) or before is not some(end) or start.time < end.time,
    "--before has to be later than --from"

data When { time: Timestamp }

When is Shown {
  fn text(self) -> Text { "{@time}" }
}

When is FromText {
  misfit = "has to be a date or a time, such as 2026-03-01 or 2026-03-01T00:00:00-05:00"

  fn read(text: Str) -> When? {
    if Date.parse(text) is some(date) { return When { time: Timestamp.of(date.start_of_day()) } }
    When { time: journey_file.read_time(text) catch _ { return none } }
  }
}

fn Ends.period(self) -> Period { Period { from: @from?.time, before: @before?.time } }

type Count = Int where it >= 0

Options is cli.Cli { command as "COMMAND" }
Invention is cli.Cli { customers as "--customers N", seed as "--seed N" }
Rules is cli.Cli { policy as "--policy POLICY" }
Ends is cli.Cli { from as "--from WHEN", before as "--before WHEN" }

type Failure { exit_code: u8, message: Text }

fn read_bytes(path: Path?) -> List<u8> {
  io.reader_or_stdin(path).read_all() catch e { fail Failure { exit_code: 2, message: "{e}" } }
}

fn read_policy(rules: Rules) -> Policy {
  file = rules.policy else return policies.defaults
  bytes = read_bytes(file.path())
  policy_file.parse(bytes) catch e { fail Failure { exit_code: 1, message: "{e}" } }
}

fn read_journeys(file: cli.FileOrDash, policy: Policy) -> List<Journey> {
  bytes = read_bytes(file.path())
  text = bytes.utf8() else fail Failure { exit_code: 1, message: "the file isn't UTF-8" }
  journey_file.parse(text, policy) catch e { fail Failure { exit_code: 1, message: "{e}" } }
}

fn explain(all: [Journey], id: Str, policy: Policy) -> Text {
  for journey in all {
    if journey.orders.first_where(order => order.id == id) is some(order) {
      return report.one_order(journey, order, policy)
    }
  }

  fail Failure { exit_code: 1, message: "the file has no order {id}" }
}

fn run(command: Command, add: fn([u8]) fails io.Error) {
  match command {
    :invent(Invention { customers, seed }) => {
      add(journey_file.header())
      for number in 1..=customers { add(journey_file.rows(invent.journey(seed, number))) }
    }
    :compare(file, rules, ends) => {
      policy = read_policy(rules)
      add(report.campaigns(Comparison.of(read_journeys(file, policy), policy, ends.period())))
    }
    :explain(file, id, rules) => {
      policy = read_policy(rules)
      add(explain(read_journeys(file, policy), id, policy))
    }
    :policy => add(policy_file.write(policies.defaults))
    :split(file, rules, ends) => {
      policy = read_policy(rules)
      credit_sheet.write(read_journeys(file, policy), policy, ends.period(), add)
    }
  }
}

fn main() -> u8 {
  options = cli.read<Options>("credit", reject_repeats: true) catch e { return cli.report(e) }
  io.with_stdout(add => run(options.command, add)) catch e {
    return match e {
      Failure(failure) =>
        io.report(failure.exit_code, "credit: {system.unquoted_line(failure.message)}")
      Unexplained(unexplained) =>
        io.report(4, "credit: no correction explains the old answer for order {unexplained.order}")
      io.Error(error) => io.report(3, "credit: the output is incomplete: {error}")
    }
  }

  0
}
