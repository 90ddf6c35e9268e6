// Adds up the stages of many orders, to say why each campaign's credit changed.
import ./corrections { Cause, Correction, Tally, stage_count }
import ./journeys { Journey, Order }
import ./money { Money }
import ./shares { Earner }

// A credit at each stage.
pub data Line { amounts: [Money; stage_count] = [0; stage_count] }

pub fn Line.old_credit(self) -> Money { @amounts[0] }
pub fn Line.new_credit(self) -> Money { @amounts[stage_count - 1] }

pub fn Line.change(self, correction: Correction) -> Money {
  @amounts[Int(correction) + 1] - @amounts[Int(correction)]
}

pub fn Line.change_from(self, cause: Cause) -> Money {
  var total: Money = 0
  for correction in Correction.all {
    if correction.cause == cause { total += @change(correction) }
  }

  total
}

pub proof fn changes_explain_everything(line: Line) {
  claim line.new_credit().units - line.old_credit().units
    == line.change(:two_visits).units
      + line.change(:rounding).units
      + line.change(:duplicates).units
      + line.change(:reloads).units
      + line.change(:windows).units
      + line.change(:repeats).units
      + line.change(:direct).units
  claim line.new_credit().units - line.old_credit().units
    == line.change_from(:arithmetic).units
      + line.change_from(:double_counting).units
      + line.change_from(:policy).units
}

pub type Comparison {
  pub readonly lines: Map<Earner, Line> = Map(),
  pub readonly order_count: Int = 0,
  pub readonly sales: Money = 0,
  changed_counts: [Int; stage_count - 1] = [0; stage_count - 1],
}

pub fn Comparison.new() -> Comparison { Comparison {} }

pub fn Comparison.of(all: [Journey]) -> Comparison {
  var comparison = Comparison.new()
  for journey in all {
    for order in journey.orders { comparison.add(journey, order) }
  }

  comparison
}

pub fn Comparison.add(edit self, journey: Journey, order: Order) {
  stages = corrections.stages(journey, order)
  for stage, tally in stages {
    for earner, amount in tally {
      @lines.get_or_insert(earner, Line {}).amounts[stage] += amount
    }
  }

  for step in 0..stage_count - 1 {
    if paid(stages[step]) != paid(stages[step + 1]) { @changed_counts[step] += 1 }
  }

  @order_count += 1
  @sales += order.value
}

// Losing a share of 0.00 isn't a change.
fn paid(take tally: Tally) -> Tally {
  tally.retain((_, amount) => amount != 0)
  tally
}

pub fn Comparison.orders_changed_by(self, correction: Correction) -> Int {
  @changed_counts[Int(correction)]
}

pub fn Comparison.total(self) -> Line {
  var total = Line {}
  for _, line in @lines {
    for stage, amount in line.amounts { total.amounts[stage] += amount }
  }

  total
}
