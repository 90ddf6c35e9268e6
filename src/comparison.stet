// Adds up the stages of many orders, to say why each campaign's credit changed.
import ./corrections {
  Cause, Correction, Stage, is_exact_after, new_stage, old_stage, stage_after, stage_before,
  stage_count,
}
import ./earners { Earner }
import ./journeys { Journey, Order }
import ./money { Money }
import ./periods { Period }
import ./policies { Policy }
import ./tallies { Tally }

// A credit at each stage.
pub data Line { amounts: [Money; stage_count] = [0; stage_count] }

pub fn Line.old_credit(self) -> Money { @amounts[old_stage] }
pub fn Line.new_credit(self) -> Money { @amounts[new_stage] }

pub fn Line.change(self, correction: Correction) -> Money {
  @amounts[stage_after(correction)] - @amounts[stage_before(correction)]
}

pub fn Line.change_from(self, cause: Cause) -> Money {
  // Double counting is all of the change from the logged records to the merged visits, and no more.
  spec logged = @amounts[stage_after(:rounding)].units
  spec merged = @amounts[stage_after(:reloads)].units
  claim result.units == match cause {
    :arithmetic => logged - @amounts[old_stage].units
    :double_counting => merged - logged
    :policy => @amounts[new_stage].units - merged
  }

  var total: Money = 0
  for correction in Correction.all {
    if correction.cause == cause { total += @change(correction) }
  }

  total
}

pub proof fn changes_explain_everything(line: Line) {
  claim line.new_credit().units - line.old_credit().units
    == line.change(:two_visits).units
      + line.change(:rounding).units
      + line.change(:duplicates).units
      + line.change(:reloads).units
      + line.change(:windows).units
      + line.change(:repeats).units
      + line.change(:direct).units
      + line.change(:shares).units
  claim line.new_credit().units - line.old_credit().units
    == line.change_from(:arithmetic).units
      + line.change_from(:double_counting).units
      + line.change_from(:policy).units
}

// An earner's credit at one stage, in cents.
pub spec fn cents_on(lines: Map<Earner, Line>, earner: Earner, stage: Int) -> Int {
  lines.get(earner)?.amounts.get(stage)?.units else 0
}

// Everyone's credit at one stage, in cents.
pub spec fn column_total(lines: Map<Earner, Line>, stage: Int) -> Int {
  lines.values().sum(line => line.amounts.get(stage)?.units else 0)
}

// An order that a comparison has added up. Only proofs keep these.
spec data Added { journey: Journey, order: Order, stages: [Tally; stage_count] }

// Whether a correction changes what anyone gets from the order that has these stages.
spec fn is_changed_by(correction: Correction, stages: [Tally; stage_count]) -> Bool {
  not pays_the_same(stages[stage_before(correction)], stages[stage_after(correction)])
}

pub type Comparison {
  pub readonly policy: Policy,
  pub readonly period: Period,
  pub readonly lines: Map<Earner, Line> = Map(),
  pub readonly order_count: Int = 0,
  pub readonly sales: Money = 0,
  changed_counts: [Int; Correction.all.size] = [0; Correction.all.size],
  added: ProofOnly<List<Added>> = proof_only([]),
}
  claim @order_count == @added.size
  claim @sales.units == @added.sum(each => each.order.value.units)

  // Each of a line's amounts is the sum of its orders' stages.
  claim every earner: Earner {
    every stage in 0..stage_count {
      cents_on(@lines, earner, stage)
        == @added.sum(each => (each.stages[stage].get(earner) else 0).units)
    }
  }

  // From Rounding on, that's what the rules give, so a line's New is what `split` gives it.
  claim every earner: Earner {
    every correction: Correction {
      if is_exact_after(correction) {
        cents_on(@lines, earner, stage_after(correction)) == @added.sum(
          each => corrections.cents_after(correction, earner, each.journey, each.order, @policy)
        )
      }
    }
  }

  // Once the arithmetic is mended, the corrections only move money between lines.
  claim every correction: Correction {
    if is_exact_after(correction) {
      column_total(@lines, stage_after(correction)) == @sales.units
    }
  }

  // An order counts as changed exactly if someone's credit differs.
  claim every correction: Correction {
    @changed_counts[Int(correction)] == @added.count(each => is_changed_by(correction, each.stages))
  }

pub fn Comparison.new(policy: Policy, period: Period = Period {}) -> Comparison {
  Comparison { policy, period }
}

spec fn orders_in(added: [Added]) -> [(Journey, Order)] {
  added.map(each => (each.journey, each.order))
}

spec fn orders_of(all: [Journey], period: Period) -> [(Journey, Order)] {
  all.flat_map(journey => period.orders_of(journey).map(order => (journey, order)))
}

pub fn Comparison.of(all: [Journey], policy: Policy, period: Period) -> Comparison {
  claim if succeeds { identical(result.policy, policy) and result.period == period }

  // Each of the period's orders is added once, with its own customer's whole journey.
  claim if succeeds { orders_in(result.added) == orders_of(all, period) }
  claim if succeeds {
    result.sales.units
        == all.sum(journey => period.orders_of(journey).sum(order => order.value.units))
      and result.order_count == all.sum(journey => period.orders_of(journey).size)
  }

  var comparison = Comparison.new(policy, period)
  for done, journey in all {
    invariant orders_in(comparison.added) == orders_of(all[..done], period)

    orders = period.orders_of(journey)
    for at, order in orders {
      invariant orders_in(comparison.added)
        == orders_of(all[..done], period) + orders[..at].map(each => (journey, each))

      comparison.add(journey, order)
    }
  }

  comparison
}

pub fn Comparison.add(edit self, journey: Journey, order: Order) {
  claim if succeeds {
    last corrections.stages(journey, order, @policy) returned stages
      and identical(@added, old @added + [Added { journey, order, stages }])
  }

  stages = corrections.stages(journey, order, @policy)
  for stage, tally in stages {
    invariant every other in 0..stage_count {
      column_total(@lines, other)
        == column_total(old @lines, other)
          + if other < stage { stages[other].values().sum(amount => amount.units) } else { 0 }
    }

    invariant every earner: Earner {
      every other in 0..stage_count {
        cents_on(@lines, earner, other)
          == cents_on(old @lines, earner, other)
            + if other < stage { (stages[other].get(earner) else 0).units } else { 0 }
      }
    }

    add_tally(edit @lines, stage, tally)
  }

  for done, correction in Correction.all {
    invariant every other: Correction {
      @changed_counts[Int(other)]
        == (old @changed_counts)[Int(other)]
          + if Int(other) < done and is_changed_by(other, stages) { 1 } else { 0 }
    }

    if is_changed(stages[stage_before(correction)], stages[stage_after(correction)]) {
      @changed_counts[Int(correction)] += 1
    }
  }

  @order_count += 1
  @sales += order.value
  @added = proof_only(@added + [Added { journey, order, stages }])
}

fn add_tally(edit lines: Map<Earner, Line>, stage: Stage, tally: Tally) {
  claim every earner: Earner {
    every other in 0..stage_count {
      cents_on(lines, earner, other)
        == cents_on(old lines, earner, other)
          + if other == stage { (tally.get(earner) else 0).units } else { 0 }
    }
  }

  claim every other in 0..stage_count {
    column_total(lines, other)
      == column_total(old lines, other)
        + if other == stage { tally.values().sum(amount => amount.units) } else { 0 }
  }

  for earner, amount in tally {
    invariant every anyone: Earner {
      every other in 0..stage_count {
        cents_on(lines, anyone, other)
          == cents_on(old lines, anyone, other)
            + if other == stage and not _rest.has(anyone) {
              (tally.get(anyone) else 0).units
            } else {
              0
            }
      }
    }

    invariant every other in 0..stage_count {
      column_total(lines, other)
        == column_total(old lines, other)
          + if other == stage {
            tally.values().sum(each => each.units)
              - _rest.entry_list().sum(entry => entry.value.units)
          } else {
            0
          }
    }

    lines.get_or_insert(earner, Line {}).amounts[stage] += amount
  }
}

spec fn pays_the_same(a: Tally, b: Tally) -> Bool {
  every earner: Earner { (a.get(earner) else 0) == (b.get(earner) else 0) }
}

fn is_changed(earlier: Tally, later: Tally) -> Bool {
  claim result == not pays_the_same(earlier, later)

  paid(earlier) != paid(later)
}

// Losing a share of 0.00 isn't a change.
fn paid(take tally: Tally) -> Tally {
  claim every earner: Earner {
    result.get(earner)
      == if ((old tally).get(earner) else 0) == 0 { none } else { (old tally).get(earner) }
  }

  tally.retain((_, amount) => amount != 0)
  tally
}

// No correction is shown with another's change, as a reload's might be under Duplicates.
pub proof fn changes_are_not_mixed_up(
  comparison: Comparison,
  earner: Earner,
  correction: Correction,
) {
  require comparison.lines.has(earner)
  claim comparison.lines[earner].change(correction).units
    == comparison.added.sum(each => (each.stages[stage_after(correction)].get(earner) else 0).units)
      - comparison.added.sum(
        each => (each.stages[stage_before(correction)].get(earner) else 0).units
      )
}

pub fn Comparison.orders_changed_by(self, correction: Correction) -> Int {
  claim result == @added.count(each => is_changed_by(correction, each.stages))

  @changed_counts[Int(correction)]
}

pub fn Comparison.total(self) -> Line {
  claim every stage, amount in result.amounts { amount.units == column_total(@lines, stage) }
  claim result.new_credit() == @sales

  var total = Line {}
  for _, line in @lines {
    for stage, amount in line.amounts { total.amounts[stage] += amount }
  }

  total
}
