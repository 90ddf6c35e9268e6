// Adds up the stages of many orders, to say why each campaign's credit changed.
import ./corrections { Cause, Correction, stage_count }
import ./journeys { Journey, Order }
import ./money { Money }
import ./periods { Period }
import ./policies { Policy }
import ./shares { Earner }
import ./tallies { Tally }

// A credit at each stage.
pub data Line { amounts: [Money; stage_count] = [0; stage_count] }

pub fn Line.old_credit(self) -> Money { @amounts[0] }
pub fn Line.new_credit(self) -> Money { @amounts[stage_count - 1] }

pub fn Line.change(self, correction: Correction) -> Money {
  @amounts[Int(correction) + 1] - @amounts[Int(correction)]
}

pub fn Line.change_from(self, cause: Cause) -> Money {
  // Double counting is all of the change from the logged records to the merged visits, and no more.
  spec logged = @amounts[Int(Correction.rounding) + 1].units
  spec merged = @amounts[Int(Correction.reloads) + 1].units
  claim result.units == match cause {
    :arithmetic => logged - @amounts[0].units
    :double_counting => merged - logged
    :policy => @amounts[stage_count - 1].units - merged
  }

  var total: Money = 0
  for correction in Correction.all {
    if correction.cause == cause { total += @change(correction) }
  }

  total
}

pub proof fn changes_explain_everything(line: Line) {
  claim line.new_credit().units - line.old_credit().units
    == line.change(:two_visits).units
      + line.change(:rounding).units
      + line.change(:duplicates).units
      + line.change(:reloads).units
      + line.change(:windows).units
      + line.change(:repeats).units
      + line.change(:direct).units
      + line.change(:shares).units
  claim line.new_credit().units - line.old_credit().units
    == line.change_from(:arithmetic).units
      + line.change_from(:double_counting).units
      + line.change_from(:policy).units
}

// An earner's credit at one stage, in cents.
pub spec fn cents_on(lines: Map<Earner, Line>, earner: Earner, stage: Int) -> Int {
  lines.get(earner)?.amounts.get(stage)?.units else 0
}

// Everyone's credit at one stage, in cents.
pub spec fn column_total(lines: Map<Earner, Line>, stage: Int) -> Int {
  lines.values().sum(line => line.amounts.get(stage)?.units else 0)
}

// An order that a comparison has added up. Only proofs keep these.
spec data Added { journey: Journey, order: Order, stages: [Tally; stage_count] }

pub type Comparison {
  pub readonly policy: Policy,
  pub readonly lines: Map<Earner, Line> = Map(),
  pub readonly order_count: Int = 0,
  pub readonly sales: Money = 0,
  changed_counts: [Int; stage_count - 1] = [0; stage_count - 1],
  added: ProofOnly<List<Added>> = proof_only([]),
}
  claim @order_count == @added.size
  claim @sales.units == @added.sum(each => each.order.value.units)

  // Each of a line's amounts is the sum of its orders' stages.
  claim every earner: Earner {
    every stage in 0..stage_count {
      cents_on(@lines, earner, stage)
        == @added.sum(each => (each.stages[stage].get(earner) else 0).units)
    }
  }

  // From Rounding on, that's what the rules give, so a line's New is what `split` gives it.
  claim every earner: Earner {
    every stage in 2..stage_count {
      cents_on(@lines, earner, stage) == @added.sum(
        each => corrections.cents_after(
          Correction.all[stage - 1],
          earner,
          each.journey,
          each.order,
          @policy,
        )
      )
    }
  }

  // Once the arithmetic is mended, the corrections only move money between lines.
  claim every stage in 2..stage_count { column_total(@lines, stage) == @sales.units }

  // An order counts as changed exactly if someone's credit differs.
  claim every step in 0..stage_count - 1 {
    @changed_counts[step]
      == @added.count(each => not pays_the_same(each.stages[step], each.stages[step + 1]))
  }

pub fn Comparison.new(policy: Policy) -> Comparison { Comparison { policy } }

spec fn orders_in(added: [Added]) -> [(Journey, Order)] {
  added.map(each => (each.journey, each.order))
}

spec fn orders_of(all: [Journey], period: Period) -> [(Journey, Order)] {
  all.flat_map(journey => period.orders_of(journey).map(order => (journey, order)))
}

pub fn Comparison.of(all: [Journey], policy: Policy, period: Period) -> Comparison {
  // Each of the period's orders is added once, with its own customer's whole journey.
  claim if succeeds { identical(result.policy, policy) }
  claim if succeeds { orders_in(result.added) == orders_of(all, period) }
  claim if succeeds {
    result.sales.units
        == all.sum(journey => period.orders_of(journey).sum(order => order.value.units))
      and result.order_count == all.sum(journey => period.orders_of(journey).size)
  }

  var comparison = Comparison.new(policy)
  for done, journey in all {
    invariant orders_in(comparison.added) == orders_of(all[..done], period)

    orders = period.orders_of(journey)
    for at, order in orders {
      invariant orders_in(comparison.added)
        == orders_of(all[..done], period) + orders[..at].map(each => (journey, each))

      comparison.add(journey, order)
    }
  }

  comparison
}

pub fn Comparison.add(edit self, journey: Journey, order: Order) {
  claim if succeeds {
    last corrections.stages(journey, order, @policy) returned stages
      and identical(@added, old @added + [Added { journey, order, stages }])
  }

  stages = corrections.stages(journey, order, @policy)
  for stage, tally in stages {
    invariant every other in 0..stage_count {
      column_total(@lines, other)
        == column_total(old @lines, other)
          + if other < stage { stages[other].values().sum(amount => amount.units) } else { 0 }
    }

    invariant every earner: Earner {
      every other in 0..stage_count {
        cents_on(@lines, earner, other)
          == cents_on(old @lines, earner, other)
            + if other < stage { (stages[other].get(earner) else 0).units } else { 0 }
      }
    }

    add_tally(edit @lines, stage, tally)
  }

  for step in 0..stage_count - 1 {
    invariant every at, count in @changed_counts {
      count
        == (old @changed_counts)[at]
          + if at >= step or pays_the_same(stages[at], stages[at + 1]) { 0 } else { 1 }
    }

    if is_changed(stages[step], stages[step + 1]) { @changed_counts[step] += 1 }
  }

  @order_count += 1
  @sales += order.value
  @added = proof_only(@added + [Added { journey, order, stages }])
}

fn add_tally(edit lines: Map<Earner, Line>, stage: Size, tally: Tally) {
  require stage < stage_count
  claim every earner: Earner {
    every other in 0..stage_count {
      cents_on(lines, earner, other)
        == cents_on(old lines, earner, other)
          + if other == stage { (tally.get(earner) else 0).units } else { 0 }
    }
  }

  claim every other in 0..stage_count {
    column_total(lines, other)
      == column_total(old lines, other)
        + if other == stage { tally.values().sum(amount => amount.units) } else { 0 }
  }

  for earner, amount in tally {
    invariant every anyone: Earner {
      every other in 0..stage_count {
        cents_on(lines, anyone, other)
          == cents_on(old lines, anyone, other)
            + if other == stage and not _rest.has(anyone) {
              (tally.get(anyone) else 0).units
            } else {
              0
            }
      }
    }

    invariant every other in 0..stage_count {
      column_total(lines, other)
        == column_total(old lines, other)
          + if other == stage {
            tally.values().sum(each => each.units)
              - _rest.entry_list().sum(entry => entry.value.units)
          } else {
            0
          }
    }

    lines.get_or_insert(earner, Line {}).amounts[stage] += amount
  }
}

spec fn pays_the_same(a: Tally, b: Tally) -> Bool {
  every earner: Earner { (a.get(earner) else 0) == (b.get(earner) else 0) }
}

fn is_changed(earlier: Tally, later: Tally) -> Bool {
  claim result == not pays_the_same(earlier, later)

  prove if paid(earlier) == paid(later) {
    every earner: Earner { paid(earlier).get(earner) == paid(later).get(earner) }
  }

  paid(earlier) != paid(later)
}

// Losing a share of 0.00 isn't a change.
fn paid(take tally: Tally) -> Tally {
  claim every earner: Earner {
    result.get(earner)
      == if ((old tally).get(earner) else 0) == 0 { none } else { (old tally).get(earner) }
  }

  tally.retain((_, amount) => amount != 0)
  tally
}

// No correction is shown with another's change, as a reload's might be under Duplicates.
pub proof fn changes_are_not_mixed_up(comparison: Comparison, earner: Earner, step: Size) {
  require comparison.lines.has(earner), step < Correction.all.size
  claim comparison.lines[earner].change(Correction.all[step]).units
    == comparison.added.sum(each => (each.stages[step + 1].get(earner) else 0).units)
      - comparison.added.sum(each => (each.stages[step].get(earner) else 0).units)
}

pub fn Comparison.orders_changed_by(self, correction: Correction) -> Int {
  spec step = Int(correction)
  claim result == @added.count(each => not pays_the_same(each.stages[step], each.stages[step + 1]))

  @changed_counts[Int(correction)]
}

pub fn Comparison.total(self) -> Line {
  claim every stage, amount in result.amounts { amount.units == column_total(@lines, stage) }
  claim result.new_credit() == @sales

  var total = Line {}
  for _, line in @lines {
    for stage, amount in line.amounts { total.amounts[stage] += amount }
  }

  total
}
