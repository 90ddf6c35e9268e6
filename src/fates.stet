// What became of each of a customer's records for one order, as `explain` shows it.
import ./attribution
import ./corrections { Correction }
import ./journeys { Journey, Order, Visit }
import ./policies { Policy }

pub type Fate = shares_sale | after_purchase | removed_by(Correction)

// The first rule that objects to a record, which has `earlier` before it in the journey.
spec fn fate_of(
  record: Visit,
  earlier: [Visit],
  journey: Journey,
  order: Order,
  policy: Policy,
) -> Fate {
  if record.time > order.time { return :after_purchase }
  if earlier.has(record) { return :removed_by(:duplicates) }
  if not attribution.starts_visit(record, journey, order, policy) { return :removed_by(:reloads) }
  if not attribution.is_recent(record, journey, order, policy) { return :removed_by(:windows) }
  if not attribution.qualifies(record, journey, order, policy) { return :removed_by(:repeats) }
  if not attribution.remains(record, journey, order, policy) { return :removed_by(:direct) }
  if not attribution.earns(record, journey, order, policy) { return :removed_by(:shares) }
  :shares_sale
}

proof fn duplicates_are_adjacent(records: [Visit], at: Size) {
  require records.sorted((a, b) => a.is_before(b)), at < records.size
  claim records[..at].has(records[at]) == (records.get(at - 1) == records[at])
}

// Returns the fate of each of the journey's records.
pub fn of(journey: Journey, order: Order, policy: Policy) -> List<Fate> {
  claim result.size == journey.records.size
  claim every at, record in journey.records {
    result[at] == fate_of(record, journey.records[..at], journey, order, policy)
  }

  // A visit is said to share the sale exactly if it has a credit, and then by just one record.
  claim every visit: Visit {
    attribution.credits(journey, order, policy).any(credit => credit.visit == visit)
      == any at, fate in result { fate == :shares_sale and journey.records[at] == visit }
  }

  claim every at, fate in result {
    fate != :shares_sale or not journey.records[..at].has(journey.records[at])
  }

  visits = attribution.shortlist(journey, order, policy)
  merged = Set.of(visits.merged)
  recent = Set.of(visits.recent)
  unspent = Set.of(visits.unspent)
  remaining = Set.of(visits.remaining)
  earning = Set.of(attribution.credits(journey, order, policy).filter_map(credit => credit.visit))
  prove every visit: Visit {
    earning.has(visit) == attribution.earns(visit, journey, order, policy)
  }

  all = List.filled_by(journey.records.size, at => {
    record = journey.records[at]
    if record.time > order.time { return Fate.after_purchase }
    if journey.records.get(at - 1) == record { return :removed_by(:duplicates) }
    if not merged.has(record) { return :removed_by(:reloads) }
    if not recent.has(record) { return :removed_by(:windows) }
    if not unspent.has(record) { return :removed_by(:repeats) }
    if not remaining.has(record) { return :removed_by(:direct) }
    if not earning.has(record) { return :removed_by(:shares) }
    :shares_sale
  })

  prove every at, record in journey.records {
    all[at] == fate_of(record, journey.records[..at], journey, order, policy)
  } by {
    duplicates_are_adjacent(journey.records, at)
  }

  prove every visit: Visit {
    journey.records.find(visit) is not some(at)
      or (all[at] == :shares_sale) == attribution.earns(visit, journey, order, policy)
  }

  all
}
