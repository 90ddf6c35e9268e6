// Turns logged records into visits, by leaving out what the old routine counted twice.
import time { Timestamp }
import ./journeys { Channel, Visit, is_in_order, is_within }

pub fn without_duplicates(records: [Visit]) -> List<Visit> {
  proved require records.sorted((a, b) => a.is_before(b))
  claim is_in_order(result)
  claim every visit: Visit { result.has(visit) == records.has(visit) }

  var distinct_records = copy records
  distinct_records.dedup()
  distinct_records
}

pub spec fn is_reload(record: Visit, records: [Visit], gap: Duration) -> Bool {
  any earlier in records {
    earlier.channel == record.channel
      and earlier.campaign == record.campaign
      and earlier.time < record.time
      and is_within(gap, earlier.time, record.time)
  }
}

// Each reload extends its visit, so a visit ends after a quiet gap. It keeps the time of its first
// record, so reloading can't bring an old visit back inside its window.
pub fn without_reloads(records: [Visit], gap: Duration) -> List<Visit> {
  proved require is_in_order(records)
  claim is_in_order(result)
  claim every visit: Visit {
    result.has(visit) == (records.has(visit) and not is_reload(visit, records, gap))
  }

  var last_seen = Map<(Channel, Text), Timestamp>(), visits = List<Visit>()
  for at, record in records {
    invariant every visit: Visit {
      visits.has(visit) == (records[..at].has(visit) and not is_reload(visit, records, gap))
    }

    invariant every key, time in last_seen {
      any seen in records[..at] { (seen.channel, seen.campaign) == key and seen.time == time }
    }

    invariant every seen in records[..at] {
      last_seen.get((seen.channel, seen.campaign)) is some(time) and seen.time <= time
    }

    source = (record.channel, record.campaign)
    is_continued = last_seen.get(source) is some(time) and is_within(gap, time, record.time)

    // Only the source's latest record has to be looked at.
    prove is_continued == is_reload(record, records, gap)
    if not is_continued { visits.push(record) }
    last_seen[source] = record.time
  }

  visits
}
