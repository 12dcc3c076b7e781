// Puts cases in filing order, and follows consolidation links to find each one's lead.

import graph
import time
import ./dockets { Docket, Status, fits, has_no_fault, is_justified, screen }
import ./numbers { OldNumber, filing_order }

pub data Record { number: OldNumber, status: Status }

// Every number that some dockets list or link to. Those with a fault come first, and then the rest
// by filing date. A group's head is its first record in that order, so it's the lead case unless
// something in the group has a fault.
pub data Grouping { records: List<Record>, positions: Map<OldNumber, Size>, heads: List<Size> }

pub fn group(dockets: [Docket]) -> Grouping {
  claim result.is_valid()
  claim every docket in dockets { result.covers(docket) }
  claim every record in result.records { is_justified(record.number, record.status, dockets) }
  claim every record in result.records {
    record.status is :faulty(_) or has_no_fault(record.number, dockets)
  }

  claim every side: Set<OldNumber> {
    if no_link_leaves(side, dockets) { result.stays_within(side) }
  }

  records = in_filing_order(screen(dockets))
  positions = positions_of(records)

  // Each is the smallest in its set.
  heads = linked_sets(dockets, records, positions).labels(records.size)
  Grouping { records, positions, heads }
}

fn linked_sets(
  dockets: [Docket],
  records: [Record],
  positions: Map<OldNumber, Size>,
) -> graph.UnionFind {
  proved require is_indexed(records, positions)

  claim every side: Set<OldNumber> {
    if no_link_leaves(side, dockets) { stays_within(result, records, side) }
  }

  claim every docket in dockets {
    joins(result, positions, docket.number, docket.consolidated_with)
  }

  var sets = graph.UnionFind.new()
  for at, docket in dockets {
    for link_at, link in docket.consolidated_with {
      invariant every side: Set<OldNumber> {
        if no_link_leaves(side, dockets) { stays_within(sets, records, side) }
      }

      // Joining two sets never undoes the links of an earlier docket.
      invariant every done in dockets[..at] {
        joins(sets, positions, done.number, done.consolidated_with)
      }

      invariant joins(sets, positions, docket.number, docket.consolidated_with[..link_at])

      _ = sets.union(positions[docket.number], positions[link])
    }
  }

  sets
}

spec fn stays_within(sets: graph.UnionFind, records: [Record], side: Set<OldNumber>) -> Bool {
  every at, record in records {
    side.has(record.number) == side.has(records[sets.smallest_in_set(at)].number)
  }
}

spec fn joins(
  sets: graph.UnionFind,
  positions: Map<OldNumber, Size>,
  number: OldNumber,
  links: [OldNumber],
) -> Bool {
  every link in links {
    positions.get(number) is some(a)
      and positions.get(link) is some(b)
      and sets.smallest_in_set(a) == sets.smallest_in_set(b)
  }
}

fn in_filing_order(statuses: Map<OldNumber, Status>) -> List<Record> {
  claim is_in_filing_order(result)
  claim result.all_distinct(record => record.number)
  claim every number, status in statuses { result.has(Record { number, status }) }
  claim every record in result { statuses.get(record.number) == record.status }

  var records = statuses.map((number, status) => Record { number, status })
  records.sort_by(record => filing_order(record.number, record.filed()))
  records
}

// A record with a fault has no date that can be trusted.
pub fn Record.filed(self) -> time.Date? {
  if @status is :sound(filing) { filing.date } else { none }
}

fn positions_of(records: [Record]) -> Map<OldNumber, Size> {
  claim if records.all_distinct(record => record.number) { is_indexed(records, result) }

  var positions = Map<OldNumber, Size>()
  for position, record in records { positions[record.number] = position }

  positions
}

pub spec fn Grouping.is_valid(self) -> Bool {
  @heads.size == @records.size
    and is_indexed(@records, @positions)
    and is_in_filing_order(@records)
    and every at, head in @heads { head <= at and @heads[head] == head }
}

// The docket has a record, and so does each number that it links to, with the same head.
pub spec fn Grouping.covers(self, docket: Docket) -> Bool {
  @positions.get(docket.number) is some(at)
    and at < @records.size
    and fits(docket, @records[at].status)
    and every link in docket.consolidated_with {
      @positions.get(link) is some(other) and @heads.get(other) == @heads.get(at)
    }
}

// Two numbers are unrelated if some set like this has one of them and not the other.
pub spec fn no_link_leaves(side: Set<OldNumber>, dockets: [Docket]) -> Bool {
  every docket in dockets {
    every link in docket.consolidated_with { side.has(link) == side.has(docket.number) }
  }
}

// No group is partly in `side` and partly outside it.
pub spec fn Grouping.stays_within(self, side: Set<OldNumber>) -> Bool {
  every at, head in @heads {
    side.has(@records[at].number) == side.has(@records[head].number)
  }
}

pub spec fn is_indexed(records: [Record], positions: Map<OldNumber, Size>) -> Bool {
  (every at, record in records { positions.get(record.number) == at })
    and every number, at in positions { at < records.size and records[at].number == number }
}

pub spec fn is_in_filing_order(records: [Record]) -> Bool {
  every j in 0..records.size {
    every i in 0..j {
      if records[i].status is :sound(earlier) {
        records[j].status is :sound(later) and earlier.date.day_number() <= later.date.day_number()
      }
    }
  }
}
