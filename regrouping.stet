// Groups the current dockets together with the published cases, and finds what each group brings to
// a supplement: its published numbers and its first stray link.

import ./consolidation { Grouping, Record, group, no_link_leaves }
import ./dockets { Docket, Fault, has_fault, has_no_fault, is_justified, is_linked_to, is_listed }
import ./numbers { NewNumber, OldNumber }
import ./tables { StrayLink, Table }

// The published numbers of each group that has any, by the position of the group's head.
pub type GroupNumbers = Map<Size, Frozen<List<NewNumber>>>

// The stray link that holds back each group that has any, by the position of the group's head.
pub type GroupStrays = Map<Size, StrayLink>

pub fn group_with_published(published: Table, dockets: [Docket]) -> Grouping {
  claim result.is_valid() and keeps_numbers_whole(result, published)
  claim every docket in dockets {
    head_of(result, docket.number) is some(head)
      and every link in docket.consolidated_with { head_of(result, link) == head }
  }

  claim every record in result.records {
    published.has_placed(record.number) or is_screened(record, dockets)
  }

  claim every side: Set<OldNumber> {
    if no_link_leaves(side, dockets) and splits_no_number(side, published) {
      result.stays_within(side)
    }
  }

  seen = with_published(published, dockets)
  prove every side: Set<OldNumber> {
    if no_link_leaves(side, dockets) and splits_no_number(side, published) {
      no_link_leaves(side, seen)
    }
  }

  prove every number: OldNumber {
    if not published.has_placed(number) {
      is_listed(number, seen) == is_listed(number, dockets)
        and if is_linked_to(number, seen) { is_linked_to(number, dockets) }
    }
  }

  prove every number: OldNumber {
    every fault: Fault {
      if not published.has_placed(number) {
        has_fault(number, fault, seen) == has_fault(number, fault, dockets)
      }
    }
  }

  grouping = group(seen)
  prove every former: OldNumber {
    if lead_of(published, former) is some(lead) {
      head_of(grouping, former) is some(head) and head_of(grouping, lead) == head
    }
  }

  grouping
}

pub spec fn is_screened(record: Record, dockets: [Docket]) -> Bool {
  is_justified(record.number, record.status, dockets)
    and (record.status is :faulty(_) or has_no_fault(record.number, dockets))
}

// Returns the dockets as a supplement sees them. Each placed case is listed with its published
// details, keeps its current links, and is also linked to its lead.
fn with_published(published: Table, dockets: [Docket]) -> List<Docket> {
  claim every docket in dockets {
    any seen in result { stands_for(seen, docket, published) }
  }

  claim every former: OldNumber {
    if lead_of(published, former) is some(lead) {
      any seen in result { seen.number == former and seen.consolidated_with.has(lead) }
    }
  }

  claim every seen in result {
    (any docket in dockets { stands_for(seen, docket, published) })
      or (lead_of(published, seen.number) is some(lead)
        and every link in seen.consolidated_with { link == lead })
  }

  current = dockets.map(docket => {
    if published.has_placed(docket.number) {
      placed_docket(published, docket.number, docket.consolidated_with)
    } else {
      docket
    }
  })

  current + published.rows().map(row => {
    entry = published.entry(row.merged) else panic("every row has an entry")
    placed_docket(published, row.former, [entry.lead])
  })
}

spec fn stands_for(seen: Docket, docket: Docket, published: Table) -> Bool {
  seen.number == docket.number
    and seen.consolidated_with == docket.consolidated_with
    and (published.has_placed(docket.number) or seen == docket)
}

fn placed_docket(published: Table, number: OldNumber, links: [OldNumber]) -> Docket {
  merged = published.resolve(:former(number)) else panic("the case was placed")
  Docket {
    number,
    year: merged.year,
    case_type: merged.case_type,
    filed: published.filing_date(number),
    consolidated_with: copy links,
  }
}

spec fn lead_of(table: Table, former: OldNumber) -> OldNumber? {
  if table.resolve(:former(former)) is some(merged) { table.entry(merged)?.lead } else { none }
}

pub spec fn share_a_number(a: OldNumber, b: OldNumber, table: Table) -> Bool {
  table.has_placed(a) and table.resolve(:former(a)) == table.resolve(:former(b))
}

pub spec fn splits_no_number(side: Set<OldNumber>, table: Table) -> Bool {
  every a: OldNumber {
    every b: OldNumber {
      if share_a_number(a, b, table) { side.has(a) == side.has(b) }
    }
  }
}

// Cases that share a new number are in one group.
pub spec fn keeps_numbers_whole(grouping: Grouping, table: Table) -> Bool {
  every a: OldNumber {
    every b: OldNumber {
      if share_a_number(a, b, table) {
        head_of(grouping, a) is some(head) and head_of(grouping, b) == head
      }
    }
  }
}

pub spec fn head_of(grouping: Grouping, number: OldNumber) -> Size? {
  if grouping.positions.get(number) is some(at) { grouping.heads.get(at) } else { none }
}

pub fn published_numbers(published: Table, grouping: Grouping) -> GroupNumbers {
  proved require grouping.is_valid()

  claim lists_each_group(result, published, grouping)

  var by_head = Map<Size, List<NewNumber>>()
  for at, record in grouping.records {
    invariant every _, numbers in by_head {
      numbers.size > 0 and numbers.all_distinct(number => number)
    }

    invariant every head: Size {
      every number: NewNumber {
        (by_head.get(head) is some(numbers) and numbers.has(number))
          == (is_in_group(number, published, grouping, head)
            and published.entry(number) is some(entry)
            and grouping.positions.get(entry.lead) is some(done)
            and done < at)
      }
    }

    // Each number has one lead, so it's only added once.
    if published.resolve(:former(record.number)) is some(merged)
        and published.entry(merged)?.lead == record.number {
      by_head.get_or_insert(grouping.heads[at], []).push(merged)
    }
  }

  Map.of_pairs(
    by_head.map((head, numbers) => (head, Frozen.of(numbers.sorted_by(number => number.order()))))
  )
}

pub spec fn lists_each_group(
  group_numbers: GroupNumbers,
  published: Table,
  grouping: Grouping,
) -> Bool {
  (every _, numbers in group_numbers {
    numbers.value.size > 0 and numbers.value.all_distinct(number => number)
  })
    and every head: Size {
      every number: NewNumber {
        (group_numbers.get(head) is some(numbers) and numbers.value.has(number))
          == is_in_group(number, published, grouping, head)
      }
    }
}

pub spec fn is_in_group(
  number: NewNumber,
  published: Table,
  grouping: Grouping,
  head: Size,
) -> Bool {
  published.entry(number) is some(entry) and head_of(grouping, entry.lead) == head
}

pub fn first_strays(strays: [StrayLink], grouping: Grouping) -> GroupStrays {
  claim every stray in strays {
    head_of(grouping, stray.on) is some(head) and result.has(head)
  }

  claim every head, stray in result { strays.has(stray) and head_of(grouping, stray.on) == head }

  var by_head = GroupStrays()
  for stray in strays.sorted_by(stray => stray.order()) {
    head = grouping.heads[grouping.positions[stray.on]]
    if not by_head.has(head) { by_head[head] = stray }
  }

  by_head
}
