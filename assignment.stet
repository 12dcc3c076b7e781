// Makes the first edition from both divisions' dockets.

import ./consolidation { Grouping, group, no_link_leaves }
import ./dockets { Docket, has_fault, has_no_fault, is_listed, plain_case_type }
import ./numbers { Merger, NewNumber, OldNumber }
import ./placing { place }
import ./tables { Entry, Reason, Table }

pub fn assign_numbers(merger: Merger, dockets: [Docket]) -> Table {
  claim result.is_of(merger) and result.edition == 1
  claim result.serials_go_by_filing_date()

  // No number is lost, whether it's listed or only linked to.
  claim every docket in dockets {
    is_accounted_for(result, docket.number)
      and every link in docket.consolidated_with { is_accounted_for(result, link) }
  }

  // Consolidated cases resolve alike, and others never do.
  claim every docket in dockets {
    every link in docket.consolidated_with {
      result.resolve(:former(link)) == result.resolve(:former(docket.number))
    }
  }

  claim every side: Set<OldNumber> {
    if no_link_leaves(side, dockets) {
      every docket in dockets {
        if entry_for(result, docket.number) is some(entry) {
          side.has(entry.lead) == side.has(docket.number)
        }
      }
    }
  }

  // The lead is a listed case in the group, and no member was filed before it.
  claim every docket in dockets {
    if result.resolve(:former(docket.number)) is some(number) {
      result.entry(number) is some(entry)
        and is_listed(entry.lead, dockets)
        and result.resolve(:former(entry.lead)) == number
        and docket.filed is some(filed)
        and entry.filed.day_number() <= filed.day_number()
        and if entry.lead == docket.number {
          entry.filed == filed
            and number.year == docket.year
            and number.case_type == plain_case_type(docket)
        }
    }
  }

  // Each case keeps its docket's date, which a supplement goes by.
  claim every docket in dockets {
    if result.case(docket.number) is some(case) { docket.filed == case.filed and case.edition == 1 }
  }

  // A number is only reported for a fault that's really there, in its record or in its group.
  claim every number, reason in result.unplaced { is_true_reason(number, reason, result, dockets) }

  // No new number goes to a case that doesn't exist, or whose record is in doubt.
  claim every number: OldNumber {
    if result.resolve(:former(number)) is not none {
      is_listed(number, dockets) and has_no_fault(number, dockets)
    }
  }

  place_all(merger, group(dockets))
}

spec fn is_accounted_for(table: Table, number: OldNumber) -> Bool {
  (table.resolve(:former(number)) is not none) != table.unplaced.has(number)
}

spec fn is_true_reason(number: OldNumber, reason: Reason, table: Table, dockets: [Docket]) -> Bool {
  match reason {
    :faulty(fault) => has_fault(number, fault, dockets)
    :consolidated_with(other) => is_listed(number, dockets)
      and table.unplaced.get(other) is some(:faulty(_))
      and every side: Set<OldNumber> {
        if no_link_leaves(side, dockets) { side.has(other) == side.has(number) }
      }
    :stray_link(_, _) | :in_conflict(_) => false  // Only a supplement has published numbers.
  }
}

spec fn entry_for(table: Table, number: OldNumber) -> Entry? {
  if table.resolve(:former(number)) is some(merged) { table.entry(merged) } else { none }
}

fn place_all(merger: Merger, grouping: Grouping) -> Table {
  proved require grouping.is_valid()

  claim result.is_of(merger) and result.edition == 1
  claim result.serials_go_by_filing_date()
  claim every at in 0..grouping.records.size { is_settled(result, grouping, at) }
  claim has_only(result, grouping.positions)

  var table = Table.empty(merger)
  for at, record in grouping.records {
    invariant table.is_of(merger) and table.edition == 1
    invariant table.serials_go_by_filing_date()
    invariant every done in 0..at { is_settled(table, grouping, done) }
    invariant has_only(table, grouping.positions)
    invariant every waiting in grouping.records[at..] {
      table.resolve(:former(waiting.number)) is none and not table.unplaced.has(waiting.number)
    }

    invariant every number: NewNumber {
      if table.entry(number) is some(entry) {
        every later in at..grouping.records.size {
          grouping.records[later].status is :sound(filing)
            and entry.filed.day_number() <= filing.date.day_number()
        }
      }
    }

    place(edit table, record, grouping.records[grouping.heads[at]])
  }

  table
}

// The record has its head's new number if its head is sound, and is reported if not.
spec fn is_settled(table: Table, grouping: Grouping, at: Size) -> Bool {
  number = grouping.records[at].number
  head = grouping.records[grouping.heads[at]]
  if head.status is :sound(filing) {
    not table.unplaced.has(number)
      and table.resolve(:former(number)) is some(merged)
      and table.resolve(:former(head.number)) == merged
      and merged.year == filing.year
      and merged.case_type == filing.case_type
      and table.entry(merged) == Entry { number: merged, lead: head.number, filed: filing.date }
      and table.case(number) is some(case)
      and case.edition == 1
      and grouping.records[at].filed() == case.filed
  } else {
    table.resolve(:former(number)) is none
      and table.unplaced.get(number) is some(reason)
      and match grouping.records[at].status {
        :faulty(fault) => reason == :faulty(fault)
        :sound(_) => reason == :consolidated_with(head.number)
      }
  }
}

spec fn has_only(table: Table, positions: Map<OldNumber, Size>) -> Bool {
  every number: OldNumber {
    positions.has(number)
      or (table.resolve(:former(number)) is none and not table.unplaced.has(number))
  }
}
