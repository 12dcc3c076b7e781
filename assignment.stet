// Fills in the table from both divisions' dockets.

import ./consolidation { Grouping, group, no_link_leaves }
import ./dockets { Docket, is_listed }
import ./numbers { DivisionCode, NewNumber, OldNumber }
import ./tables { Entry, Table }

pub fn assign_numbers(division: DivisionCode, dockets: [Docket]) -> Table {
  claim result.division == division

  // No number is lost, whether it's listed or only linked to.
  claim every docket in dockets {
    is_accounted_for(result, docket.number)
      and every link in docket.consolidated_with { is_accounted_for(result, link) }
  }

  // Consolidated cases resolve alike, and others never do.
  claim every docket in dockets {
    every link in docket.consolidated_with {
      result.resolve(:former(link)) == result.resolve(:former(docket.number))
    }
  }

  claim every side: Set<OldNumber> {
    if no_link_leaves(side, dockets) {
      every docket in dockets {
        if entry_for(result, docket.number) is some(entry) {
          side.has(entry.lead) == side.has(docket.number)
        }
      }
    }
  }

  // The lead is a listed case in the group, and no member was filed before it.
  claim every docket in dockets {
    if result.resolve(:former(docket.number)) is some(number) {
      result.entry(number) is some(entry)
        and is_listed(entry.lead, dockets)
        and result.resolve(:former(entry.lead)) == number
        and docket.filed is some(filed)
        and entry.filed.day_number() <= filed.day_number()
        and if entry.lead == docket.number { entry.filed == filed and number.year == docket.year }
    }
  }

  place_all(division, group(dockets))
}

spec fn is_accounted_for(table: Table, number: OldNumber) -> Bool {
  (table.resolve(:former(number)) is not none) != table.unplaced.has(number)
}

spec fn entry_for(table: Table, number: OldNumber) -> Entry? {
  if table.resolve(:former(number)) is some(merged) { table.entry(merged) } else { none }
}

fn place_all(division: DivisionCode, grouping: Grouping) -> Table {
  proved require grouping.is_valid()

  claim result.division == division
  claim every at in 0..grouping.records.size { is_settled(result, grouping, at) }

  var table = Table.empty(division)
  for at, record in grouping.records {
    invariant table.division == division
    invariant every done in 0..at { is_settled(table, grouping, done) }
    invariant every waiting in grouping.records[at..] {
      table.resolve(:former(waiting.number)) is none and not table.unplaced.has(waiting.number)
    }

    invariant every number: NewNumber {
      if table.entry(number) is some(entry) {
        every later in at..grouping.records.size {
          grouping.records[later].status is :sound(filing)
            and entry.filed.day_number() <= filing.date.day_number()
        }
      }
    }

    head = grouping.records[grouping.heads[at]]
    match (record.status, head.status) {
      (:faulty(fault), _) => table.add_unplaced(record.number, :faulty(fault))
      (:sound(_), :faulty(_)) => table.add_unplaced(record.number, :consolidated_with(head.number))
      (:sound(filing), :sound(_)) => if grouping.heads[at] == at {
        _ = table.add_lead(record.number, filing)
      } else {
        table.add_member(record.number, head.number)
      }
    }
  }

  table
}

// The record has its head's new number if its head is sound, and is reported if not.
spec fn is_settled(table: Table, grouping: Grouping, at: Size) -> Bool {
  number = grouping.records[at].number
  head = grouping.records[grouping.heads[at]]
  if head.status is :sound(filing) {
    not table.unplaced.has(number)
      and table.resolve(:former(number)) is some(merged)
      and table.resolve(:former(head.number)) == merged
      and merged.year == filing.year
      and table.entry(merged) == Entry { number: merged, lead: head.number, filed: filing.date }
  } else {
    table.unplaced.has(number) and table.resolve(:former(number)) is none
  }
}
