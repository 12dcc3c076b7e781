// The rules that place or report one waiting number. Every edition goes by these.

import ./consolidation { Record }
import ./numbers { NewNumber, OldNumber }
import ./tables { Case, Reason, StrayLink, Table }

// `head` is the first record in the group, and has to have had its turn unless it's this one.
// `numbers` are the group's published numbers, and `stray` its first stray link. A first edition's
// groups have neither, and this is inlined so that a first edition doesn't pay for them.
pub inline fn place(
  edit table: Table,
  record: Record,
  head: Record,
  numbers: Frozen<List<NewNumber>>? = none,
  stray: StrayLink? = none,
) {
  proved require not table.has(record.number)
  proved require if numbers is some(all) {
    every number in all.value { table.entry(number) is not none }
  }

  claim table.division == old table.division and table.edition == old table.edition
  claim table.former_divisions == old table.former_divisions
  claim every number: NewNumber {
    if (old table).entry(number) is not none { table.entry(number) is not none }
  }

  claim every other: OldNumber {
    other == record.number
      or (table.places_alike(old table, other)
        and identical(table.unplaced.get(other), (old table).unplaced.get(other)))
  }

  claim follows_rules(table, record, head, numbers, stray)
  claim if numbers is none and record.number == head.number {
    if table.resolve(:former(record.number)) is some(merged) { (old table).entry(merged) is none }
  }

  filing = match record.status {
    :sound(filing) => filing
    :faulty(fault) => return table.add_unplaced(record.number, :faulty(fault), none)
  }

  case = Case { number: record.number, filed: filing.date, edition: table.edition }
  if reason_to_wait(head, numbers, stray) is some(reason) {
    table.add_unplaced(record.number, reason, filing.date)
  } else if numbers is some(all) {
    table.add_member(case, all.value[0])
  } else if record.number == head.number {
    _ = table.add_lead(case, filing.year, filing.case_type)
  } else {
    merged = table.resolve(:former(head.number)) else panic("a lead is placed first")
    table.add_member(case, merged)
  }
}

// Returns what holds back a group's sound cases: a fault, or else a stray link, or else a conflict.
fn reason_to_wait(head: Record, numbers: Frozen<List<NewNumber>>?, stray: StrayLink?) -> Reason? {
  if head.status is :faulty(_) { return :consolidated_with(head.number) }
  if stray is some(link) { return :stray_link(link.on, link.to) }
  if numbers is some(all) and all.value.size != 1 { :in_conflict(all) } else { none }
}

pub spec fn follows_rules(
  table: Table,
  record: Record,
  head: Record,
  numbers: Frozen<List<NewNumber>>?,
  stray: StrayLink?,
) -> Bool {
  reason = table.unplaced.get(record.number)
  match (record.status, head.status) {
    (:faulty(fault), _) => reason is some(:faulty(given)) and given == fault
    (:sound(_), :faulty(_)) => reason is some(:consolidated_with(other)) and other == head.number
    (:sound(_), :sound(_)) if stray is some(link) => {
      reason is some(:stray_link(on, to)) and on == link.on and to == link.to
    }
    (:sound(filing), :sound(_)) => if numbers is some(all) and all.value.size != 1 {
      reason is some(:in_conflict(named)) and named.value == all.value
    } else {
      table.resolve(:former(record.number)) is some(merged)
        and table.case(record.number)
          == Case { number: record.number, filed: filing.date, edition: table.edition }
        and if numbers is some(all) {
          merged == all.value[0]
        } else {
          table.resolve(:former(head.number)) == merged
        }
    }
  }
}
