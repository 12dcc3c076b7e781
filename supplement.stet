// Makes the next edition from the published one and both divisions' current dockets. A number that
// the published edition didn't place is waiting.

import ./consolidation { Grouping, no_link_leaves }
import ./dockets { Docket, has_no_fault, is_linked_to, is_listed }
import ./numbers { NewNumber, OldNumber }
import ./placing { follows_rules, place }
import ./regrouping {
  GroupNumbers, GroupStrays, first_strays, group_with_published, head_of, is_in_group, is_screened,
  keeps_numbers_whole, lists_each_group, published_numbers, share_a_number, splits_no_number,
}
import ./saving { has_same_report, saved_form }
import ./tables { Case, StrayLink, Table }

// `dockets` and `strays` are what `current_links` returned, so each link here gives an old number.
pub fn next_edition(published: Table, dockets: [Docket], strays: [StrayLink]) -> Table {
  claim result.division == published.division
  claim result.former_divisions == published.former_divisions
  claim identical(result, published)
    or (result.edition == published.edition + 1
      and result.made_from == saved_form(published).fingerprint())

  // What's in print stays true.
  claim every former: OldNumber {
    if published.has_placed(former) { result.places_alike(published, former) }
  }

  claim every number: NewNumber {
    if published.entry(number) is not none { result.entry(number) is not none }
  }

  // No number is lost, and none is made up.
  claim every docket in dockets {
    result.has(docket.number) and every link in docket.consolidated_with { result.has(link) }
  }

  claim every former: OldNumber {
    if result.has(former) {
      published.has_placed(former) or is_listed(former, dockets) or is_linked_to(former, dockets)
    }
  }

  // A waiting case is only placed under the same number as all that it's linked with.
  claim every docket in dockets {
    every link in docket.consolidated_with {
      if is_newly_placed(docket.number, result, published)
          or is_newly_placed(link, result, published) {
        result.resolve(:former(link)) == result.resolve(:former(docket.number))
      }
    }
  }

  // Each stray link is reported, and no case is placed while it has one.
  claim every stray: StrayLink { result.stray_links.has(stray) == strays.has(stray) }
  claim every stray in strays { not is_newly_placed(stray.on, result, published) }

  // No number goes to an unrelated case, so none is reused.
  claim every side: Set<OldNumber> {
    if no_link_leaves(side, dockets) and splits_no_number(side, published) {
      splits_no_number(side, result)
    }
  }

  // A case is placed with its docket's date, and only if its record has no fault.
  claim every former: OldNumber {
    if is_newly_placed(former, result, published) {
      has_no_fault(former, dockets)
        and result.case(former) is some(case)
        and case.edition == result.edition
        and any docket in dockets { docket.number == former and docket.filed == case.filed }
    }
  }

  grouping = group_with_published(published, dockets)
  group_numbers = published_numbers(published, grouping)
  var table = place_waiting(published, grouping, group_numbers, first_strays(strays, grouping))
  table.set_stray_links(strays)
  prove every former: OldNumber {
    if grouping.positions.get(former) is some(at) {
      grouping.records[at].number == former
        and (published.has_placed(former) or is_screened(grouping.records[at], dockets))
        and table.has(former)
    }
  }

  prove every former: OldNumber {
    if is_newly_placed(former, table, published) {
      grouping.positions.get(former) is some(at)
        and grouping.records[at].status is :sound(filing)
        and table.case(former)
          == Case { number: former, filed: filing.date, edition: table.edition }
    }
  }

  prove every a: OldNumber {
    every b: OldNumber {
      if is_newly_placed(a, table, published) and head_of(grouping, a) == head_of(grouping, b) {
        table.resolve(:former(a)) == table.resolve(:former(b))
      }
    }
  }

  if table.newly_placed().is_empty() and has_same_report(table, published) { return published }

  table.set_made_from(saved_form(published).fingerprint())
  table
}

pub spec fn is_newly_placed(former: OldNumber, table: Table, published: Table) -> Bool {
  table.has_placed(former) and not published.has_placed(former)
}

fn place_waiting(
  published: Table,
  grouping: Grouping,
  group_numbers: GroupNumbers,
  group_strays: GroupStrays,
) -> Table {
  proved require grouping.is_valid() and keeps_numbers_whole(grouping, published)
  proved require lists_each_group(group_numbers, published, grouping)

  claim is_built_on(result, published)
  claim keeps_numbers_whole(grouping, result)
  claim every former: OldNumber {
    if result.has(former) { grouping.positions.has(former) }
  }

  claim every at in 0..grouping.records.size {
    is_settled(result, published, grouping, group_numbers, group_strays, at)
  }

  var table = published.successor()
  for at, record in grouping.records {
    invariant is_built_on(table, published)
    invariant keeps_numbers_whole(grouping, table)
    invariant every former: OldNumber {
      if table.has(former) { grouping.positions.has(former) }
    }

    invariant every later in grouping.records[at..] {
      published.has_placed(later.number) or not table.has(later.number)
    }

    invariant every done in 0..at {
      is_settled(table, published, grouping, group_numbers, group_strays, done)
    }

    if published.has_placed(record.number) { continue }

    head_at = grouping.heads[at]
    spec before = table
    head = grouping.records[head_at]
    place(edit table, record, head, group_numbers.get(head_at), group_strays.get(head_at))
    prove head_of(grouping, record.number) == head_at
    prove every other: OldNumber {
      if other != record.number and share_a_number(record.number, other, table) {
        head_of(grouping, other) == head_at
      }
    } by {
      if group_numbers.get(head_at) is some(numbers) {
        prove is_in_group(numbers.value[0], published, grouping, head_at)
        prove published.entry(numbers.value[0]) is some(entry)
          and share_a_number(entry.lead, other, before)
      } else {
        prove share_a_number(grouping.records[head_at].number, other, before)
      }
    }
  }

  table.set_conflicts(group_numbers.filter_map((_, numbers) => {
    if numbers.value.size > 1 { numbers.value } else { none }
  }))

  table
}

spec fn is_built_on(table: Table, published: Table) -> Bool {
  table.division == published.division
    and table.former_divisions == published.former_divisions
    and table.edition == published.edition + 1
    and (every former: OldNumber {
      if published.has_placed(former) { table.places_alike(published, former) }
    })
    and every number: NewNumber {
      if published.entry(number) is not none { table.entry(number) is not none }
    }
}

spec fn is_settled(
  table: Table,
  published: Table,
  grouping: Grouping,
  group_numbers: GroupNumbers,
  group_strays: GroupStrays,
  at: Size,
) -> Bool {
  record = grouping.records[at]
  head_at = grouping.heads[at]
  head = grouping.records[head_at]
  published.has_placed(record.number)
    or follows_rules(table, record, head, group_numbers.get(head_at), group_strays.get(head_at))
}
