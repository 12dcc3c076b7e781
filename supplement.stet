// Makes the next edition from the published one and both divisions' current dockets. A number that
// the published edition didn't place is waiting.

import ./consolidation { Grouping, group }
import ./dockets { Docket }
import ./numbers { NewNumber, OldNumber }
import ./saving { saved_reason }
import ./tables { Case, Table }

// The published numbers of each group that has any, by the position of the group's head.
type GroupNumbers = Map<Size, Frozen<List<NewNumber>>>

pub fn next_edition(take published: Table, dockets: [Docket]) -> Table {
  table = place_waiting(published, group(with_published(published, dockets)))
  if table.newly_placed().is_empty() and has_same_report(table, published) {
    published
  } else {
    table
  }
}

// Returns the dockets as a supplement sees them. Each placed case is listed with its published
// details, keeps its current links, and is also linked to its lead.
fn with_published(published: Table, dockets: [Docket]) -> List<Docket> {
  current = dockets.map(docket => {
    if published.has_placed(docket.number) {
      placed_docket(published, docket.number, docket.consolidated_with)
    } else {
      docket
    }
  })

  current + published.rows().map(row => {
    entry = published.entry(row.merged) else panic("every row has an entry")
    placed_docket(published, row.former, [entry.lead])
  })
}

fn placed_docket(published: Table, number: OldNumber, links: [OldNumber]) -> Docket {
  merged = published.resolve(:former(number)) else panic("the case was placed")
  Docket {
    number,
    year: merged.year,
    case_type: merged.case_type,
    filed: published.filing_date(number),
    consolidated_with: copy links,
  }
}

fn place_waiting(published: Table, grouping: Grouping) -> Table {
  group_numbers = published_numbers(published, grouping)
  var table = published.successor()
  for at, record in grouping.records {
    if published.has_placed(record.number) { continue }

    head = grouping.records[grouping.heads[at]]
    match (record.status, head.status) {
      (:faulty(fault), _) => table.add_unplaced(record.number, :faulty(fault), none)
      (:sound(filing), :faulty(_)) => {
        table.add_unplaced(record.number, :consolidated_with(head.number), filing.date)
      }
      (:sound(filing), :sound(_)) => {
        case = Case { number: record.number, filed: filing.date, edition: table.edition }
        if group_numbers.get(grouping.heads[at]) is some(numbers) {
          if numbers.value is [merged] {
            table.add_member(case, merged)
          } else {
            table.add_unplaced(record.number, :in_conflict(numbers), filing.date)
          }
        } else if grouping.heads[at] == at {
          _ = table.add_lead(case, filing.year, filing.case_type)
        } else {
          merged = table.resolve(:former(head.number)) else panic("a lead is placed first")
          table.add_member(case, merged)
        }
      }
    }
  }

  table.set_conflicts(group_numbers.filter_map((_, numbers) => {
    if numbers.value.size > 1 { numbers.value } else { none }
  }))

  table
}

fn published_numbers(published: Table, grouping: Grouping) -> GroupNumbers {
  var by_head = Map<Size, List<NewNumber>>()
  for at, record in grouping.records {
    // Each number has one lead, so it's only added once.
    if published.resolve(:former(record.number)) is some(merged)
        and published.entry(merged)?.lead == record.number {
      by_head.get_or_insert(grouping.heads[at], []).push(merged)
    }
  }

  Map.of_pairs(
    by_head.map((head, numbers) => (head, Frozen.of(numbers.sorted_by(number => number.order()))))
  )
}

// The reasons are compared as they're saved, or a long conflict would be compared once for each.
fn has_same_report(a: Table, b: Table) -> Bool {
  a.conflicts == b.conflicts
    and a.unplaced.map((number, reason) => (number, saved_reason(reason)))
      == b.unplaced.map((number, reason) => (number, saved_reason(reason)))
}
