// Generated dockets, and generated changes to a saved table, for damage.tests.

import random
import time
import ./renumbering {
  Docket, Fault, NewNumber, OldNumber, SavedReason, SavedTable, StrayLink, UnplacedRow,
}
import ./samples { cv, link_to }

fn one_of<T: Copy>(edit rng: random.Rng, choices: [T]) -> T { choices[rng.below(choices.size)] }

fn any_old_number(edit rng: random.Rng) -> OldNumber {
  division = if rng.below(12) == 0 { "East" } else { one_of(edit rng, ["North", "South"]) }
  OldNumber { division, printed: one_of(edit rng, ["1", "2", "3", "4", "10", "a", "A", " "]) }
}

fn any_date(edit rng: random.Rng) -> time.Date {
  time.Date.of(2019, 6, 1 + rng.below(3)) else panic("June has those days")
}

fn any_new_number(edit rng: random.Rng) -> NewNumber {
  case_type = one_of(edit rng, ["CV", "CV", "CV", "CV", "CR", "cv", "CV "])
  NewNumber { ..cv(1 + rng.below(4)), case_type }
}

pub fn any_docket(edit rng: random.Rng, may_link_to_new: Bool) -> Docket {
  Docket {
    number: any_old_number(edit rng),
    year: if rng.below(20) == 0 { 19 } else { 2019 },
    case_type: if rng.below(20) == 0 { "" } else { one_of(edit rng, ["CV", "CV", "cv", "CR"]) },
    filed: if rng.below(12) == 0 { none } else { any_date(edit rng) },
    consolidated_with: List.filled_by(one_of(edit rng, [0, 0, 0, 0, 1, 1, 2]), _ => {
      if may_link_to_new and rng.below(3) > 0 {
        link_to(any_new_number(edit rng))
      } else {
        any_old_number(edit rng)
      }
    }),
  }
}

fn alter_rows(edit rng: random.Rng, edit saved: SavedTable) {
  if saved.rows.is_empty() { return }
  other = one_of(edit rng, saved.rows)
  at = rng.below(saved.rows.size)
  row = saved.rows[at]
  match rng.below(7) {
    0 => saved.rows[at].former = any_old_number(edit rng)
    1 => saved.rows[at].filed = any_date(edit rng)
    2 => saved.rows[at].edition = 1 + rng.below(saved.edition)
    3 => saved.rows[at].merged = other.merged
    4 => {
      for edit each_row in saved.rows {
        if each_row.merged == row.merged { each_row.is_lead = each_row.former == row.former }
      }
    }
    5 => {
      for edit each_row in saved.rows {
        if each_row.merged == row.merged {
          each_row.merged = other.merged
        } else if each_row.merged == other.merged {
          each_row.merged = row.merged
        }
      }
    }
    else => {
      case_type = any_new_number(edit rng).case_type
      for edit each_row in saved.rows {
        if each_row.merged.case_type == row.merged.case_type {
          each_row.merged.case_type = case_type
        }
      }
    }
  }
}

fn alter_report(edit rng: random.Rng, edit saved: SavedTable) {
  numbers = saved.rows.map(row => row.former) + saved.unplaced.map(row => row.former)
  named = one_of(edit rng, numbers + [any_old_number(edit rng)])
  stray = StrayLink { on: named, to: any_new_number(edit rng) }
  StrayLink { on, to } = one_of(edit rng, saved.stray_links + [stray])
  reasons: List<SavedReason> = [
    :faulty(one_of(edit rng, Fault.all)),
    :faulty(:not_listed),
    :consolidated_with(named),
    :stray_link(on, to),
    :in_conflict(saved.conflicts.first()?.first() else cv(1)),
  ]

  reason = one_of(edit rng, reasons)
  is_dated = (reason is :faulty(_)) == (rng.below(8) == 0)
  filed = if is_dated { some(any_date(edit rng)) } else { none }
  match rng.below(6) {
    0 => saved.unplaced.push(UnplacedRow { former: any_old_number(edit rng), reason, filed })
    1 => saved.unplaced.retain(row => row.former != named)
    2 => {
      for edit row in saved.unplaced {
        if row.former == named { row = UnplacedRow { former: named, reason, filed } }
      }
    }
    3 => saved.stray_links.push(stray)
    4 => saved.stray_links.retain(link => link.on != on)
    else => saved.conflicts.push([cv(1 + rng.below(2)), cv(2 + rng.below(2))])
  }
}

// The counts are kept right, or they'd give most of it away.
pub fn altered(edit rng: random.Rng, take saved: SavedTable) -> SavedTable {
  for _ in 0..=rng.below(2) {
    match rng.below(20) {
      0 => saved.former_divisions.1 = one_of(edit rng, ["North", "East"])
      1 => saved.made_from = "00"
      2 => {
        saved.edition = 1 + rng.below(4)
        saved.made_from = if saved.edition > 1 { "00" } else { none }
      }
      3..=9 => alter_rows(edit rng, edit saved)
      else => alter_report(edit rng, edit saved)
    }
  }

  recounted(saved)
}

// Returns the table with counts that agree with its lists.
pub fn recounted(take saved: SavedTable) -> SavedTable {
  saved.row_count = saved.rows.size
  saved.unplaced_count = saved.unplaced.size
  saved.stray_link_count = saved.stray_links.size
  saved.numbers_in_conflict = saved.conflicts.sum(numbers => numbers.size)
  saved
}
