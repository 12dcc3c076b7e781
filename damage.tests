// A saved table should read back just if some dockets could give it. So this alters published
// tables, and for each that still reads back, finds those dockets and runs them.

import random
import time
import ./renumbering {
  Docket, FakeRecords, Fault, Merger, NewNumber, OldNumber, Records, SavedReason, SavedTable,
  StrayLink, Table, UnplacedRow, prepare, prepare_supplement, publish, read_back,
}
import ./samples { civil, cv, date, expect_same_answers, link_to, merger, north, south, undated }
import ./service { latest_saved }

with renumbering

fn one_of<T: Copy>(edit rng: random.Rng, choices: [T]) -> T { choices[rng.below(choices.size)] }

fn any_old_number(edit rng: random.Rng) -> OldNumber {
  division = if rng.below(12) == 0 { "East" } else { one_of(edit rng, ["North", "South"]) }
  OldNumber { division, printed: one_of(edit rng, ["1", "2", "3", "4", "10", "a", "A", " "]) }
}

fn any_date(edit rng: random.Rng) -> time.Date {
  time.Date.of(2019, 6, 1 + rng.below(3)) else panic("June has those days")
}

fn any_new_number(edit rng: random.Rng) -> NewNumber {
  case_type = one_of(edit rng, ["CV", "CV", "CV", "CV", "CR", "cv", "CV "])
  NewNumber { ..cv(1 + rng.below(4)), case_type }
}

fn any_docket(edit rng: random.Rng, may_link_to_new: Bool) -> Docket {
  Docket {
    number: any_old_number(edit rng),
    year: if rng.below(20) == 0 { 19 } else { 2019 },
    case_type: if rng.below(20) == 0 { "" } else { one_of(edit rng, ["CV", "CV", "cv", "CR"]) },
    filed: if rng.below(12) == 0 { none } else { any_date(edit rng) },
    consolidated_with: List.filled_by(one_of(edit rng, [0, 0, 0, 0, 1, 1, 2]), _ => {
      if may_link_to_new and rng.below(3) > 0 {
        link_to(any_new_number(edit rng))
      } else {
        any_old_number(edit rng)
      }
    }),
  }
}

fn prepare_next(merger: Merger, dockets: [Docket]) -> Table {
  for division in [merger.first, merger.second] {
    Records.replace_dockets(division, dockets.filter(docket => docket.number.division == division))
  }

  if Records.saved_table("CEN") is none { prepare(merger) } else { prepare_supplement("CEN") }
}

fn alter_rows(edit rng: random.Rng, edit saved: SavedTable) {
  if saved.rows.is_empty() { return }
  other = one_of(edit rng, saved.rows)
  at = rng.below(saved.rows.size)
  row = saved.rows[at]
  match rng.below(7) {
    0 => saved.rows[at].former = any_old_number(edit rng)
    1 => saved.rows[at].filed = any_date(edit rng)
    2 => saved.rows[at].edition = 1 + rng.below(saved.edition)
    3 => saved.rows[at].merged = other.merged
    4 => {
      for edit each_row in saved.rows {
        if each_row.merged == row.merged { each_row.is_lead = each_row.former == row.former }
      }
    }
    5 => {
      for edit each_row in saved.rows {
        if each_row.merged == row.merged {
          each_row.merged = other.merged
        } else if each_row.merged == other.merged {
          each_row.merged = row.merged
        }
      }
    }
    else => {
      case_type = any_new_number(edit rng).case_type
      for edit each_row in saved.rows {
        if each_row.merged.case_type == row.merged.case_type {
          each_row.merged.case_type = case_type
        }
      }
    }
  }
}

fn alter_report(edit rng: random.Rng, edit saved: SavedTable) {
  numbers = saved.rows.map(row => row.former) + saved.unplaced.map(row => row.former)
  named = one_of(edit rng, numbers + [any_old_number(edit rng)])
  stray = StrayLink { on: named, to: any_new_number(edit rng) }
  StrayLink { on, to } = one_of(edit rng, saved.stray_links + [stray])
  reasons: List<SavedReason> = [
    :faulty(one_of(edit rng, Fault.all)),
    :faulty(:not_listed),
    :consolidated_with(named),
    :stray_link(on, to),
    :in_conflict(saved.conflicts.first()?.first() else cv(1)),
  ]

  reason = one_of(edit rng, reasons)
  is_dated = (reason is :faulty(_)) == (rng.below(8) == 0)
  filed = if is_dated { some(any_date(edit rng)) } else { none }
  match rng.below(6) {
    0 => saved.unplaced.push(UnplacedRow { former: any_old_number(edit rng), reason, filed })
    1 => saved.unplaced.retain(row => row.former != named)
    2 => {
      for edit row in saved.unplaced {
        if row.former == named { row = UnplacedRow { former: named, reason, filed } }
      }
    }
    3 => saved.stray_links.push(stray)
    4 => saved.stray_links.retain(link => link.on != on)
    else => saved.conflicts.push([cv(1 + rng.below(2)), cv(2 + rng.below(2))])
  }
}

// The counts are kept right, or they'd give most of it away.
fn altered(edit rng: random.Rng, take saved: SavedTable) -> SavedTable {
  for _ in 0..=rng.below(2) {
    match rng.below(20) {
      0 => saved.former_divisions.1 = one_of(edit rng, ["North", "East"])
      1 => saved.made_from = "00"
      2 => {
        saved.edition = 1 + rng.below(4)
        saved.made_from = if saved.edition > 1 { "00" } else { none }
      }
      3..=9 => alter_rows(edit rng, edit saved)
      else => alter_report(edit rng, edit saved)
    }
  }

  saved.row_count = saved.rows.size
  saved.unplaced_count = saved.unplaced.size
  saved.stray_link_count = saved.stray_links.size
  saved.numbers_in_conflict = saved.conflicts.sum(numbers => numbers.size)
  saved
}

// Returns a docket for each case that was placed by then, linked to the others under its number.
fn placed_dockets(saved: SavedTable, edition: Int) -> List<Docket> {
  rows = saved.rows.filter(row => row.edition <= edition)
  rows.map(row => Docket {
    number: row.former,
    year: row.merged.year,
    case_type: row.merged.case_type,
    filed: row.filed,
    consolidated_with: rows.filter(other => other.merged == row.merged).map(other => other.former),
  })
}

// An earlier edition has a fault of its own, so that it's a new edition even if it places nothing.
// It reports each stray link too, on a spelling of its docket's number that holds nobody back.
fn earlier_dockets(saved: SavedTable, edition: Int) -> List<Docket> {
  filler = undated(OldNumber { division: saved.former_divisions.0, printed: "filler {edition}" })
  strays = saved.stray_links.filter(_ => edition > 1).map(link => {
    undated(OldNumber { ..link.on, printed: "{link.on.printed}\u{feff}" }, [link_to(link.to)])
  })

  placed_dockets(saved, edition) + [filler] + strays
}

fn dockets_for(row: UnplacedRow) -> List<Docket> {
  docket = Docket { ..undated(row.former), filed: row.filed }
  dated = Docket { ..docket, filed: time.Date.of(2019, 1, 1) }
  match row.reason {
    :faulty(:blank_number) | :faulty(:no_filing_date) => [docket]
    :faulty(:bad_year) => [Docket { ..dated, year: 19 }]
    :faulty(:no_case_type) => [Docket { ..dated, case_type: "" }]
    :faulty(:conflicting_records) => [dated, Docket { ..dated, year: 2020 }]
    :faulty(:not_listed) => []
    :consolidated_with(other) | :stray_link(other, _) => {
      [Docket { ..docket, consolidated_with: [other] }]
    }
    :in_conflict(first) => [Docket { ..docket, consolidated_with: [link_to(first)] }]
  }
}

// Returns the dockets that might give the last edition. Some docket has to link to the unlisted
// numbers that no reason blames, so there's a choice for each.
fn last_dockets(saved: SavedTable) -> List<List<Docket>> {
  var dockets = placed_dockets(saved, saved.edition) + saved.unplaced.flat_map(dockets_for)
  for edit docket in dockets {
    strays = saved.stray_links.filter(link => link.on == docket.number).map(link => link.to)
    docket.consolidated_with += strays.map(link_to)
    for numbers in saved.conflicts {
      rows = saved.rows.filter(row => numbers.has(row.merged)).map(row => row.former)
      if rows.has(docket.number) { docket.consolidated_with += rows }
    }
  }

  unlisted = saved.unplaced
    .filter(row => row.reason == :faulty(:not_listed))
    .map(row => row.former)
    .filter(number => saved.unplaced.all(row => row.reason != :consolidated_with(number)))
  if unlisted.is_empty() { return [dockets] }
  dockets.map(docket => dockets + [Docket { ..docket, consolidated_with: unlisted }])
}

fn some_dockets_give(saved: SavedTable, table: Table) -> Bool {
  (first, second) = saved.former_divisions
  between = Merger { first, second, merged: "CEN" }
  with Records = FakeRecords.new() {
    for edition in 1..saved.edition {
      publish(prepare_next(between, earlier_dockets(saved, edition)))
    }

    last_dockets(saved).any(dockets => {
      given = prepare_next(between, dockets)
      given.edition == table.edition
        and (given.made_from is none) == (table.made_from is none)
        and given.rows() == table.rows()
        and given.report() == table.report()
    })
  }
}

test "a published table reads back, and an altered one only if some dockets give it" (seed: u64) {
  var rng = random.new(seed), dockets = List<Docket>()
  for round in 0..3 {
    dockets.retain(_ => rng.below(4) > 0)
    for _ in 0..rng.below(7) { dockets.push(any_docket(edit rng, round > 0)) }
    published = prepare_next(merger(), dockets)
    publish(published)
    expect_same_answers(read_back("CEN"), published)

    // So does the table as it was saved before stray links and fingerprints were kept.
    whole = latest_saved()
    older = SavedTable { ..whole, made_from: none, stray_links: [], stray_link_count: 0 }
    Records.read_table.answer_next(:found(older))
    expect read_back("CEN").unplaced == published.unplaced

    for _ in 0..6 {
      saved = altered(edit rng, whole)
      Records.read_table.answer_next(:found(saved))
      table = read_back("CEN") catch :damaged(_) { continue }
      expect some_dockets_give(saved, table)
    }
  }
}

// In this second edition, 00001 and 00002 are a conflict that holds back South's 1. The stray links
// on 00003's case hold back South's 2, and South's 3 has one of its own. 00004 is new, with a tie.
fn busy_edition() -> SavedTable {
  first = ["1", "2", "3"].map(printed => civil(north(printed), "2019-03-01"))
  publish(prepare_next(merger(), first))
  publish(
    prepare_next(
      merger(),
      first + [
        civil(north("3"), "2019-03-01", [link_to(cv(8)), link_to(cv(9))]),
        civil(north("4"), "2019-04-01", [north("5")]),
        civil(north("5"), "2019-04-01"),
        civil(south("1"), "2019-05-01", [north("1"), north("2")]),
        civil(south("2"), "2019-05-01", [north("3")]),
        civil(south("3"), "2019-05-01", [link_to(cv(7))]),
      ],
    )
  )

  latest_saved()
}

fn damage_to(saved: SavedTable) -> Text {
  Records.read_table.answer_next(:found(SavedTable {
    ..saved,
    unplaced_count: saved.unplaced.size,
    stray_link_count: saved.stray_links.size,
  }))

  _ = read_back("CEN") catch :damaged(why) { return why.replace("CEN-2019-CV-0000", "#") }
  "none"
}

test "each stray link has to be one that a supplement could report" {
  saved = busy_edition()
  StrayLink { on, to } = each(
    StrayLink { on: south("3"), to: NewNumber { ..cv(8), case_type: "cv" } },
    StrayLink { on: south("3"), to: NewNumber { ..cv(8), division: "MID" } },
    StrayLink { on: north("3"), to: cv(1) },
    StrayLink { on: south("3"), to: cv(6) },
    StrayLink { on: south("1"), to: cv(9) },
    StrayLink { on: north("5"), to: cv(9) },
    StrayLink { on: north("6"), to: cv(9) },
  )

  stray_links = saved.stray_links + [StrayLink { on, to }]
  expect damage_to(SavedTable { ..saved, stray_links })
    == "{on} can't have a stray link to {to}".replace("CEN-2019-CV-0000", "#")
  expect damage_to(SavedTable { ..saved, stray_links: copy saved.stray_links[1..] })
    == "3 (South) can't have a stray link to #7"
}

test "each reason has to agree with the rest of the table" {
  saved = busy_edition()
  day = date("2019-05-01")
  untrue: List<(SavedReason, time.Date?)> = [
    (:stray_link(north("3"), cv(9)), day),
    (:consolidated_with(south("2")), day),
    (:faulty(:bad_year), day),
    (:in_conflict(cv(1)), none),
  ]

  (reason, filed) = each(untrue)
  unplaced = saved.unplaced + [UnplacedRow { former: south("9"), reason, filed }]
  expect damage_to(SavedTable { ..saved, unplaced }) == "9 (South) has a reason that can't be true"

  stray_links = saved.stray_links + [StrayLink { on: north("2"), to: cv(9) }]
  expect damage_to(SavedTable { ..saved, stray_links })
    == "1 (South) has a reason that can't be true"
}

test "a conflict, a lead and an unlisted number have to fit the rows" {
  var saved = busy_edition()
  expect damage_to(saved) == "none"
  expect damage_to(SavedTable { ..saved, conflicts: [[cv(1), cv(4)]] })
    == "#4 is in conflict, but this edition placed a case under it"

  saved.unplaced.push(UnplacedRow { former: south("9"), reason: :faulty(:not_listed), filed: none })
  expect damage_to(saved) == "no docket can have linked to 9 (South)"

  saved.rows[3].is_lead = false
  saved.rows[4].is_lead = true
  expect damage_to(saved) == "4 (North) ties with its lead, and was placed first"
}
