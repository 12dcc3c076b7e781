// Works back from a saved table to dockets that give it, for damage.tests.

import time
import ./renumbering {
  Docket, FakeRecords, Merger, OldNumber, Records, SavedTable, Table, UnplacedRow, publish,
}
import ./samples { link_to, undated }
import ./service { prepare_next }

// Returns a docket for each case that was placed by then, linked to the others under its number.
fn placed_dockets(saved: SavedTable, edition: Int) -> List<Docket> {
  rows = saved.rows.filter(row => row.edition <= edition)
  rows.map(row => Docket {
    number: row.former,
    year: row.merged.year,
    case_type: row.merged.case_type,
    filed: row.filed,
    consolidated_with: rows.filter(other => other.merged == row.merged).map(other => other.former),
  })
}

// An earlier edition has a fault of its own, so that it's a new edition even if it places nothing.
// It reports each stray link too, on a spelling of its docket's number that holds nobody back.
fn earlier_dockets(saved: SavedTable, edition: Int) -> List<Docket> {
  filler = undated(OldNumber { division: saved.former_divisions.0, printed: "filler {edition}" })
  strays = saved.stray_links.filter(_ => edition > 1).map(link => {
    undated(OldNumber { ..link.on, printed: "{link.on.printed}\u{feff}" }, [link_to(link.to)])
  })

  placed_dockets(saved, edition) + [filler] + strays
}

fn dockets_for(row: UnplacedRow) -> List<Docket> {
  docket = Docket { ..undated(row.former), filed: row.filed }
  dated = Docket { ..docket, filed: time.Date.of(2019, 1, 1) }
  match row.reason {
    :faulty(:blank_number) | :faulty(:no_filing_date) => [docket]
    :faulty(:bad_year) => [Docket { ..dated, year: 19 }]
    :faulty(:no_case_type) => [Docket { ..dated, case_type: "" }]
    :faulty(:conflicting_records) => [dated, Docket { ..dated, year: 2020 }]
    :faulty(:not_listed) => []
    :consolidated_with(other) | :stray_link(other, _) => {
      [Docket { ..docket, consolidated_with: [other] }]
    }
    :in_conflict(first) => [Docket { ..docket, consolidated_with: [link_to(first)] }]
  }
}

// Returns the dockets that might give the last edition. Some docket has to link to the unlisted
// numbers that no reason blames, so there's a choice for each.
fn last_dockets(saved: SavedTable) -> List<List<Docket>> {
  var dockets = placed_dockets(saved, saved.edition) + saved.unplaced.flat_map(dockets_for)
  for edit docket in dockets {
    strays = saved.stray_links.filter(link => link.on == docket.number).map(link => link.to)
    docket.consolidated_with += strays.map(link_to)
    for numbers in saved.conflicts {
      rows = saved.rows.filter(row => numbers.has(row.merged)).map(row => row.former)
      if rows.has(docket.number) { docket.consolidated_with += rows }
    }
  }

  unlisted = saved.unplaced
    .filter(row => row.reason == :faulty(:not_listed))
    .map(row => row.former)
    .filter(number => saved.unplaced.all(row => row.reason != :consolidated_with(number)))
  if unlisted.is_empty() { return [dockets] }
  dockets.map(docket => dockets + [Docket { ..docket, consolidated_with: unlisted }])
}

pub fn some_dockets_give(saved: SavedTable, table: Table) -> Bool {
  (first, second) = saved.former_divisions
  between = Merger { first, second, merged: "CEN" }
  with Records = FakeRecords.new() {
    for edition in 1..saved.edition {
      publish(prepare_next(between, earlier_dockets(saved, edition)))
    }

    last_dockets(saved).any(dockets => {
      given = prepare_next(between, dockets)
      given.edition == table.edition
        and (given.made_from is none) == (table.made_from is none)
        and given.rows() == table.rows()
        and given.report() == table.report()
    })
  }
}
