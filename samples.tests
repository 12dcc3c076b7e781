// Short ways to write dockets and the answers to them, which the other tests share.

import time
import ./dockets { Docket }
import ./numbers { Merger, NewNumber, OldNumber, Serial }
import ./saving { SavedTable }
import ./tables { Case, Table }

pub fn merger() -> Merger { Merger { first: "North", second: "South", merged: "CEN" } }

pub fn north(printed: Str) -> OldNumber { OldNumber { division: "North", printed } }

pub fn south(printed: Str) -> OldNumber { OldNumber { division: "South", printed } }

// A link may give the merged division, though no docket is in it.
pub fn central(printed: Str) -> OldNumber { OldNumber { division: "CEN", printed } }

pub fn link_to(number: NewNumber) -> OldNumber { central(number.text()) }

pub fn date(text: Str) -> time.Date { time.Date.parse(text) else panic("a test's date is valid") }

// Returns a civil case whose year is that of its filing date.
pub fn civil(number: OldNumber, filed: Str, links: [OldNumber] = []) -> Docket {
  day = date(filed)
  Docket { number, year: day.year, case_type: "CV", filed: day, consolidated_with: copy links }
}

pub fn undated(number: OldNumber, links: [OldNumber] = []) -> Docket {
  Docket { ..civil(number, "2019-01-01", links), filed: none }
}

pub fn cv(serial: Serial) -> NewNumber {
  NewNumber { division: "CEN", year: 2019, case_type: "CV", serial }
}

// The first edition of these has N1 as 00001, S1 and N2 as 00002, and S2 in its report.
pub fn first_dockets() -> List<Docket> {
  [
    civil(north("N1"), "2019-03-01"),
    civil(south("S1"), "2019-05-01"),
    civil(north("N2"), "2019-06-01", [south("S1")]),
    undated(south("S2")),
  ]
}

pub fn expect_same_answers(a: Table, b: Table) {
  expect a.division == b.division and a.former_divisions == b.former_divisions
  expect a.edition == b.edition and a.newly_placed() == b.newly_placed()
  expect a.rows() == b.rows() and a.report() == b.report()
  expect a.unplaced.entry_list() == b.unplaced.entry_list() and a.conflicts == b.conflicts
  expect a.stray_links.keys() == b.stray_links.keys() and a.made_from == b.made_from
  for former in a.rows().map(row => row.former) + a.unplaced.keys() {
    expect a.look_up(former.printed) == b.look_up(former.printed)
    expect a.resolve(:former(former)) == b.resolve(:former(former))
  }

  for merged in a.rows().map(row => row.merged) {
    expect a.entry(merged) == b.entry(merged) and a.members(merged) == b.members(merged)
    expect a.look_up(merged.text()) == b.look_up(merged.text())
  }
}

// Leaves only the serial of each number in the usual sequence.
pub fn short(text: Str) -> Text { text.replace("CEN-2019-CV-", "") }

pub fn row_texts(table: Table) -> List<Text> {
  table.rows()
    .map(row => short("{row.former.printed} {row.merged}{if row.is_lead { " lead" } else { "" }}"))
}

pub fn report_lines(table: Table) -> List<Text> { table.report().lines().map(line => short(line)) }

pub const no_date = "S2 (South): it has no filing date"
pub const conflict = "00001, 00002: these are consolidated, but each keeps its own cases"

// South's 1 leads North's 1, and North's 2 stands alone.
pub fn sound_dockets() -> List<Docket> {
  [
    civil(north("1"), "2019-02-01", [south("1")]),
    civil(north("2"), "2019-03-01"),
    civil(south("1"), "2019-01-01"),
  ]
}

// Serials 1 and 3 are in conflict, and so are 2, 4 and 5. South's 1 waits on the second group.
pub fn table_with_conflicts() -> Table {
  var table = Table.empty(merger(), 2)
  filed = date("2019-03-01")
  for at in 1..=5 {
    _ = table.add_lead(Case { number: north("{at}"), filed, edition: 1 }, 2019, "CV")
  }

  table.set_conflicts([[cv(5), cv(2), cv(4)], [cv(3), cv(1)]])
  table.add_unplaced(south("1"), :in_conflict(Frozen.of([cv(2), cv(4), cv(5)])), filed)
  table
}

// Returns the table as it was saved before fingerprints and stray links were kept.
pub fn older_form(saved: SavedTable) -> SavedTable {
  SavedTable { ..saved, made_from: none, stray_links: [], stray_link_count: 0 }
}
