// A table as the records service keeps it.

part fingerprint

import codec
import sha256
import time
import ./dockets { Fault }
import ./numbers { DivisionCode, NewNumber, OldNumber }
import ./tables { Edition, Reason, Row, StrayLink, Table }

// One whole edition. The counts are saved apart from the lists, since nothing else would show that
// the last rows of a sequence had been lost.
pub data SavedTable {
  division: DivisionCode,
  former_divisions: (Text, Text),
  edition: Edition,
  // The fingerprint of the table that a supplement was made from. A first edition has none.
  made_from: Text?,
  rows: List<Row>,
  unplaced: List<UnplacedRow>,
  stray_links: List<StrayLink>,
  conflicts: List<List<NewNumber>>,
  row_count: Size,
  unplaced_count: Size,
  stray_link_count: Size,
  numbers_in_conflict: Int,
}

// A number in the report. It only has a date if its own record has no fault.
pub data UnplacedRow { former: OldNumber, reason: SavedReason, filed: time.Date? }

// A conflict is named by its first number, so that a long one is only saved once.
pub type SavedReason =
  | faulty(Fault)
  | consolidated_with(OldNumber)
  | stray_link(on: OldNumber, to: NewNumber)
  | in_conflict(first: NewNumber)

// Returns true if this edition may be saved over `latest`, which is none if the service has no
// table under its code.
pub fn SavedTable.follows(self, latest: read SavedTable?) -> Bool {
  before = latest else return @edition == 1
  before.edition == @edition - 1 and @made_from == before.fingerprint()
}

pub fn saved_form(table: Table) -> SavedTable {
  claim result.division == table.division and result.former_divisions == table.former_divisions
  claim result.edition == table.edition and result.rows == table.rows()
  claim result.made_from == table.made_from and result.conflicts == table.conflicts
  claim every link: StrayLink { result.stray_links.has(link) == table.stray_links.has(link) }
  claim every former: OldNumber {
    table.unplaced.has(former) == any row in result.unplaced { row.former == former }
  }

  rows = table.rows()
  unplaced = table.unplaced.map((former, reason) => {
    UnplacedRow { former, reason: saved_reason(reason), filed: table.filing_date(former) }
  })

  SavedTable {
    division: table.division,
    former_divisions: table.former_divisions,
    edition: table.edition,
    made_from: table.made_from,
    row_count: rows.size,
    unplaced_count: unplaced.size,
    stray_link_count: table.stray_links.size,
    numbers_in_conflict: table.conflicts.sum(numbers => numbers.size),
    rows,
    unplaced,
    stray_links: table.stray_links.keys(),
    conflicts: table.conflicts,
  }
}

fn saved_reason(reason: Reason) -> SavedReason {
  match reason {
    :faulty(fault) => :faulty(fault)
    :consolidated_with(other) => :consolidated_with(other)
    :stray_link(on, to) => :stray_link(on, to)
    :in_conflict(numbers) => :in_conflict(numbers.value[0])
  }
}

// The reasons are compared as they're saved, or a long conflict would be compared once for each.
pub fn has_same_report(a: Table, b: Table) -> Bool {
  claim if result {
    every former: OldNumber { a.unplaced.has(former) == b.unplaced.has(former) }
  }

  claim if result { a.stray_links == b.stray_links }

  a.stray_links == b.stray_links
    and a.conflicts == b.conflicts
    and a.unplaced.map((number, reason) => (number, saved_reason(reason)))
      == b.unplaced.map((number, reason) => (number, saved_reason(reason)))
}
