// A table as the records service keeps it, and how it's checked and rebuilt from that.

import time
import ./numbers { DivisionCode, Merger, OldNumber, filing_order, looks_new }
import ./tables { Case, Edition, Reason, Row, Table }

// One whole edition. The counts are saved apart from the lists, since nothing else would show that
// the last rows of a sequence had been lost.
pub data SavedTable {
  division: DivisionCode,
  former_divisions: (Text, Text),
  edition: Edition,
  rows: List<Row>,
  unplaced: List<UnplacedRow>,
  row_count: Size,
  unplaced_count: Size,
}

// A number in the report. It only has a date if its own record has no fault.
pub data UnplacedRow { former: OldNumber, reason: Reason, filed: time.Date? }

pub fn saved_form(table: Table) -> SavedTable {
  claim result.division == table.division and result.former_divisions == table.former_divisions
  claim result.edition == table.edition and result.rows == table.rows()

  rows = table.rows()
  unplaced = table.unplaced.map((former, reason) => {
    UnplacedRow { former, reason, filed: table.filing_date(former) }
  })

  SavedTable {
    division: table.division,
    former_divisions: table.former_divisions,
    edition: table.edition,
    row_count: rows.size,
    unplaced_count: unplaced.size,
    rows,
    unplaced,
  }
}

pub data Damage { why: Text }

pub fn restore(saved: SavedTable) -> Table fails Damage {
  check_count("rows", saved.rows.size, saved.row_count)
  check_count("unplaced numbers", saved.unplaced.size, saved.unplaced_count)

  (first, second) = saved.former_divisions
  var table = Table.empty(Merger { first, second, merged: saved.division }, saved.edition)

  // The leads go first, so that each serial is given out again in its turn.
  for row in saved.rows.sorted_by(row => (not row.is_lead, row.merged.serial)) {
    restore_row(edit table, row)
  }

  for row in saved.unplaced.sorted_by(row => filing_order(row.former, row.filed)) {
    check_can_add(table, row.former)
    table.add_unplaced(row.former, row.reason, row.filed)
  }

  table
}

fn restore_row(edit table: Table, row: Row) fails Damage {
  Row { former, merged, is_lead, filed, edition } = row
  check_can_add(table, former)
  if merged.division != table.division { fail Damage { why: "{merged} has another code" } }
  if edition > table.edition { fail Damage { why: "{former} is from a later edition" } }

  case = Case { number: former, filed, edition }
  if is_lead {
    if table.entry(merged) is not none { fail Damage { why: "{merged} has more than one lead" } }
    given = table.add_lead(case, merged.year, merged.case_type)
    if given != merged { fail Damage { why: "{given} has no lead" } }
  } else {
    entry = table.entry(merged) else fail Damage { why: "{merged} has no lead" }
    if filed.day_number() < entry.filed.day_number() {
      fail Damage { why: "{former} was filed before its lead" }
    }

    table.add_member(case, merged)
  }
}

fn check_can_add(table: Table, former: OldNumber) fails Damage {
  if table.has(former) { fail Damage { why: "{former} is in it twice" } }
  if looks_new(former, table.division) { fail Damage { why: "{former} looks like a new number" } }
}

fn check_count(what: Str, found: Int, saved: Int) fails Damage {
  if found != saved {
    fail Damage { why: "its {what} come to {found}, but {saved} were saved" }
  }
}
