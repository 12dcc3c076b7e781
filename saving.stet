// A table as the records service keeps it.

import time
import ./numbers { DivisionCode, OldNumber }
import ./tables { Edition, Reason, Row, Table }

// One whole edition. The counts are saved apart from the lists, since nothing else would show that
// the last rows of a sequence had been lost.
pub data SavedTable {
  division: DivisionCode,
  former_divisions: (Text, Text),
  edition: Edition,
  rows: List<Row>,
  unplaced: List<UnplacedRow>,
  row_count: Size,
  unplaced_count: Size,
}

// A number in the report. It only has a date if its own record has no fault.
pub data UnplacedRow { former: OldNumber, reason: Reason, filed: time.Date? }

pub fn saved_form(table: Table) -> SavedTable {
  claim result.division == table.division and result.former_divisions == table.former_divisions
  claim result.edition == table.edition and result.rows == table.rows()

  rows = table.rows()
  unplaced = table.unplaced.map((former, reason) => {
    UnplacedRow { former, reason, filed: table.filing_date(former) }
  })

  SavedTable {
    division: table.division,
    former_divisions: table.former_divisions,
    edition: table.edition,
    row_count: rows.size,
    unplaced_count: unplaced.size,
    rows,
    unplaced,
  }
}
