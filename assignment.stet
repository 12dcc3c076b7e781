// Fills in the table from both divisions' dockets.

import ./consolidation { group }
import ./dockets { Docket }
import ./numbers { DivisionCode }
import ./tables { Table }

pub fn assign_numbers(division: DivisionCode, dockets: [Docket]) -> Table {
  grouping = group(dockets)
  var table = Table.empty(division)
  for at, record in grouping.records {
    head = grouping.records[grouping.heads[at]]
    match (record.status, head.status) {
      (:faulty(fault), _) => table.add_unplaced(record.number, :faulty(fault))
      (:sound(_), :faulty(_)) => table.add_unplaced(record.number, :consolidated_with(head.number))
      (:sound(filing), :sound(_)) => if grouping.heads[at] == at {
        _ = table.add_lead(record.number, filing)
      } else {
        table.add_member(record.number, head.number)
      }
    }
  }

  table
}
