// Merges two long dockets, and checks what became of every number. test/large.sh runs it.

import renumbering { Docket, Merger, OldNumber, Records, SavedTable }
import time

// One sequence holds them all, so its serials outgrow their five digits.
const cases_per_division = 250_000

// Each of North's cases is consolidated with the one that South filed a day later.
type LargeCourt {}

LargeCourt is Records {
  fn read_dockets(self, division: Str) -> Records.read_dockets {
    is_north = division == "North"
    :found(List.filled_by(cases_per_division, at => Docket {
      number: number_at(division, at),
      year: 2019,
      case_type: "CV",
      filed: time.Date.of(2019, 3, if is_north { 1 } else { 2 }),
      consolidated_with: if is_north { [number_at("South", at)] } else { [] },
    }))
  }

  fn read_table(self, _division: Str) -> Records.read_table { :not_published }

  fn write_table(self, table: SavedTable) -> Records.write_table {
    is_whole = table.rows.size == 2 * cases_per_division
      and table.rows.all(row => row.is_lead == (row.former.division == "North"))
    if is_whole { :saved } else { :failed("the rows are wrong") }
  }
}

type WrongAnswer { printed: Text }

WrongAnswer is Shown {
  fn text(self) -> Text { "{@printed} didn't lead to its case" }
}

fn number_at(division: Str, at: Int) -> OldNumber { OldNumber { division, printed: "CV-{at}" } }

fn main() {
  with Records = LargeCourt {} {
    table = renumbering.prepare(Merger { first: "North", second: "South", merged: "CEN" })
    for at in 0..cases_per_division {
      expected = "CEN-2019-CV-{(at + 1).zero_pad(5)}"
      for printed in ["CV-{at}", expected] {
        is_right = table.look_up(printed) is :found(number) and number.text() == expected
        if not is_right { fail WrongAnswer { printed } }
      }
    }

    renumbering.publish(table)
  }
}
