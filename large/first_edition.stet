// Merges two long dockets, and checks what became of every number. test/large.sh runs it.

import renumbering { Docket, Records }
import time
import ./court { LargeCourt, WrongAnswer, cases_per_division, merger, number_at }

// Each of North's cases is consolidated with the one that South filed a day later. One sequence
// holds them all, so its serials outgrow their five digits.
fn paired_dockets(division: Str, _published: Int) -> List<Docket> {
  is_north = division == "North"
  List.filled_by(cases_per_division, at => Docket {
    number: number_at(division, at),
    year: 2019,
    case_type: "CV",
    filed: time.Date.of(2019, 3, if is_north { 1 } else { 2 }),
    consolidated_with: if is_north { [number_at("South", at)] } else { [] },
  })
}

fn main() {
  var service = LargeCourt { dockets_of: paired_dockets }
  with Records = edit service {
    table = renumbering.prepare(merger())
    for at in 0..cases_per_division {
      expected = "CEN-2019-CV-{(at + 1).zero_pad(5)}"
      for printed in ["CV-{at}", expected] {
        is_right = table.look_up(printed) is :found(number) and number.text() == expected
        if not is_right { fail WrongAnswer { about: printed } }
      }
    }

    renumbering.publish(table)
  }

  is_whole = service.latest is some(saved)
    and saved.rows.size == 2 * cases_per_division
    and saved.rows.all(row => row.is_lead == (row.former.division == "North"))
  if not is_whole { fail WrongAnswer { about: "the rows that it saved" } }
}
