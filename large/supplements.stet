// Publishes half a million dockets, adds to them, and checks the edition that's read back.
// test/large.sh runs it.

import renumbering { Docket, OldNumber, Records }
import time
import ./court { LargeCourt, WrongAnswer, cases_per_division, merger, number_at }

// This many of South's cases stand alone, as many join North's, and the rest wait on a conflict of
// 50,000 numbers. A copy of those in each reason wouldn't fit in memory.
const batch = 100_000

// North's cases are all in the first edition. South's are only repaired after it's published.
fn repaired_dockets(division: Str, published: Int) -> List<Docket> {
  List.filled_by(cases_per_division, at => {
    if division == "North" { north_docket(at) } else { south_docket(at, published > 0) }
  })
}

// Every other link to one of North's cases gives its new number.
fn link_to_north(at: Int) -> OldNumber {
  if at % 2 == 0 { return number_at("North", at) }
  OldNumber { division: "CEN", printed: "CEN-2019-CV-{at + 1}" }
}

fn north_docket(at: Int) -> Docket {
  Docket {
    number: number_at("North", at),
    year: 2019,
    case_type: "CV",
    filed: time.Date.of(2019, 3, 2),
  }
}

fn south_docket(at: Int, is_repaired: Bool) -> Docket {
  var docket = Docket { number: number_at("South", at), year: 2019, case_type: "CV", filed: none }
  if is_repaired {
    docket.filed = time.Date.of(2019, 3, 1)
    if at >= batch { docket.consolidated_with.push(link_to_north(at)) }
    if at > 2 * batch { docket.consolidated_with.push(number_at("South", at - 1)) }
  }

  docket
}

fn main() {
  with Records = LargeCourt { dockets_of: repaired_dockets } {
    renumbering.publish(renumbering.prepare(merger()))
    renumbering.publish(renumbering.prepare_supplement("CEN"))

    table = renumbering.read_back("CEN")
    for at in 0..cases_per_division {
      north = number_at("North", at)
      south = number_at("South", at)
      serial = if at < batch {
        some(cases_per_division + at + 1)
      } else if at < 2 * batch {
        some(at + 1)
      } else {
        none
      }

      if table.resolve(:former(north))?.serial != at + 1 { fail WrongAnswer { about: "{north}" } }
      if table.resolve(:former(south))?.serial != serial { fail WrongAnswer { about: "{south}" } }
    }

    waiting = cases_per_division - 2 * batch
    is_right = table.newly_placed().size == 2 * batch
      and table.unplaced.size == waiting
      and table.conflicts.map(numbers => numbers.size) == [waiting]
      and renumbering.prepare_supplement("CEN").edition == 2
    if not is_right { fail WrongAnswer { about: "what it placed or reported" } }
  }
}
