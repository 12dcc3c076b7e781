// Tidies the numbers of half a million dockets, half of which have a mistyped link, and checks that
// no case is misplaced. test/mistakes.sh runs it.

import renumbering { Docket, OldNumber, Records }
import time
import ./court { LargeCourt, WrongAnswer, cases_per_division, merger }

const late_cases = 1_000

// North's cases are in the first edition. South's come in the second, each with a link to one of
// the numbers after North's. For the third, North tidies its numbers, and late cases get some of
// the linked ones. For the fourth, South tidies its numbers.
fn untidy_dockets(division: Str, published: Int) -> List<Docket> {
  if division == "North" {
    prefix = if published < 2 { "cv" } else { "CV" }
    count = cases_per_division + if published < 2 { 0 } else { late_cases }
    return List.filled_by(count, at => docket("North", "{prefix}-{at}", []))
  }

  List.filled_by(if published == 0 { 0 } else { cases_per_division }, at => {
    link = OldNumber { division: "CEN", printed: "CEN-2019-CV-{cases_per_division + at + 1}" }
    docket("South", "{if published < 3 { "s" } else { "S" }}-{at}", [link])
  })
}

fn docket(division: Str, printed: Str, take links: List<OldNumber>) -> Docket {
  Docket {
    number: OldNumber { division, printed },
    year: 2019,
    case_type: "CV",
    filed: time.Date.of(2019, 3, 1),
    consolidated_with: links,
  }
}

fn main() {
  with Records = LargeCourt { dockets_of: untidy_dockets } {
    renumbering.publish(renumbering.prepare(merger()))
    for _ in 0..2 { renumbering.publish(renumbering.prepare_supplement("CEN")) }

    table = renumbering.prepare_supplement("CEN")
    for at in 0..cases_per_division + late_cases {
      is_right = table.look_up("CV-{at}") is :found(number) and number.serial == at + 1
      if not is_right { fail WrongAnswer { about: "CV-{at}" } }
    }

    if table.unplaced.size != cases_per_division or table.stray_links.size != cases_per_division {
      fail WrongAnswer { about: "the mistyped links" }
    }
  }
}
