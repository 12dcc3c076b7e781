// Short ways to write dockets, which the other tests share.

import time
import ./dockets { Docket }
import ./numbers { Merger, OldNumber }

pub fn merger() -> Merger { Merger { first: "North", second: "South", merged: "CEN" } }

pub fn north(printed: Str) -> OldNumber { OldNumber { division: "North", printed } }

pub fn south(printed: Str) -> OldNumber { OldNumber { division: "South", printed } }

pub fn date(text: Str) -> time.Date { time.Date.parse(text) else panic("a test's date is valid") }

// Returns a civil case whose year is that of its filing date.
pub fn civil(number: OldNumber, filed: Str, links: [OldNumber] = []) -> Docket {
  day = date(filed)
  Docket { number, year: day.year, case_type: "CV", filed: day, consolidated_with: copy links }
}
