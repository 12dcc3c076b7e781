// Dockets as the records service lists them, and the screening that says which can be numbered.

import time
import ./numbers { CaseType, OldNumber, Year }

// One case as its division recorded it. Nothing is checked yet, so that a bad record reaches the
// report. A link needs to be on only one of its two dockets, and may cross divisions.
pub data Docket {
  number: OldNumber,
  year: Int,
  case_type: Text,
  filed: time.Date?,
  consolidated_with: List<OldNumber> = [],
}

// What it takes to give a case its place in the merged sequence.
pub data Filing { year: Year, case_type: CaseType, date: time.Date }

// What can be wrong with the record of one number.
pub table Fault       | explanation: Str {
  blank_number        | "its number is blank"
  no_filing_date      | "it has no filing date"
  bad_year            | "its year doesn't have four digits"
  no_case_type        | "it has no case type"
  conflicting_records | "it's listed more than once, with different details"
  not_listed          | "a consolidation link names it, but it's on neither docket"
}

pub type Status = sound(Filing) | faulty(Fault)

// Returns the status of every number that the dockets list or link to.
pub fn screen(dockets: [Docket]) -> Map<OldNumber, Status> {
  claim every docket in dockets {
    result.get(docket.number) is some(status) and fits(docket, status)
  }

  claim every docket in dockets {
    every link in docket.consolidated_with { result.has(link) }
  }

  claim every number, status in result { status is :faulty(_) or is_listed(number, dockets) }

  var statuses = listed_statuses(dockets)
  for at, docket in dockets {
    invariant every done in dockets[..at] {
      every link in done.consolidated_with { statuses.has(link) }
    }

    add_unlisted(edit statuses, docket.consolidated_with)
  }

  statuses
}

// A number only counts as sound with the date and the year that its docket gives.
pub spec fn fits(docket: Docket, status: Status) -> Bool {
  if status is :sound(filing) { docket.filed == filing.date and docket.year == filing.year }
}

pub spec fn is_listed(number: OldNumber, dockets: [Docket]) -> Bool {
  any docket in dockets { docket.number == number }
}

fn listed_statuses(dockets: [Docket]) -> Map<OldNumber, Status> {
  claim every docket in dockets {
    result.get(docket.number) is some(status) and fits(docket, status)
  }

  claim every number, _ in result { is_listed(number, dockets) }

  var statuses = Map<OldNumber, Status>()
  for at, docket in dockets {
    invariant every done in dockets[..at] {
      statuses.get(done.number) is some(known) and fits(done, known)
    }

    status = status_of(docket)
    conflicts = statuses.get(docket.number) is some(earlier) and earlier != status
    statuses[docket.number] = if conflicts { :faulty(:conflicting_records) } else { status }
  }

  statuses
}

fn add_unlisted(edit statuses: Map<OldNumber, Status>, links: [OldNumber]) {
  claim every link in links { statuses.has(link) }
  claim every number, status in old statuses { statuses.get(number) == status }
  claim every number, status in statuses { status is :faulty(_) or (old statuses).has(number) }

  for link in links {
    if not statuses.has(link) { statuses[link] = :faulty(:not_listed) }
  }
}

fn status_of(docket: Docket) -> Status {
  if docket.number.printed.is_blank() { return :faulty(:blank_number) }
  date = docket.filed else return :faulty(:no_filing_date)
  year = Year.of(docket.year) else return :faulty(:bad_year)

  // One division's "cv" and the other's "CV" have to share a sequence.
  case_type = CaseType.of(docket.case_type.trim().upper_ascii()) else return :faulty(:no_case_type)
  :sound(Filing { year, case_type, date })
}
