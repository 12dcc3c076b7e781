// Dockets as the records service lists them, and the screening that says which can be numbered.

import time
import ./numbers { CaseType, OldNumber, Year, is_all_spaces, plain_spelling }

// One case as its division recorded it. Nothing is checked yet, so that a bad record reaches the
// report. A link needs to be on only one of its two dockets, and may cross divisions.
pub data Docket {
  number: OldNumber,
  year: Int,
  case_type: Text,
  filed: time.Date?,
  consolidated_with: List<OldNumber> = [],
}

// What it takes to give a case its place in the merged sequence.
pub data Filing { year: Year, case_type: CaseType, date: time.Date }

// What can be wrong with the record of one number.
pub table Fault       | explanation: Str {
  blank_number        | "its number is blank"
  no_filing_date      | "it has no filing date"
  bad_year            | "its year doesn't have four digits"
  no_case_type        | "it has no case type"
  conflicting_records | "it's listed more than once, with different details"
  not_listed          | "a consolidation link names it, but it's on neither docket"
}

pub type Status = sound(Filing) | faulty(Fault)

// Returns the status of every number that the dockets list or link to.
pub fn screen(dockets: [Docket]) -> Map<OldNumber, Status> {
  claim every docket in dockets {
    result.get(docket.number) is some(status) and fits(docket, status)
  }

  claim every docket in dockets {
    every link in docket.consolidated_with { result.has(link) }
  }

  claim every number, status in result { is_justified(number, status, dockets) }
  claim every number, status in result { status is :faulty(_) or has_no_fault(number, dockets) }

  var statuses = listed_statuses(dockets)
  for at, docket in dockets {
    invariant every done in dockets[..at] {
      every link in done.consolidated_with { statuses.has(link) }
    }

    add_unlisted(edit statuses, docket.consolidated_with)
  }

  statuses
}

// A number only counts as sound with the date, the year and the case type that its docket gives.
pub spec fn fits(docket: Docket, status: Status) -> Bool {
  if status is :sound(filing) {
    first_fault(docket) is none
      and docket.filed == filing.date
      and docket.year == filing.year
      and plain_case_type(docket) == filing.case_type
  }
}

pub spec fn is_justified(number: OldNumber, status: Status, dockets: [Docket]) -> Bool {
  match status {
    :sound(_) => any docket in dockets { docket.number == number and fits(docket, status) }
    :faulty(fault) => has_fault(number, fault, dockets)
  }
}

// What the dockets have to show before a number may be reported with this fault.
pub spec fn has_fault(number: OldNumber, fault: Fault, dockets: [Docket]) -> Bool {
  match fault {
    :not_listed => is_linked_to(number, dockets) and not is_listed(number, dockets)
    :conflicting_records => any a in dockets {
      any b in dockets { a.number == number and b.number == number and differ(a, b) }
    }
    else => any docket in dockets { docket.number == number and first_fault(docket) == fault }
  }
}

pub spec fn has_no_fault(number: OldNumber, dockets: [Docket]) -> Bool {
  opaque
  every fault: Fault { not has_fault(number, fault, dockets) }
}

spec fn first_fault(docket: Docket) -> Fault? {
  if plain_spelling(docket.number.printed).is_empty() { return :blank_number }
  if docket.filed is none { return :no_filing_date }
  if docket.year < 1000 or docket.year > 9999 { return :bad_year }
  if plain_case_type(docket).is_empty() { :no_case_type } else { none }
}

spec fn differ(a: Docket, b: Docket) -> Bool {
  a.year != b.year or a.filed != b.filed or plain_case_type(a) != plain_case_type(b)
}

pub spec fn plain_case_type(docket: Docket) -> Text { plain_spelling(docket.case_type) }

pub spec fn is_linked_to(number: OldNumber, dockets: [Docket]) -> Bool {
  any docket in dockets { docket.consolidated_with.has(number) }
}

pub spec fn is_listed(number: OldNumber, dockets: [Docket]) -> Bool {
  any docket in dockets { docket.number == number }
}

fn listed_statuses(dockets: [Docket]) -> Map<OldNumber, Status> {
  claim every docket in dockets {
    result.get(docket.number) is some(status) and fits(docket, status)
  }

  claim every number, status in result { is_justified(number, status, dockets) }

  var statuses = Map<OldNumber, Status>()
  for docket in dockets {
    status = status_of(docket)
    conflicts = statuses.get(docket.number) is some(earlier) and earlier != status
    statuses[docket.number] = if conflicts { :faulty(:conflicting_records) } else { status }
  }

  statuses
}

fn add_unlisted(edit statuses: Map<OldNumber, Status>, links: [OldNumber]) {
  claim every link in links { statuses.has(link) }
  claim every number, status in old statuses { statuses.get(number) == status }
  claim every number, status in statuses {
    (old statuses).has(number) or (links.has(number) and status == :faulty(:not_listed))
  }

  for link in links {
    if not statuses.has(link) { statuses[link] = :faulty(:not_listed) }
  }
}

fn status_of(docket: Docket) -> Status {
  claim fits(docket, result)
  claim if result is :faulty(fault) { first_fault(docket) == fault }

  if plain_spelling(docket.number.printed).is_empty() { return :faulty(:blank_number) }
  date = docket.filed else return :faulty(:no_filing_date)
  year = Year.of(docket.year) else return :faulty(:bad_year)

  // One division's "cv" and the other's "CV" have to share a sequence.
  case_type = CaseType.of(plain_spelling(docket.case_type)) else return :faulty(:no_case_type)
  :sound(Filing { year, case_type, date })
}

pub proof fn spaces_around_a_case_type_are_ignored(
  docket: Docket,
  padded: Text,
  before: [u8],
  after: [u8],
) {
  require is_all_spaces(before), is_all_spaces(after)
  require padded.bytes == before + docket.case_type.bytes + after

  claim status_of(Docket { ..docket, case_type: padded }) == status_of(docket)

  numbers.spaces_around_are_ignored(docket.case_type, padded, before, after)
}

pub proof fn only_spaces_is_blank(docket: Docket) {
  claim if is_all_spaces(docket.number.printed) { status_of(docket) == :faulty(:blank_number) }
  claim if is_all_spaces(docket.case_type) {
    plain_case_type(docket).is_empty() and status_of(docket) is :faulty(_)
  }
}
