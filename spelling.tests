// Text that reads the same on paper means the same, however the records service stored it.

import ./renumbering { Docket, Merger, OldNumber, Records, Table }
import ./samples { civil, north, south }

with renumbering

fn table_of(dockets: [Docket]) -> Table {
  for division in ["North", "South"] { Records.add_division(division) }
  Records.load(dockets)
  renumbering.prepare(Merger { first: "North", second: "South", merged: "CEN" })
}

// North's case is filed first.
fn two_case_types(in_north: Str, in_south: Str) -> Table {
  table_of([
    Docket { ..civil(north("1"), "2019-01-10"), case_type: in_north },
    Docket { ..civil(south("1"), "2019-02-10"), case_type: in_south },
  ])
}

fn new_texts(table: Table) -> List<Text> { table.rows().map(row => row.merged.text()) }

test "a character that doesn't show starts no second sequence" {
  table = two_case_types("CV", each("CV\u{a0}", "\u{feff}CV", "C\u{ad}V", "CV\u{0}"))
  expect new_texts(table) == ["CEN-2019-CV-00001", "CEN-2019-CV-00002"]
}

test "nor does a small or separately typed accented letter" {
  table = two_case_types("NIÑEZ", each("niñez", "NIN\u{303}EZ"))
  expect new_texts(table) == ["CEN-2019-NIÑEZ-00001", "CEN-2019-NIÑEZ-00002"]
}

test "a hidden space on one division's number doesn't send its filings to the other's case" {
  numbers: List<OldNumber> = [north("CV-7"), south("CV-7\u{a0}")]
  table = table_of(numbers.map(number => civil(number, "2019-01-10")))
  expect table.look_up("CV-7") == :ambiguous(numbers)
}

test "a hidden space doesn't let an old number pass for a new one" {
  clash = south("CEN-2019-CV-00001\u{a0}")
  dockets = [civil(north("1"), "2019-01-10"), civil(clash, "2019-02-10")]
  expect table_of(dockets) fails :code_in_use(number) and number == clash
}

test "a number or a case type that shows nothing is reported" {
  table = table_of([
    civil(north("\u{ad}"), "2019-01-10"),
    Docket { ..civil(south("1"), "2019-01-10"), case_type: "\u{ad}" },
  ])

  expect table.unplaced.values() == [:faulty(:blank_number), :faulty(:no_case_type)]
}
