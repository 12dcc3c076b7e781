// Merges two small divisions, and answers questions about their old numbers.

import renumbering { Docket, Merger, OldNumber, Records, SavedTable, Table }
import time

// A real provider would call the court's service. This one has its dockets built in, and keeps the
// latest edition in memory.
type SampleCourt { latest: SavedTable? = none }

SampleCourt is Records {
  fn read_dockets(self, division: Str) -> Records.read_dockets {
    listed = sample_dockets().filter(docket => docket.number.division == division)
    if listed.is_empty() { :unknown_division } else { :found(listed) }
  }

  fn read_table(self, _division: Str) -> Records.read_table {
    :found(@latest else return :not_published)
  }

  fn write_table(edit self, table: SavedTable) -> Records.write_table {
    if @latest == table { return :saved }
    if not table.follows(@latest) { return :has_other_table }
    @latest = table
    for row in table.rows {
      Console.print("{row.former} -> {row.merged}{if row.is_lead { "" } else { ", consolidated" }}")
    }

    :saved
  }
}

fn sample_dockets() -> List<Docket> {
  lead = OldNumber { division: "South", printed: "CV-19-88" }
  [
    civil("North", "CV-19-12", "2019-03-04"),
    Docket { ..civil("North", "CV-19-40", "2019-06-17"), consolidated_with: [lead] },
    civil("South", "CV-19-12", "2019-01-22"),
    civil("South", "CV-19-88", "2019-05-02"),
    civil("South", "CV-19-93", ""),
  ]
}

fn civil(division: Str, printed: Str, filed: Str) -> Docket {
  number = OldNumber { division, printed }
  Docket { number, year: 2019, case_type: "CV", filed: time.Date.parse(filed) }
}

fn letter(table: Table, printed: Str) -> Text {
  match table.look_up(printed) {
    :found(number) => "Case {printed} is now {number}."
    :ambiguous(cases) => "Do you mean {cases.map(case => case.text()).join(" or ")}?"
    :unplaced(_, reason) => "Case {printed} has no new number: {reason}."
    :unknown => "There is no case {printed}."
  }
}

fn main() {
  with Records = SampleCourt {} {
    table = renumbering.prepare(Merger { first: "North", second: "South", merged: "CEN" })
    Console.print("Not placed:\n{table.report()}")

    // A supplement can place what's in the report, once its dockets are repaired.
    renumbering.publish(table)
    Console.print("")
    published = renumbering.read_back("CEN")
    for printed in ["CV-19-40", "CV-19-12", "CV-19-93"] {
      Console.print(letter(published, printed))
    }
  }
}
