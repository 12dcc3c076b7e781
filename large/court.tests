import time

// Each edition finds one more case in the division.
fn growing_dockets(division: Str, published: Int) -> List<Docket> {
  List.filled_by(published + 1, at => Docket {
    number: number_at(division, at),
    year: 2019,
    case_type: "CV",
    filed: time.Date.of(2019, 3, 1),
  })
}

test "the large checks' service takes a retry of its latest edition, and of no other" {
  with Records = LargeCourt { dockets_of: growing_dockets } {
    first = renumbering.prepare(merger())
    renumbering.publish(first)
    renumbering.publish(first)

    second = renumbering.prepare_supplement("CEN")
    renumbering.publish(second)
    renumbering.publish(second)
    expect renumbering.publish(first) fails :has_other_table
    expect renumbering.read_back("CEN").edition == 2
  }
}
