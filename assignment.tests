import time
import unicode
import ./numbers { OldNumber, Year }
import ./samples { civil, merger, north, south }

fn new_text(table: Table, number: OldNumber) -> Text? { table.resolve(:former(number))?.text() }

test "two dockets interleave by filing date" {
  table = assign_numbers(merger(), [
    civil(north("1"), "2019-01-10"),
    civil(north("2"), "2019-03-10"),
    civil(south("1"), "2019-02-10"),
  ])

  expect new_text(table, north("1")) == "CEN-2019-CV-00001"
  expect new_text(table, south("1")) == "CEN-2019-CV-00002"
  expect new_text(table, north("2")) == "CEN-2019-CV-00003"
  expect table.report() == ""
}

test "a group takes its lead's year and case type, and leaves no gap in the others" {
  table = assign_numbers(merger(), [
    civil(north("1"), "2020-01-10", [south("1")]),
    civil(north("2"), "2020-02-10"),
    Docket { ..civil(south("1"), "2019-12-30"), case_type: "PR" },
  ])

  expect new_text(table, each(north("1"), south("1"))) == "CEN-2019-PR-00001"
  expect new_text(table, north("2")) == "CEN-2020-CV-00001"
}

test "a case keeps its docket's year, whenever it was filed" {
  filed = each("0001-01-01", "2019-12-31", "9999-12-31")
  table = assign_numbers(merger(), [Docket { ..civil(north("1"), filed), year: 2020 }])
  expect new_text(table, north("1")) == "CEN-2020-CV-00001"
}

test "a fault holds back its whole group, and nothing else" {
  table = assign_numbers(merger(), [
    civil(north("1"), "2019-01-10", [south("1")]),
    civil(north("2"), "2019-02-10", [south("9")]),
    civil(north("3"), "2019-03-10"),
    Docket { ..civil(south("1"), "2019-01-20"), filed: none },
  ])

  expect new_text(table, north("3")) == "CEN-2019-CV-00001"
  expect table.report().lines() == [
    "1 (South): it has no filing date",
    "9 (South): a consolidation link names it, but it's on neither docket",
    "1 (North): it's consolidated with 1 (South), which couldn't be placed",
    "2 (North): it's consolidated with 9 (South), which couldn't be placed",
  ]
}

test "a docket that's listed twice is one case, with the links of both listings" {
  table = assign_numbers(merger(), [
    civil(north("1"), "1999-01-10", [south("1")]),
    civil(north("1"), "1999-01-10", [south("2")]),
    civil(south("1"), "1999-02-10"),
    civil(south("2"), "1999-03-10"),
  ])

  expect new_text(table, each(north("1"), south("1"), south("2"))) == "CEN-1999-CV-00001"
}

test "the report explains each kind of fault" {
  table = assign_numbers(merger(), [
    civil(north(""), "2019-01-10"),
    Docket { ..civil(north("1"), "2019-01-10"), year: 19 },
    Docket { ..civil(north("2"), "2019-01-10"), case_type: "" },
    civil(north("3"), "2019-01-10"),
    Docket { ..civil(north("3"), "2019-01-10"), case_type: "CR" },
  ])

  expect table.rows().is_empty()
  expect table.report().lines() == [
    " (North): its number is blank",
    "1 (North): its year doesn't have four digits",
    "2 (North): it has no case type",
    "3 (North): it's listed more than once, with different details",
  ]
}

test "a line break in a number doesn't make the report name another case" {
  table = assign_numbers(merger(), [
    Docket { ..civil(north("1\n2"), "2019-01-10"), filed: none },
    civil(north("2"), "2019-01-10"),
  ])

  expect table.report().lines() == ["1<U+000A>2 (North): it has no filing date"]
}

test "the report has one printable line for each unplaced number, whatever its text" (
  links: List<OldNumber>,
) {
  table = assign_numbers(merger(), [civil(north("1"), "2019-01-10", links)])
  report = table.report()
  lines = report.split('\n').list()  // `lines` would drop a leading byte order mark.
  expect lines.size == table.unplaced.size + 1 and lines.last() == ""
  for at, number in table.unplaced.keys() {
    expect not lines[at].chars.any(c => c.is_unsafe_to_print())
    expect lines[at] == "{number}: {table.unplaced[number]}"

    name = "{number.printed} ({number.division})"
    expect lines[at].starts_with(name) or name.chars.any(c => c.is_unsafe_to_print())
  }
}

test "a long chain of links collapses under the case at its far end" {
  size = 20_000
  dockets = List.filled_by(size, at => {
    if at == size - 1 {
      civil(number_at(at), "2019-01-01")
    } else {
      civil(number_at(at), "2019-01-02", [number_at(at + 1)])
    }
  })

  table = assign_numbers(merger(), dockets)
  number = table.resolve(:former(number_at(0))) else panic("nothing has a fault")
  expect table.entry(number)?.lead == number_at(size - 1) and table.members(number).size == size
}

// A generated docket has few possible dates and types, so that ties are common. Its number is its
// position, and a link is to one of those or to the number just past them.
type Small = Int where 0 <= it <= 3
data Sketch { day: Small, is_criminal: Bool, is_late: Bool, health: u8, links: [u8?; 2] }

fn number_at(at: Int) -> OldNumber {
  if at % 2 == 0 { north("{at}") } else { south("{at}") }
}

fn dockets_from(sketches: [Sketch]) -> List<Docket> {
  List.filled_by(sketches.size, at => {
    sketch = sketches[at]
    Docket {
      number: number_at(at),
      year: if sketch.is_late { 2020 } else { 2019 },
      case_type: if sketch.is_criminal { "CR" } else { "CV" },
      filed: if sketch.health % 8 == 7 { none } else { time.Date.of(2019, 6, 1 + sketch.day) },
      consolidated_with: sketch.links.filter_map(
        link => number_at(Int(try link) % (sketches.size + 1))
      ),
    }
  })
}

// The model is written from the spec's words, and finds a group by adding to it until it's whole.
fn model_group(dockets: [Docket], number: OldNumber) -> Set<OldNumber> {
  var members = Set.of([number])
  loop {
    size = members.size
    for docket in dockets {
      named = docket.consolidated_with + [docket.number]
      if named.any(each => members.has(each)) { members.extend(named) }
    }

    if members.size == size { return members }
  }
}

fn model_order(docket: Docket) -> (time.Date, Text, Int) {
  filed = docket.filed else panic("only dated cases are ordered")
  (filed, docket.number.division, docket.number.printed.to_int() else panic("it's a position"))
}

fn model_lead(dockets: [Docket], number: OldNumber) -> Docket? {
  members = model_group(dockets, number)
  dated = dockets.filter(docket => members.has(docket.number) and docket.filed is not none)
  if dated.size < members.size { none } else { try dated.min_by(model_order) }
}

fn model_text(dockets: [Docket], leads: [Docket], number: OldNumber) -> Text? {
  lead = try model_lead(dockets, number)
  serial = leads.count(other => {
    other.year == lead.year
      and other.case_type == lead.case_type
      and model_order(other) <= model_order(lead)
  })

  "CEN-{lead.year}-{lead.case_type}-{serial.zero_pad(5)}"
}

test "the table matches a plain model, whatever order the dockets come in" (
  sketches: List<Sketch>,
) {
  dockets = dockets_from(sketches)
  leads = dockets.filter(docket => model_lead(dockets, docket.number) == docket)
  table = assign_numbers(merger(), dockets)
  reordered = assign_numbers(merger(), dockets.reversed())
  expect reordered.report() == table.report()
  for docket in dockets {
    for number in docket.consolidated_with + [docket.number] {
      expected = model_text(dockets, leads, number)
      expect new_text(table, number) == expected and new_text(reordered, number) == expected
      expect table.unplaced.has(number) == (expected is none)
      if table.resolve(:former(number)) is some(merged) {
        expect table.look_up(number.printed) == :found(merged)
        expect table.look_up(merged.text()) == :found(merged)
        expect table.members(merged).has(number)
      }
    }
  }
}

test "rows and members are in the model's filing order" (sketches: List<Sketch>) {
  dockets = dockets_from(sketches)
  placed = dockets.filter(docket => model_lead(dockets, docket.number) is not none)
  in_order = placed.sorted_by(model_order).map(docket => docket.number)
  table = assign_numbers(merger(), dockets)
  expect table.rows().map(row => row.former) == in_order
  for row in table.rows() {
    members = model_group(dockets, row.former)
    expect table.members(row.merged) == in_order.filter(number => members.has(number))
  }
}

test "a new number can be looked up as it's printed, whatever its case type" (
  year: Year,
  case_type: Text,
) {
  table = assign_numbers(merger(), [Docket { ..civil(north("1"), "2019-01-10"), year, case_type }])
  if table.resolve(:former(north("1"))) is some(number) {
    expect table.look_up(number.text()) == :found(number)
  } else {
    expect case_type.chars.all(c => {
      c.is_space() or unicode.is_default_ignorable(c) or unicode.category(c) == :control
    })
  }
}
