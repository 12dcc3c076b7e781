import ./samples { date, merger, north, south, table_with_conflicts }

fn case(number: OldNumber, filed: Str = "2019-03-01") -> Case {
  Case { number, filed: date(filed), edition: 1 }
}

test "each year and case type counts from 1" {
  var table = Table.empty(merger())
  expect "{table.add_lead(case(north("1")), 2019, "CV")}" == "CEN-2019-CV-00001"
  expect "{table.add_lead(case(north("2")), 2019, "CR")}" == "CEN-2019-CR-00001"
  expect "{table.add_lead(case(north("3")), 2020, "CV")}" == "CEN-2020-CV-00001"
  expect "{table.add_lead(case(south("1")), 2019, "CV")}" == "CEN-2019-CV-00002"
}

test "a member resolves to its lead's number, and uses up none of its own" {
  var table = Table.empty(merger())
  number = table.add_lead(case(north("1")), 2019, "CV")
  table.add_member(case(south("1")), number)
  expect table.resolve(each(Number.former(north("1")), :former(south("1")), :merged(number)))
    == number
  expect table.entry(number)?.lead == north("1")
  expect table.members(number) == [north("1"), south("1")]
  expect table.add_lead(case(north("2")), 2019, "CV").serial == 2
}

test "a group has one lead among its rows, even with members in the lead's division" {
  var table = Table.empty(merger())
  number = table.add_lead(case(north("2")), 2019, "CV")
  for member in [south("2"), north("1")] { table.add_member(case(member), number) }
  filed = date("2019-03-01")
  expect table.rows() == [
    Row { former: north("1"), merged: number, is_lead: false, filed, edition: 1 },
    Row { former: north("2"), merged: number, is_lead: true, filed, edition: 1 },
    Row { former: south("2"), merged: number, is_lead: false, filed, edition: 1 },
  ]

  expect table.members(number) == [north("2"), north("1"), south("2")]
}

test "a member that was filed on an earlier day becomes the lead" {
  var table = Table.empty(merger())
  number = table.add_lead(case(north("1"), "2019-03-05"), 2019, "CV")
  table.add_member(case(north("2"), "2019-03-09"), number)
  table.add_member(case(south("1"), "2019-03-04"), number)
  table.add_member(case(south("2"), "2019-03-06"), number)
  expect table.entry(number) == Entry { number, lead: south("1"), filed: date("2019-03-04") }
  expect table.members(number) == [south("1"), north("1"), south("2"), north("2")]
  expect table.newly_placed() == table.members(number)
}

test "a number that was never given out finds nothing" {
  var table = Table.empty(merger())
  given = table.add_lead(case(north("1")), 2019, "CV")
  other = each(NewNumber { ..given, serial: 2 }, NewNumber { ..given, division: "EAST" })
  expect table.resolve(:merged(other)) is none and table.members(other).is_empty()
  expect table.resolve(:former(south("1"))) is none
}

test "an old or a new number is found as someone would type it" {
  var table = Table.empty(merger())
  number = table.add_lead(case(north("19-CV-7")), 2019, "CV")
  typed = each("19-CV-7", " 19-cv-7 ", "CEN-2019-CV-00001", "cen-2019-cv-1")
  expect table.look_up(typed) == :found(number)
  expect table.look_up(each("", "19-CV-8", "CEN-2019-CV-00002")) == :unknown
}

test "text that both divisions printed is ambiguous, even if one case is unplaced" {
  var table = Table.empty(merger())
  _ = table.add_lead(case(north("19-CV-7")), 2019, "CV")
  other = south(each("19-CV-7", "19-cv-7"))
  if each(true, false) {
    _ = table.add_lead(case(other), 2019, "CV")
  } else {
    table.add_unplaced(other, :consolidated_with(south("9")), date("2019-03-01"))
  }

  expect table.look_up("19-CV-7") == :ambiguous([north("19-CV-7"), other])
}

test "text that both divisions printed is found if they're consolidated" {
  var table = Table.empty(merger())
  number = table.add_lead(case(north("7")), 2019, "CV")
  table.add_member(case(south("7")), number)
  expect table.look_up("7") == :found(number)
}

test "text is ambiguous if only the last of three numbers is another case" {
  var table = Table.empty(merger())
  number = table.add_lead(case(north("CV-7")), 2019, "CV")
  table.add_member(case(south("CV-7")), number)
  _ = table.add_lead(case(south("cv-7")), 2019, "CV")
  expect table.look_up("CV-7") == :ambiguous([north("CV-7"), south("CV-7"), south("cv-7")])
}

test "text is ambiguous if neither of its cases was placed" {
  var table = Table.empty(merger())
  for number in [north("7"), south("7")] { table.add_unplaced(number, :faulty(:bad_year), none) }
  expect table.look_up("7") == :ambiguous([north("7"), south("7")])
}

test "looking up an unplaced number gives the reason" {
  var table = Table.empty(merger())
  table.add_unplaced(north("7"), :faulty(:bad_year), none)
  expect table.look_up("7") == :unplaced(north("7"), :faulty(:bad_year))
}

test "an ambiguous text's numbers are in filing order, after those with a fault" {
  var table = Table.empty(merger())
  _ = table.add_lead(case(north("a"), "2019-03-03"), 2019, "CV")
  _ = table.add_lead(case(south("a"), "2019-03-01"), 2019, "CV")
  table.add_unplaced(north("A"), :consolidated_with(south("A")), date("2019-03-02"))
  table.add_unplaced(south("A"), :faulty(:bad_year), none)
  expect table.look_up("a") == :ambiguous([south("A"), south("a"), north("A"), north("a")])
}

test "a report ends with a line for each conflict" {
  expect table_with_conflicts().report().replace("CEN-2019-CV-0000", "#").lines() == [
    "1 (South): its group has several published numbers: #2, #4, #5",
    "#1, #3: these are consolidated, but each keeps its own cases",
    "#2, #4, #5: these are consolidated, but each keeps its own cases",
  ]
}
