import ./samples { date, north, south }

fn filing(year: Year, case_type: CaseType) -> Filing {
  Filing { year, case_type, date: date("2019-03-01") }
}

test "each year and case type counts from 1" {
  var numbers = Table.empty("CEN")
  expect "{numbers.add_lead(north("1"), filing(2019, "CV"))}" == "CEN-2019-CV-00001"
  expect "{numbers.add_lead(north("2"), filing(2019, "CR"))}" == "CEN-2019-CR-00001"
  expect "{numbers.add_lead(north("3"), filing(2020, "CV"))}" == "CEN-2020-CV-00001"
  expect "{numbers.add_lead(south("1"), filing(2019, "CV"))}" == "CEN-2019-CV-00002"
}

test "a member resolves to its lead's number, and uses up none of its own" {
  var numbers = Table.empty("CEN")
  number = numbers.add_lead(north("1"), filing(2019, "CV"))
  numbers.add_member(south("1"), north("1"))
  expect numbers.resolve(each(Number.former(north("1")), :former(south("1")), :merged(number)))
    == number
  expect numbers.entry(number)?.lead == north("1")
  expect numbers.members(number) == [north("1"), south("1")]
  expect numbers.add_lead(north("2"), filing(2019, "CV")).serial == 2
}

test "a number that was never given out finds nothing" {
  var numbers = Table.empty("CEN")
  given = numbers.add_lead(north("1"), filing(2019, "CV"))
  other = each(NewNumber { ..given, serial: 2 }, NewNumber { ..given, division: "EAST" })
  expect numbers.resolve(:merged(other)) is none and numbers.members(other).is_empty()
  expect numbers.resolve(:former(south("1"))) is none
}
