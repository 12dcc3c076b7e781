import ./samples { civil, date, north, south }

fn sound_docket() -> Docket { civil(north("1"), "2019-03-01") }

fn screened(docket: Docket) -> Status { screen([docket])[docket.number] }

test "a case type is trimmed and put in capitals" {
  filing = Filing { year: 2019, case_type: "CV", date: date("2019-03-01") }
  expect screened(Docket { ..sound_docket(), case_type: " cv " }) == :sound(filing)
}

test "each missing detail has its own fault" {
  docket = sound_docket()
  expect screened(Docket { ..docket, number: north(" ") }) == :faulty(:blank_number)
  expect screened(Docket { ..docket, filed: none }) == :faulty(:no_filing_date)
  expect screened(Docket { ..docket, case_type: each("", " ", "\u{a0}") }) == :faulty(:no_case_type)
  expect screened(Docket { ..docket, year: each(-1, 19, 999, 10_000) }) == :faulty(:bad_year)
}

test "any year with four digits is sound" {
  expect screened(Docket { ..sound_docket(), year: each(1000, 1999, 2000, 9999) }) is :sound(_)
}

test "a docket may be listed again, with other links or another spelling of its case type" {
  again = Docket { ..civil(north("1"), "2019-03-01", [south("1")]), case_type: each("CV", " cv") }
  expect screen([sound_docket(), again])[north("1")] is :sound(_)
}

test "two listings conflict if any one detail differs" {
  docket = sound_docket()
  other = each(
    Docket { ..docket, year: 2020 },
    Docket { ..docket, case_type: "CR" },
    Docket { ..docket, filed: date("2019-03-02") },
    Docket { ..docket, filed: none },
  )

  expect screen([docket, other])[north("1")] == :faulty(:conflicting_records)
  expect screen([other, docket])[north("1")] == :faulty(:conflicting_records)
}

test "records that disagree conflict, even if a third agrees with one of them" {
  var dockets: List<Docket> = [sound_docket(), sound_docket()]
  dockets.insert(each(0..3), civil(north("1"), "2019-03-02"))
  expect screen(dockets)[north("1")] == :faulty(:conflicting_records)
}

test "the same text in two divisions is two numbers" {
  statuses = screen([sound_docket(), civil(south("1"), "2020-01-01")])
  expect statuses.size == 2 and statuses.all((_, status) => status is :sound(_))
}

test "a link may name a later docket, but not a missing one" {
  linking = civil(north("1"), "2019-03-01", [south("1"), south("2")])
  statuses = screen([linking, civil(south("1"), "2019-03-02")])
  expect statuses[south("1")] is :sound(_)
  expect statuses[south("2")] == :faulty(:not_listed)
}
