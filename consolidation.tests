import ./samples { civil, north, south }

fn head_of(grouping: Grouping, number: OldNumber) -> OldNumber {
  grouping.records[grouping.heads[grouping.positions[number]]].number
}

test "records go by filing date, then by division, then by number" {
  grouping = group([
    civil(south("CV-1"), "2019-03-01"),
    civil(north("CV-10"), "2019-03-01"),
    civil(north("CV-9"), "2019-03-01"),
    civil(south("CV-2"), "2018-12-31"),
  ])

  numbers = grouping.records.map(record => record.number)
  expect numbers == [south("CV-2"), north("CV-9"), north("CV-10"), south("CV-1")]
}

test "numbers of one length that were filed together go by their text, not as they're listed" {
  grouping = group(["CV-2", "CV-3", "CV-1"].map(printed => civil(north(printed), "2019-03-01")))
  expect grouping.records.map(record => record.number.printed) == ["CV-1", "CV-2", "CV-3"]
}

test "links are followed in both directions, and across divisions" {
  grouping = group([
    civil(north("1"), "2019-03-03", [south("1")]),
    civil(north("2"), "2019-03-01", [south("1")]),
    civil(south("1"), "2019-03-02"),
    civil(south("2"), "2019-03-04"),
  ])

  expect head_of(grouping, each(north("1"), north("2"), south("1"))) == north("2")
  expect head_of(grouping, south("2")) == south("2")
}

test "links may form a loop, or name their own docket" {
  grouping = group([
    civil(north("1"), "2019-03-02", [south("1"), north("1")]),
    civil(south("1"), "2019-03-01", [north("1")]),
  ])

  expect head_of(grouping, each(north("1"), south("1"))) == south("1")
}

test "a record with a fault heads its group" {
  undated = Docket { ..civil(south("1"), "2019-03-02"), filed: none }
  grouping = group([civil(north("1"), "2019-03-01", [south("1")]), undated])
  expect head_of(grouping, north("1")) == south("1")
}
