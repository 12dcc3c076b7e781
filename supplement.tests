// Where a supplement places the waiting cases, and which of them it reports.

import ./renumbering { Entry, Records, SavedTable, prepare_supplement, publish, read_back }
import ./samples {
  civil, conflict, cv, date, expect_same_answers, no_date, north, report_lines, row_texts, south,
  undated,
}
import ./service { latest_saved, publish_first, publish_next, relist, unlist }

with renumbering

test "a supplement on the same dockets is the published edition" {
  first = publish_first()
  table = prepare_supplement("CEN")
  expect table.edition == 1
  expect_same_answers(table, first)
  publish(table)
  expect prepare_supplement("MID") fails :not_published
}

test "repaired and late cases go at the end of their sequence" {
  _ = publish_first()
  relist(civil(south("S2"), "2019-01-15"))
  Records.load([civil(north("N3"), "2019-01-10"), civil(north("N4"), "2020-02-01")])
  table = prepare_supplement("CEN")
  expect table.edition == 2 and table.report() == ""
  expect table.newly_placed() == [north("N3"), south("S2"), north("N4")]
  expect row_texts(table) == [
    "N3 00003 lead",
    "S2 00004 lead",
    "N1 00001 lead",
    "S1 00002 lead",
    "N2 00002",
    "N4 CEN-2020-CV-00001 lead",
  ]

  expect read_back("CEN").edition == 1
  publish(table)
  expect_same_answers(read_back("CEN"), table)
  expect_same_answers(prepare_supplement("CEN"), table)
}

test "a case joins a published number, and leads it if it was filed on an earlier day" {
  _ = publish_first()
  Records.load([
    Docket { ..civil(south("S3"), "2018-11-05", [north("N2")]), case_type: "CR" },
    civil(south("S4"), "2019-03-01", [north("N1")]),
  ])

  table = prepare_supplement("CEN")
  expect row_texts(table) == ["S3 00002 lead", "N1 00001 lead", "S4 00001", "S1 00002", "N2 00002"]
  expect table.entry(cv(2)) == Entry { number: cv(2), lead: south("S3"), filed: date("2018-11-05") }
  expect table.members(cv(2)) == [south("S3"), south("S1"), north("N2")]
  expect table.look_up("CEN-2018-CR-00001") == :unknown
  publish(table)
  expect_same_answers(read_back("CEN"), table)
}

test "a published lead stays in a tie that it would have lost in the first edition" {
  _ = publish_first()
  Records.load([civil(north("N3"), "2019-05-01", [south("S1")])])
  publish(prepare_supplement("CEN"))
  expect read_back("CEN").members(cv(2)) == [south("S1"), north("N3"), north("N2")]
}

test "a case that's linked to two published numbers is reported, and they're a conflict" {
  first = publish_first()
  Records.load([civil(south("S3"), "2019-07-01", [north("N2"), north("N1")])])
  table = prepare_supplement("CEN")
  expect table.edition == 2 and table.newly_placed().is_empty() and table.rows() == first.rows()
  expect table.unplaced[south("S3")] is :in_conflict(numbers) and numbers.value == [cv(1), cv(2)]
  expect table.conflicts == [[cv(1), cv(2)]]
  expect report_lines(table)
    == [no_date, "S3 (South): its group has several published numbers: 00001, 00002", conflict]
}

test "a conflict needs nobody to be waiting, and ends when its link is removed" {
  first = publish_first()
  relist(civil(north("N1"), "2019-03-01", [south("S1")]))
  table = prepare_supplement("CEN")
  expect table.edition == 2 and table.rows() == first.rows()
  expect table.conflicts == [[cv(1), cv(2)]] and report_lines(table) == [no_date, conflict]

  publish(table)
  relist(civil(north("N1"), "2019-03-01"))
  third = prepare_supplement("CEN")
  expect third.edition == 3 and third.conflicts.is_empty() and report_lines(third) == [no_date]
}

test "a fault is the reason even in a conflict" {
  _ = publish_first()
  relist(undated(south("S2"), [north("N1")]))
  Records.load([civil(south("S3"), "2019-07-01", [north("N1"), north("N2")])])
  expect report_lines(prepare_supplement("CEN")) == [
    no_date,
    "S3 (South): it's consolidated with S2 (South), which couldn't be placed",
    conflict,
  ]
}

test "placed cases keep their numbers and details, whatever becomes of their dockets" {
  _ = publish_first()
  Records.replace_dockets("North", [civil(north("N2"), "2019-06-01")])
  relist(undated(south("S1")))
  Records.load([civil(south("S3"), "2019-07-01", [north("N1")])])
  table = prepare_supplement("CEN")
  expect table.edition == 2 and report_lines(table) == [no_date]
  expect row_texts(table) == ["N1 00001 lead", "S1 00002 lead", "N2 00002", "S3 00001"]
  expect table.entry(cv(2))?.filed == date("2019-05-01")
}

test "a mistyped link holds back only the waiting, and is forgotten once it's removed" {
  _ = publish_first()
  Records.load([civil(north("N3"), "2019-07-01", [north("N1"), south("S99")])])
  second = prepare_supplement("CEN")
  expect second.edition == 2 and second.resolve(:former(north("N1"))) == cv(1)
  expect report_lines(second) == [
    no_date,
    "S99 (South): a consolidation link names it, but it's on neither docket",
    "N3 (North): it's consolidated with S99 (South), which couldn't be placed",
  ]

  publish(second)
  relist(civil(north("N3"), "2019-07-01", [north("N1")]))
  third = prepare_supplement("CEN")
  expect third.edition == 3 and third.resolve(:former(north("N3"))) == cv(1)
  expect third.newly_placed() == [north("N3")] and report_lines(third) == [no_date]
  expect third.look_up("S99") == :unknown
}

test "a supplement fails wherever reading back or preparing would, and writes nothing" {
  _ = publish_first()
  saved = latest_saved()
  Records.read_table.answer_next(:found(SavedTable { ..saved, rows: copy saved.rows[..2] }))
  expect prepare_supplement("CEN") fails :damaged(_)
  Records.read_table.answer_next(:timed_out)
  expect prepare_supplement("CEN") fails :table_not_read(_)
  Records.read_dockets.answer_next(:unknown_division)
  expect prepare_supplement("CEN") fails :unknown_division("North")
  Records.read_dockets.answer_next(each(:failed("down"), :found([undated(south("S2"))])))
  expect prepare_supplement("CEN") fails :not_read("North", _)
  Records.load([civil(south("CEN-2019-CV-00002"), "2019-07-01")])
  expect prepare_supplement("CEN") fails :misnumbered_docket(_)
  expect Records.write_table.calls.size == 1
}

test "a second, different case under a placed number is taken for the first" {
  _ = publish_first()
  Records.load([
    Docket { ..civil(north("N1"), "2021-08-01"), case_type: "CR" },
    Docket { ..civil(south("S3"), "2021-09-01", [north("N1")]), case_type: "CR" },
  ])

  second = publish_next()
  expect second.edition == 2 and second.newly_placed() == [south("S3")]
  expect second.resolve(:former(south("S3"))) == cv(1) and second.entry(cv(1))?.lead == north("N1")
  expect report_lines(second) == [no_date]
}

test "once a reported docket is removed, its text finds the other division's case" {
  _ = publish_first()
  Records.load([undated(south("N1"))])
  second = publish_next()
  expect second.edition == 2 and second.look_up("N1") == :ambiguous([south("N1"), north("N1")])

  unlist(south("N1"))
  third = publish_next()
  expect third.edition == 3 and third.look_up("N1") == :found(cv(1))
  expect third.resolve(:former(south("N1"))) is none
}
