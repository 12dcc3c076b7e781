// What a link leads to in a supplement. Stray links are in strays.tests.

import ./renumbering { OldNumber, Records, prepare, prepare_supplement, publish }
import ./samples {
  civil, conflict, cv, expect_same_answers, link_to, merger, no_date, north, report_lines,
  row_texts, south, undated,
}
import ./service { publish_first, publish_next, relist }

with renumbering

test "a case joins the new number that its link gives" {
  _ = publish_first()
  Records.load([
    civil(north("N3"), "2019-07-01", [link_to(cv(1))]),
    civil(north("N4"), "2019-07-02"),
  ])
  table = prepare_supplement("CEN")
  expect table.edition == 2 and report_lines(table) == [no_date]
  expect row_texts(table)[3..] == ["N3 00001", "N4 00003 lead"]
  expect table.members(cv(1)) == [north("N1"), north("N3")]
  expect table.resolve(:former(link_to(cv(1)))) is none
  publish(table)
  expect_same_answers(prepare_supplement("CEN"), table)
}

test "a link's new number is read as it's looked up, in any division, and may get a new lead" {
  _ = publish_first()
  link = OldNumber {
    division: each("North", "South", "CEN", "East", ""),
    printed: each(" cen-2019-cv-2 ", "CEN-2019-CV-0000002", "\u{feff}CEN-2019-C\u{ad}V-02\u{a0}"),
  }

  Records.load([civil(south("S3"), "2019-04-01", [link])])
  table = prepare_supplement("CEN")
  expect table.resolve(:former(south("S3"))) == cv(2) and report_lines(table) == [no_date]
  expect table.members(cv(2)) == [south("S3"), south("S1"), north("N2")]
  expect table.entry(cv(2))?.lead == south("S3")
}

test "a link to a new number can make a conflict" {
  _ = publish_first()
  Records.load([civil(south("S3"), "2019-07-01", [link_to(cv(1)), north("N2")])])
  table = prepare_supplement("CEN")
  expect table.edition == 2 and table.newly_placed().is_empty()
  expect table.conflicts == [[cv(1), cv(2)]]
  expect report_lines(table)
    == [no_date, "S3 (South): its group has several published numbers: 00001, 00002", conflict]
}

test "a placed case's link to a new number counts, and changes nothing if that's its own" {
  first = publish_first()
  relist(civil(north("N1"), "2019-03-01", [link_to(cv(2))]))
  table = prepare_supplement("CEN")
  expect table.edition == 2 and table.conflicts == [[cv(1), cv(2)]]
  expect table.unplaced.keys() == [south("S2")]

  relist(civil(north("N1"), "2019-03-01", [link_to(cv(1))]))
  expect_same_answers(prepare_supplement("CEN"), first)
}

test "a faulty docket joins its link's new number once it's repaired, even if the lead is gone" {
  first = publish_first()
  relist(undated(south("S2"), [link_to(cv(1))]))
  expect_same_answers(prepare_supplement("CEN"), first)

  relist(civil(south("S2"), "2019-08-01", [link_to(cv(1))]))
  Records.replace_dockets("North", [civil(north("N2"), "2019-06-01", [south("S1")])])
  table = prepare_supplement("CEN")
  expect table.edition == 2 and table.report() == ""
  expect row_texts(table) == ["N1 00001 lead", "S1 00002 lead", "N2 00002", "S2 00001"]
}

test "a link with another court's code is an old number" {
  _ = publish_first()
  Records.load([civil(north("N3"), "2019-07-01", [north("MID-2019-CV-00001")])])
  table = prepare_supplement("CEN")
  expect table.edition == 2 and table.newly_placed().is_empty()
  expect report_lines(table) == [
    "MID-2019-CV-00001 (North): a consolidation link names it, but it's on neither docket",
    no_date,
    "N3 (North): it's consolidated with MID-2019-CV-00001 (North), which couldn't be placed",
  ]
}

test "a new number stops a supplement as a docket's own number, and a first edition as a link" {
  _ = publish_first()
  Records.load([
    civil(north("N3"), "2019-07-01", [link_to(cv(1))]),
    civil(north("N4"), "2019-07-02"),
  ])
  expect prepare(merger()) fails :code_in_use(number) and number == link_to(cv(1))

  clash = north(each("CEN-2019-CV-00001", " cen-2019-cv-99"))
  Records.load([civil(clash, "2019-07-03")])
  expect prepare_supplement("CEN") fails :misnumbered_docket(named) and named == clash
}

test "a misspelled link makes a published number's text ambiguous until it's corrected" {
  _ = publish_first()
  Records.load([civil(north("N3"), "2019-07-01", [north("n1")])])
  second = publish_next()
  expect second.edition == 2 and second.newly_placed().is_empty()
  expect second.unplaced.keys() == [north("n1"), south("S2"), north("N3")]
  expect second.look_up("N1") == :ambiguous([north("n1"), north("N1")])
  expect second.resolve(:former(north("N1"))) == cv(1)

  relist(civil(north("N3"), "2019-07-01", [north("N1")]))
  third = publish_next()
  expect third.edition == 3 and third.resolve(:former(north("N3"))) == cv(1)
  expect third.look_up("N1") == :found(cv(1))
}

test "blank links to one division count as one number, and can make a conflict" {
  _ = publish_first()
  relist(civil(north("N1"), "2019-03-01", [north("")]))
  relist(civil(south("S1"), "2019-05-01", [north("")]))
  second = publish_next()
  expect second.edition == 2 and second.newly_placed().is_empty()
  expect report_lines(second)
    == [" (North): a consolidation link names it, but it's on neither docket", no_date, conflict]
}
