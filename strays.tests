// Links to a new number that wasn't published when they were first reported.

import ./renumbering { OldNumber, Records, prepare_supplement, publish, read_back }
import ./samples {
  central, civil, cv, expect_same_answers, link_to, no_date, north, report_lines, row_texts, south,
  undated,
}
import ./service { publish_first, publish_mistyped_link, publish_next, relist, unlist }

with renumbering

const too_early = "wasn't published when the link was first reported"

fn stray_line(on: OldNumber, serial: Str) -> Text {
  "{on}: its link to {serial} doesn't count, since that number {too_early}"
}

fn held_line(held: OldNumber, on: OldNumber, serial: Str) -> Text {
  "{held}: {on} is linked to {serial}, which {too_early}"
}

test "a link to an unpublished number holds back its group, and no other, until it's corrected" {
  _ = publish_first()
  Records.load([
    civil(north("N3"), "2019-07-01", [each(link_to(cv(99)), south(" cen-2019-cv-99\n"))]),
    civil(south("S3"), "2019-07-02", [north("N3")]),
    civil(north("N4"), "2019-07-03"),
  ])

  second = prepare_supplement("CEN")
  expect second.edition == 2 and row_texts(second)[3..] == ["N4 00003 lead"]
  expect report_lines(second) == [
    no_date,
    held_line(north("N3"), north("N3"), "00099"),
    held_line(south("S3"), north("N3"), "00099"),
    stray_line(north("N3"), "00099"),
  ]

  expect second.look_up("CEN-2019-CV-00099") == :unknown
  publish(second)
  expect_same_answers(read_back("CEN"), second)
  expect_same_answers(prepare_supplement("CEN"), second)

  relist(civil(north("N3"), "2019-07-01", [link_to(cv(1))]))
  expect prepare_supplement("CEN").members(cv(1)) == [north("N1"), north("N3"), south("S3")]
}

test "a link doesn't reach a number that the same edition gives out, nor in the next" {
  _ = publish_first()
  Records.load([
    civil(north("N3"), "2019-07-02", [link_to(cv(3))]),
    civil(north("N4"), "2019-07-01"),
  ])
  second = prepare_supplement("CEN")
  expect second.look_up("N3") == :unplaced(north("N3"), :stray_link(north("N3"), cv(3)))
  expect second.look_up("CEN-2019-CV-00003") == :found(cv(3))
  expect second.members(cv(3)) == [north("N4")]
  publish(second)
  expect_same_answers(read_back("CEN"), second)
  expect prepare_supplement("CEN").members(cv(3)) == [north("N4")]
}

test "placed cases' links to an unpublished number join nothing, and only hold back the waiting" {
  first = publish_first()
  relist(civil(north("N1"), "2019-03-01", [link_to(cv(99))]))
  relist(civil(south("S1"), "2019-05-01", [link_to(cv(99))]))
  second = prepare_supplement("CEN")
  expect second.rows() == first.rows()
  expect report_lines(second)
    == [no_date, stray_line(north("N1"), "00099"), stray_line(south("S1"), "00099")]

  Records.load([civil(south("S3"), "2019-07-01", [north("N2")])])
  table = prepare_supplement("CEN")
  expect table.rows() == first.rows() and table.conflicts.is_empty()
  expect table.unplaced[south("S3")] == :stray_link(south("S1"), cv(99))
}

test "the lowest unpublished number is the reason, after a fault and before a conflict" {
  _ = publish_first()
  links: List<OldNumber> = [link_to(cv(100)), central("CEN-2019-CV-99"), north("N1"), north("N2")]
  Records.load([civil(south("S3"), "2019-07-01", each(links, links.reversed()))])
  table = prepare_supplement("CEN")
  expect table.unplaced[south("S3")] == :stray_link(south("S3"), cv(99))
  expect table.conflicts == [[cv(1), cv(2)]]

  relist(undated(south("S2"), [south("S3"), link_to(cv(98))]))
  expect prepare_supplement("CEN").unplaced.values()
    == [:faulty(:no_filing_date), :consolidated_with(south("S2"))]
}

test "a waiting docket's mistyped link doesn't count once its number is given out" {
  second = publish_mistyped_link()
  n3 = north("N3")
  expect second.edition == 2 and row_texts(second)[3..] == ["N4 00003 lead"]
  expect second.unplaced.keys() == [south("S2"), n3]
  expect_same_answers(prepare_supplement("CEN"), second)
  expect report_lines(second) == [no_date, held_line(n3, n3, "00003"), stray_line(n3, "00003")]

  relist(
    civil(
      n3,
      "2019-07-01",
      each([north("cen-2019-cv-3")][..], [central("CEN-2019-CV-3"), central("CEN-2019-CV-03")][..]),
    )
  )
  expect_same_answers(prepare_supplement("CEN"), second)

  relist(civil(n3, "2019-07-01", [link_to(cv(1))]))
  third = prepare_supplement("CEN")
  expect third.edition == 3 and third.resolve(:former(n3)) == cv(1)
  expect report_lines(third) == [no_date]

  relist(civil(n3, "2019-07-01", [north("N4")]))
  expect row_texts(publish_next())[3..] == ["N3 00003 lead", "N4 00003"]
}

test "a faulty docket's mistyped links are reported, and another docket's link still counts" {
  _ = publish_first()
  s2 = south("S2")
  relist(undated(s2, [link_to(cv(9)), link_to(cv(3))]))
  Records.load([civil(north("N4"), "2019-09-02")])
  second = publish_next()
  expect second.edition == 2 and row_texts(second)[3..] == ["N4 00003 lead"]
  expect report_lines(second) == [no_date, stray_line(s2, "00003"), stray_line(s2, "00009")]

  relist(civil(s2, "2019-08-01", [link_to(cv(3))]))
  Records.load([civil(north("N5"), "2019-10-01", [link_to(cv(3))])])
  third = publish_next()
  expect third.edition == 3 and third.newly_placed() == [north("N5")]
  expect row_texts(third)[3..] == ["N4 00003 lead", "N5 00003"]
  expect report_lines(third) == [held_line(s2, s2, "00003"), stray_line(s2, "00003")]
}

test "a placed docket's mistyped link is reported until an edition is published without it" {
  first = publish_first()
  mistyped = civil(north("N1"), "2019-03-01", [link_to(cv(3))])
  relist(mistyped)
  second = publish_next()
  expect second.edition == 2 and second.rows() == first.rows()
  expect second.unplaced.keys() == [south("S2")]
  expect report_lines(second) == [no_date, stray_line(north("N1"), "00003")]

  Records.load([civil(north("N4"), "2019-07-02")])
  third = publish_next()
  expect third.edition == 3 and row_texts(third)[3..] == ["N4 00003 lead"]
  expect third.report() == second.report() and third.conflicts.is_empty()
  expect_same_answers(prepare_supplement("CEN"), third)

  // An edition that's only prepared doesn't clear it.
  relist(civil(north("N1"), "2019-03-01"))
  expect prepare_supplement("CEN").edition == 4
  relist(mistyped)
  expect_same_answers(prepare_supplement("CEN"), third)

  relist(civil(north("N1"), "2019-03-01"))
  fourth = publish_next()
  expect fourth.edition == 4 and report_lines(fourth) == [no_date]

  relist(mistyped)
  fifth = publish_next()
  expect fifth.edition == 5 and fifth.conflicts == [[cv(1), cv(3)]]
}

test "tidying a docket's number doesn't make its mistyped link count" {
  second = publish_mistyped_link()
  n3 = north("n3")
  relist(civil(n3, "2019-07-01", [link_to(cv(3))]), was: north("N3"))
  third = publish_next()
  expect third.rows() == second.rows()
  expect report_lines(third) == [no_date, held_line(n3, n3, "00003"), stray_line(n3, "00003")]

  // While n3 is listed, this is another docket.
  Records.load([civil(north("N3"), "2019-07-03", [link_to(cv(3))])])
  expect prepare_supplement("CEN").members(cv(3)) == [north("N4"), north("N3")]
}

test "a mistyped link counts if its docket leaves for an edition and comes back" {
  second = publish_mistyped_link()
  n3 = north("N3")
  expect second.edition == 2 and second.resolve(:former(north("N4"))) == cv(3)
  expect second.stray_links.map(link => (link.on, link.to)) == [(n3, cv(3))]

  unlist(n3)
  third = publish_next()
  expect third.edition == 3 and report_lines(third) == [no_date]

  Records.load([civil(n3, "2019-07-01", [link_to(cv(3))])])
  fourth = publish_next()
  expect fourth.edition == 4 and row_texts(fourth)[3..] == ["N3 00003 lead", "N4 00003"]
}
