import tasks
import ./renumbering { Entry, Records, SavedTable, prepare, prepare_supplement, publish, read_back }
import ./samples {
  central, civil, cv, date, expect_same_answers, first_dockets, link_to, merger, north, south,
  undated,
}
import ./service { latest_saved, publish_first, publish_next, relist }

with renumbering

fn short(text: Str) -> Text { text.replace("CEN-2019-CV-", "") }

fn row_texts(table: Table) -> List<Text> {
  table.rows()
    .map(row => short("{row.former.printed} {row.merged}{if row.is_lead { " lead" } else { "" }}"))
}

fn report_lines(table: Table) -> List<Text> { table.report().lines().map(line => short(line)) }

const no_date = "S2 (South): it has no filing date"
const conflict = "00001, 00002: these are consolidated, but each keeps its own cases"

test "a supplement on the same dockets is the published edition" {
  first = publish_first()
  table = prepare_supplement("CEN")
  expect table.edition == 1
  expect_same_answers(table, first)
  publish(table)
  expect prepare_supplement("MID") fails :not_published
}

test "repaired and late cases go at the end of their sequence" {
  _ = publish_first()
  relist(civil(south("S2"), "2019-01-15"))
  Records.load([civil(north("N3"), "2019-01-10"), civil(north("N4"), "2020-02-01")])
  table = prepare_supplement("CEN")
  expect table.edition == 2 and table.report() == ""
  expect table.newly_placed() == [north("N3"), south("S2"), north("N4")]
  expect row_texts(table) == [
    "N3 00003 lead",
    "S2 00004 lead",
    "N1 00001 lead",
    "S1 00002 lead",
    "N2 00002",
    "N4 CEN-2020-CV-00001 lead",
  ]

  expect read_back("CEN").edition == 1
  publish(table)
  expect_same_answers(read_back("CEN"), table)
  expect_same_answers(prepare_supplement("CEN"), table)
}

test "a case joins a published number, and leads it if it was filed on an earlier day" {
  _ = publish_first()
  Records.load([
    Docket { ..civil(south("S3"), "2018-11-05", [north("N2")]), case_type: "CR" },
    civil(south("S4"), "2019-03-01", [north("N1")]),
  ])

  table = prepare_supplement("CEN")
  expect row_texts(table) == ["S3 00002 lead", "N1 00001 lead", "S4 00001", "S1 00002", "N2 00002"]
  expect table.entry(cv(2)) == Entry { number: cv(2), lead: south("S3"), filed: date("2018-11-05") }
  expect table.members(cv(2)) == [south("S3"), south("S1"), north("N2")]
  expect table.look_up("CEN-2018-CR-00001") == :unknown
  publish(table)
  expect_same_answers(read_back("CEN"), table)
}

test "a published lead stays in a tie that it would have lost in the first edition" {
  _ = publish_first()
  Records.load([civil(north("N3"), "2019-05-01", [south("S1")])])
  publish(prepare_supplement("CEN"))
  expect read_back("CEN").members(cv(2)) == [south("S1"), north("N3"), north("N2")]
}

test "a case that's linked to two published numbers is reported, and they're a conflict" {
  first = publish_first()
  Records.load([civil(south("S3"), "2019-07-01", [north("N2"), north("N1")])])
  table = prepare_supplement("CEN")
  expect table.edition == 2 and table.newly_placed().is_empty() and table.rows() == first.rows()
  expect table.unplaced[south("S3")] is :in_conflict(numbers) and numbers.value == [cv(1), cv(2)]
  expect table.conflicts == [[cv(1), cv(2)]]
  expect report_lines(table)
    == [no_date, "S3 (South): its group has several published numbers: 00001, 00002", conflict]
}

test "a conflict needs nobody to be waiting, and ends when its link is removed" {
  first = publish_first()
  relist(civil(north("N1"), "2019-03-01", [south("S1")]))
  table = prepare_supplement("CEN")
  expect table.edition == 2 and table.rows() == first.rows()
  expect table.conflicts == [[cv(1), cv(2)]] and report_lines(table) == [no_date, conflict]

  publish(table)
  relist(civil(north("N1"), "2019-03-01"))
  third = prepare_supplement("CEN")
  expect third.edition == 3 and third.conflicts.is_empty() and report_lines(third) == [no_date]
}

test "a fault is the reason even in a conflict" {
  _ = publish_first()
  relist(undated(south("S2"), [north("N1")]))
  Records.load([civil(south("S3"), "2019-07-01", [north("N1"), north("N2")])])
  expect report_lines(prepare_supplement("CEN")) == [
    no_date,
    "S3 (South): it's consolidated with S2 (South), which couldn't be placed",
    conflict,
  ]
}

test "placed cases keep their numbers and details, whatever becomes of their dockets" {
  _ = publish_first()
  Records.replace_dockets("North", [civil(north("N2"), "2019-06-01")])
  relist(undated(south("S1")))
  Records.load([civil(south("S3"), "2019-07-01", [north("N1")])])
  table = prepare_supplement("CEN")
  expect table.edition == 2 and report_lines(table) == [no_date]
  expect row_texts(table) == ["N1 00001 lead", "S1 00002 lead", "N2 00002", "S3 00001"]
  expect table.entry(cv(2))?.filed == date("2019-05-01")
}

test "a mistyped link holds back only the waiting, and is forgotten once it's removed" {
  _ = publish_first()
  Records.load([civil(north("N3"), "2019-07-01", [north("N1"), south("S99")])])
  second = prepare_supplement("CEN")
  expect second.edition == 2 and second.resolve(:former(north("N1"))) == cv(1)
  expect report_lines(second) == [
    no_date,
    "S99 (South): a consolidation link names it, but it's on neither docket",
    "N3 (North): it's consolidated with S99 (South), which couldn't be placed",
  ]

  publish(second)
  relist(civil(north("N3"), "2019-07-01", [north("N1")]))
  third = prepare_supplement("CEN")
  expect third.edition == 3 and third.resolve(:former(north("N3"))) == cv(1)
  expect third.newly_placed() == [north("N3")] and report_lines(third) == [no_date]
  expect third.look_up("S99") == :unknown
}

test "a supplement fails wherever reading back or preparing would, and writes nothing" {
  _ = publish_first()
  saved = latest_saved()
  Records.read_table.answer_next(:found(SavedTable { ..saved, rows: copy saved.rows[..2] }))
  expect prepare_supplement("CEN") fails :damaged(_)
  Records.read_table.answer_next(:timed_out)
  expect prepare_supplement("CEN") fails :table_not_read(_)
  Records.read_dockets.answer_next(:unknown_division)
  expect prepare_supplement("CEN") fails :unknown_division("North")
  Records.read_dockets.answer_next(each(:failed("down"), :found([undated(south("S2"))])))
  expect prepare_supplement("CEN") fails :not_read("North", _)
  Records.load([civil(south("CEN-2019-CV-00002"), "2019-07-01")])
  expect prepare_supplement("CEN") fails :misnumbered_docket(_)
  expect Records.write_table.calls.size == 1
}

test "a case joins the new number that its link gives" {
  _ = publish_first()
  Records.load([
    civil(north("N3"), "2019-07-01", [link_to(cv(1))]),
    civil(north("N4"), "2019-07-02"),
  ])
  table = prepare_supplement("CEN")
  expect table.edition == 2 and report_lines(table) == [no_date]
  expect row_texts(table)[3..] == ["N3 00001", "N4 00003 lead"]
  expect table.members(cv(1)) == [north("N1"), north("N3")]
  expect table.resolve(:former(link_to(cv(1)))) is none
  publish(table)
  expect_same_answers(prepare_supplement("CEN"), table)
}

test "a link's new number is read as it's looked up, in any division, and may get a new lead" {
  _ = publish_first()
  link = OldNumber {
    division: each("North", "South", "CEN", "East", ""),
    printed: each(" cen-2019-cv-2 ", "CEN-2019-CV-0000002", "\u{feff}CEN-2019-C\u{ad}V-02\u{a0}"),
  }

  Records.load([civil(south("S3"), "2019-04-01", [link])])
  table = prepare_supplement("CEN")
  expect table.resolve(:former(south("S3"))) == cv(2) and report_lines(table) == [no_date]
  expect table.members(cv(2)) == [south("S3"), south("S1"), north("N2")]
  expect table.entry(cv(2))?.lead == south("S3")
}

test "a link to a new number can make a conflict" {
  _ = publish_first()
  Records.load([civil(south("S3"), "2019-07-01", [link_to(cv(1)), north("N2")])])
  table = prepare_supplement("CEN")
  expect table.edition == 2 and table.newly_placed().is_empty()
  expect table.conflicts == [[cv(1), cv(2)]]
  expect report_lines(table)
    == [no_date, "S3 (South): its group has several published numbers: 00001, 00002", conflict]
}

test "a placed case's link to a new number counts, and changes nothing if that's its own" {
  first = publish_first()
  relist(civil(north("N1"), "2019-03-01", [link_to(cv(2))]))
  table = prepare_supplement("CEN")
  expect table.edition == 2 and table.conflicts == [[cv(1), cv(2)]]
  expect table.unplaced.keys() == [south("S2")]

  relist(civil(north("N1"), "2019-03-01", [link_to(cv(1))]))
  expect_same_answers(prepare_supplement("CEN"), first)
}

test "a faulty docket joins its link's new number once it's repaired, even if the lead is gone" {
  first = publish_first()
  relist(undated(south("S2"), [link_to(cv(1))]))
  expect_same_answers(prepare_supplement("CEN"), first)

  relist(civil(south("S2"), "2019-08-01", [link_to(cv(1))]))
  Records.replace_dockets("North", [civil(north("N2"), "2019-06-01", [south("S1")])])
  table = prepare_supplement("CEN")
  expect table.edition == 2 and table.report() == ""
  expect row_texts(table) == ["N1 00001 lead", "S1 00002 lead", "N2 00002", "S2 00001"]
}

test "a link with another court's code is an old number" {
  _ = publish_first()
  Records.load([civil(north("N3"), "2019-07-01", [north("MID-2019-CV-00001")])])
  table = prepare_supplement("CEN")
  expect table.edition == 2 and table.newly_placed().is_empty()
  expect report_lines(table) == [
    "MID-2019-CV-00001 (North): a consolidation link names it, but it's on neither docket",
    no_date,
    "N3 (North): it's consolidated with MID-2019-CV-00001 (North), which couldn't be placed",
  ]
}

test "a docket's own number still stops a supplement, and a link still stops a first edition" {
  _ = publish_first()
  Records.load([
    civil(north("N3"), "2019-07-01", [link_to(cv(1))]),
    civil(north("N4"), "2019-07-02"),
  ])
  expect prepare(merger()) fails :code_in_use(number) and number == link_to(cv(1))

  clash = north(each("CEN-2019-CV-00001", " cen-2019-cv-99"))
  Records.load([civil(clash, "2019-07-03")])
  expect prepare_supplement("CEN") fails :misnumbered_docket(named) and named == clash
}

test "a link to an unpublished number holds back its group, and no other, until it's corrected" {
  _ = publish_first()
  Records.load([
    civil(north("N3"), "2019-07-01", [each(link_to(cv(99)), south(" cen-2019-cv-99\n"))]),
    civil(south("S3"), "2019-07-02", [north("N3")]),
    civil(north("N4"), "2019-07-03"),
  ])

  second = prepare_supplement("CEN")
  expect second.edition == 2 and row_texts(second)[3..] == ["N4 00003 lead"]
  expect report_lines(second) == [
    no_date,
    held_line(north("N3"), north("N3"), "00099"),
    held_line(south("S3"), north("N3"), "00099"),
    stray_line(north("N3"), "00099"),
  ]

  expect second.look_up("CEN-2019-CV-00099") == :unknown
  publish(second)
  expect_same_answers(read_back("CEN"), second)
  expect_same_answers(prepare_supplement("CEN"), second)

  relist(civil(north("N3"), "2019-07-01", [link_to(cv(1))]))
  expect prepare_supplement("CEN").members(cv(1)) == [north("N1"), north("N3"), south("S3")]
}

test "a link doesn't reach a number that the same edition gives out, nor in the next" {
  _ = publish_first()
  Records.load([
    civil(north("N3"), "2019-07-02", [link_to(cv(3))]),
    civil(north("N4"), "2019-07-01"),
  ])
  second = prepare_supplement("CEN")
  expect second.look_up("N3") == :unplaced(north("N3"), :stray_link(north("N3"), cv(3)))
  expect second.look_up("CEN-2019-CV-00003") == :found(cv(3))
  expect second.members(cv(3)) == [north("N4")]
  publish(second)
  expect_same_answers(read_back("CEN"), second)
  expect prepare_supplement("CEN").members(cv(3)) == [north("N4")]
}

test "placed cases' links to an unpublished number join nothing, and only hold back the waiting" {
  first = publish_first()
  relist(civil(north("N1"), "2019-03-01", [link_to(cv(99))]))
  relist(civil(south("S1"), "2019-05-01", [link_to(cv(99))]))
  second = prepare_supplement("CEN")
  expect second.rows() == first.rows()
  expect report_lines(second)
    == [no_date, stray_line(north("N1"), "00099"), stray_line(south("S1"), "00099")]

  Records.load([civil(south("S3"), "2019-07-01", [north("N2")])])
  table = prepare_supplement("CEN")
  expect table.rows() == first.rows() and table.conflicts.is_empty()
  expect table.unplaced[south("S3")] == :stray_link(south("S1"), cv(99))
}

test "the lowest unpublished number is the reason, after a fault and before a conflict" {
  _ = publish_first()
  links: List<OldNumber> = [link_to(cv(100)), central("CEN-2019-CV-99"), north("N1"), north("N2")]
  Records.load([civil(south("S3"), "2019-07-01", each(links, links.reversed()))])
  table = prepare_supplement("CEN")
  expect table.unplaced[south("S3")] == :stray_link(south("S3"), cv(99))
  expect table.conflicts == [[cv(1), cv(2)]]

  relist(undated(south("S2"), [south("S3"), link_to(cv(98))]))
  expect prepare_supplement("CEN").unplaced.values()
    == [:faulty(:no_filing_date), :consolidated_with(south("S2"))]
}

const too_early = "wasn't published when the link was first reported"

fn stray_line(on: OldNumber, serial: Str) -> Text {
  "{on}: its link to {serial} doesn't count, since that number {too_early}"
}

fn held_line(held: OldNumber, on: OldNumber, serial: Str) -> Text {
  "{held}: {on} is linked to {serial}, which {too_early}"
}

// N3's link is to the number that this edition gives to N4.
fn publish_mistyped_link() -> Table {
  _ = publish_first()
  Records.load([
    civil(north("N3"), "2019-07-01", [link_to(cv(3))]),
    civil(north("N4"), "2019-07-02"),
  ])
  publish_next()
}

test "a waiting docket's mistyped link doesn't count once its number is given out" {
  second = publish_mistyped_link()
  n3 = north("N3")
  expect second.edition == 2 and row_texts(second)[3..] == ["N4 00003 lead"]
  expect second.unplaced.keys() == [south("S2"), n3]
  expect_same_answers(prepare_supplement("CEN"), second)
  expect report_lines(second) == [no_date, held_line(n3, n3, "00003"), stray_line(n3, "00003")]

  relist(
    civil(
      n3,
      "2019-07-01",
      each([north("cen-2019-cv-3")][..], [central("CEN-2019-CV-3"), central("CEN-2019-CV-03")][..]),
    )
  )
  expect_same_answers(prepare_supplement("CEN"), second)

  relist(civil(n3, "2019-07-01", [link_to(cv(1))]))
  third = prepare_supplement("CEN")
  expect third.edition == 3 and third.resolve(:former(n3)) == cv(1)
  expect report_lines(third) == [no_date]

  relist(civil(n3, "2019-07-01", [north("N4")]))
  expect row_texts(publish_next())[3..] == ["N3 00003 lead", "N4 00003"]
}

test "a faulty docket's mistyped links are reported, and another docket's link still counts" {
  _ = publish_first()
  s2 = south("S2")
  relist(undated(s2, [link_to(cv(9)), link_to(cv(3))]))
  Records.load([civil(north("N4"), "2019-09-02")])
  second = publish_next()
  expect second.edition == 2 and row_texts(second)[3..] == ["N4 00003 lead"]
  expect report_lines(second) == [no_date, stray_line(s2, "00003"), stray_line(s2, "00009")]

  relist(civil(s2, "2019-08-01", [link_to(cv(3))]))
  Records.load([civil(north("N5"), "2019-10-01", [link_to(cv(3))])])
  third = publish_next()
  expect third.edition == 3 and third.newly_placed() == [north("N5")]
  expect row_texts(third)[3..] == ["N4 00003 lead", "N5 00003"]
  expect report_lines(third) == [held_line(s2, s2, "00003"), stray_line(s2, "00003")]
}

test "a placed docket's mistyped link is reported until an edition is published without it" {
  first = publish_first()
  mistyped = civil(north("N1"), "2019-03-01", [link_to(cv(3))])
  relist(mistyped)
  second = publish_next()
  expect second.edition == 2 and second.rows() == first.rows()
  expect second.unplaced.keys() == [south("S2")]
  expect report_lines(second) == [no_date, stray_line(north("N1"), "00003")]

  Records.load([civil(north("N4"), "2019-07-02")])
  third = publish_next()
  expect third.edition == 3 and row_texts(third)[3..] == ["N4 00003 lead"]
  expect third.report() == second.report() and third.conflicts.is_empty()
  expect_same_answers(prepare_supplement("CEN"), third)

  // An edition that's only prepared doesn't clear it.
  relist(civil(north("N1"), "2019-03-01"))
  expect prepare_supplement("CEN").edition == 4
  relist(mistyped)
  expect_same_answers(prepare_supplement("CEN"), third)

  relist(civil(north("N1"), "2019-03-01"))
  fourth = publish_next()
  expect fourth.edition == 4 and report_lines(fourth) == [no_date]

  relist(mistyped)
  fifth = publish_next()
  expect fifth.edition == 5 and fifth.conflicts == [[cv(1), cv(3)]]
}

test "a stray link that's missing or repeated is damage" {
  _ = publish_mistyped_link()
  saved = latest_saved()
  twice = saved.stray_links + saved.stray_links
  Records.read_table.answer_next(
    :found(
      each(
        SavedTable { ..saved, stray_links: [] },
        SavedTable { ..saved, stray_links: twice },
        SavedTable { ..saved, stray_links: twice, stray_link_count: 2 },
      )
    )
  )

  expect prepare_supplement("CEN") fails :damaged(_)
}

// This provider starts with a table in hand.
type OlderRecords { latest: SavedTable, dockets: List<Docket> }

OlderRecords is Records {
  fn read_dockets(self, division: Str) -> Records.read_dockets {
    :found(@dockets.filter(docket => docket.number.division == division))
  }

  fn read_table(self, _division: Str) -> Records.read_table { :found(@latest) }

  fn write_table(edit self, table: SavedTable) -> Records.write_table {
    if @latest != table and not table.follows(@latest) { return :has_other_table }
    @latest = table
    :saved
  }
}

test "an older table can be added to, and a link that it only named in a reason doesn't count" {
  second = publish_mistyped_link()
  saved = latest_saved()
  latest = SavedTable { ..saved, made_from: none, stray_links: [], stray_link_count: 0 }
  expect not latest.follows(none)

  dockets = first_dockets() + [civil(north("N3"), "2019-07-01", [link_to(cv(3))])]
  with Records = OlderRecords { latest, dockets } {
    publish(read_back("CEN"))
    third = publish_next()
    expect third.edition == 3 and third.rows() == second.rows()
    expect third.report() == second.report()
  }
}

test "a docket whose number is tidied keeps its new number" {
  _ = publish_first()
  tidied = north(each("n1", "N1 "))
  relist(civil(tidied, "2019-03-01"), was: north("N1"))
  second = publish_next()
  expect second.edition == 2 and second.newly_placed() == [tidied]
  expect second.members(cv(1)) == [north("N1"), tidied] and second.look_up("N1") == :found(cv(1))
  expect_same_answers(prepare_supplement("CEN"), second)
}

test "a number that reads the same is another case if both are listed, or in another division" {
  _ = publish_first()
  other = each(north("n1"), south("N1"))
  if other.division == "South" and each(false, true) {
    relist(civil(other, "2019-03-01"), was: north("N1"))
  } else {
    Records.load([civil(other, "2019-03-01")])
  }

  expect prepare_supplement("CEN").resolve(:former(other)) == cv(3)
}

test "a tidied number that reads as two placed cases makes a conflict" {
  Records.load([civil(north("n1"), "2019-07-01")])
  _ = publish_first()
  Records.replace_dockets("North", [civil(north("N1 "), "2019-03-01")])
  table = publish_next()
  expect table.conflicts == [[cv(1), cv(3)]] and table.unplaced[north("N1 ")] is :in_conflict(_)
}

test "a tidied docket's fault holds back its group, but a link that reads the same is no docket" {
  _ = publish_first()
  Records.load([civil(south("S3"), "2019-07-01", [north("N1")])])
  relist(undated(north("n1")), was: north("N1"))
  expect prepare_supplement("CEN").unplaced.get(south("S3")) == :consolidated_with(north("n1"))

  relist(civil(north("N3"), "2019-07-02", [north("n1")]), was: north("n1"))
  table = prepare_supplement("CEN")
  expect table.resolve(:former(south("S3"))) == cv(1)
  expect table.unplaced[north("N3")] == :consolidated_with(north("n1"))
}

test "tidying a docket's number doesn't make its mistyped link count" {
  second = publish_mistyped_link()
  n3 = north("n3")
  relist(civil(n3, "2019-07-01", [link_to(cv(3))]), was: north("N3"))
  third = publish_next()
  expect third.rows() == second.rows()
  expect report_lines(third) == [no_date, held_line(n3, n3, "00003"), stray_line(n3, "00003")]

  // While n3 is listed, this is another docket.
  Records.load([civil(north("N3"), "2019-07-03", [link_to(cv(3))])])
  expect prepare_supplement("CEN").members(cv(3)) == [north("N4"), north("N3")]
}

// Both are edition 2. The first has N3 as 00003, and the second has S3 there.
fn rival_supplements() -> List<Table> {
  Records.load([civil(north("N3"), "2019-08-01")])
  earlier = prepare_supplement("CEN")
  Records.load([civil(south("S3"), "2019-07-01")])
  [earlier, prepare_supplement("CEN")]
}

test "only one supplement is saved over an edition" {
  first = publish_first()
  rivals = rival_supplements()
  expect row_texts(rivals[0])[3..] == ["N3 00003 lead"]
  expect row_texts(rivals[1])[3..] == ["S3 00003 lead", "N3 00004 lead"]

  publish(rivals[0])
  publish(rivals[0])
  expect publish(rivals[1]) fails :has_other_table
  expect publish(first) fails :has_other_table
  expect read_back("CEN").resolve(:former(north("N3"))) == cv(3)

  fresh = prepare_supplement("CEN")
  expect fresh.edition == 3 and fresh.resolve(:former(south("S3"))) == cv(4)
  publish(fresh)
  expect publish(rivals[0]) fails :has_other_table
}

test "a service that lacks the edition before it refuses a supplement" {
  _ = publish_first()
  rivals = rival_supplements()
  with Records = renumbering.FakeRecords.new() {
    expect publish(rivals[0]) fails :has_other_table
    expect read_back("CEN") fails :not_published
  }
}

test "a supplement from a rehearsal copy is refused by a service with another first edition" {
  _ = publish_first()
  Records.load([civil(north("N3"), "2019-07-01")])
  second = prepare_supplement("CEN")
  with Records = renumbering.FakeRecords.new() {
    Records.load(first_dockets() + [civil(south("S0"), "2019-01-01")])
    other = prepare(merger())
    publish(other)
    expect row_texts(other)[..2] == ["S0 00001 lead", "N1 00002 lead"]
    expect publish(second) fails :has_other_table
    expect_same_answers(read_back("CEN"), other)
  }

  publish(second)
  publish(second)
  publish(read_back("CEN"))
  expect_same_answers(read_back("CEN"), second)
}

test "a supplement that was held while the service went back to a backup is refused" {
  _ = publish_first()
  backup = latest_saved()
  late = [civil(north("N3"), "2019-08-01"), civil(south("S3"), "2019-07-01")]
  Records.load(late[..1])
  expect row_texts(publish_next())[3..] == ["N3 00003 lead"]
  Records.load(late[1..])
  held = prepare_supplement("CEN")
  with Records = renumbering.FakeRecords.new() {
    Records.load(first_dockets() + late)
    expect Records.write_table(backup) == :saved
    expect row_texts(publish_next())[3..] == ["S3 00003 lead", "N3 00004 lead"]
    expect held.edition == 3 and publish(held) fails :has_other_table
    expect read_back("CEN").resolve(:former(south("S3"))) == cv(3)
  }
}

fn try_to_publish(table: Table) -> Bool {
  publish(table) catch _ { return false }
  true
}

test "when two clerks publish supplements at once, the service has one whole edition" {
  first = publish_first()
  rivals = rival_supplements()
  confirmed = simulate(() => tasks.map(rivals, table => try_to_publish(table)))
  rows = read_back("CEN").rows()
  expect (rivals + [first]).any(table => table.rows() == rows)
  for at, table in rivals {
    if confirmed[at] { expect rows == table.rows() }
  }
}

test "when nothing fails, just one of those clerks succeeds" {
  _ = publish_first()
  rivals = rival_supplements()
  confirmed = simulate(only: [], () => tasks.map(rivals, table => try_to_publish(table)))
  expect confirmed.count(is_saved => is_saved) == 1
  for at, table in rivals {
    expect confirmed[at] == (read_back("CEN").rows() == table.rows())
  }
}

test "a supplement that isn't confirmed can be published again" {
  _ = publish_first()
  table = rival_supplements()[0]
  Records.write_table.answer_next(each(:failed("down"), :timed_out))
  expect publish(table) fails :not_confirmed(_)
  expect read_back("CEN").edition == 1
  publish(table)
  expect_same_answers(read_back("CEN"), table)
}
