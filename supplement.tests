import tasks
import ./renumbering { Entry, Records, SavedTable, prepare, prepare_supplement, publish, read_back }
import ./samples {
  civil, conflict, cv, date, expect_same_answers, first_dockets, merger, no_date, north,
  report_lines, row_texts, south, undated,
}
import ./service { latest_saved, publish_first, publish_mistyped_link, publish_next, relist }

with renumbering

test "a supplement on the same dockets is the published edition" {
  first = publish_first()
  table = prepare_supplement("CEN")
  expect table.edition == 1
  expect_same_answers(table, first)
  publish(table)
  expect prepare_supplement("MID") fails :not_published
}

test "repaired and late cases go at the end of their sequence" {
  _ = publish_first()
  relist(civil(south("S2"), "2019-01-15"))
  Records.load([civil(north("N3"), "2019-01-10"), civil(north("N4"), "2020-02-01")])
  table = prepare_supplement("CEN")
  expect table.edition == 2 and table.report() == ""
  expect table.newly_placed() == [north("N3"), south("S2"), north("N4")]
  expect row_texts(table) == [
    "N3 00003 lead",
    "S2 00004 lead",
    "N1 00001 lead",
    "S1 00002 lead",
    "N2 00002",
    "N4 CEN-2020-CV-00001 lead",
  ]

  expect read_back("CEN").edition == 1
  publish(table)
  expect_same_answers(read_back("CEN"), table)
  expect_same_answers(prepare_supplement("CEN"), table)
}

test "a case joins a published number, and leads it if it was filed on an earlier day" {
  _ = publish_first()
  Records.load([
    Docket { ..civil(south("S3"), "2018-11-05", [north("N2")]), case_type: "CR" },
    civil(south("S4"), "2019-03-01", [north("N1")]),
  ])

  table = prepare_supplement("CEN")
  expect row_texts(table) == ["S3 00002 lead", "N1 00001 lead", "S4 00001", "S1 00002", "N2 00002"]
  expect table.entry(cv(2)) == Entry { number: cv(2), lead: south("S3"), filed: date("2018-11-05") }
  expect table.members(cv(2)) == [south("S3"), south("S1"), north("N2")]
  expect table.look_up("CEN-2018-CR-00001") == :unknown
  publish(table)
  expect_same_answers(read_back("CEN"), table)
}

test "a published lead stays in a tie that it would have lost in the first edition" {
  _ = publish_first()
  Records.load([civil(north("N3"), "2019-05-01", [south("S1")])])
  publish(prepare_supplement("CEN"))
  expect read_back("CEN").members(cv(2)) == [south("S1"), north("N3"), north("N2")]
}

test "a case that's linked to two published numbers is reported, and they're a conflict" {
  first = publish_first()
  Records.load([civil(south("S3"), "2019-07-01", [north("N2"), north("N1")])])
  table = prepare_supplement("CEN")
  expect table.edition == 2 and table.newly_placed().is_empty() and table.rows() == first.rows()
  expect table.unplaced[south("S3")] is :in_conflict(numbers) and numbers.value == [cv(1), cv(2)]
  expect table.conflicts == [[cv(1), cv(2)]]
  expect report_lines(table)
    == [no_date, "S3 (South): its group has several published numbers: 00001, 00002", conflict]
}

test "a conflict needs nobody to be waiting, and ends when its link is removed" {
  first = publish_first()
  relist(civil(north("N1"), "2019-03-01", [south("S1")]))
  table = prepare_supplement("CEN")
  expect table.edition == 2 and table.rows() == first.rows()
  expect table.conflicts == [[cv(1), cv(2)]] and report_lines(table) == [no_date, conflict]

  publish(table)
  relist(civil(north("N1"), "2019-03-01"))
  third = prepare_supplement("CEN")
  expect third.edition == 3 and third.conflicts.is_empty() and report_lines(third) == [no_date]
}

test "a fault is the reason even in a conflict" {
  _ = publish_first()
  relist(undated(south("S2"), [north("N1")]))
  Records.load([civil(south("S3"), "2019-07-01", [north("N1"), north("N2")])])
  expect report_lines(prepare_supplement("CEN")) == [
    no_date,
    "S3 (South): it's consolidated with S2 (South), which couldn't be placed",
    conflict,
  ]
}

test "placed cases keep their numbers and details, whatever becomes of their dockets" {
  _ = publish_first()
  Records.replace_dockets("North", [civil(north("N2"), "2019-06-01")])
  relist(undated(south("S1")))
  Records.load([civil(south("S3"), "2019-07-01", [north("N1")])])
  table = prepare_supplement("CEN")
  expect table.edition == 2 and report_lines(table) == [no_date]
  expect row_texts(table) == ["N1 00001 lead", "S1 00002 lead", "N2 00002", "S3 00001"]
  expect table.entry(cv(2))?.filed == date("2019-05-01")
}

test "a mistyped link holds back only the waiting, and is forgotten once it's removed" {
  _ = publish_first()
  Records.load([civil(north("N3"), "2019-07-01", [north("N1"), south("S99")])])
  second = prepare_supplement("CEN")
  expect second.edition == 2 and second.resolve(:former(north("N1"))) == cv(1)
  expect report_lines(second) == [
    no_date,
    "S99 (South): a consolidation link names it, but it's on neither docket",
    "N3 (North): it's consolidated with S99 (South), which couldn't be placed",
  ]

  publish(second)
  relist(civil(north("N3"), "2019-07-01", [north("N1")]))
  third = prepare_supplement("CEN")
  expect third.edition == 3 and third.resolve(:former(north("N3"))) == cv(1)
  expect third.newly_placed() == [north("N3")] and report_lines(third) == [no_date]
  expect third.look_up("S99") == :unknown
}

test "a supplement fails wherever reading back or preparing would, and writes nothing" {
  _ = publish_first()
  saved = latest_saved()
  Records.read_table.answer_next(:found(SavedTable { ..saved, rows: copy saved.rows[..2] }))
  expect prepare_supplement("CEN") fails :damaged(_)
  Records.read_table.answer_next(:timed_out)
  expect prepare_supplement("CEN") fails :table_not_read(_)
  Records.read_dockets.answer_next(:unknown_division)
  expect prepare_supplement("CEN") fails :unknown_division("North")
  Records.read_dockets.answer_next(each(:failed("down"), :found([undated(south("S2"))])))
  expect prepare_supplement("CEN") fails :not_read("North", _)
  Records.load([civil(south("CEN-2019-CV-00002"), "2019-07-01")])
  expect prepare_supplement("CEN") fails :misnumbered_docket(_)
  expect Records.write_table.calls.size == 1
}

test "a stray link that's missing or repeated is damage" {
  _ = publish_mistyped_link()
  saved = latest_saved()
  twice = saved.stray_links + saved.stray_links
  Records.read_table.answer_next(
    :found(
      each(
        SavedTable { ..saved, stray_links: [] },
        SavedTable { ..saved, stray_links: twice },
        SavedTable { ..saved, stray_links: twice, stray_link_count: 2 },
      )
    )
  )

  expect prepare_supplement("CEN") fails :damaged(_)
}

// Both are edition 2. The first has N3 as 00003, and the second has S3 there.
fn rival_supplements() -> List<Table> {
  Records.load([civil(north("N3"), "2019-08-01")])
  earlier = prepare_supplement("CEN")
  Records.load([civil(south("S3"), "2019-07-01")])
  [earlier, prepare_supplement("CEN")]
}

test "only one supplement is saved over an edition" {
  first = publish_first()
  rivals = rival_supplements()
  expect row_texts(rivals[0])[3..] == ["N3 00003 lead"]
  expect row_texts(rivals[1])[3..] == ["S3 00003 lead", "N3 00004 lead"]

  publish(rivals[0])
  publish(rivals[0])
  expect publish(rivals[1]) fails :has_other_table
  expect publish(first) fails :has_other_table
  expect read_back("CEN").resolve(:former(north("N3"))) == cv(3)

  fresh = prepare_supplement("CEN")
  expect fresh.edition == 3 and fresh.resolve(:former(south("S3"))) == cv(4)
  publish(fresh)
  expect publish(rivals[0]) fails :has_other_table
}

test "a service that lacks the edition before it refuses a supplement" {
  _ = publish_first()
  rivals = rival_supplements()
  with Records = renumbering.FakeRecords.new() {
    expect publish(rivals[0]) fails :has_other_table
    expect read_back("CEN") fails :not_published
  }
}

test "a supplement from a rehearsal copy is refused by a service with another first edition" {
  _ = publish_first()
  Records.load([civil(north("N3"), "2019-07-01")])
  second = prepare_supplement("CEN")
  with Records = renumbering.FakeRecords.new() {
    Records.load(first_dockets() + [civil(south("S0"), "2019-01-01")])
    other = prepare(merger())
    publish(other)
    expect row_texts(other)[..2] == ["S0 00001 lead", "N1 00002 lead"]
    expect publish(second) fails :has_other_table
    expect_same_answers(read_back("CEN"), other)
  }

  publish(second)
  publish(second)
  publish(read_back("CEN"))
  expect_same_answers(read_back("CEN"), second)
}

test "a supplement that was held while the service went back to a backup is refused" {
  _ = publish_first()
  backup = latest_saved()
  late = [civil(north("N3"), "2019-08-01"), civil(south("S3"), "2019-07-01")]
  Records.load(late[..1])
  expect row_texts(publish_next())[3..] == ["N3 00003 lead"]
  Records.load(late[1..])
  held = prepare_supplement("CEN")
  with Records = renumbering.FakeRecords.new() {
    Records.load(first_dockets() + late)
    expect Records.write_table(backup) == :saved
    expect row_texts(publish_next())[3..] == ["S3 00003 lead", "N3 00004 lead"]
    expect held.edition == 3 and publish(held) fails :has_other_table
    expect read_back("CEN").resolve(:former(south("S3"))) == cv(3)
  }
}

fn try_to_publish(table: Table) -> Bool {
  publish(table) catch _ { return false }
  true
}

test "when two clerks publish supplements at once, the service has one whole edition" {
  first = publish_first()
  rivals = rival_supplements()
  confirmed = simulate(() => tasks.map(rivals, table => try_to_publish(table)))
  rows = read_back("CEN").rows()
  expect (rivals + [first]).any(table => table.rows() == rows)
  for at, table in rivals {
    if confirmed[at] { expect rows == table.rows() }
  }
}

test "when nothing fails, just one of those clerks succeeds" {
  _ = publish_first()
  rivals = rival_supplements()
  confirmed = simulate(only: [], () => tasks.map(rivals, table => try_to_publish(table)))
  expect confirmed.count(is_saved => is_saved) == 1
  for at, table in rivals {
    expect confirmed[at] == (read_back("CEN").rows() == table.rows())
  }
}

test "a supplement that isn't confirmed can be published again" {
  _ = publish_first()
  table = rival_supplements()[0]
  Records.write_table.answer_next(each(:failed("down"), :timed_out))
  expect publish(table) fails :not_confirmed(_)
  expect read_back("CEN").edition == 1
  publish(table)
  expect_same_answers(read_back("CEN"), table)
}
