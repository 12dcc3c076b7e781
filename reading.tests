// Reading a published table back, whole or damaged.

import tasks
import ./renumbering { Entry, Records, SavedTable, prepare, prepare_supplement, publish, read_back }
import ./samples { civil, cv, date, expect_same_answers, merger, north, south }
import ./saving { saved_form }
import ./service { latest_saved, publish_first, read_as }

with renumbering

test "a published table is read back without reading any dockets" {
  _ = publish_first()
  reads = Records.read_dockets.calls.size
  table = read_back("CEN")
  expect Records.read_dockets.calls.size == reads
  expect table.edition == 1 and table.newly_placed() == [north("N1"), south("S1"), north("N2")]
  expect table.look_up("n2") == :found(cv(2))
  expect table.entry(cv(2)) == Entry { number: cv(2), lead: south("S1"), filed: date("2019-05-01") }
  expect table.look_up("S2") == :unplaced(south("S2"), :faulty(:no_filing_date))
  expect_same_answers(table, prepare(merger()))
  publish(table)
  expect read_back("MID") fails :not_published
}

test "a table with no cases reads back" {
  for division in ["North", "South"] { Records.add_division(division) }
  publish(prepare(merger()))
  expect_same_answers(read_back("CEN"), prepare(merger()))
}

test "the service may give the rows and the report in another order" {
  Records.load([civil(north("n1"), "2019-01-01", [south("S2")]), civil(south("N1"), "2019-02-01")])
  saved = saved_form(publish_first())
  table = read_as(SavedTable {
    ..saved,
    rows: saved.rows.reversed(),
    unplaced: saved.unplaced.reversed(),
  })

  expect table.look_up("N1") == :ambiguous([north("n1"), south("N1"), north("N1")])
  expect_same_answers(table, prepare(merger()))
  publish(table)
}

test "a read that goes wrong gives no table" {
  _ = publish_first()
  Records.read_table.answer_next(each(:failed("down"), :timed_out, :canceled, :malformed))
  expect read_back("CEN") fails :table_not_read(_)
}

// This provider answers even if its wait was interrupted.
type SlowRecords { saved: SavedTable }

SlowRecords is Records {
  fn read_dockets(self, _division: Str) -> Records.read_dockets { :unknown_division }

  fn read_table(self, _division: Str) -> Records.read_table {
    _ = tasks.sleep(1s)
    :found(@saved)
  }

  fn write_table(self, _table: SavedTable) -> Records.write_table { :has_other_table }
}

test "a read that the caller's deadline cuts short gives no table" {
  saved = saved_form(publish_first())
  with Records = SlowRecords { saved } {
    expect tasks.limit_waits(500ms, () => read_back("CEN")) fails :table_not_read(
      "it was cut short"
    )
    expect tasks.limit_waits(2s, () => read_back("CEN")).edition == 1
  }
}

test "a missing or repeated row is damage, even at the end of a sequence" {
  saved = saved_form(publish_first())
  for kept in [[0, 1], [0], [], [1, 2], [0, 0, 1, 2]] {
    expect read_as(SavedTable { ..saved, rows: kept.map(at => saved.rows[at]) }) fails :damaged(why)
      and why == "its rows come to {kept.size}, but 3 were saved"
  }
}

test "so is a row that comes in another's place" {
  var saved = saved_form(publish_first())
  saved.rows[2] = saved.rows[0]
  expect read_as(saved) fails :damaged("N1 (North) is in it twice")
}

test "a number has to have exactly one lead" {
  var saved = saved_form(publish_first())
  saved.rows[2].is_lead = true
  expect read_as(saved) fails :damaged("CEN-2019-CV-00002 has more than one lead")
  saved.rows[1].is_lead = false
  expect read_as(saved) fails :damaged("S1 (South) was filed before its lead")
  saved.rows[2].is_lead = false
  expect read_as(saved) fails :damaged("CEN-2019-CV-00002 has no lead")
}

test "a gap is damage, though no row is missing" {
  var saved = saved_form(publish_first())
  saved.rows[0].merged = cv(each(3, Int.max_value()))
  expect read_as(saved) fails :damaged("CEN-2019-CV-00001 has no lead")
}

test "a report that lost a number, or has a placed one, is damaged" {
  var saved = saved_form(publish_first())
  expect read_as(SavedTable { ..saved, unplaced: [] }) fails :damaged(
    "its unplaced numbers come to 0, but 1 were saved"
  )
  saved.unplaced[0].former = north("N2")
  expect read_as(saved) fails :damaged("N2 (North) is in it twice")
}

test "what belongs to another code or a later edition is damage" {
  var saved = saved_form(publish_first())
  expect read_as(SavedTable { ..saved, division: "MID" }) fails :damaged("it's the table of MID")
  expect read_as(SavedTable { ..saved, edition: Int.max_value() }) fails :damaged(
    "no edition could follow it"
  )
  saved.rows[2].edition = 2
  expect read_as(saved) fails :damaged("N2 (North) is from a later edition")
  saved.rows[0].merged.division = "MID"
  expect read_as(saved) fails :damaged("MID-2019-CV-00001 has another code")
}

test "an old number that looks like a new one is damage" {
  var saved = saved_form(publish_first())
  saved.rows[0].former = north("cen-2019-cv-2")
  expect read_as(saved) fails :damaged("cen-2019-cv-2 (North) looks like a new number")
}

fn expect_damaged(saved: SavedTable, why: Str) {
  expect read_as(saved) fails :damaged(given) and given == why
  Records.read_table.answer_next(:found(saved))
  expect prepare_supplement("CEN") fails :damaged(given) and given == why
}

test "a case type that isn't as it was printed is damage" {
  var saved = saved_form(publish_first())
  case_type = each("cv", "CV  ", "BU\u{1e9e}GELD")
  for edit row in saved.rows { row.merged.case_type = case_type }
  expect_damaged(saved, "CEN-2019-{case_type}-00001 isn't spelled as a new number is")
}

test "two new numbers that were swapped are damage" {
  var saved = saved_form(publish_first())
  for at, serial in [2, 1, 1] { saved.rows[at].merged = cv(serial) }
  expect_damaged(saved, "CEN-2019-CV-00002 was given out before CEN-2019-CV-00001")
}

test "a placed number that's blank, or a third division's, is damage" {
  var saved = saved_form(publish_first())
  saved.rows[0].former = north(each("", " \u{a0}"))
  expect_damaged(saved, "{saved.rows[0].former} is blank, but isn't reported so")
  saved.rows[0].former = north("N1")
  saved.rows[0].former.division = "East"
  expect_damaged(saved, "N1 (East) is in neither division")
}

test "a reason that blames a placed case is damage" {
  var saved = saved_form(publish_first())
  saved.unplaced[0].reason = :consolidated_with(north("N1"))
  saved.unplaced[0].filed = each(none, some(date("2019-07-01")))
  expect_damaged(saved, "S2 (South) has a reason that can't be true")
}

test "a supplement's cases may have been filed before those with lower serials" {
  _ = publish_first()
  Records.load([civil(south("S3"), "2019-01-01", [south("S1")]), civil(north("N3"), "2019-02-01")])
  second = prepare_supplement("CEN")
  expect second.entry(cv(2))?.lead == south("S3") and second.entry(cv(3))?.lead == north("N3")
  publish(second)
  var saved = latest_saved()
  saved.rows.swap(each(0..5), each(0..5))
  expect_same_answers(read_as(saved), second)
}

test "whatever the service answers, reading back doesn't panic" (drawn: SavedTable) {
  // A whole drawn table is nearly always damaged, so its parts are also tried in a sound one.
  sound = saved_form(publish_first())
  saved = each(drawn, SavedTable { ..sound, edition: drawn.edition, rows: sound.rows + drawn.rows })
  counted = SavedTable {
    ..saved,
    row_count: saved.rows.size,
    unplaced_count: saved.unplaced.size,
    stray_link_count: saved.stray_links.size,
    numbers_in_conflict: saved.conflicts.sum(numbers => numbers.size),
  }

  Records.read_table.answer_next(:found(counted))
  table = read_back(saved.division) catch :damaged(_) { return }
  expect Set.of(table.rows()) == Set.of(saved.rows)
}
