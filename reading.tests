// Reading an undamaged table back.

import tasks
import ./renumbering { Entry, Records, SavedTable, prepare, prepare_supplement, publish, read_back }
import ./samples { civil, cv, date, expect_same_answers, merger, north, south }
import ./saving { saved_form }
import ./service { latest_saved, publish_first, read_as }

with renumbering

// This provider answers even if its wait was interrupted.
type SlowRecords { saved: SavedTable }

SlowRecords is Records {
  fn read_dockets(self, _division: Str) -> Records.read_dockets { :unknown_division }

  fn read_table(self, _division: Str) -> Records.read_table {
    _ = tasks.sleep(1s)
    :found(@saved)
  }

  fn write_table(self, _table: SavedTable) -> Records.write_table { :has_other_table }
}

test "a published table is read back without reading any dockets" {
  _ = publish_first()
  reads = Records.read_dockets.calls.size
  table = read_back("CEN")
  expect Records.read_dockets.calls.size == reads
  expect table.edition == 1 and table.newly_placed() == [north("N1"), south("S1"), north("N2")]
  expect table.look_up("n2") == :found(cv(2))
  expect table.entry(cv(2)) == Entry { number: cv(2), lead: south("S1"), filed: date("2019-05-01") }
  expect table.look_up("S2") == :unplaced(south("S2"), :faulty(:no_filing_date))
  expect_same_answers(table, prepare(merger()))
  publish(table)
  expect read_back("MID") fails :not_published
}

test "a table with no cases reads back" {
  for division in ["North", "South"] { Records.add_division(division) }
  publish(prepare(merger()))
  expect_same_answers(read_back("CEN"), prepare(merger()))
}

test "the service may give the rows and the report in another order" {
  Records.load([civil(north("n1"), "2019-01-01", [south("S2")]), civil(south("N1"), "2019-02-01")])
  saved = saved_form(publish_first())
  table = read_as(SavedTable {
    ..saved,
    rows: saved.rows.reversed(),
    unplaced: saved.unplaced.reversed(),
  })

  expect table.look_up("N1") == :ambiguous([north("n1"), south("N1"), north("N1")])
  expect_same_answers(table, prepare(merger()))
  publish(table)
}

test "a read that goes wrong gives no table" {
  _ = publish_first()
  Records.read_table.answer_next(each(:failed("down"), :timed_out, :canceled, :malformed))
  expect read_back("CEN") fails :table_not_read(_)
}

test "a read that the caller's deadline cuts short gives no table" {
  saved = saved_form(publish_first())
  with Records = SlowRecords { saved } {
    expect tasks.limit_waits(500ms, () => read_back("CEN")) fails :table_not_read(
      "it was cut short"
    )
    expect tasks.limit_waits(2s, () => read_back("CEN")).edition == 1
  }
}

test "a supplement's cases may have been filed before those with lower serials" {
  _ = publish_first()
  Records.load([civil(south("S3"), "2019-01-01", [south("S1")]), civil(north("N3"), "2019-02-01")])
  second = prepare_supplement("CEN")
  expect second.entry(cv(2))?.lead == south("S3") and second.entry(cv(3))?.lead == north("N3")
  publish(second)
  var saved = latest_saved()
  saved.rows.swap(each(0..5), each(0..5))
  expect_same_answers(read_as(saved), second)
}
