// Reading both dockets for a first edition, and the wording of failures.

import tasks
import ./samples { civil, merger, north, sound_dockets, south }

with renumbering

// This provider is careless: if a wait is interrupted, it answers with the dockets that it has.
type PagedRecords { pages: Int, page_time: Duration }

PagedRecords is Records {
  fn read_dockets(self, division: Str) -> Records.read_dockets {
    var listed = List<Docket>()
    for page in 0..@pages {
      if tasks.sleep(@page_time) is not :woke { break }
      listed.push(civil(OldNumber { division, printed: "{page}" }, "2019-02-01"))
    }

    :found(listed)
  }

  fn read_table(self, _division: Str) -> Records.read_table { :not_published }

  fn write_table(self, _table: SavedTable) -> Records.write_table { :saved }
}

type Stop = deadline | cancel

fn rows_prepared() -> Int? {
  table = prepare(merger()) catch :not_read(_, _) { return none }
  table.rows().size
}

test "both divisions' dockets go into the table" {
  Records.load(sound_dockets())
  table = prepare(merger())
  expect table.resolve(:former(each(north("1"), south("1"))))?.text() == "CEN-2019-CV-00001"
  expect table.resolve(:former(north("2")))?.text() == "CEN-2019-CV-00002"
}

test "a long docket is read to its end" {
  size = 3_000
  for division in ["North", "South"] {
    Records.load(
      List.filled_by(size, at => civil(OldNumber { division, printed: "{at}" }, "2019-02-01"))
    )
  }

  table = prepare(merger())
  expect table.rows().size == 2 * size
  expect table.resolve(:former(south("{size - 1}")))?.serial == 2 * size
}

test "the second listing of a docket counts, right after the first" {
  Records.load(sound_dockets() + [civil(south("1"), "2019-01-01", [north("2")])])
  expect prepare(merger()).resolve(:former(north("2")))?.text() == "CEN-2019-CV-00001"
}

test "a division may be empty, but it has to exist" {
  Records.load([civil(north("1"), "2019-02-01")])
  expect prepare(merger()) fails :unknown_division("South")
  Records.add_division("South")
  expect prepare(merger()).resolve(:former(north("1"))) is not none
}

test "a division can't merge with itself" {
  Records.load(sound_dockets())
  expect prepare(Merger { ..merger(), second: "North" }) fails :same_division
}

test "a read that goes wrong gives no table" {
  Records.read_dockets.answer_next(:found([]))
  Records.read_dockets.answer_next(each(:failed("down"), :timed_out, :canceled, :malformed))
  expect prepare(merger()) fails :not_read("South", _)
}

test "a read that the caller's deadline cuts short gives no table" {
  with Records = PagedRecords { pages: 5, page_time: 100ms } {
    expect tasks.limit_waits(750ms, () => prepare(merger())) fails :not_read("South", _)
  }
}

// Each page takes a second, and the stop comes halfway through one.
test "however and whenever prepare is stopped, a table has every case" (
  pages: u8,
  seconds: u16,
  stop: Stop,
) {
  wait = 1s * Int(seconds) + 500ms
  with Records = PagedRecords { pages, page_time: 1s } {
    rows = match stop {
      :deadline => tasks.limit_waits(wait, () => rows_prepared())
      :cancel => tasks.race(() => rows_prepared(), () => tasks.sleep(wait)).0
    }

    cases = 2 * Int(pages)
    expect rows == if seconds >= cases { some(cases) } else { none }
  }
}

test "an answer with another division's docket is refused" {
  Records.read_dockets.answer_next(:found([civil(south("1"), "2019-01-01")]))
  expect prepare(merger()) fails :not_read("North", "the service's answer included 1 (South)")

  Records.read_dockets.answer_next(:found([]))
  Records.read_dockets.answer_next(:found(sound_dockets().reversed()))
  expect prepare(merger()) fails :not_read("South", "the service's answer included 2 (North)")
}

test "the merged code can't make an old number look like a new one" {
  printed = each("CEN-2019-CV-00001", "cen-2019-cv-1 ")
  clash = each(north(printed), south(printed))
  Records.load(sound_dockets() + [civil(clash, "2019-04-01")])
  expect prepare(merger()) fails :code_in_use(number) and number == clash
  expect prepare(Merger { ..merger(), merged: "MID" }).unplaced.is_empty()
}

test "the merged code can't make a number that's only linked to look like a new one" {
  clash = south("CEN-2019-CV-00001")
  Records.load(sound_dockets() + [civil(north("3"), "2019-04-01", [south("9"), clash])])
  expect prepare(merger()) fails :code_in_use(number) and number == clash
  expect prepare(Merger { ..merger(), merged: "MID" }).look_up(clash.printed)
    == :unplaced(clash, :faulty(:not_listed))
}

test "a failure says which division or number it's about, and why" {
  expect "{PrepareError.same_division}" == "a division can't merge with itself"
  expect "{PrepareError.unknown_division("East")}"
    == "the records service has no division called East"
  expect "{PrepareError.not_read("North", "down")}" == "couldn't read the dockets of North: down"
  expect "{PrepareError.code_in_use(north("7"))}"
    == "7 (North) looks like a new number, so choose another division code"
  expect "{PrepareError.misnumbered_docket(north("7"))}"
    == "7 (North) looks like a new number, so correct its docket"
  expect "{ReadError.not_published}" == "no table has been published for this division"
  expect "{ReadError.table_not_read("down")}" == "couldn't read the published table: down"
  expect "{ReadError.damaged("it's torn")}" == "the published table is damaged: it's torn"
  expect "{PublishError.has_other_table}"
    == "the records service already has a different table for this division"
  expect "{PublishError.not_confirmed("down")}"
    == "the records service didn't confirm that it saved the table: down"
}
