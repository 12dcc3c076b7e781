import tasks
import ./samples { civil, merger, north, south }

with renumbering

fn sample_dockets() -> List<Docket> {
  [
    civil(north("1"), "2019-02-01", [south("1")]),
    civil(north("2"), "2019-03-01"),
    civil(south("1"), "2019-01-01"),
  ]
}

test "both divisions' dockets go into the table" {
  Records.load(sample_dockets())
  table = prepare(merger())
  expect table.resolve(:former(each(north("1"), south("1"))))?.text() == "CEN-2019-CV-00001"
  expect table.resolve(:former(north("2")))?.text() == "CEN-2019-CV-00002"
}

test "a long docket is read to its end" {
  size = 3_000
  for division in ["North", "South"] {
    Records.load(
      List.filled_by(size, at => civil(OldNumber { division, printed: "{at}" }, "2019-02-01"))
    )
  }

  table = prepare(merger())
  expect table.rows().size == 2 * size
  expect table.resolve(:former(south("{size - 1}")))?.serial == 2 * size
}

test "the second listing of a docket counts, right after the first" {
  Records.load(sample_dockets() + [civil(south("1"), "2019-01-01", [north("2")])])
  expect prepare(merger()).resolve(:former(north("2")))?.text() == "CEN-2019-CV-00001"
}

test "a division may be empty, but it has to exist" {
  Records.load([civil(north("1"), "2019-02-01")])
  expect prepare(merger()) fails :unknown_division("South")
  Records.add_division("South")
  expect prepare(merger()).resolve(:former(north("1"))) is not none
}

test "a division can't merge with itself" {
  Records.load(sample_dockets())
  expect prepare(Merger { ..merger(), second: "North" }) fails :same_division
}

test "a read that goes wrong gives no table" {
  Records.read_dockets.answer_next(:found([]))
  Records.read_dockets.answer_next(each(:failed("down"), :timed_out, :canceled, :malformed))
  expect prepare(merger()) fails :not_read("South", _)
}

// This provider is careless: if a wait is interrupted, it answers with the dockets that it has.
type PagedRecords { pages: Int, page_time: Duration }

PagedRecords is Records {
  fn read_dockets(self, division: Str) -> Records.read_dockets {
    var listed = List<Docket>()
    for page in 0..@pages {
      if tasks.sleep(@page_time) is not :woke { break }
      listed.push(civil(OldNumber { division, printed: "{page}" }, "2019-02-01"))
    }

    :found(listed)
  }

  fn read_table(self, _division: Str) -> Records.read_table { :not_published }

  fn write_table(self, _table: SavedTable) -> Records.write_table { :saved }
}

test "a read that the caller's deadline cuts short gives no table" {
  with Records = PagedRecords { pages: 5, page_time: 100ms } {
    expect tasks.limit_waits(750ms, () => prepare(merger())) fails :not_read("South", _)
  }
}

type Stop = deadline | cancel

fn rows_prepared() -> Int? {
  table = prepare(merger()) catch :not_read(_, _) { return none }
  table.rows().size
}

// Each page takes a second, and the stop comes halfway through one.
test "however and whenever prepare is stopped, a table has every case" (
  pages: u8,
  seconds: u16,
  stop: Stop,
) {
  wait = 1s * Int(seconds) + 500ms
  with Records = PagedRecords { pages, page_time: 1s } {
    rows = match stop {
      :deadline => tasks.limit_waits(wait, () => rows_prepared())
      :cancel => tasks.race(() => rows_prepared(), () => tasks.sleep(wait)).0
    }

    cases = 2 * Int(pages)
    expect rows == if seconds >= cases { some(cases) } else { none }
  }
}

test "an answer with another division's docket is refused" {
  Records.read_dockets.answer_next(:found([civil(south("1"), "2019-01-01")]))
  expect prepare(merger()) fails :not_read("North", "the service's answer included 1 (South)")

  Records.read_dockets.answer_next(:found([]))
  Records.read_dockets.answer_next(:found(sample_dockets().reversed()))
  expect prepare(merger()) fails :not_read("South", "the service's answer included 2 (North)")
}

test "the merged code can't make an old number look like a new one" {
  printed = each("CEN-2019-CV-00001", "cen-2019-cv-1 ")
  clash = each(north(printed), south(printed))
  Records.load(sample_dockets() + [civil(clash, "2019-04-01")])
  expect prepare(merger()) fails :code_in_use(number) and number == clash
  expect prepare(Merger { ..merger(), merged: "MID" }).unplaced.is_empty()
}

test "nor can it make a number that's only linked to look like a new one" {
  clash = south("CEN-2019-CV-00001")
  Records.load(sample_dockets() + [civil(north("3"), "2019-04-01", [south("9"), clash])])
  expect prepare(merger()) fails :code_in_use(number) and number == clash
  expect prepare(Merger { ..merger(), merged: "MID" }).look_up(clash.printed)
    == :unplaced(clash, :faulty(:not_listed))
}

test "publishing writes a row for each placed number, and preparing writes nothing" {
  Records.load(sample_dockets() + [Docket { ..civil(south("2"), "2019-01-01"), filed: none }])
  table = prepare(merger())
  expect Records.saved_rows("CEN") is none

  publish(table)
  rows = Records.saved_rows("CEN") else panic("the table was published")
  expect rows.map(row => "{row.former} {row.merged} {row.is_lead}") == [
    "1 (South) CEN-2019-CV-00001 true",
    "1 (North) CEN-2019-CV-00001 false",
    "2 (North) CEN-2019-CV-00002 true",
  ]
}

test "a write that isn't confirmed fails, and can be tried again" {
  Records.load(sample_dockets())
  table = prepare(merger())
  Records.write_table.answer_next(each(:failed("down"), :timed_out, :canceled, :malformed))
  expect publish(table) fails :not_confirmed(_)
  publish(table)
  publish(prepare(merger()))
  expect Records.saved_rows("CEN") == table.rows()
}

test "a case that turns up later doesn't shift the published numbers" {
  Records.load(sample_dockets())
  table = prepare(merger())
  publish(table)
  Records.load([civil(south("0"), "2019-01-15")])
  expect publish(prepare(merger())) fails :has_other_table
  expect Records.saved_rows("CEN") == table.rows()
}

test "a first edition that differs only in its report is refused" {
  Records.load(sample_dockets())
  table = prepare(merger())
  publish(table)
  Records.load([Docket { ..civil(south("2"), "2019-01-01"), filed: none }])
  other = prepare(merger())
  expect other.rows() == table.rows()
  expect publish(other) fails :has_other_table
  expect Records.saved_table("CEN")?.unplaced == []
}

test "naming the divisions the other way round gives the same table" {
  Records.load(sample_dockets())
  publish(prepare(merger()))
  publish(prepare(Merger { first: "South", second: "North", merged: "CEN" }))
}

fn try_to_publish(table: Table) -> Bool {
  publish(table) catch _ { return false }
  true
}

test "when two clerks publish at once, only the one whose table is saved is told so" {
  Records.load(sample_dockets())
  earlier = prepare(merger())
  Records.load([civil(south("0"), "2019-01-15")])
  versions: List<Table> = [earlier, prepare(merger())]
  confirmed = simulate(() => tasks.map(versions, table => try_to_publish(table)))
  for at, table in versions {
    if confirmed[at] { expect Records.saved_rows("CEN") == table.rows() }
  }
}

test "when two clerks publish at once and nothing fails, one of them succeeds" {
  Records.load(sample_dockets())
  earlier = prepare(merger())

  // This table has as many rows as the other, but one more of them is consolidated.
  Records.load([civil(north("2"), "2019-03-01", [north("1")])])
  versions: List<Table> = [earlier, prepare(merger())]
  confirmed = simulate(only: [], () => tasks.map(versions, table => try_to_publish(table)))
  expect confirmed.count(is_saved => is_saved) == 1
  for at, table in versions {
    expect confirmed[at] == (Records.saved_rows("CEN") == table.rows())
  }
}

test "the stand-in keeps each code's table apart, and a division's dockets if it's added again" {
  Records.load(sample_dockets())
  Records.add_division("North")
  expect prepare(merger()).rows().size == 3

  codes: List<DivisionCode> = ["CEN", "MID"]
  for merged in codes {
    expect Records.saved_rows(merged) is none
    table = prepare(Merger { ..merger(), merged })
    publish(table)
    expect Records.saved_rows(merged) == table.rows()
  }
}

test "a failure says which division or number it's about, and why" {
  expect "{PrepareError.same_division}" == "a division can't merge with itself"
  expect "{PrepareError.unknown_division("East")}"
    == "the records service has no division called East"
  expect "{PrepareError.not_read("North", "down")}" == "couldn't read the dockets of North: down"
  expect "{PrepareError.code_in_use(north("7"))}"
    == "7 (North) looks like a new number, so choose another division code"
  expect "{PrepareError.misnumbered_docket(north("7"))}"
    == "7 (North) looks like a new number, so correct its docket"
  expect "{ReadError.not_published}" == "no table has been published for this division"
  expect "{ReadError.table_not_read("down")}" == "couldn't read the published table: down"
  expect "{ReadError.damaged("it's torn")}" == "the published table is damaged: it's torn"
  expect "{PublishError.has_other_table}"
    == "the records service already has a different table for this division"
  expect "{PublishError.not_confirmed("down")}"
    == "the records service didn't confirm that it saved the table: down"
}
