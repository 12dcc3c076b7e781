// Saving an edition, which is only done over the table that it was made from.

import tasks
import ./renumbering {
  DivisionCode, Docket, Merger, Records, Table, prepare, prepare_supplement, publish, read_back,
}
import ./samples {
  civil, cv, expect_same_answers, first_dockets, merger, north, row_texts, sound_dockets, south,
}
import ./service { latest_saved, publish_first, publish_next }

with renumbering

fn try_to_publish(table: Table) -> Bool {
  publish(table) catch _ { return false }
  true
}

// Both are edition 2. The first has N3 as 00003, and the second has S3 there.
fn rival_supplements() -> List<Table> {
  Records.load([civil(north("N3"), "2019-08-01")])
  earlier = prepare_supplement("CEN")
  Records.load([civil(south("S3"), "2019-07-01")])
  [earlier, prepare_supplement("CEN")]
}

test "publishing writes a row for each placed number, and preparing writes nothing" {
  Records.load(sound_dockets() + [Docket { ..civil(south("2"), "2019-01-01"), filed: none }])
  table = prepare(merger())
  expect Records.saved_rows("CEN") is none

  publish(table)
  rows = Records.saved_rows("CEN") else panic("the table was published")
  expect rows.map(row => "{row.former} {row.merged} {row.is_lead}") == [
    "1 (South) CEN-2019-CV-00001 true",
    "1 (North) CEN-2019-CV-00001 false",
    "2 (North) CEN-2019-CV-00002 true",
  ]
}

test "a write that isn't confirmed fails, and can be tried again" {
  Records.load(sound_dockets())
  table = prepare(merger())
  Records.write_table.answer_next(each(:failed("down"), :timed_out, :canceled, :malformed))
  expect publish(table) fails :not_confirmed(_)
  publish(table)
  publish(prepare(merger()))
  expect Records.saved_rows("CEN") == table.rows()
}

test "a case that turns up later doesn't shift the published numbers" {
  Records.load(sound_dockets())
  table = prepare(merger())
  publish(table)
  Records.load([civil(south("0"), "2019-01-15")])
  expect publish(prepare(merger())) fails :has_other_table
  expect Records.saved_rows("CEN") == table.rows()
}

test "a first edition that differs only in its report is refused" {
  Records.load(sound_dockets())
  table = prepare(merger())
  publish(table)
  Records.load([Docket { ..civil(south("2"), "2019-01-01"), filed: none }])
  other = prepare(merger())
  expect other.rows() == table.rows()
  expect publish(other) fails :has_other_table
  expect Records.saved_table("CEN")?.unplaced == []
}

test "naming the divisions the other way round gives the same table" {
  Records.load(sound_dockets())
  publish(prepare(merger()))
  publish(prepare(Merger { first: "South", second: "North", merged: "CEN" }))
}

test "when two clerks publish at once, only the one whose table is saved is told so" {
  Records.load(sound_dockets())
  earlier = prepare(merger())
  Records.load([civil(south("0"), "2019-01-15")])
  versions: List<Table> = [earlier, prepare(merger())]
  confirmed = simulate(() => tasks.map(versions, table => try_to_publish(table)))
  for at, table in versions {
    if confirmed[at] { expect Records.saved_rows("CEN") == table.rows() }
  }
}

test "when two clerks publish at once and nothing fails, one of them succeeds" {
  Records.load(sound_dockets())
  earlier = prepare(merger())

  // This table has as many rows as the other, but one more of them is consolidated.
  Records.load([civil(north("2"), "2019-03-01", [north("1")])])
  versions: List<Table> = [earlier, prepare(merger())]
  confirmed = simulate(only: [], () => tasks.map(versions, table => try_to_publish(table)))
  expect confirmed.count(is_saved => is_saved) == 1
  for at, table in versions {
    expect confirmed[at] == (Records.saved_rows("CEN") == table.rows())
  }
}

test "the stand-in keeps each code's table apart, and a division's dockets if it's added again" {
  Records.load(sound_dockets())
  Records.add_division("North")
  expect prepare(merger()).rows().size == 3

  codes: List<DivisionCode> = ["CEN", "MID"]
  for merged in codes {
    expect Records.saved_rows(merged) is none
    table = prepare(Merger { ..merger(), merged })
    publish(table)
    expect Records.saved_rows(merged) == table.rows()
  }
}

test "only one supplement is saved over an edition" {
  first = publish_first()
  rivals = rival_supplements()
  expect row_texts(rivals[0])[3..] == ["N3 00003 lead"]
  expect row_texts(rivals[1])[3..] == ["S3 00003 lead", "N3 00004 lead"]

  publish(rivals[0])
  publish(rivals[0])
  expect publish(rivals[1]) fails :has_other_table
  expect publish(first) fails :has_other_table
  expect read_back("CEN").resolve(:former(north("N3"))) == cv(3)

  fresh = prepare_supplement("CEN")
  expect fresh.edition == 3 and fresh.resolve(:former(south("S3"))) == cv(4)
  publish(fresh)
  expect publish(rivals[0]) fails :has_other_table
}

test "a service that lacks the edition before it refuses a supplement" {
  _ = publish_first()
  rivals = rival_supplements()
  with Records = renumbering.FakeRecords.new() {
    expect publish(rivals[0]) fails :has_other_table
    expect read_back("CEN") fails :not_published
  }
}

test "a supplement from a rehearsal copy is refused by a service with another first edition" {
  _ = publish_first()
  Records.load([civil(north("N3"), "2019-07-01")])
  second = prepare_supplement("CEN")
  with Records = renumbering.FakeRecords.new() {
    Records.load(first_dockets() + [civil(south("S0"), "2019-01-01")])
    other = prepare(merger())
    publish(other)
    expect row_texts(other)[..2] == ["S0 00001 lead", "N1 00002 lead"]
    expect publish(second) fails :has_other_table
    expect_same_answers(read_back("CEN"), other)
  }

  publish(second)
  publish(second)
  publish(read_back("CEN"))
  expect_same_answers(read_back("CEN"), second)
}

test "a supplement that was held while the service went back to a backup is refused" {
  _ = publish_first()
  backup = latest_saved()
  late = [civil(north("N3"), "2019-08-01"), civil(south("S3"), "2019-07-01")]
  Records.load(late[..1])
  expect row_texts(publish_next())[3..] == ["N3 00003 lead"]
  Records.load(late[1..])
  held = prepare_supplement("CEN")
  with Records = renumbering.FakeRecords.new() {
    Records.load(first_dockets() + late)
    expect Records.write_table(backup) == :saved
    expect row_texts(publish_next())[3..] == ["S3 00003 lead", "N3 00004 lead"]
    expect held.edition == 3 and publish(held) fails :has_other_table
    expect read_back("CEN").resolve(:former(south("S3"))) == cv(3)
  }
}

test "when two clerks publish supplements at once, the service has one whole edition" {
  first = publish_first()
  rivals = rival_supplements()
  confirmed = simulate(() => tasks.map(rivals, table => try_to_publish(table)))
  rows = read_back("CEN").rows()
  expect (rivals + [first]).any(table => table.rows() == rows)
  for at, table in rivals {
    if confirmed[at] { expect rows == table.rows() }
  }
}

test "when two clerks publish supplements at once and nothing fails, just one succeeds" {
  _ = publish_first()
  rivals = rival_supplements()
  confirmed = simulate(only: [], () => tasks.map(rivals, table => try_to_publish(table)))
  expect confirmed.count(is_saved => is_saved) == 1
  for at, table in rivals {
    expect confirmed[at] == (read_back("CEN").rows() == table.rows())
  }
}

test "a supplement that isn't confirmed can be published again" {
  _ = publish_first()
  table = rival_supplements()[0]
  Records.write_table.answer_next(each(:failed("down"), :timed_out))
  expect publish(table) fails :not_confirmed(_)
  expect read_back("CEN").edition == 1
  publish(table)
  expect_same_answers(read_back("CEN"), table)
}

test "a supplement has the same fingerprint of its first edition in every release" {
  expect publish_first().made_from is none and read_back("CEN").made_from is none
  Records.load([civil(north("N3"), "2019-07-01")])
  second = publish_next()
  expect second.edition == 2
  expect second.made_from == "9baa832b45526f052dce86703f4bf9dcee73130f440f156cde337226d90f3d65"
  expect read_back("CEN").made_from == second.made_from
}
