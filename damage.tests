// A saved table should read back just if some dockets could give it.

import random
import time
import ./alterations { altered, any_docket }
import ./reconstruction { some_dockets_give }
import ./renumbering { Docket, Records, SavedReason, SavedTable, UnplacedRow, publish, read_back }
import ./samples { civil, cv, date, expect_same_answers, link_to, merger, north, south }
import ./service { latest_saved, prepare_next }

with renumbering

test "a published table reads back, and an altered one only if some dockets give it" (seed: u64) {
  var rng = random.new(seed), dockets = List<Docket>()
  for round in 0..3 {
    dockets.retain(_ => rng.below(4) > 0)
    for _ in 0..rng.below(7) { dockets.push(any_docket(edit rng, round > 0)) }
    published = prepare_next(merger(), dockets)
    publish(published)
    expect_same_answers(read_back("CEN"), published)

    // So does the table as it was saved before stray links and fingerprints were kept.
    whole = latest_saved()
    older = SavedTable { ..whole, made_from: none, stray_links: [], stray_link_count: 0 }
    Records.read_table.answer_next(:found(older))
    expect read_back("CEN").unplaced == published.unplaced

    for _ in 0..6 {
      saved = altered(edit rng, whole)
      Records.read_table.answer_next(:found(saved))
      table = read_back("CEN") catch :damaged(_) { continue }
      expect some_dockets_give(saved, table)
    }
  }
}

// In this second edition, 00001 and 00002 are a conflict that holds back South's 1. The stray links
// on 00003's case hold back South's 2, and South's 3 has one of its own. 00004 is new, with a tie.
fn busy_edition() -> SavedTable {
  first = ["1", "2", "3"].map(printed => civil(north(printed), "2019-03-01"))
  publish(prepare_next(merger(), first))
  publish(
    prepare_next(
      merger(),
      first + [
        civil(north("3"), "2019-03-01", [link_to(cv(8)), link_to(cv(9))]),
        civil(north("4"), "2019-04-01", [north("5")]),
        civil(north("5"), "2019-04-01"),
        civil(south("1"), "2019-05-01", [north("1"), north("2")]),
        civil(south("2"), "2019-05-01", [north("3")]),
        civil(south("3"), "2019-05-01", [link_to(cv(7))]),
      ],
    )
  )

  latest_saved()
}

fn damage_to(saved: SavedTable) -> Text {
  Records.read_table.answer_next(:found(SavedTable {
    ..saved,
    unplaced_count: saved.unplaced.size,
    stray_link_count: saved.stray_links.size,
  }))

  _ = read_back("CEN") catch :damaged(why) { return why.replace("CEN-2019-CV-0000", "#") }
  "none"
}

test "each stray link has to be one that a supplement could report" {
  saved = busy_edition()
  StrayLink { on, to } = each(
    StrayLink { on: south("3"), to: NewNumber { ..cv(8), case_type: "cv" } },
    StrayLink { on: south("3"), to: NewNumber { ..cv(8), division: "MID" } },
    StrayLink { on: north("3"), to: cv(1) },
    StrayLink { on: south("3"), to: cv(6) },
    StrayLink { on: south("1"), to: cv(9) },
    StrayLink { on: north("5"), to: cv(9) },
    StrayLink { on: north("6"), to: cv(9) },
  )

  stray_links = saved.stray_links + [StrayLink { on, to }]
  expect damage_to(SavedTable { ..saved, stray_links })
    == "{on} can't have a stray link to {to}".replace("CEN-2019-CV-0000", "#")
  expect damage_to(SavedTable { ..saved, stray_links: copy saved.stray_links[1..] })
    == "3 (South) can't have a stray link to #7"
}

test "each reason has to agree with the rest of the table" {
  saved = busy_edition()
  day = date("2019-05-01")
  untrue: List<(SavedReason, time.Date?)> = [
    (:stray_link(north("3"), cv(9)), day),
    (:consolidated_with(south("2")), day),
    (:faulty(:bad_year), day),
    (:in_conflict(cv(1)), none),
  ]

  (reason, filed) = each(untrue)
  unplaced = saved.unplaced + [UnplacedRow { former: south("9"), reason, filed }]
  expect damage_to(SavedTable { ..saved, unplaced }) == "9 (South) has a reason that can't be true"

  stray_links = saved.stray_links + [StrayLink { on: north("2"), to: cv(9) }]
  expect damage_to(SavedTable { ..saved, stray_links })
    == "1 (South) has a reason that can't be true"
}

test "a conflict, a lead and an unlisted number have to fit the rows" {
  var saved = busy_edition()
  expect damage_to(saved) == "none"
  expect damage_to(SavedTable { ..saved, conflicts: [[cv(1), cv(4)]] })
    == "#4 is in conflict, but this edition placed a case under it"

  saved.unplaced.push(UnplacedRow { former: south("9"), reason: :faulty(:not_listed), filed: none })
  expect damage_to(saved) == "no docket can have linked to 9 (South)"

  saved.rows[3].is_lead = false
  saved.rows[4].is_lead = true
  expect damage_to(saved) == "4 (North) ties with its lead, and was placed first"
}
