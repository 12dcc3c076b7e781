// A saved table should read back just if some dockets could give it.

import random
import time
import ./alterations { altered, any_docket, recounted }
import ./reconstruction { some_dockets_give }
import ./renumbering {
  Docket, Records, SavedReason, SavedTable, UnplacedRow, prepare_supplement, publish, read_back,
}
import ./samples {
  civil, cv, date, expect_same_answers, link_to, merger, north, older_form, south,
  table_with_conflicts,
}
import ./saving { saved_form }
import ./service { latest_saved, prepare_next, publish_first, publish_mistyped_link, read_as }

with renumbering

// Both calls that read a table have to refuse this one, in these words.
fn expect_damaged(saved: SavedTable, why: Str) {
  expect read_as(saved) fails :damaged(given) and given == why
  Records.read_table.answer_next(:found(saved))
  expect prepare_supplement("CEN") fails :damaged(given) and given == why
}

// In this second edition, 00001 and 00002 are a conflict that holds back South's 1. The stray links
// on 00003's case hold back South's 2, and South's 3 has one of its own. 00004 is new, with a tie.
fn busy_edition() -> SavedTable {
  first = ["1", "2", "3"].map(printed => civil(north(printed), "2019-03-01"))
  publish(prepare_next(merger(), first))
  publish(
    prepare_next(
      merger(),
      first + [
        civil(north("3"), "2019-03-01", [link_to(cv(8)), link_to(cv(9))]),
        civil(north("4"), "2019-04-01", [north("5")]),
        civil(north("5"), "2019-04-01"),
        civil(south("1"), "2019-05-01", [north("1"), north("2")]),
        civil(south("2"), "2019-05-01", [north("3")]),
        civil(south("3"), "2019-05-01", [link_to(cv(7))]),
      ],
    )
  )

  latest_saved()
}

test "a missing or repeated row is damage, even at the end of a sequence" {
  saved = saved_form(publish_first())
  for kept in [[0, 1], [0], [], [1, 2], [0, 0, 1, 2]] {
    rows = kept.map(at => saved.rows[at])
    expect_damaged(SavedTable { ..saved, rows }, "its rows come to {kept.size}, but 3 were saved")
  }
}

test "a row that comes in another's place is damage" {
  var saved = saved_form(publish_first())
  saved.rows[2] = saved.rows[0]
  expect_damaged(saved, "N1 (North) is in it twice")
}

test "a number has to have exactly one lead" {
  var saved = saved_form(publish_first())
  saved.rows[2].is_lead = true
  expect_damaged(saved, "CEN-2019-CV-00002 has more than one lead")
  saved.rows[1].is_lead = false
  expect_damaged(saved, "S1 (South) was filed before its lead")
  saved.rows[2].is_lead = false
  expect_damaged(saved, "CEN-2019-CV-00002 has no lead")
}

test "a gap is damage, though no row is missing" {
  var saved = saved_form(publish_first())
  saved.rows[0].merged = cv(each(3, Int.max_value()))
  expect_damaged(saved, "CEN-2019-CV-00001 has no lead")
}

test "what belongs to another code or a later edition is damage" {
  var saved = saved_form(publish_first())
  expect_damaged(SavedTable { ..saved, division: "MID" }, "it's the table of MID")
  expect_damaged(SavedTable { ..saved, edition: Int.max_value() }, "no edition could follow it")
  saved.rows[2].edition = 2
  expect_damaged(saved, "N2 (North) is from a later edition")
  saved.rows[0].merged.division = "MID"
  expect_damaged(saved, "MID-2019-CV-00001 has another code")
}

test "an old number that looks like a new one is damage" {
  var saved = saved_form(publish_first())
  saved.rows[0].former = north("cen-2019-cv-2")
  expect_damaged(saved, "cen-2019-cv-2 (North) looks like a new number")
}

test "a case type that isn't as it was printed is damage" {
  var saved = saved_form(publish_first())
  case_type = each("cv", "CV  ", "BU\u{1e9e}GELD")
  for edit row in saved.rows { row.merged.case_type = case_type }
  expect_damaged(saved, "CEN-2019-{case_type}-00001 isn't spelled as a new number is")
}

test "two new numbers that were swapped are damage" {
  var saved = saved_form(publish_first())
  for at, serial in [2, 1, 1] { saved.rows[at].merged = cv(serial) }
  expect_damaged(saved, "CEN-2019-CV-00002 was given out before CEN-2019-CV-00001")
}

test "a placed number that's blank, or a third division's, is damage" {
  var saved = saved_form(publish_first())
  saved.rows[0].former = north(each("", " \u{a0}"))
  expect_damaged(saved, "{saved.rows[0].former} is blank, but isn't reported so")
  saved.rows[0].former = north("N1")
  saved.rows[0].former.division = "East"
  expect_damaged(saved, "N1 (East) is in neither division")
}

test "a report that lost a number, or has a placed one, is damaged" {
  var saved = saved_form(publish_first())
  expect_damaged(
    SavedTable { ..saved, unplaced: [] },
    "its unplaced numbers come to 0, but 1 were saved",
  )
  saved.unplaced[0].former = north("N2")
  expect_damaged(saved, "N2 (North) is in it twice")
}

test "a reason that blames a placed case is damage" {
  var saved = saved_form(publish_first())
  saved.unplaced[0].reason = :consolidated_with(north("N1"))
  saved.unplaced[0].filed = each(none, some(date("2019-07-01")))
  expect_damaged(saved, "S2 (South) has a reason that can't be true")
}

test "a conflict that's missing, repeated or changed is damage" {
  three: List<NewNumber> = [cv(2), cv(4), cv(5)]
  changes: List<(List<List<NewNumber>>, Text)> = [
    ([three], "its numbers in conflict come to 3, but 5 were saved"),
    ([three, [cv(1), cv(2)]], "{cv(2)} is among its conflicts twice"),
    ([three, [cv(1), cv(6)]], "{cv(6)} has no lead"),
    ([three, [cv(1)], [cv(3)]], "a conflict has fewer than two numbers"),
    ([[cv(1), cv(2), cv(4)], [cv(3), cv(5)]], "no conflict begins with {cv(2)}"),
  ]

  (conflicts, why) = each(changes)
  expect_damaged(SavedTable { ..saved_form(table_with_conflicts()), conflicts }, why)
}

test "a stray link that's missing or repeated is damage" {
  _ = publish_mistyped_link()
  saved = latest_saved()
  twice = saved.stray_links + saved.stray_links
  expect_damaged(
    SavedTable { ..saved, stray_links: [] },
    "its stray links come to 0, but 1 were saved",
  )
  expect_damaged(
    SavedTable { ..saved, stray_links: twice },
    "its stray links come to 2, but 1 were saved",
  )
  expect_damaged(
    SavedTable { ..saved, stray_links: twice, stray_link_count: 2 },
    "its different stray links come to 1, but 2 were saved",
  )
}

test "each stray link has to be one that a supplement could report" {
  saved = busy_edition()
  StrayLink { on, to } = each(
    StrayLink { on: south("3"), to: NewNumber { ..cv(8), case_type: "cv" } },
    StrayLink { on: south("3"), to: NewNumber { ..cv(8), division: "MID" } },
    StrayLink { on: north("3"), to: cv(1) },
    StrayLink { on: south("3"), to: cv(6) },
    StrayLink { on: south("1"), to: cv(9) },
    StrayLink { on: north("5"), to: cv(9) },
    StrayLink { on: north("6"), to: cv(9) },
  )

  stray_links = saved.stray_links + [StrayLink { on, to }]
  expect_damaged(
    recounted(SavedTable { ..saved, stray_links }),
    "{on} can't have a stray link to {to}",
  )
  expect_damaged(
    recounted(SavedTable { ..saved, stray_links: copy saved.stray_links[1..] }),
    "3 (South) can't have a stray link to {cv(7)}",
  )
}

test "each reason has to agree with the rest of the table" {
  saved = busy_edition()
  day = date("2019-05-01")
  untrue: List<(SavedReason, time.Date?)> = [
    (:stray_link(north("3"), cv(9)), day),
    (:consolidated_with(south("2")), day),
    (:faulty(:bad_year), day),
    (:in_conflict(cv(1)), none),
  ]

  (reason, filed) = each(untrue)
  unplaced = saved.unplaced + [UnplacedRow { former: south("9"), reason, filed }]
  expect_damaged(
    recounted(SavedTable { ..saved, unplaced }),
    "9 (South) has a reason that can't be true",
  )

  stray_links = saved.stray_links + [StrayLink { on: north("2"), to: cv(9) }]
  expect_damaged(
    recounted(SavedTable { ..saved, stray_links }),
    "1 (South) has a reason that can't be true",
  )
}

test "a conflict, a lead and an unlisted number have to fit the rows" {
  var saved = busy_edition()
  expect read_as(saved).edition == 2
  expect_damaged(
    recounted(SavedTable { ..saved, conflicts: [[cv(1), cv(4)]] }),
    "{cv(4)} is in conflict, but this edition placed a case under it",
  )

  saved.unplaced.push(UnplacedRow { former: south("9"), reason: :faulty(:not_listed), filed: none })
  expect_damaged(recounted(saved), "no docket can have linked to 9 (South)")

  saved.rows[3].is_lead = false
  saved.rows[4].is_lead = true
  expect_damaged(recounted(saved), "4 (North) ties with its lead, and was placed first")
}

test "a missing row is named before a misspelled case type" {
  var saved = saved_form(publish_first())
  for edit row in saved.rows { row.merged.case_type = "cv" }
  saved.rows.retain(row => row.former != north("N2"))
  expect_damaged(saved, "its rows come to 2, but 3 were saved")
}

test "swapped numbers are named before an untrue reason, and after a third division" {
  var saved = saved_form(publish_first())
  for at, serial in [2, 1, 1] { saved.rows[at].merged = cv(serial) }

  var blaming = copy saved
  blaming.unplaced[0].reason = :consolidated_with(north("N1"))
  expect_damaged(blaming, "CEN-2019-CV-00002 was given out before CEN-2019-CV-00001")

  saved.rows[2].former.division = "East"
  expect_damaged(saved, "N2 (East) is in neither division")
}

test "a missing stray link is named after a repeated row, and before a third division" {
  var saved = SavedTable { ..saved_form(publish_first()), stray_link_count: 1 }
  saved.rows[2].former.division = "East"
  expect_damaged(saved, "its stray links come to 0, but 1 were saved")
  saved.rows[2] = saved.rows[0]
  expect_damaged(saved, "N1 (North) is in it twice")
}

// For each altered table that still reads back, this finds the dockets and runs them.
test "a published table reads back, and an altered one only if some dockets give it" (seed: u64) {
  var rng = random.new(seed), dockets = List<Docket>()
  for round in 0..3 {
    dockets.retain(_ => rng.below(4) > 0)
    for _ in 0..rng.below(7) { dockets.push(any_docket(edit rng, round > 0)) }
    published = prepare_next(merger(), dockets)
    publish(published)
    expect_same_answers(read_back("CEN"), published)

    whole = latest_saved()
    expect read_as(older_form(whole)).unplaced == published.unplaced

    for _ in 0..6 {
      saved = altered(edit rng, whole)
      Records.read_table.answer_next(:found(saved))
      table = read_back("CEN") catch :damaged(_) { continue }
      expect some_dockets_give(saved, table)
    }
  }
}

test "whatever the service answers, reading back doesn't panic" (drawn: SavedTable) {
  // A whole drawn table is nearly always damaged, so its parts are also tried in a sound one.
  sound = saved_form(publish_first())
  saved = each(drawn, SavedTable { ..sound, edition: drawn.edition, rows: sound.rows + drawn.rows })
  Records.read_table.answer_next(:found(recounted(saved)))
  table = read_back(saved.division) catch :damaged(_) { return }
  expect Set.of(table.rows()) == Set.of(saved.rows)
}
