// Steps on the stand-in records service, which the other tests share.

import ./renumbering {
  Docket, Merger, OldNumber, Records, SavedTable, Table, prepare, prepare_supplement, publish,
  read_back,
}
import ./samples { civil, cv, expect_same_answers, first_dockets, link_to, merger, north }

with renumbering

// Publishes the first edition of `first_dockets`. Its rows are N1's, S1's and N2's.
pub fn publish_first() -> Table {
  Records.load(first_dockets())
  table = prepare(merger())
  publish(table)
  table
}

// Publishes a supplement, and checks that it reads back.
pub fn publish_next() -> Table {
  table = prepare_supplement("CEN")
  publish(table)
  expect_same_answers(read_back("CEN"), table)
  table
}

pub fn latest_saved() -> SavedTable { Records.saved_table("CEN") else panic("it was published") }

// Reads a table back from a service that answers with `saved`.
pub fn read_as(saved: SavedTable) -> Table {
  Records.read_table.answer_next(:found(saved))
  read_back("CEN")
}

pub fn unlist(number: OldNumber) {
  :found(listed) = Records.read_dockets(number.division) else panic("it was loaded")
  Records.replace_dockets(number.division, listed.filter(other => other.number != number))
}

// Lists this docket in place of the one that has its number, or the number that it `was` under.
pub fn relist(docket: Docket, was: OldNumber? = none) {
  unlist(was else docket.number)
  Records.load([docket])
}

// N3's link is to the number that this edition gives to N4.
pub fn publish_mistyped_link() -> Table {
  _ = publish_first()
  Records.load([
    civil(north("N3"), "2019-07-01", [link_to(cv(3))]),
    civil(north("N4"), "2019-07-02"),
  ])
  publish_next()
}

// Lists just these dockets, and prepares the first edition or the next.
pub fn prepare_next(merger: Merger, dockets: [Docket]) -> Table {
  for division in [merger.first, merger.second] {
    Records.replace_dockets(division, dockets.filter(docket => docket.number.division == division))
  }

  if Records.saved_table("CEN") is none { prepare(merger) } else { prepare_supplement("CEN") }
}
