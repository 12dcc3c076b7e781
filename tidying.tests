// Dockets whose numbers are spelled another way after they were placed.

import ./renumbering { Records, prepare_supplement }
import ./samples { civil, cv, expect_same_answers, north, south, undated }
import ./service { publish_first, publish_next, relist }

with renumbering

test "a docket whose number is tidied keeps its new number" {
  _ = publish_first()
  tidied = north(each("n1", "N1 "))
  relist(civil(tidied, "2019-03-01"), was: north("N1"))
  second = publish_next()
  expect second.edition == 2 and second.newly_placed() == [tidied]
  expect second.members(cv(1)) == [north("N1"), tidied] and second.look_up("N1") == :found(cv(1))
  expect_same_answers(prepare_supplement("CEN"), second)
}

test "a number that reads the same is another case if both are listed, or in another division" {
  _ = publish_first()
  other = each(north("n1"), south("N1"))
  if other.division == "South" and each(false, true) {
    relist(civil(other, "2019-03-01"), was: north("N1"))
  } else {
    Records.load([civil(other, "2019-03-01")])
  }

  expect prepare_supplement("CEN").resolve(:former(other)) == cv(3)
}

test "a tidied number that reads as two placed cases makes a conflict" {
  Records.load([civil(north("n1"), "2019-07-01")])
  _ = publish_first()
  Records.replace_dockets("North", [civil(north("N1 "), "2019-03-01")])
  table = publish_next()
  expect table.conflicts == [[cv(1), cv(3)]] and table.unplaced[north("N1 ")] is :in_conflict(_)
}

test "a tidied docket's fault holds back its group, but a link that reads the same is no docket" {
  _ = publish_first()
  Records.load([civil(south("S3"), "2019-07-01", [north("N1")])])
  relist(undated(north("n1")), was: north("N1"))
  expect prepare_supplement("CEN").unplaced.get(south("S3")) == :consolidated_with(north("n1"))

  relist(civil(north("N3"), "2019-07-02", [north("n1")]), was: north("n1"))
  table = prepare_supplement("CEN")
  expect table.resolve(:former(south("S3"))) == cv(1)
  expect table.unplaced[north("N3")] == :consolidated_with(north("n1"))
}
