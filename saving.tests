import ./samples { cv, date, expect_same_answers, merger, north, south }

// Serials 1 and 3 are in conflict, and so are 2, 4 and 5. South's 1 waits on the second group.
fn table_with_conflicts() -> Table {
  var table = Table.empty(merger(), 2)
  filed = date("2019-03-01")
  for at in 1..=5 {
    _ = table.add_lead(Case { number: north("{at}"), filed, edition: 1 }, 2019, "CV")
  }

  table.set_conflicts([[cv(5), cv(2), cv(4)], [cv(3), cv(1)]])
  table.add_unplaced(south("1"), :in_conflict(Frozen.of([cv(2), cv(4), cv(5)])), filed)
  table
}

test "a report ends with a line for each conflict" {
  expect table_with_conflicts().report().replace("CEN-2019-CV-0000", "#").lines() == [
    "1 (South): its group has several published numbers: #2, #4, #5",
    "#1, #3: these are consolidated, but each keeps its own cases",
    "#2, #4, #5: these are consolidated, but each keeps its own cases",
  ]
}

test "conflicts read back, in whatever order they come" {
  table = table_with_conflicts()
  var saved = saved_form(table)
  if each(false, true) {
    saved.conflicts = saved.conflicts.reversed().map(all => all.reversed())
  }

  expect_same_answers(restore(saved), table)
}

fn damage_with(conflicts: [List<NewNumber>]) -> Text {
  saved = SavedTable { ..saved_form(table_with_conflicts()), conflicts: copy conflicts }
  _ = restore(saved) catch damage { return damage.why.replace("CEN-2019-CV-0000", "#") }
  "none"
}

test "a conflict that's missing, repeated or changed is damage" {
  three: List<NewNumber> = [cv(2), cv(4), cv(5)]
  expect damage_with([three]) == "its numbers in conflict come to 3, but 5 were saved"
  expect damage_with([three, [cv(1), cv(2)]]) == "#2 is among its conflicts twice"
  expect damage_with([three, [cv(1), cv(6)]]) == "#6 has no lead"
  expect damage_with([three, [cv(1)], [cv(3)]]) == "a conflict has fewer than two numbers"
  expect damage_with([[cv(1), cv(2), cv(4)], [cv(3), cv(5)]]) == "no conflict begins with #2"
}
