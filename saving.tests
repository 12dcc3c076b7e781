import ./restoring { restore }
import ./samples { cv, expect_same_answers, north, table_with_conflicts }

fn full_table() -> SavedTable {
  SavedTable {
    ..saved_form(table_with_conflicts()),
    made_from: "00",
    stray_links: [StrayLink { on: north("1"), to: cv(9) }],
    stray_link_count: 1,
  }
}

test "conflicts read back, in whatever order they come" {
  table = table_with_conflicts()
  var saved = saved_form(table)
  if each(false, true) {
    saved.conflicts = saved.conflicts.reversed().map(all => all.reversed())
  }

  expect_same_answers(restore(saved), table)
}

test "a fingerprint stays the same in every release, and whichever division is named first" {
  saved = SavedTable {
    ..full_table(),
    former_divisions: each(("North", "South"), ("South", "North")),
  }

  expect saved.fingerprint() == "caf12665c1fc2b52ec38e04f4ea0160dc89be3f4d8c674c49bb3f5e263d9ff77"
}

test "a change to any one field changes the fingerprint" (
  other: SavedTable,
  row: Row,
  unplaced: UnplacedRow,
  link: StrayLink,
) {
  saved = full_table()
  var changed = copy saved
  match each(0..20) {
    0 => changed.division = other.division
    1 => changed.former_divisions.0 = other.former_divisions.0
    2 => changed.former_divisions.1 = other.former_divisions.1
    3 => changed.edition = other.edition
    4 => changed.made_from = other.made_from
    5 => changed.row_count = other.row_count
    6 => changed.unplaced_count = other.unplaced_count
    7 => changed.stray_link_count = other.stray_link_count
    8 => changed.numbers_in_conflict = other.numbers_in_conflict
    9 => changed.rows[0].former = row.former
    10 => changed.rows[0].merged = row.merged
    11 => changed.rows[0].is_lead = row.is_lead
    12 => changed.rows[0].filed = row.filed
    13 => changed.rows[0].edition = row.edition
    14 => changed.unplaced[0].former = unplaced.former
    15 => changed.unplaced[0].reason = unplaced.reason
    16 => changed.unplaced[0].filed = unplaced.filed
    17 => changed.stray_links[0].on = link.on
    18 => changed.stray_links[0].to = link.to
    else => changed.conflicts[0][0] = row.merged
  }

  expect (changed.fingerprint() == saved.fingerprint()) == (changed == saved)
}
