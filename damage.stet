// The checks that a saved table has to pass, so that it only reads back if some dockets could give
// it. They're in the order that `restore` makes them. The first that fails gives the message, so a
// change of order changes what's said of a table with two kinds of damage.

import ./numbers { NewNumber, OldNumber, as_new, filing_order, looks_new, plain_spelling }
import ./older_tables { is_wrongly_left_out, reported_links }
import ./saving { SavedTable, UnplacedRow }
import ./tables { Case, Edition, Reason, Row, StrayLink, Table }

pub data Damage { why: Text }

// Checks what can be seen before the table is rebuilt.
pub fn check_saved(saved: SavedTable) fails Damage {
  check_count("rows", saved.rows.size, saved.row_count)
  check_count("unplaced numbers", saved.unplaced.size, saved.unplaced_count)
  in_conflict = saved.conflicts.sum(numbers => numbers.size)
  check_count("numbers in conflict", in_conflict, saved.numbers_in_conflict)
  if saved.edition == Int.max_value() { fail Damage { why: "no edition could follow it" } }
}

fn check_count(what: Str, found: Int, saved: Int) fails Damage {
  if found != saved {
    fail Damage { why: "its {what} come to {found}, but {saved} were saved" }
  }
}

// Checks a row against the part of the table that's been rebuilt, which has the leads first.
pub fn check_can_place(table: Table, row: Row) fails Damage {
  Row { former, merged, is_lead, filed, edition } = row
  check_can_add(table, former)
  if merged.division != table.division { fail Damage { why: "{merged} has another code" } }
  if edition > table.edition { fail Damage { why: "{former} is from a later edition" } }

  if is_lead {
    if table.entry(merged) is not none { fail Damage { why: "{merged} has more than one lead" } }
  } else {
    entry = table.entry(merged) else fail Damage { why: "{merged} has no lead" }
    if filed.day_number() < entry.filed.day_number() {
      fail Damage { why: "{former} was filed before its lead" }
    }
  }
}

fn check_can_add(table: Table, former: OldNumber) fails Damage {
  if table.has(former) { fail Damage { why: "{former} is in it twice" } }
  if looks_new(former, table.division) { fail Damage { why: "{former} looks like a new number" } }
}

// `given` is the number that a lead gets in its turn, and `saved` is the one in its row.
pub fn check_no_gap(given: NewNumber, saved: NewNumber) fails Damage {
  if given != saved { fail Damage { why: "{given} has no lead" } }
}

pub fn check_conflicts(table: Table, conflicts: [List<NewNumber>]) fails Damage {
  var seen = Set<NewNumber>()
  for numbers in conflicts {
    if numbers.size < 2 { fail Damage { why: "a conflict has fewer than two numbers" } }
    for number in numbers {
      if table.entry(number) is none { fail Damage { why: "{number} has no lead" } }
      if seen.has(number) { fail Damage { why: "{number} is among its conflicts twice" } }
      seen.add(number)
    }
  }
}

// `conflicts` are the table's, by their first numbers.
pub fn check_can_report(
  table: Table,
  row: UnplacedRow,
  conflicts: Map<NewNumber, Frozen<List<NewNumber>>>,
) fails Damage {
  check_can_add(table, row.former)
  if row.reason is :in_conflict(first) and not conflicts.has(first) {
    fail Damage { why: "no conflict begins with {first}" }
  }
}

// The case that a new number was given out for, and the last edition that placed one under it.
type History { first: Case, latest: Edition }
type Histories = Map<NewNumber, History>

// A rebuilt table keeps the claims of `Table`, so these are the rules that depend on how it was
// made.
pub fn check_rebuilt(table: Table, saved: SavedTable) fails Damage {
  claim if succeeds {
    table.former_divisions.0 != table.former_divisions.1
      and every row in saved.rows { is_well_formed(row, table.former_divisions) }
  }

  check_stray_count(table, saved)
  (first, second) = table.former_divisions
  if first == second { fail Damage { why: "its two divisions are the same" } }
  if table.edition == 1 and table.made_from is not none {
    fail Damage { why: "it's a first edition, but was made from another" }
  }

  for row in saved.rows { check_row(table, row) }
  histories = histories_of(saved.rows)
  check_serials(histories)
  check_report(table, histories)
}

// This isn't among the counts of `check_saved`, since a repeated link only shows in the table's
// set.
fn check_stray_count(table: Table, saved: SavedTable) fails Damage {
  check_count("stray links", saved.stray_links.size, saved.stray_link_count)
  check_count("different stray links", table.stray_links.size, saved.stray_link_count)
}

pub spec fn is_well_formed(row: Row, divisions: (Text, Text)) -> Bool {
  plain_spelling(row.merged.case_type) == row.merged.case_type
    and not plain_spelling(row.former.printed).is_empty()
    and (row.former.division == divisions.0 or row.former.division == divisions.1)
}

fn check_row(table: Table, row: Row) fails Damage {
  claim if succeeds { is_well_formed(row, table.former_divisions) }

  check_listed(table, row.former)

  // Otherwise a supplement would start a sequence that reads like this one.
  if plain_spelling(row.merged.case_type) != row.merged.case_type {
    fail Damage { why: "{row.merged} isn't spelled as a new number is" }
  }

  if row.is_lead { return }
  entry = table.entry(row.merged) else panic("the row is in the table")
  lead = table.case(entry.lead) else panic("a lead is placed")
  if row.filed == lead.filed and turn(case_of(row)) < turn(lead) {
    fail Damage { why: "{row.former} ties with its lead, and was placed first" }
  }
}

// Checks a number that has to be on a docket.
fn check_listed(table: Table, former: OldNumber, is_reported_blank: Bool = false) fails Damage {
  (first, second) = table.former_divisions
  if former.division != first and former.division != second {
    fail Damage { why: "{former} is in neither division" }
  }

  match (plain_spelling(former.printed).is_empty(), is_reported_blank) {
    (true, false) => fail Damage { why: "{former} is blank, but isn't reported so" }
    (false, true) => fail Damage { why: "{former} is reported as blank, but isn't" }
    else => {}
  }
}

fn case_of(row: Row) -> Case {
  Case { number: row.former, filed: row.filed, edition: row.edition }
}

// Returns a key that sorts cases in the order that they were placed.
fn turn(case: Case) -> (Int, (Int, Str, Size, Str)) {
  (case.edition, filing_order(case.number, case.filed))
}

fn histories_of(rows: [Row]) -> Histories {
  var histories = Histories()
  for row in rows {
    case = case_of(row)
    if edit histories.get(row.merged) is some(history) {
      history.latest = max(history.latest, case.edition)
      if turn(case) < turn(history.first) { history.first = case }
    } else {
      histories[row.merged] = History { first: case, latest: row.edition }
    }
  }

  histories
}

// A lead may have joined later, so serials go by each number's first case.
fn check_serials(histories: Histories) fails Damage {
  for number, history in histories {
    if number.serial == 1 { continue }
    before = NewNumber { ..number, serial: number.serial - 1 }
    if turn(history.first) < turn(histories[before].first) {
      fail Damage { why: "{number} was given out before {before}" }
    }
  }
}

// What a table shows of the groups that have published numbers. Each goes by its first number.
type Groups {
  conflict_of: Map<NewNumber, NewNumber> = Map(),
  first_strays: Map<NewNumber, StrayLink> = Map(),
  // These have a waiting case that's held back by a stray link or a conflict, so they have no
  // fault.
  faultless: Set<NewNumber> = Set(),
}

fn Groups.of(self, number: NewNumber) -> NewNumber { @conflict_of.get(number) else number }

fn check_report(table: Table, histories: Histories) fails Damage {
  var groups = Groups {}
  for numbers in table.conflicts {
    for number in numbers {
      if histories[number].latest == table.edition {
        fail Damage { why: "{number} is in conflict, but this edition placed a case under it" }
      }

      groups.conflict_of[number] = numbers[0]
    }
  }

  for link in reported_links(table).keys().sorted_by(link => link.order()) {
    if not can_be_stray(table, histories, link) {
      fail Damage { why: "{link.on} can't have a stray link to {link.to}" }
    }

    if table.resolve(:former(link.on)) is some(merged) {
      _ = groups.first_strays.get_or_insert(groups.of(merged), link)
    }
  }

  for former, reason in table.unplaced {
    if reason is not :faulty(:not_listed) {
      check_listed(table, former, is_reported_blank: reason is :faulty(:blank_number))
    }

    is_dated = table.filing_date(former) is not none
    if is_dated == (reason is :faulty(_)) or not can_be_true(table, groups, reason) {
      fail Damage { why: "{former} has a reason that can't be true" }
    }

    if reason is :in_conflict(numbers) { groups.faultless.add(numbers.value[0]) }
    if reason is :stray_link(on, _) and table.resolve(:former(on)) is some(merged) {
      groups.faultless.add(groups.of(merged))
    }
  }

  check_unlisted(table, histories, groups)
}

fn can_be_stray(table: Table, histories: Histories, link: StrayLink) -> Bool {
  // A first edition refuses any link to a new number, so none of its own can have been reported.
  if table.edition == 1 or histories.get(link.to)?.first.edition == 1 { return false }
  if as_new(OldNumber { ..link.on, printed: link.to.text() }, table.division) != link.to {
    return false
  }

  if is_wrongly_left_out(table, link) { return false }

  // The link is on a docket, and has held back that docket's group.
  if table.resolve(:former(link.on)) is some(merged) {
    return histories[merged].latest < table.edition
  }

  match table.unplaced.get(link.on) else return false {
    :faulty(fault) => fault != :not_listed
    :consolidated_with(_) => true
    :stray_link(on, to) => StrayLink { on, to }.order() <= link.order()
    :in_conflict(_) => false
  }
}

// A group's reason is its fault, or else its first stray link, or else its conflict.
fn can_be_true(table: Table, groups: Groups, reason: Reason) -> Bool {
  match reason {
    :faulty(_) => true
    :consolidated_with(other) => table.unplaced.get(other) is some(:faulty(_))
    :stray_link(on, to) => if table.resolve(:former(on)) is some(merged) {
      groups.first_strays.get(groups.of(merged)) == StrayLink { on, to }
    } else {
      table.unplaced.get(on) == reason
    }
    :in_conflict(numbers) => not groups.first_strays.has(numbers.value[0])
  }
}

// An unlisted number needs a docket that links to it. If no reason blames it, that docket's group
// has no sound waiting case, or blames an earlier fault. What serves the first serves the rest.
fn check_unlisted(table: Table, histories: Histories, groups: Groups) fails Damage {
  blamed = Set.of(table.unplaced.filter_map((_, reason) => {
    if reason is :consolidated_with(other) { other } else { none }
  }))

  unblamed = table.unplaced.keys().filter(former => not blamed.has(former))
  unlisted =
    unblamed.first_where(former => table.unplaced[former] is :faulty(:not_listed)) else return
  can_be_linked = blamed.any(other => filing_order(other, none) < filing_order(unlisted, none))
    or unblamed.any(former => table.unplaced[former] is :faulty(fault) and fault != :not_listed)
    or histories.any((number, history) => {
      history.latest < table.edition and not groups.faultless.has(groups.of(number))
    })

  if not can_be_linked {
    fail Damage { why: "no docket can have linked to {unlisted}" }
  }
}
