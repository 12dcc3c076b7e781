// The checks that a saved table has to pass, so that it only reads back if some dockets could give
// it. They're in the order that `restore` makes them. The first that fails gives the message, so a
// change of order changes what's said of a table with two kinds of damage.

import ./numbers { NewNumber, OldNumber, as_new, filing_order, looks_new, plain_spelling }
import ./older_tables { is_wrongly_left_out, reported_links }
import ./saving { SavedTable, UnplacedRow }
import ./tables { Case, Edition, Reason, Row, StrayLink, Table }

pub data Damage { why: Text }

// Checks what can be seen before the table is rebuilt.
pub fn check_saved(saved: SavedTable) fails Damage {
  check_count("rows", saved.rows.size, saved.row_count)
  check_count("unplaced numbers", saved.unplaced.size, saved.unplaced_count)
  in_conflict = saved.conflicts.sum(numbers => numbers.size)
  check_count("numbers in conflict", in_conflict, saved.numbers_in_conflict)
  if saved.edition == Int.max_value() { fail Damage { why: "no edition could follow it" } }
}

fn check_count(what: Str, found: Int, saved: Int) fails Damage {
  if found != saved {
    fail Damage { why: "its {what} come to {found}, but {saved} were saved" }
  }
}

// Checks a row against the part of the table that's been rebuilt, which has the leads first.
pub fn check_can_place(table: Table, row: Row) fails Damage {
  Row { former, merged, is_lead, filed, edition } = row
  check_can_add(table, former)
  if merged.division != table.division { fail Damage { why: "{merged} has another code" } }
  if edition > table.edition { fail Damage { why: "{former} is from a later edition" } }

  if is_lead {
    if table.entry(merged) is not none { fail Damage { why: "{merged} has more than one lead" } }
  } else {
    entry = table.entry(merged) else fail Damage { why: "{merged} has no lead" }
    if filed.day_number() < entry.filed.day_number() {
      fail Damage { why: "{former} was filed before its lead" }
    }
  }
}

fn check_can_add(table: Table, former: OldNumber) fails Damage {
  if table.has(former) { fail Damage { why: "{former} is in it twice" } }
  if looks_new(former, table.division) { fail Damage { why: "{former} looks like a new number" } }
}

// `given` is the number that a lead gets in its turn, and `saved` is the one in its row.
pub fn check_no_gap(given: NewNumber, saved: NewNumber) fails Damage {
  if given != saved { fail Damage { why: "{given} has no lead" } }
}

pub fn check_conflicts(table: Table, conflicts: [List<NewNumber>]) fails Damage {
  var seen = Set<NewNumber>()
  for numbers in conflicts {
    if numbers.size < 2 { fail Damage { why: "a conflict has fewer than two numbers" } }
    for number in numbers {
      if table.entry(number) is none { fail Damage { why: "{number} has no lead" } }
      if seen.has(number) { fail Damage { why: "{number} is among its conflicts twice" } }
      seen.add(number)
    }
  }
}

// `conflicts` are the table's, by their first numbers.
pub fn check_can_report(
  table: Table,
  row: UnplacedRow,
  conflicts: Map<NewNumber, Frozen<List<NewNumber>>>,
) fails Damage {
  check_can_add(table, row.former)
  if row.reason is :in_conflict(first) and not conflicts.has(first) {
    fail Damage { why: "no conflict begins with {first}" }
  }
}

// The case that a new number was given out for, and the last edition that placed one under it.
type History { first: Case, latest: Edition }
type Histories = Map<NewNumber, History>

// A rebuilt table keeps the claims of `Table`, so these are the rules that depend on how it was
// made.
pub fn check_rebuilt(table: Table, saved: SavedTable) fails Damage {
  claim if succeeds {
    table.former_divisions.0 != table.former_divisions.1
      and every row in saved.rows { is_well_formed(row, table.former_divisions) }
  }

  check_stray_count(table, saved)
  (first, second) = table.former_divisions
  if first == second { fail Damage { why: "its two divisions are the same" } }
  if table.edition == 1 and table.made_from is not none {
    fail Damage { why: "it's a first edition, but was made from another" }
  }

  for row in saved.rows { check_row(table, row) }
  histories = histories_of(saved.rows)
  check_serials(histories)
  check_report(table, histories)
}

// This isn't among the counts of `check_saved`, since a repeated link only shows in the table's
// set.
fn check_stray_count(table: Table, saved: SavedTable) fails Damage {
  check_count("stray links", saved.stray_links.size, saved.stray_link_count)
  check_count("different stray links", table.stray_links.size, saved.stray_link_count)
}

pub spec fn is_well_formed(row: Row, divisions: (Text, Text)) -> Bool {
  plain_spelling(row.merged.case_type) == row.merged.case_type
    and not plain_spelling(row.former.printed).is_empty()
    and (row.former.division == divisions.0 or row.former.division == divisions.1)
}

fn check_row(table: Table, row: Row) fails Damage {
  claim if succeeds { is_well_formed(row, table.former_divisions) }

  check_listed(table, row.former)

  // Otherwise a supplement would start a sequence that reads like this one.
  if plain_spelling(row.merged.case_type) != row.merged.case_type {
    fail Damage { why: "{row.merged} isn't spelled as a new number is" }
  }

  if row.is_lead { return }
  entry = table.entry(row.merged) else panic("the row is in the table")
  lead = table.case(entry.lead) else panic("a lead is placed")
  if row.filed == lead.filed and turn(case_of(row)) < turn(lead) {
    fail Damage { why: "{row.former} ties with its lead, and was placed first" }
  }
}

// Checks a number that a docket has to list, and that isn't reported as blank.
fn check_listed(table: Table, former: OldNumber) fails Damage {
  check_division(table, former)
  if is_blank(former) {
    fail Damage { why: "{former} is blank, but isn't reported so" }
  }
}

fn check_division(table: Table, former: OldNumber) fails Damage {
  (first, second) = table.former_divisions
  if former.division != first and former.division != second {
    fail Damage { why: "{former} is in neither division" }
  }
}

fn is_blank(former: OldNumber) -> Bool { plain_spelling(former.printed).is_empty() }

fn case_of(row: Row) -> Case {
  Case { number: row.former, filed: row.filed, edition: row.edition }
}

// Returns a key that sorts cases in the order that they were placed.
fn turn(case: Case) -> (Int, (Int, Str, Size, Str)) {
  (case.edition, filing_order(case.number, case.filed))
}

fn histories_of(rows: [Row]) -> Histories {
  var histories = Histories()
  for row in rows {
    case = case_of(row)
    if edit histories.get(row.merged) is some(history) {
      history.latest = max(history.latest, case.edition)
      if turn(case) < turn(history.first) { history.first = case }
    } else {
      histories[row.merged] = History { first: case, latest: row.edition }
    }
  }

  histories
}

// A lead may have joined later, so serials go by each number's first case.
fn check_serials(histories: Histories) fails Damage {
  for number, history in histories {
    if number.serial == 1 { continue }
    before = NewNumber { ..number, serial: number.serial - 1 }
    if turn(history.first) < turn(histories[before].first) {
      fail Damage { why: "{number} was given out before {before}" }
    }
  }
}

fn check_report(table: Table, histories: Histories) fails Damage {
  check_conflicts_placed_nothing(table, histories)

  strays = reported_links(table).keys().sorted_by(link => link.order())
  for link in strays {
    if not can_be_stray(table, histories, link) {
      fail Damage { why: "{link.on} can't have a stray link to {link.to}" }
    }
  }

  evidence = Evidence.new(table, strays)
  for former, reason in table.unplaced {
    check_reported_number(table, former, reason)
    is_dated = table.filing_date(former) is not none
    if is_dated == (reason is :faulty(_)) or not can_be_true(table, evidence, reason) {
      fail Damage { why: "{former} has a reason that can't be true" }
    }
  }

  check_unlisted(table, histories, evidence)
}

fn check_conflicts_placed_nothing(table: Table, histories: Histories) fails Damage {
  for numbers in table.conflicts {
    for number in numbers {
      if histories[number].latest == table.edition {
        fail Damage { why: "{number} is in conflict, but this edition placed a case under it" }
      }
    }
  }
}

fn can_be_stray(table: Table, histories: Histories, link: StrayLink) -> Bool {
  // A first edition refuses any link to a new number, so none of its own can have been reported.
  if table.edition == 1 or histories.get(link.to)?.first.edition == 1 { return false }
  if as_new(OldNumber { ..link.on, printed: link.to.text() }, table.division) != link.to {
    return false
  }

  if is_wrongly_left_out(table, link) { return false }

  // The link is on a docket, and has held back that docket's group.
  if table.resolve(:former(link.on)) is some(merged) {
    return histories[merged].latest < table.edition
  }

  match table.unplaced.get(link.on) else return false {
    :faulty(fault) => fault != :not_listed
    :consolidated_with(_) => true
    :stray_link(on, to) => StrayLink { on, to }.order() <= link.order()
    :in_conflict(_) => false
  }
}

// What a report shows of the groups that have published numbers. Each goes by its first number.
type Evidence {
  first_in_conflict: Map<NewNumber, NewNumber> = Map(),
  first_strays: Map<NewNumber, StrayLink> = Map(),
}

// `strays` are the table's reported links, in order.
fn Evidence.new(table: Table, strays: [StrayLink]) -> Evidence {
  var evidence = Evidence {}
  for numbers in table.conflicts {
    for number in numbers { evidence.first_in_conflict[number] = numbers[0] }
  }

  for link in strays {
    if table.resolve(:former(link.on)) is some(merged) {
      _ = evidence.first_strays.get_or_insert(evidence.group_of(merged), link)
    }
  }

  evidence
}

fn Evidence.group_of(self, number: NewNumber) -> NewNumber {
  @first_in_conflict.get(number) else number
}

fn check_reported_number(table: Table, former: OldNumber, reason: Reason) fails Damage {
  match reason {
    :faulty(:not_listed) => {}  // A link may give any division and any text.
    :faulty(:blank_number) => {
      check_division(table, former)
      if not is_blank(former) {
        fail Damage { why: "{former} is reported as blank, but isn't" }
      }
    }
    else => check_listed(table, former)
  }
}

// A group's reason is its fault, or else its first stray link, or else its conflict.
fn can_be_true(table: Table, evidence: Evidence, reason: Reason) -> Bool {
  match reason {
    :faulty(_) => true
    :consolidated_with(other) => table.unplaced.get(other) is some(:faulty(_))
    :stray_link(on, to) => if table.resolve(:former(on)) is some(merged) {
      evidence.first_strays.get(evidence.group_of(merged)) == StrayLink { on, to }
    } else {
      table.unplaced.get(on) == reason
    }
    :in_conflict(numbers) => not evidence.first_strays.has(numbers.value[0])
  }
}

// A number that's on neither docket is only reported because some docket links to it. Usually that
// docket's reason blames it, by `:consolidated_with`. If no reason does, the table has to have a
// docket that could link to it and not blame it.
fn check_unlisted(table: Table, histories: Histories, evidence: Evidence) fails Damage {
  blamed = Set.of(table.unplaced.filter_map((_, reason) => {
    if reason is :consolidated_with(other) { other } else { none }
  }))

  // Only the first is checked, since a docket that could link to it could link to the later ones.
  unblamed = table.unplaced.keys().filter(former => not blamed.has(former))
  unlisted =
    unblamed.first_where(former => table.unplaced[former] is :faulty(:not_listed)) else return

  // A group only blames its first fault, so the link may be in one that blames an earlier number.
  if blamed.any(other => filing_order(other, none) < filing_order(unlisted, none)) { return }

  // Or it may be on a docket that's reported for a fault of its own, and holds nobody back.
  if unblamed.any(former => table.unplaced[former] is :faulty(fault) and fault != :not_listed) {
    return
  }

  // Or it may be on a placed case's docket, where it's a fault in that case's group.
  if can_a_published_group_have_a_fault(table, histories, evidence) { return }
  fail Damage { why: "no docket can have linked to {unlisted}" }
}

// A fault would be the reason for all that wait in its group. So a group has none if this edition
// placed a case in it, or if a case there waits on a stray link or a conflict.
fn can_a_published_group_have_a_fault(
  table: Table,
  histories: Histories,
  evidence: Evidence,
) -> Bool {
  var faultless = Set<NewNumber>()
  for _, reason in table.unplaced {
    if reason is :in_conflict(numbers) { faultless.add(numbers.value[0]) }
    if reason is :stray_link(on, _) and table.resolve(:former(on)) is some(merged) {
      faultless.add(evidence.group_of(merged))
    }
  }

  histories.any((number, history) => {
    history.latest < table.edition and not faultless.has(evidence.group_of(number))
  })
}
