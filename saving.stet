// A table as the records service keeps it, and how it's checked and rebuilt from that.

import codec
import sha256
import time
import ./damage { Damage, check_possible, is_well_formed }
import ./dockets { Fault }
import ./numbers {
  DivisionCode, Merger, NewNumber, OldNumber, filing_order, looks_new, reads_as_new,
}
import ./tables { Case, Edition, Reason, Row, StrayLink, Table }

// One whole edition. The counts are saved apart from the lists, since nothing else would show that
// the last rows of a sequence had been lost.
pub data SavedTable {
  division: DivisionCode,
  former_divisions: (Text, Text),
  edition: Edition,
  // The fingerprint of the table that a supplement was made from. A first edition has none.
  made_from: Text?,
  rows: List<Row>,
  unplaced: List<UnplacedRow>,
  stray_links: List<StrayLink>,
  conflicts: List<List<NewNumber>>,
  row_count: Size,
  unplaced_count: Size,
  stray_link_count: Size,
  numbers_in_conflict: Int,
}

// A number in the report. It only has a date if its own record has no fault.
pub data UnplacedRow { former: OldNumber, reason: SavedReason, filed: time.Date? }

// A conflict is named by its first number, so that a long one is only saved once.
pub type SavedReason =
  | faulty(Fault)
  | consolidated_with(OldNumber)
  | stray_link(on: OldNumber, to: NewNumber)
  | in_conflict(first: NewNumber)

// Returns true if this edition may be saved over `latest`, which is none if the service has no
// table under its code.
pub fn SavedTable.follows(self, latest: read SavedTable?) -> Bool {
  before = latest else return @edition == 1
  before.edition == @edition - 1 and @made_from == before.fingerprint()
}

// Returns 64 hex digits that tell this table from any other, whatever order its lists are in. A
// service may store them, so they must never change for a given table.
pub fn SavedTable.fingerprint(self) -> Text {
  (first, second) = @former_divisions
  var lines: List<Text> = [
    "table {@division} {@edition} {if @made_from is some(text) { sized(text) } else { "none" }}",
    "counts {@row_count} {@unplaced_count} {@stray_link_count} {@numbers_in_conflict}",
    "division {sized(first)}",
    "division {sized(second)}",
  ]

  for row in @rows {
    Row { former, merged, is_lead, filed, edition } = row
    lines.push("row {old_key(former)} {new_key(merged)} {is_lead} {filed.day_number()} {edition}")
  }

  for row in @unplaced {
    day = if row.filed is some(date) { "{date.day_number()}" } else { "none" }
    lines.push("unplaced {old_key(row.former)} {day} {reason_key(row.reason)}")
  }

  for link in @stray_links { lines.push("stray {old_key(link.on)} {new_key(link.to)}") }
  for numbers in @conflicts {
    lines.push("conflict {numbers.map(new_key).sorted().join(" ")}")
  }

  lines.sort()
  var hash = sha256.Sha256.new()
  for line in lines { hash.add(sized(line)) }

  codec.hex(hash.digest())
}

// With its size in front, no text can pass for the end of one field and the start of the next.
fn sized(text: Str) -> Text { "{text.size}:{text}" }

fn old_key(number: OldNumber) -> Text { "{sized(number.division)} {sized(number.printed)}" }

fn new_key(number: NewNumber) -> Text { sized(number.text()) }

fn reason_key(reason: SavedReason) -> Text {
  match reason {
    :faulty(fault) => "faulty {fault.name}"
    :consolidated_with(other) => "with {old_key(other)}"
    :stray_link(on, to) => "stray {old_key(on)} {new_key(to)}"
    :in_conflict(first) => "conflict {new_key(first)}"
  }
}

pub fn saved_form(table: Table) -> SavedTable {
  claim result.division == table.division and result.former_divisions == table.former_divisions
  claim result.edition == table.edition and result.rows == table.rows()
  claim result.made_from == table.made_from and result.conflicts == table.conflicts
  claim every link: StrayLink { result.stray_links.has(link) == table.stray_links.has(link) }
  claim every former: OldNumber {
    table.unplaced.has(former) == any row in result.unplaced { row.former == former }
  }

  rows = table.rows()
  unplaced = table.unplaced.map((former, reason) => {
    UnplacedRow { former, reason: saved_reason(reason), filed: table.filing_date(former) }
  })

  SavedTable {
    division: table.division,
    former_divisions: table.former_divisions,
    edition: table.edition,
    made_from: table.made_from,
    row_count: rows.size,
    unplaced_count: unplaced.size,
    stray_link_count: table.stray_links.size,
    numbers_in_conflict: table.conflicts.sum(numbers => numbers.size),
    rows,
    unplaced,
    stray_links: table.stray_links.keys(),
    conflicts: table.conflicts,
  }
}

fn saved_reason(reason: Reason) -> SavedReason {
  match reason {
    :faulty(fault) => :faulty(fault)
    :consolidated_with(other) => :consolidated_with(other)
    :stray_link(on, to) => :stray_link(on, to)
    :in_conflict(numbers) => :in_conflict(numbers.value[0])
  }
}

pub fn restore(saved: SavedTable) -> Table fails Damage {
  claim if succeeds {
    result.division == saved.division and result.edition == saved.edition
  }

  claim if succeeds {
    has_just(result, saved.rows) and reports_just(result, saved.unplaced)
  }

  claim if succeeds {
    every link: StrayLink { result.stray_links.has(link) == saved.stray_links.has(link) }
  }

  claim if succeeds {
    result.former_divisions.0 != result.former_divisions.1
      and every row in saved.rows { is_well_formed(row, result.former_divisions) }
  }

  claim if succeeds { saved.rows.size == saved.row_count }
  claim if succeeds { result.has_none_that_reads_as_new() }

  check_count("rows", saved.rows.size, saved.row_count)
  check_count("unplaced numbers", saved.unplaced.size, saved.unplaced_count)
  in_conflict = saved.conflicts.sum(numbers => numbers.size)
  check_count("numbers in conflict", in_conflict, saved.numbers_in_conflict)
  if saved.edition == Int.max_value() { fail Damage { why: "no edition could follow it" } }

  (first, second) = saved.former_divisions
  var table = Table.empty(Merger { first, second, merged: saved.division }, saved.edition)

  // The leads go first, so that each serial is given out again in its turn.
  rows = saved.rows.sorted_by(row => (not row.is_lead, row.merged.serial))
  for at, row in rows {
    invariant table.division == saved.division and table.edition == saved.edition
    invariant has_just(table, rows[..at]) and table.unplaced.is_empty()
    invariant table.has_none_that_reads_as_new()

    restore_row(edit table, row)
  }

  prove has_just(table, saved.rows)
  check_conflicts(table, saved.conflicts)
  table.set_conflicts(saved.conflicts)
  restore_unplaced(edit table, saved.unplaced)
  table.set_made_from(saved.made_from)
  table.set_stray_links(saved.stray_links)
  check_count("stray links", saved.stray_links.size, saved.stray_link_count)
  check_count("different stray links", table.stray_links.size, saved.stray_link_count)
  check_possible(table, saved.rows)
  table
}

spec fn has_just(table: Table, rows: [Row]) -> Bool {
  (every row in rows { has_row(table, row) }) and every former: OldNumber {
    if table.has_placed(former) {
      any row in rows { row.former == former }
    }
  }
}

spec fn has_row(table: Table, row: Row) -> Bool {
  table.resolve(:former(row.former)) == row.merged
    and table.case(row.former)
      == Case { number: row.former, filed: row.filed, edition: row.edition }
    and table.entry(row.merged) is some(entry)
    and row.is_lead == (entry.lead == row.former)
}

spec fn reports_just(table: Table, rows: [UnplacedRow]) -> Bool {
  every former: OldNumber {
    table.unplaced.has(former) == any row in rows { row.former == former }
  }
}

fn restore_row(edit table: Table, row: Row) fails Damage {
  claim table.division == old table.division and table.edition == old table.edition
  claim identical(table.unplaced, old table.unplaced)
  claim if succeeds {
    has_row(table, row)
      and not (old table).has(row.former)
      and not reads_as_new(row.former, table.division)
  }

  claim every other: OldNumber { other == row.former or table.places_alike(old table, other) }
  claim every number: NewNumber {
    if (old table).entry(number) is some(entry) { table.entry(number) == entry }
  }

  Row { former, merged, is_lead, filed, edition } = row
  check_can_add(table, former)
  if merged.division != table.division { fail Damage { why: "{merged} has another code" } }
  if edition > table.edition { fail Damage { why: "{former} is from a later edition" } }

  case = Case { number: former, filed, edition }
  if is_lead {
    if table.entry(merged) is not none { fail Damage { why: "{merged} has more than one lead" } }
    given = table.add_lead(case, merged.year, merged.case_type)
    if given != merged { fail Damage { why: "{given} has no lead" } }
  } else {
    entry = table.entry(merged) else fail Damage { why: "{merged} has no lead" }
    if filed.day_number() < entry.filed.day_number() {
      fail Damage { why: "{former} was filed before its lead" }
    }

    table.add_member(case, merged)
  }
}

fn restore_unplaced(edit table: Table, rows: [UnplacedRow]) fails Damage {
  proved require table.unplaced.is_empty() and table.has_none_that_reads_as_new()

  claim has_same_cases(table, old table)
  claim if succeeds {
    reports_just(table, rows) and table.has_none_that_reads_as_new()
  }

  conflicts = Map.of(table.conflicts, numbers => (numbers[0], Frozen.of(numbers)))
  in_order = rows.sorted_by(row => filing_order(row.former, row.filed))
  for at, row in in_order {
    invariant reports_just(table, in_order[..at]) and table.has_none_that_reads_as_new()

    check_can_add(table, row.former)
    reason: Reason = match row.reason {
      :faulty(fault) => :faulty(fault)
      :consolidated_with(other) => :consolidated_with(other)
      :stray_link(on, to) => :stray_link(on, to)
      :in_conflict(first) => {
        :in_conflict(conflicts.get(first)
          else fail Damage { why: "no conflict begins with {first}" })
      }
    }

    table.add_unplaced(row.former, reason, row.filed)
  }
}

fn check_conflicts(table: Table, conflicts: [List<NewNumber>]) fails Damage {
  var seen = Set<NewNumber>()
  for numbers in conflicts {
    if numbers.size < 2 { fail Damage { why: "a conflict has fewer than two numbers" } }
    for number in numbers {
      if table.entry(number) is none { fail Damage { why: "{number} has no lead" } }
      if seen.has(number) { fail Damage { why: "{number} is among its conflicts twice" } }
      seen.add(number)
    }
  }
}

fn check_can_add(table: Table, former: OldNumber) fails Damage {
  if table.has(former) { fail Damage { why: "{former} is in it twice" } }
  if looks_new(former, table.division) { fail Damage { why: "{former} looks like a new number" } }
}

fn check_count(what: Str, found: Int, saved: Int) fails Damage {
  if found != saved {
    fail Damage { why: "its {what} come to {found}, but {saved} were saved" }
  }
}

pub spec fn has_same_cases(a: Table, b: Table) -> Bool {
  a.division == b.division
    and a.edition == b.edition
    and (every former: OldNumber { a.places_alike(b, former) })
    and every number: NewNumber { a.entry(number) == b.entry(number) }
}

pub proof fn saved_table_reads_back(table: Table) {
  claim if restore(saved_form(table)) returns back {
    has_same_cases(back, table)
      and (every link: StrayLink { back.stray_links.has(link) == table.stray_links.has(link) })
      and every former: OldNumber { back.unplaced.has(former) == table.unplaced.has(former) }
  }
}

// The reasons are compared as they're saved, or a long conflict would be compared once for each.
pub fn has_same_report(a: Table, b: Table) -> Bool {
  claim if result {
    every former: OldNumber { a.unplaced.has(former) == b.unplaced.has(former) }
  }

  claim if result { a.stray_links == b.stray_links }

  a.stray_links == b.stray_links
    and a.conflicts == b.conflicts
    and a.unplaced.map((number, reason) => (number, saved_reason(reason)))
      == b.unplaced.map((number, reason) => (number, saved_reason(reason)))
}
