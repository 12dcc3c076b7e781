// Rebuilds a table from its saved form, and has damage.stet check each step.

import ./damage {
  Damage, check_can_place, check_can_report, check_conflicts, check_no_gap, check_rebuilt,
  check_saved, is_well_formed,
}
import ./numbers { Merger, NewNumber, OldNumber, filing_order, reads_as_new }
import ./saving { SavedTable, UnplacedRow, saved_form }
import ./tables { Case, Reason, Row, StrayLink, Table }

pub fn restore(saved: SavedTable) -> Table fails Damage {
  claim if succeeds {
    result.division == saved.division and result.edition == saved.edition
  }

  claim if succeeds {
    has_just(result, saved.rows) and reports_just(result, saved.unplaced)
  }

  claim if succeeds {
    every link: StrayLink { result.stray_links.has(link) == saved.stray_links.has(link) }
  }

  claim if succeeds {
    result.former_divisions.0 != result.former_divisions.1
      and every row in saved.rows { is_well_formed(row, result.former_divisions) }
  }

  claim if succeeds { saved.rows.size == saved.row_count }
  claim if succeeds { result.has_none_that_reads_as_new() }

  check_saved(saved)
  (first, second) = saved.former_divisions
  var table = Table.empty(Merger { first, second, merged: saved.division }, saved.edition)

  // The leads go first, so that each serial is given out again in its turn.
  rows = saved.rows.sorted_by(row => (not row.is_lead, row.merged.serial))
  for at, row in rows {
    invariant has_just(table, rows[..at]) and table.unplaced.is_empty()
    invariant table.has_none_that_reads_as_new()

    restore_row(edit table, row)
  }

  prove has_just(table, saved.rows)
  check_conflicts(table, saved.conflicts)
  table.set_conflicts(saved.conflicts)
  restore_unplaced(edit table, saved.unplaced)
  table.set_made_from(saved.made_from)
  table.set_stray_links(saved.stray_links)
  check_rebuilt(table, saved)
  table
}

spec fn has_just(table: Table, rows: [Row]) -> Bool {
  (every row in rows { has_row(table, row) }) and every former: OldNumber {
    if table.has_placed(former) {
      any row in rows { row.former == former }
    }
  }
}

spec fn has_row(table: Table, row: Row) -> Bool {
  table.resolve(:former(row.former)) == row.merged
    and table.case(row.former)
      == Case { number: row.former, filed: row.filed, edition: row.edition }
    and table.entry(row.merged) is some(entry)
    and row.is_lead == (entry.lead == row.former)
}

spec fn reports_just(table: Table, rows: [UnplacedRow]) -> Bool {
  every former: OldNumber {
    table.unplaced.has(former) == any row in rows { row.former == former }
  }
}

fn restore_row(edit table: Table, row: Row) fails Damage {
  claim table.division == old table.division and table.edition == old table.edition
  claim identical(table.unplaced, old table.unplaced)
  claim if succeeds {
    has_row(table, row)
      and not (old table).has(row.former)
      and not reads_as_new(row.former, table.division)
  }

  claim every other: OldNumber { other == row.former or table.places_alike(old table, other) }
  claim every number: NewNumber {
    if (old table).entry(number) is some(entry) { table.entry(number) == entry }
  }

  check_can_place(table, row)
  Row { former, merged, is_lead, filed, edition } = row
  case = Case { number: former, filed, edition }
  if is_lead {
    given = table.add_lead(case, merged.year, merged.case_type)
    check_no_gap(given, merged)
  } else {
    table.add_member(case, merged)
  }
}

fn restore_unplaced(edit table: Table, rows: [UnplacedRow]) fails Damage {
  proved require table.unplaced.is_empty() and table.has_none_that_reads_as_new()

  claim has_same_cases(table, old table)
  claim if succeeds {
    reports_just(table, rows) and table.has_none_that_reads_as_new()
  }

  conflicts = Map.of(table.conflicts, numbers => (numbers[0], Frozen.of(numbers)))
  in_order = rows.sorted_by(row => filing_order(row.former, row.filed))
  for at, row in in_order {
    invariant reports_just(table, in_order[..at]) and table.has_none_that_reads_as_new()

    check_can_report(table, row, conflicts)
    reason: Reason = match row.reason {
      :faulty(fault) => :faulty(fault)
      :consolidated_with(other) => :consolidated_with(other)
      :stray_link(on, to) => :stray_link(on, to)
      :in_conflict(first) => :in_conflict(conflicts[first])
    }

    table.add_unplaced(row.former, reason, row.filed)
  }
}

pub spec fn has_same_cases(a: Table, b: Table) -> Bool {
  a.division == b.division
    and a.edition == b.edition
    and (every former: OldNumber { a.places_alike(b, former) })
    and every number: NewNumber { a.entry(number) == b.entry(number) }
}

pub proof fn saved_table_reads_back(table: Table) {
  claim if restore(saved_form(table)) returns back {
    has_same_cases(back, table)
      and (every link: StrayLink { back.stray_links.has(link) == table.stray_links.has(link) })
      and every former: OldNumber { back.unplaced.has(former) == table.unplaced.has(former) }
  }
}
