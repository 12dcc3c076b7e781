// Runs of editions on changing dockets, compared with a plain model of the ticket's rules.

import random
import time
import ./renumbering { Docket, NewNumber, OldNumber, Reason, Records, Row, Table }
import ./samples { expect_same_answers, merger, north, south }

with renumbering

// Neighbors are spelled alike, so that texts are ambiguous. The last number is never listed.
const number_count = 14

fn number_at(at: Int) -> OldNumber {
  if at % 2 == 0 { north("{5 + at / 2}") } else { south("{5 + at / 2}") }
}

// There are few dates and sequences, so that ties are common.
fn random_docket(edit rng: random.Rng, number: OldNumber) -> Docket {
  link_count = [0, 0, 0, 1, 1, 2][rng.below(6)]
  Docket {
    number,
    year: if rng.below(4) == 0 { 2018 } else { 2019 },
    case_type: if rng.below(4) == 0 { "CR" } else { "CV" },
    filed: if rng.below(8) == 0 { none } else { time.Date.of(2019, 6, 1 + rng.below(4)) },
    consolidated_with: List.filled_by(link_count, _ => number_at(rng.below(number_count))),
  }
}

// Some dockets are added, changed or removed.
fn change(edit rng: random.Rng, edit dockets: List<Docket>) {
  for _ in 0..rng.below(9) {
    number = number_at(rng.below(number_count - 1))
    dockets.retain(docket => docket.number != number)
    if rng.below(6) > 0 { dockets.push(random_docket(edit rng, number)) }
  }

  for division in ["North", "South"] {
    Records.replace_dockets(division, dockets.filter(docket => docket.number.division == division))
  }
}

type Model {
  edition: Int = 0,
  rows: List<Row> = [],
  unplaced: List<(OldNumber, Reason)> = [],
  conflicts: List<List<NewNumber>> = [],
}

fn model_order(number: OldNumber, filed: time.Date?) -> (Int, Text, Int) {
  (filed?.day else 0, number.division, number.printed.to_int() else panic("it's from number_at"))
}

fn sequence_order(number: NewNumber) -> (Int, Text, Int) {
  (number.year, number.case_type, number.serial)
}

fn date_of(dockets: [Docket], number: OldNumber) -> time.Date? {
  (try dockets.first_where(docket => docket.number == number)).filed
}

fn model_group(rows: [Row], dockets: [Docket], number: OldNumber) -> Set<OldNumber> {
  linked = dockets.map(docket => docket.consolidated_with + [docket.number])
    + rows.map(row => rows.filter(other => other.merged == row.merged).map(other => other.former))
  var members = Set.of([number])
  loop {
    size = members.size
    for named in linked {
      if named.any(one => members.has(one)) { members.extend(named) }
    }

    if members.size == size { return members }
  }
}

fn model_numbers(rows: [Row], members: Set<OldNumber>) -> List<NewNumber> {
  numbers = rows.filter(row => members.has(row.former)).map(row => row.merged)
  Set.of(numbers).keys().sorted_by(sequence_order)
}

fn Model.next(self, dockets: [Docket]) -> Model {
  named = Set.of(dockets.flat_map(docket => docket.consolidated_with + [docket.number])).keys()
  waiting = named
    .filter(number => not @rows.any(row => row.former == number))
    .sorted_by(number => model_order(number, date_of(dockets, number)))

  var next = Model { edition: @edition + 1, rows: @rows }
  for former in waiting {
    members = model_group(@rows, dockets, former)
    numbers = model_numbers(next.rows, members)
    faulty = waiting.first_where(other => members.has(other) and date_of(dockets, other) is none)
    docket = dockets.first_where(docket => docket.number == former) else {
      next.unplaced.push((former, :faulty(:not_listed)))
      continue
    }

    if docket.filed is none {
      next.unplaced.push((former, :faulty(:no_filing_date)))
    } else if faulty is some(other) {
      next.unplaced.push((former, :consolidated_with(other)))
    } else if numbers.size > 1 {
      next.unplaced.push((former, :in_conflict(Frozen.of(numbers))))
    } else {
      next.place(docket, numbers.first())
    }
  }

  next.rows.sort_by(row => model_order(row.former, row.filed))
  groups = @rows.map(row => model_numbers(@rows, model_group(@rows, dockets, row.former)))
  next.conflicts = Set.of(groups.filter(numbers => numbers.size > 1))
    .keys()
    .sorted_by(numbers => sequence_order(numbers[0]))

  is_same = next.rows == @rows and next.unplaced == @unplaced and next.conflicts == @conflicts
  if is_same and @edition > 0 { self } else { next }
}

fn Model.place(edit self, docket: Docket, given: NewNumber?) {
  Docket { number: former, year, case_type, .. } = docket
  filed = docket.filed else panic("only dated cases are placed")
  earlier = @rows.count(row => {
    row.is_lead and row.merged.year == year and row.merged.case_type == case_type
  })

  merged = given else NewNumber { division: "CEN", year, case_type, serial: earlier + 1 }
  is_lead = @rows.all(row => row.merged != merged or filed < row.filed)
  for edit row in @rows {
    if is_lead and row.merged == merged { row.is_lead = false }
  }

  @rows.push(Row { former, merged, is_lead, filed, edition: @edition })
}

fn expect_as_modeled(table: Table, model: Model) {
  expect table.edition == model.edition and table.rows() == model.rows
  expect table.unplaced.map((number, reason) => (number, reason)) == model.unplaced
  expect table.conflicts == model.conflicts
  expect table.report().lines().size == model.unplaced.size + model.conflicts.size
  expect table.newly_placed()
    == model.rows.filter(row => row.edition == model.edition).map(row => row.former)
  for lead in model.rows.filter(row => row.is_lead) {
    others = model.rows.filter(row => row.merged == lead.merged and not row.is_lead)
    expect table.members(lead.merged) == ([lead] + others).map(row => row.former)
  }
}

test "each edition matches the model, and reads back in any order" (seed: u64) {
  var rng = random.new(seed), dockets = List<Docket>(), model = Model {}
  for round in 0..5 {
    change(edit rng, edit dockets)
    table = if round == 0 {
      renumbering.prepare(merger())
    } else {
      renumbering.prepare_supplement("CEN")
    }

    model = model.next(dockets)
    expect_as_modeled(table, model)

    renumbering.publish(table)
    var saved = Records.saved_table("CEN") else panic("it was published")
    rng.shuffle(edit saved.rows)
    rng.shuffle(edit saved.unplaced)
    rng.shuffle(edit saved.conflicts)
    Records.read_table.answer_next(:found(saved))
    expect_same_answers(renumbering.read_back("CEN"), table)
    expect_same_answers(renumbering.prepare_supplement("CEN"), table)
  }
}
