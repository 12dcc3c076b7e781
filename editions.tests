// Runs of editions on changing dockets, compared with a plain model of README.md and NOTES.md.

import random
import time
import ./renumbering { Docket, NewNumber, OldNumber, Reason, Records, Row, SavedTable, Table }
import ./samples { cv, expect_same_answers, merger, north, south }
import ./service { latest_saved }

with renumbering

// Neighbors are spelled alike, so that texts are ambiguous. The last number is never listed.
const number_count = 14

fn number_at(at: Int) -> OldNumber {
  if at % 2 == 0 { north("{5 + at / 2}") } else { south("{5 + at / 2}") }
}

// The new numbers that a link may give. The later ones are often unpublished.
fn linkable_numbers() -> List<NewNumber> {
  [cv(1), cv(2), NewNumber { ..cv(1), year: 2018 }, NewNumber { ..cv(1), case_type: "CR" }, cv(4)]
}

fn spellings(number: NewNumber) -> List<Text> {
  [number.text(), " cen-{number.year}-{number.case_type.lower_ascii()}-{number.serial} "]
}

fn random_link(edit rng: random.Rng, may_be_new: Bool) -> OldNumber {
  if not may_be_new or rng.below(2) == 0 { return number_at(rng.below(number_count)) }
  texts = linkable_numbers().flat_map(spellings)
  division = ["North", "South", "CEN", "East"][rng.below(4)]
  OldNumber { division, printed: texts[rng.below(texts.size)] }
}

fn number_given(link: OldNumber) -> NewNumber? {
  try linkable_numbers().first_where(number => spellings(number).has(link.printed))
}

// There are few dates and sequences, so that ties are common.
fn random_docket(edit rng: random.Rng, number: OldNumber, has_new_links: Bool) -> Docket {
  link_count = [0, 0, 0, 1, 1, 2][rng.below(6)]
  Docket {
    number,
    year: if rng.below(4) == 0 { 2018 } else { 2019 },
    case_type: if rng.below(4) == 0 { "CR" } else { "CV" },
    filed: if rng.below(8) == 0 { none } else { time.Date.of(2019, 6, 1 + rng.below(4)) },
    consolidated_with: List.filled_by(link_count, _ => random_link(edit rng, has_new_links)),
  }
}

// Some dockets are added, changed or removed.
fn change(edit rng: random.Rng, edit dockets: List<Docket>, has_new_links: Bool) {
  for _ in 0..rng.below(9) {
    number = number_at(rng.below(number_count - 1))
    dockets.retain(docket => docket.number != number)
    if rng.below(6) > 0 { dockets.push(random_docket(edit rng, number, has_new_links)) }
  }

  list(dockets)
}

// Some dockets' numbers get more or fewer spaces, and now and then the old listing stays too.
fn respell(edit rng: random.Rng, edit dockets: List<Docket>) {
  for _ in 0..rng.below(5) {
    docket = copy (rng.choice(dockets) else break)
    printed = "{docket.number.printed.trim()}{" ".repeat(rng.below(3))}"
    number = OldNumber { ..docket.number, printed }
    if rng.below(4) > 0 { dockets.retain(other => other != docket) }
    dockets.retain(other => other.number != number)
    dockets.push(Docket { ..docket, number })
  }

  list(dockets)
}

fn list(dockets: [Docket]) {
  for division in ["North", "South"] {
    Records.replace_dockets(division, dockets.filter(docket => docket.number.division == division))
  }
}

type Model {
  edition: Int = 0,
  rows: List<Row> = [],
  unplaced: List<(OldNumber, Reason)> = [],
  strays: List<(OldNumber, NewNumber)> = [],
  conflicts: List<List<NewNumber>> = [],
}

fn model_order(number: OldNumber, filed: time.Date?) -> (Int, Text, Int, Text) {
  (filed?.day else 0, number.division, number.printed.size, number.printed)
}

// `was` is no longer listed, and reads the same as this number of its own division.
fn is_respelled(was: OldNumber, number: OldNumber, dockets: [Docket]) -> Bool {
  was.division == number.division
    and was.printed.trim() == number.printed.trim()
    and not dockets.any(docket => docket.number == was)
}

fn sequence_order(number: NewNumber) -> (Int, Text, Int) {
  (number.year, number.case_type, number.serial)
}

fn date_of(dockets: [Docket], number: OldNumber) -> time.Date? {
  (try dockets.first_where(docket => docket.number == number)).filed
}

// A link doesn't count if its number is unpublished, or if this edition reported it.
fn Model.is_stray(self, dockets: [Docket], on: OldNumber, to: NewNumber) -> Bool {
  not @rows.any(row => row.merged == to)
    or @strays.any(((was, given)) => given == to and (was == on or is_respelled(was, on, dockets)))
}

fn Model.strays_on(self, dockets: [Docket]) -> List<(OldNumber, NewNumber)> {
  in_order = dockets.sorted_by(docket => (docket.number.division, docket.number.printed))
  linkable_numbers().sorted_by(sequence_order).flat_map(to => {
    in_order
      .filter(docket => docket.consolidated_with.any(link => number_given(link) == to))
      .filter(docket => @is_stray(dockets, docket.number, to))
      .map(docket => (docket.number, to))
  })
}

fn Model.cases_under(self, merged: NewNumber) -> List<OldNumber> {
  @rows.filter(row => row.merged == merged).map(row => row.former)
}

// Returns the docket's number and those that it's linked to. A new number stands for all its cases.
fn Model.named_by(self, dockets: [Docket], docket: Docket) -> List<OldNumber> {
  placed = @rows.map(row => row.former)
  earlier = placed.filter(was => {
    not placed.has(docket.number) and is_respelled(was, docket.number, dockets)
  })

  [docket.number] + earlier + docket.consolidated_with.flat_map(link => {
    merged = number_given(link) else return [link]
    if @is_stray(dockets, docket.number, merged) { [] } else { @cases_under(merged) }
  })
}

fn Model.group(self, dockets: [Docket], number: OldNumber) -> Set<OldNumber> {
  linked =
    dockets.map(docket => @named_by(dockets, docket)) + @rows.map(row => @cases_under(row.merged))
  var members = Set.of([number])
  loop {
    size = members.size
    for named in linked {
      if named.any(one => members.has(one)) { members.extend(named) }
    }

    if members.size == size { return members }
  }
}

fn model_numbers(rows: [Row], members: Set<OldNumber>) -> List<NewNumber> {
  numbers = rows.filter(row => members.has(row.former)).map(row => row.merged)
  Set.of(numbers).keys().sorted_by(sequence_order)
}

fn Model.next(self, dockets: [Docket]) -> Model {
  named = Set.of(dockets.flat_map(docket => @named_by(dockets, docket))).keys()
  waiting = named
    .filter(number => not @rows.any(row => row.former == number))
    .sorted_by(number => model_order(number, date_of(dockets, number)))

  var next = Model { edition: @edition + 1, rows: @rows, strays: @strays_on(dockets) }
  for former in waiting {
    members = @group(dockets, former)
    numbers = model_numbers(next.rows, members)
    faulty = waiting.first_where(other => members.has(other) and date_of(dockets, other) is none)
    docket = dockets.first_where(docket => docket.number == former) else {
      next.unplaced.push((former, :faulty(:not_listed)))
      continue
    }

    if docket.filed is none {
      next.unplaced.push((former, :faulty(:no_filing_date)))
    } else if faulty is some(other) {
      next.unplaced.push((former, :consolidated_with(other)))
    } else if next.strays.first_where(((on, _)) => members.has(on)) is some((on, to)) {
      next.unplaced.push((former, :stray_link(on, to)))
    } else if numbers.size > 1 {
      next.unplaced.push((former, :in_conflict(Frozen.of(numbers))))
    } else {
      next.place(docket, numbers.first())
    }
  }

  next.rows.sort_by(row => model_order(row.former, row.filed))
  groups = @rows.map(row => model_numbers(@rows, @group(dockets, row.former)))
  next.conflicts = Set.of(groups.filter(numbers => numbers.size > 1))
    .keys()
    .sorted_by(numbers => sequence_order(numbers[0]))

  is_same = Model { ..next, edition: @edition } == self
  if is_same and @edition > 0 { self } else { next }
}

fn Model.place(edit self, docket: Docket, given: NewNumber?) {
  Docket { number: former, year, case_type, .. } = docket
  filed = docket.filed else panic("only dated cases are placed")
  earlier = @rows.count(row => {
    row.is_lead and row.merged.year == year and row.merged.case_type == case_type
  })

  merged = given else NewNumber { division: "CEN", year, case_type, serial: earlier + 1 }
  is_lead = @rows.all(row => row.merged != merged or filed < row.filed)
  for edit row in @rows {
    if is_lead and row.merged == merged { row.is_lead = false }
  }

  @rows.push(Row { former, merged, is_lead, filed, edition: @edition })
}

fn expect_as_modeled(table: Table, model: Model) {
  expect table.edition == model.edition and table.rows() == model.rows
  expect table.unplaced.map((number, reason) => (number, reason)) == model.unplaced
  expect table.stray_links.map(link => (link.on, link.to)) == model.strays
  expect table.conflicts == model.conflicts
  lines = table.report().lines()
  expect lines.size == model.unplaced.size + model.strays.size + model.conflicts.size
  for at, (on, to) in model.strays {
    expect lines[model.unplaced.size + at].starts_with("{on}: its link to {to} ")
  }

  expect table.newly_placed()
    == model.rows.filter(row => row.edition == model.edition).map(row => row.former)
  for lead in model.rows.filter(row => row.is_lead) {
    others = model.rows.filter(row => row.merged == lead.merged and not row.is_lead)
    expect table.members(lead.merged) == ([lead] + others).map(row => row.former)
  }
}

fn linked_to_leads(published: Table, docket: Docket) -> Docket {
  consolidated_with = docket.consolidated_with.map(link => {
    if published.look_up(link.printed) is :found(merged)
        and number_given(link) is not none
        and not published.report().contains("{docket.number}: its link to {merged} ") {
      published.members(merged)[0]
    } else {
      link
    }
  })

  Docket { ..docket, consolidated_with }
}

// These links were made before their numbers were published, so they can't mean those cases.
type EarlyLinks = Set<(OldNumber, NewNumber)>

fn early_links(published: Table, dockets: [Docket], before: EarlyLinks) -> EarlyLinks {
  all = dockets.flat_map(docket => {
    docket.consolidated_with.filter_map(link => (docket.number, try number_given(link)))
  })

  Set.of(all.filter(link => before.has(link) or published.entry(link.1) is none))
}

fn with_links_to_nothing(docket: Docket, early: EarlyLinks) -> Docket {
  consolidated_with = docket.consolidated_with.map(link => {
    is_early = number_given(link) is some(to) and early.has((docket.number, to))
    if is_early { north(cv(999).text()) } else { link }
  })

  Docket { ..docket, consolidated_with }
}

fn new_numbers(table: Table) -> Set<NewNumber> { Set.of(table.rows().map(row => row.merged)) }

data Published { table: Table, saved: SavedTable }

// Publishes an edition for each seed, on a service of its own. Runs whose seeds begin alike share
// those editions, as a service does with its backup.
fn run_of(seeds: [u64]) -> List<Published> {
  var dockets = List<Docket>(), run = List<Published>()
  with Records = renumbering.FakeRecords.new() {
    for at, seed in seeds {
      var rng = random.new(seed)
      change(edit rng, edit dockets, at > 0)
      table = if at == 0 {
        renumbering.prepare(merger())
      } else {
        renumbering.prepare_supplement("CEN")
      }

      renumbering.publish(table)
      saved = latest_saved()
      if run.last()?.saved != saved { run.push(Published { table, saved }) }
    }
  }

  run
}

test "each edition matches the model, and reads back in any order" (seed: u64) {
  has_new_links = each(false, true)
  is_respelling = each(false, true)
  var rng = random.new(seed), dockets = List<Docket>(), model = Model {}
  for round in 0..5 {
    change(edit rng, edit dockets, has_new_links and round > 0)
    if is_respelling { respell(edit rng, edit dockets) }
    table = if round == 0 {
      renumbering.prepare(merger())
    } else {
      renumbering.prepare_supplement("CEN")
    }

    model = model.next(dockets)
    expect_as_modeled(table, model)

    renumbering.publish(table)
    var saved = latest_saved()
    rng.shuffle(edit saved.rows)
    rng.shuffle(edit saved.unplaced)
    rng.shuffle(edit saved.stray_links)
    rng.shuffle(edit saved.conflicts)
    for edit numbers in saved.conflicts { rng.shuffle(edit numbers) }
    expect saved.fingerprint() == Records.saved_table("CEN")?.fingerprint()
    Records.read_table.answer_next(:found(saved))
    expect_same_answers(renumbering.read_back("CEN"), table)
    expect_same_answers(renumbering.prepare_supplement("CEN"), table)
  }
}

test "an unreported link to a published number gives the same edition as one to its lead" (
  seed: u64,
) {
  var rng = random.new(seed), dockets = List<Docket>()
  change(edit rng, edit dockets, false)
  renumbering.publish(renumbering.prepare(merger()))
  for _ in 0..4 {
    change(edit rng, edit dockets, true)
    table = renumbering.prepare_supplement("CEN")
    published = renumbering.read_back("CEN")
    list(dockets.map(docket => linked_to_leads(published, docket)))
    expect_same_answers(renumbering.prepare_supplement("CEN"), table)
    renumbering.publish(table)
  }
}

test "a link that's older than its number does no more than one to a number that nobody gets" (
  seed: u64,
) {
  var rng = random.new(seed), dockets = List<Docket>(), early = EarlyLinks()
  change(edit rng, edit dockets, false)
  renumbering.publish(renumbering.prepare(merger()))
  for _ in 0..5 {
    change(edit rng, edit dockets, true)
    table = renumbering.prepare_supplement("CEN")
    early = early_links(renumbering.read_back("CEN"), dockets, early)
    list(dockets.map(docket => with_links_to_nothing(docket, early)))
    harmless = renumbering.prepare_supplement("CEN")
    expect table.rows() == harmless.rows() and table.conflicts == harmless.conflicts
    expect table.unplaced.keys() == harmless.unplaced.keys()
    renumbering.publish(table)
  }
}

test "however placed dockets are respelled, none gets a second new number" (seed: u64) {
  var rng = random.new(seed), dockets = List<Docket>()
  change(edit rng, edit dockets, false)
  renumbering.publish(renumbering.prepare(merger()))
  for _ in 0..4 {
    change(edit rng, edit dockets, true)
    published = renumbering.read_back("CEN")
    untouched = renumbering.prepare_supplement("CEN")
    list(dockets.map(docket => {
      if published.resolve(:former(docket.number)) is none { return docket }
      printed = "{[" ", "\u{feff}", "\u{a0}"][rng.below(3)]}{docket.number.printed}"
      Docket { ..docket, number: OldNumber { ..docket.number, printed } }
    }))

    table = renumbering.prepare_supplement("CEN")
    expect new_numbers(table) == new_numbers(untouched)
    for row in table.rows() {
      printed = row.former.printed.chars.filter(c => c.is_digit()).map(c => "{c}").join("")
      was = published.resolve(:former(OldNumber { ..row.former, printed }))
      expect was is none or was == row.merged
    }

    renumbering.publish(untouched)
  }
}

test "an edition is saved just over the table that it was made from, on any service" (seed: u64) {
  var rng = random.new(seed)
  seeds = List.filled_by(4, _ => u64(rng.below(1000)))
  fork = rng.below(4)
  ours = run_of(seeds)
  theirs = run_of(List.filled_by(4, at => if at == fork { seeds[at] + 1 } else { seeds[at] }))
  for at, edition in ours {
    made_from = ours.get(at - 1)?.saved
    for count in 0..=theirs.size {
      with Records = renumbering.FakeRecords.new() {
        for earlier in theirs[..count] { renumbering.publish(earlier.table) }
        latest = Records.saved_table("CEN")
        if latest == made_from or latest == edition.saved {
          renumbering.publish(edition.table)
          expect Records.saved_table("CEN") == edition.saved
        } else {
          expect renumbering.publish(edition.table) fails :has_other_table
          expect Records.saved_table("CEN") == latest
        }
      }
    }
  }
}
