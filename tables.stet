// The table of old and new numbers. Its claims hold however it's filled in.

import idmap { Groups, Id, NamedIdMap }
import time
import ./dockets { Fault }
import ./numbers {
  CaseType, DivisionCode, Merger, NewNumber, OldNumber, Year, filing_order, plain_spelling,
  reads_as_new,
}

// A docket number from before the merger, or from after it.
pub type Number = former(OldNumber) | merged(NewNumber)

// One case on the merged docket, which may stand for a whole consolidated group.
pub data Entry { number: NewNumber, lead: OldNumber, filed: time.Date }

// The first edition is 1, and each supplement is one more than the edition that it was made from.
pub type Edition = Int where it >= 1

// An old number that was placed, with its filing date at the time and the edition that placed it.
pub data Case { number: OldNumber, filed: time.Date, edition: Edition }

// One line of the table, as it's written to the records service. Only `is_lead` can differ in a
// later edition.
pub data Row {
  former: OldNumber,
  merged: NewNumber,
  is_lead: Bool,
  filed: time.Date,
  edition: Edition,
}

// A link on a docket to a new number that wasn't published when the link was first reported. It's
// probably mistyped, so it doesn't count even once that number is given out.
pub data StrayLink { on: OldNumber, to: NewNumber }

// Returns a key that doesn't depend on how links are spelled, or how the service lists them.
internal fn StrayLink.order(self) -> ((Int, Str, Int), Str, Str) {
  (@to.order(), @on.division[..], @on.printed[..])
}

const too_early = "wasn't published when the link was first reported"

// Why an old number has no new one. It has a fault itself, or it's consolidated with a number that
// does, which leaves its group's lead in doubt, or its group has a stray link, or its group has
// several published numbers. That list may be long, so the group's reasons share it.
pub type Reason =
  | faulty(Fault)
  | consolidated_with(OldNumber)
  | stray_link(on: OldNumber, to: NewNumber)
  | in_conflict(Frozen<List<NewNumber>>)

pub Reason is Shown {
  fn text(self) -> Text {
    match self {
      :faulty(fault) => fault.explanation
      :consolidated_with(other) => "it's consolidated with {other}, which couldn't be placed"
      :stray_link(on, to) => "{on} is linked to {to}, which {too_early}"
      :in_conflict(numbers) =>
        "its group has several published numbers: {with_commas(numbers.value)}"
    }
  }
}

fn with_commas(numbers: [NewNumber]) -> Text { numbers.map(number => number.text()).join(", ") }

// What some text from a filing or a letter refers to.
pub type Lookup =
  | found(NewNumber)
  | ambiguous(List<OldNumber>)
  | unplaced(OldNumber, Reason)
  | unknown

pub type Table {
  pub readonly division: DivisionCode,
  pub readonly former_divisions: (Text, Text),
  pub readonly edition: Edition = 1,
  // The fingerprint of the table that a supplement was made from.
  pub readonly made_from: Text? = none,
  pub readonly unplaced: Map<OldNumber, Reason> = Map(),
  // These are in order of the new number, and then of the docket's division and text.
  pub readonly stray_links: Set<StrayLink> = Set(),
  // Each has the published numbers of one group, in order of year, case type and serial.
  pub readonly conflicts: List<List<NewNumber>> = [],
  unplaced_dates: Map<OldNumber, time.Date> = Map(),
  entries: NamedIdMap<NewNumber, Entry> = NamedIdMap.new(),
  cases: NamedIdMap<OldNumber, Case> = NamedIdMap.new(),
  cases_by_entry: Groups<Entry, Case> = Groups.new(),
  last_serials: Map<(Year, CaseType), Size> = Map(),
  by_spelling: Map<Text, List<OldNumber>> = Map(),
}
  // Every case is under an entry, and both are in the table.
  claim @cases_by_entry.joins(@entries.by_id, @cases.by_id)
  claim every id: Id<Case> {
    if @cases.has(id) { @cases_by_entry.owner_of(id) is not none }
  }

  // An old number is stored under its own name.
  claim every id: Id<Case> {
    if @cases.get(id) is some(case) { @cases.find(case.number) == id }
  }
  claim every former: OldNumber {
    if @cases.find(former) is some(id) { @cases.at(id).number == former }
  }

  // An entry is found by its own number and by no other, so no number is repeated.
  claim every id: Id<Entry> {
    if @entries.get(id) is some(entry) { @entries.find(entry.number) == id }
  }
  claim every number: NewNumber {
    if @entries.find(number) is some(id) { @entries.at(id).number == number }
  }

  // No entry uses up a serial without a case: its own lead resolves to it.
  claim every id: Id<Entry> {
    if @entries.get(id) is some(entry) {
      @cases.find(entry.lead) is some(lead)
        and @cases_by_entry.owner_of(lead) == id
        and @cases.at(lead).filed == entry.filed
    }
  }

  // No case was filed before its lead.
  claim every id: Id<Case> {
    if @cases.get(id) is some(case) and @cases_by_entry.owner_of(id) is some(owner) {
      @entries.at(owner).filed.day_number() <= case.filed.day_number()
    }
  }

  // Each year and case type has all the serials up to its last, and no others.
  claim every number: NewNumber {
    (@entries.find(number) is not none)
      == (number.division == @division
        and number.serial <= (@last_serials.get((number.year, number.case_type)) else 0))
  }

  // No number is both placed and reported.
  claim every former, _ in @unplaced { @cases.find(former) is none }

  // The index has each old number once, under its own spelling, and nothing else.
  claim every _, numbers in @by_spelling {
    numbers.size > 0 and numbers.all_distinct(former => former)
  }
  claim every spelling: Text {
    every former: OldNumber {
      is_under(@by_spelling, spelling, former)
        == ((@cases.find(former) is not none or @unplaced.has(former))
          and plain_spelling(former.printed) == spelling)
    }
  }

spec fn is_under(
  by_spelling: Map<Text, List<OldNumber>>,
  spelling: Text,
  former: OldNumber,
) -> Bool {
  by_spelling.get(spelling) is some(numbers) and numbers.has(former)
}

spec fn comes_before(a: NewNumber, b: NewNumber) -> Bool {
  a.year == b.year and a.case_type == b.case_type and a.serial < b.serial
}

// Within a year and case type, a lower serial was filed no later. A supplement needn't keep this.
internal spec fn Table.serials_go_by_filing_date(self) -> Bool {
  every a: NewNumber {
    every b: NewNumber {
      if @entry(a) is some(first) and @entry(b) is some(second) and comes_before(a, b) {
        first.filed.day_number() <= second.filed.day_number()
      }
    }
  }
}

// Returns the number that a case goes by now, or none if the table doesn't have it.
pub fn Table.resolve(self, number: Number) -> NewNumber? {
  claim never panics

  id = match number {
    :former(former) => try @cases_by_entry.owner_of(try @cases.find(former))
    :merged(merged) => try @entries.find(merged)
  }

  @entries.at(id).number
}

// Finds an old or a new number by its text alone, ignoring capitals, extra space and invisible
// characters. If that could mean more than one case, the caller has to ask which, and then
// `resolve` it.
pub fn Table.look_up(self, printed: Str) -> Lookup {
  claim never panics
  claim if NewNumber.parse(plain_spelling(printed)) is some(merged) and @entry(merged) is not none {
    result == :found(merged)
  } else {
    @is_right_for_old_numbers(plain_spelling(printed), result)
  }

  spelling = plain_spelling(printed)
  if NewNumber.parse(spelling) is some(merged) and @entry(merged) is not none {
    return :found(merged)
  }

  candidates = @by_spelling.get(spelling) else return :unknown
  first = candidates[0]
  if @resolve(:former(first)) is some(merged)
      and candidates.all(other => @resolve(:former(other)) == merged) {
    :found(merged)
  } else if candidates.size == 1 {
    :unplaced(first, @unplaced[first])
  } else {
    :ambiguous(candidates.sorted_by(former => filing_order(former, @filing_date(former))))
  }
}

// Returns the placed and reported numbers whose text reads as this one's does, in any division.
internal fn Table.spelled_like(self, number: OldNumber) -> read List<OldNumber>? {
  claim every former: OldNumber {
    (result is some(alike) and alike.has(former))
      == (@has(former) and plain_spelling(former.printed) == plain_spelling(number.printed))
  }

  @by_spelling.get(plain_spelling(number.printed))
}

internal fn Table.filing_date(self, former: OldNumber) -> time.Date? {
  if @case(former) is some(case) { case.filed } else { try @unplaced_dates.get(former) }
}

// Only one answer is right for a spelling, apart from the order of an ambiguous one's list.
spec fn Table.is_right_for_old_numbers(self, spelling: Text, answer: Lookup) -> Bool {
  match answer {
    :found(merged) => @can_only_mean(spelling, merged)
      and any former: OldNumber { @may_mean(spelling, former) }
    :ambiguous(candidates) => candidates.size > 1
      and candidates.all_distinct(former => former)
      and (every former: OldNumber { candidates.has(former) == @may_mean(spelling, former) })
      and every merged: NewNumber { not @can_only_mean(spelling, merged) }
    :unplaced(number, reason) => @unplaced.get(number) == reason
      and every former: OldNumber { @may_mean(spelling, former) == (former == number) }
    :unknown => every former: OldNumber { not @may_mean(spelling, former) }
  }
}

spec fn Table.may_mean(self, spelling: Text, former: OldNumber) -> Bool {
  @has(former) and plain_spelling(former.printed) == spelling
}

spec fn Table.can_only_mean(self, spelling: Text, merged: NewNumber) -> Bool {
  every former: OldNumber {
    if @may_mean(spelling, former) { @resolve(:former(former)) == merged }
  }
}

internal fn Table.has_placed(self, former: OldNumber) -> Bool {
  @resolve(:former(former)) is not none
}

// The number was either placed or reported.
internal fn Table.has(self, former: OldNumber) -> Bool {
  @has_placed(former) or @unplaced.has(former)
}

// So `look_up` never takes an old number for a new one.
internal spec fn Table.has_none_that_reads_as_new(self) -> Bool {
  every former: OldNumber {
    if @has(former) { not reads_as_new(former, @division) }
  }
}

pub fn Table.entry(self, number: NewNumber) -> read Entry? {
  @entries.get(try @entries.find(number))
}

internal fn Table.case(self, former: OldNumber) -> read Case? {
  @cases.get(try @cases.find(former))
}

// Returns the old numbers that resolve to `number`: the lead, and then the rest in filing order.
pub fn Table.members(self, number: NewNumber) -> List<OldNumber> {
  claim every former: OldNumber { result.has(former) == (@resolve(:former(former)) == number) }
  claim result.all_distinct(former => former)

  id = @entries.find(number) else return []
  members = @in_filing_order(@cases_by_entry.members_of(id), first: @entries.at(id).lead)
  members.map(member => @cases.at(member).number)
}

// Returns a row for each old number that was placed, in filing order.
pub fn Table.rows(self) -> List<Row> {
  claim every row in result { @resolve(:former(row.former)) == row.merged }
  claim every former: OldNumber {
    @resolve(:former(former)) is none or any row in result { row.former == former }
  }

  claim every row in result {
    @case(row.former) is some(case) and case.filed == row.filed and case.edition == row.edition
  }

  // No old number has two rows, and no new number has two leads or none.
  claim result.all_distinct(row => row.former)
  claim every row in result { row.is_lead == (@entry(row.merged)?.lead == row.former) }
  claim every a in result {
    every b in result {
      if a.is_lead and b.is_lead and a.merged == b.merged { a == b }
    }
  }

  claim every row in result {
    any lead in result { lead.is_lead and lead.merged == row.merged }
  }

  @in_filing_order(@cases.by_id.ids()).map(id => {
    Case { number: former, filed, edition } = @cases.at(id)
    entry = @entries.at(@cases_by_entry.owner_of(id) else panic("every case has an entry"))
    Row { former, merged: entry.number, is_lead: entry.lead == former, filed, edition }
  })
}

// Returns the old numbers that this edition placed, in filing order, so that notices can be sent.
pub fn Table.newly_placed(self) -> List<OldNumber> {
  claim every former: OldNumber { result.has(former) == (@case(former)?.edition == @edition) }
  claim result.all_distinct(former => former)

  placed = @in_filing_order(@cases.by_id.ids().filter(id => @cases.at(id).edition == @edition))
  prove every former: OldNumber {
    if @cases.find(former) is some(id) and @cases.at(id).edition == @edition { placed.has(id) }
  }

  prove placed.all_distinct(id => id)
  placed.map(id => @cases.at(id).number)
}

// Sorts cases by their dates when they were placed, but with any that's `first` ahead of the rest.
fn Table.in_filing_order(self, ids: [Id<Case>], first: OldNumber? = none) -> List<Id<Case>> {
  proved require every id in ids { @cases.has(id) }

  claim every id in result { ids.has(id) }
  claim every id in ids { result.has(id) }
  claim if ids.all_distinct(id => id) { result.all_distinct(id => id) }

  ids.sorted_by(id => {
    case = @cases.at(id)
    (case.number != first, filing_order(case.number, case.filed))
  })
}

// Returns a line for each number that couldn't be placed, with the reason, then one for each stray
// link, and then one for each conflict.
pub fn Table.report(self) -> Text {
  var report = ""
  for number, reason in @unplaced { report.add("{number}: {reason}\n") }
  for link in @stray_links {
    report.add("{link.on}: its link to {link.to} doesn't count, since that number {too_early}\n")
  }

  for numbers in @conflicts {
    report.add("{with_commas(numbers)}: these are consolidated, but each keeps its own cases\n")
  }

  report
}

internal fn Table.empty(merger: Merger, edition: Edition = 1) -> Table {
  claim result.is_of(merger) and result.edition == edition and result.unplaced.is_empty()
  claim every former: OldNumber {
    result.resolve(:former(former)) is none and result.case(former) is none
  }

  claim every number: NewNumber { result.entry(number) is none }

  // They're sorted, so that naming them the other way round doesn't make a different table.
  Merger { first, second, merged } = merger
  former_divisions = if first <= second { (first, second) } else { (second, first) }
  Table { division: merged, former_divisions, edition }
}

internal spec fn Table.is_of(self, merger: Merger) -> Bool {
  @division == merger.merged
    and (@former_divisions == (merger.first, merger.second)
      or @former_divisions == (merger.second, merger.first))
}

// Returns the start of the next edition, which has the same cases and an empty report. It has no
// `made_from` yet, since a fingerprint is slow to work out, and isn't needed if nothing changes.
internal fn Table.successor(self) -> Table {
  claim result.division == @division and result.former_divisions == @former_divisions
  claim result.edition == @edition + 1 and result.unplaced.is_empty() and result.made_from is none
  claim every former: OldNumber { result.places_alike(self, former) }
  claim every number: NewNumber { result.entry(number) == @entry(number) }

  by_spelling = index_by_spelling(@cases.by_id.ids().map(id => @cases.at(id).number))
  Table {
    ..self,
    edition: @edition + 1,
    made_from: none,
    unplaced: Map(),
    stray_links: Set(),
    conflicts: [],
    unplaced_dates: Map(),
    by_spelling,
  }
}

// Gives a case the next number in its year and case type.
internal fn Table.add_lead(edit self, lead: Case, year: Year, case_type: CaseType) -> NewNumber {
  proved require not @has(lead.number)

  claim result.year == year and result.case_type == case_type
  claim (old self).entry(result) is none
  claim @entry(result) == Entry { number: result, lead: lead.number, filed: lead.filed }
  claim @resolve(:former(lead.number)) == result and @case(lead.number) == lead
  claim every other: NewNumber { other == result or @entry(other) == (old self).entry(other) }
  claim every other: OldNumber { other == lead.number or @places_alike(old self, other) }

  serial = (@last_serials.get((year, case_type)) else 0) + 1
  @last_serials[(year, case_type)] = serial
  number = NewNumber { division: @division, year, case_type, serial }
  entry = @entries.add(number, Entry { number, lead: lead.number, filed: lead.filed })
    else panic("the serial is new")
  case = @cases.add(lead.number, lead) else panic("a case is only placed once")
  @cases_by_entry.put(entry, case)
  add_spelling(edit @by_spelling, lead.number)
  number
}

// Has a case resolve to a number that's been given out. It becomes the lead if it was filed on an
// earlier day than the lead was.
internal fn Table.add_member(edit self, member: Case, number: NewNumber) {
  proved require not @has(member.number) and @entry(number) is not none

  claim @resolve(:former(member.number)) == number and @case(member.number) == member
  claim (old self).entry(number) is some(was)
    and @entry(number)
      == if member.filed.day_number() < was.filed.day_number() {
        Entry { number, lead: member.number, filed: member.filed }
      } else {
        was
      }

  claim every other: NewNumber { other == number or @entry(other) == (old self).entry(other) }
  claim every other: OldNumber { other == member.number or @places_alike(old self, other) }

  entry = @entries.find(number) else panic("a lead is placed before its members")
  case = @cases.add(member.number, member) else panic("a case is only placed once")
  @cases_by_entry.put(entry, case)
  add_spelling(edit @by_spelling, member.number)
  if member.filed.day_number() < @entries.at(entry).filed.day_number() {
    @entries.at(entry) = Entry { number, lead: member.number, filed: member.filed }
  }
}

// The number has the same new number and details in both tables, or neither has placed it.
internal spec fn Table.places_alike(self, other: Table, former: OldNumber) -> Bool {
  @resolve(:former(former)) == other.resolve(:former(former))
    and @case(former) == other.case(former)
}

// `filed` only gives the number its turn among those that are spelled alike.
internal fn Table.add_unplaced(edit self, number: OldNumber, reason: Reason, filed: time.Date?) {
  proved require not @has(number)

  claim every other: OldNumber {
    @unplaced.get(other) == if other == number { some(reason) } else { (old @unplaced).get(other) }
  }

  claim every other: OldNumber { @places_alike(old self, other) }
  claim every other: NewNumber { @entry(other) == (old self).entry(other) }

  @unplaced[number] = reason
  if filed is some(date) { @unplaced_dates[number] = date }
  add_spelling(edit @by_spelling, number)
}

internal fn Table.set_made_from(edit self, take fingerprint: Text?) {
  claim @made_from == old fingerprint
  claim every former: OldNumber { @places_alike(old self, former) }
  claim every number: NewNumber { @entry(number) == (old self).entry(number) }

  @made_from = fingerprint
}

internal fn Table.set_stray_links(edit self, links: [StrayLink]) {
  claim every link: StrayLink { @stray_links.has(link) == links.has(link) }
  claim every former: OldNumber { @places_alike(old self, former) }
  claim every number: NewNumber { @entry(number) == (old self).entry(number) }

  @stray_links = Set.of(links.sorted_by(link => link.order()))
}

internal fn Table.set_conflicts(edit self, take conflicts: List<List<NewNumber>>) {
  claim every former: OldNumber { @places_alike(old self, former) }
  claim every number: NewNumber { @entry(number) == (old self).entry(number) }

  for edit numbers in conflicts { numbers.sort_by(number => number.order()) }
  conflicts.sort_by(numbers => numbers[0].order())
  @conflicts = conflicts
}

fn index_by_spelling(formers: [OldNumber]) -> Map<Text, List<OldNumber>> {
  proved require formers.all_distinct(former => former)

  claim is_index_of(result, formers)

  var by_spelling = Map<Text, List<OldNumber>>()
  for at, former in formers {
    invariant is_index_of(by_spelling, formers[..at])

    add_spelling(edit by_spelling, former)
  }

  by_spelling
}

spec fn is_index_of(by_spelling: Map<Text, List<OldNumber>>, formers: [OldNumber]) -> Bool {
  (every _, numbers in by_spelling { numbers.size > 0 and numbers.all_distinct(former => former) })
    and every spelling: Text {
      every former: OldNumber {
        is_under(by_spelling, spelling, former)
          == (formers.has(former) and plain_spelling(former.printed) == spelling)
      }
    }
}

fn add_spelling(edit by_spelling: Map<Text, List<OldNumber>>, number: OldNumber) {
  by_spelling.get_or_insert(plain_spelling(number.printed), []).push(number)
}

pub proof fn new_number_resolves_to_itself(table: Table, number: Number) {
  claim if table.resolve(number) is some(found) { table.resolve(:merged(found)) == found }
  claim if number is :merged(merged) and table.resolve(number) is some(found) { found == merged }
}

pub proof fn serials_have_no_gap(table: Table, number: NewNumber, lower: NewNumber) {
  require table.entry(number) is not none
  require lower == NewNumber { ..number, serial: lower.serial } and lower.serial <= number.serial

  claim table.entry(lower) is some(entry) and table.resolve(:former(entry.lead)) == lower
}

pub proof fn lead_is_earliest(table: Table, former: OldNumber) {
  claim if table.resolve(:former(former)) is some(merged) {
    table.entry(merged) is some(entry)
      and table.resolve(:former(entry.lead)) == merged
      and table.case(entry.lead)?.filed == entry.filed
      and table.case(former) is some(case)
      and entry.filed.day_number() <= case.filed.day_number()
  }
}
