// Builds the table of old and new docket numbers when two court divisions merge, so that every old
// number still resolves and each consolidated group has one lead.

pub module

import ./assignment { assign_numbers }
import ./dockets { is_linked_to, is_listed }
import ./links { Relinked, current_links }
import ./numbers { looks_new, reads_as_new }
import ./restoring { restore }
import ./saving { saved_form }
import ./supplement { next_edition }
import ./tables

pub type OldNumber = numbers.OldNumber
pub type NewNumber = numbers.NewNumber
pub type DivisionCode = numbers.DivisionCode
pub type Merger = numbers.Merger
pub type Year = numbers.Year
pub type CaseType = numbers.CaseType
pub type Serial = numbers.Serial
pub type Docket = dockets.Docket
pub type Fault = dockets.Fault
pub type Table = tables.Table
pub type Number = tables.Number
pub type Entry = tables.Entry
pub type Edition = tables.Edition
pub type Row = tables.Row
pub type Lookup = tables.Lookup
pub type Reason = tables.Reason
pub type StrayLink = tables.StrayLink
pub type SavedTable = saving.SavedTable
pub type UnplacedRow = saving.UnplacedRow
pub type SavedReason = saving.SavedReason

// The court's records service. The program's provider dials it and sets the time limits. Don't add
// a verb such as `dials` here: every program would then have to add this package as `trusted`.
pub port Records {
  // Returns all of a division's dockets. A provider that only gets some of them has to fail.
  // The limit is only a backstop. Without one, an answer that came after a deadline or a cancel
  // wouldn't be marked :cut_short, and part of a docket could pass for all of it.
  read_dockets(division: Str) within 24h -> found(List<Docket>) | unknown_division | failed(Text)

  // Returns the latest edition under a merged division's code, with every field as it was written.
  // Its lists may be in any order. The limit is there for the same reason.
  read_table(division: Str) within 24h -> found(SavedTable) | not_published | failed(Text)

  // Saves all of an edition or none of it, and only if `table.follows(latest)` for the latest under
  // its code. Edition numbers aren't enough, since a backup or a rehearsal copy has the same ones.
  // That check and the write have to be one step. Writing the latest edition again, equal in every
  // field, has to answer :saved, so that a retry is safe. Anything else has to be refused, since
  // the saved numbers may be in print.
  write_table(table: SavedTable) keeps within forever -> saved | has_other_table | failed(Text)
}

// For a number that reads as a new one, a first edition fails with :code_in_use, and a supplement
// with :misnumbered_docket, since the code is in print by then.
pub type PrepareError =
  | same_division
  | unknown_division(Text)
  | not_read(division: Text, why: Text)
  | code_in_use(OldNumber)
  | misnumbered_docket(OldNumber)

pub PrepareError is Shown {
  fn text(self) -> Text {
    match self {
      :same_division => "a division can't merge with itself"
      :unknown_division(division) => "the records service has no division called {division}"
      :not_read(division, why) => "couldn't read the dockets of {division}: {why}"
      :code_in_use(number) => "{number} looks like a new number, so choose another division code"
      :misnumbered_docket(number) => "{number} looks like a new number, so correct its docket"
    }
  }
}

pub type ReadError = not_published | table_not_read(why: Text) | damaged(why: Text)

pub ReadError is Shown {
  fn text(self) -> Text {
    match self {
      :not_published => "no table has been published for this division"
      :table_not_read(why) => "couldn't read the published table: {why}"
      :damaged(why) => "the published table is damaged: {why}"
    }
  }
}

// After :not_confirmed the table may or may not be saved, and it's safe to publish it again.
pub type PublishError = has_other_table | not_confirmed(why: Text)

pub PublishError is Shown {
  fn text(self) -> Text {
    match self {
      :has_other_table => "the records service already has a different table for this division"
      :not_confirmed(why) => "the records service didn't confirm that it saved the table: {why}"
    }
  }
}

// Reads both divisions' dockets and builds their table. It writes nothing, so clerks can go through
// the report first.
pub fn prepare(merger: Merger) -> Table fails PrepareError uses Records {
  claim Records.write_table never called
  claim if succeeds {
    Records.read_dockets(merger.first) returned :found(_)
      and Records.read_dockets(merger.second) returned :found(_)
  }

  // The table is built from all that the service gave, so the claims of `assign_numbers` hold of
  // it.
  claim Records.read_dockets.calls.size <= 2
  claim if succeeds {
    any Records.read_dockets(a) returned :found(first) {
      any Records.read_dockets(b) returned :found(second) {
        a == merger.first
          and b == merger.second
          and identical(result, assign_numbers(merger, first + second))
      }
    }
  }

  // Nothing else is refused, so a bad record goes to the report.
  claim succeeds
    == (merger.first != merger.second
      and every Records.read_dockets(division) returned answer {
        answer is :found(listed) and is_usable(listed, division, merger.merged)
      })

  // The text on an old filing never leads to some other case.
  claim if succeeds {
    every former: OldNumber {
      if result.has(former) and result.look_up(former.printed) is :found(merged) {
        result.resolve(:former(former)) == merged
      }
    }
  }

  both = read_both(merger)
  if first_that_looks_new(both, merger.merged) is some(number) { fail :code_in_use(number) }
  table = assign_numbers(merger, both)

  // So `look_up` never takes an old number for a new one.
  prove every former: OldNumber {
    if table.has(former) { is_listed(former, both) or is_linked_to(former, both) }
  }

  table
}

// Builds the next edition from the published one and its two divisions' current dockets. It writes
// nothing. If neither the rows nor the report would change, it returns the published edition.
pub fn prepare_supplement(code: DivisionCode) -> Table fails ReadError | PrepareError uses Records {
  claim Records.write_table never called

  // It's built from the edition that was read and all that the service gave for its divisions, so
  // the claims of `next_edition` hold of it.
  claim if succeeds {
    any read_back(read) returned published {
      any Records.read_dockets(a) returned :found(first) {
        any Records.read_dockets(b) returned :found(second) {
          read == code
            and published.former_divisions == (a, b)
            and current_links(published, first + second) is Relinked { dockets, strays }
            and identical(result, next_edition(published, dockets, strays))
        }
      }
    }
  }

  // It fails just where reading back or preparing would, except that no link stops it.
  claim succeeds == any read_back(_) returned published {
    published.former_divisions.0 != published.former_divisions.1
      and every Records.read_dockets(division) returned answer {
        answer is :found(listed) and every docket in listed {
          docket.number.division == division and not reads_as_new(docket.number, code)
        }
      }
  }

  // A link that gives a new number is never a case, whether placed or reported.
  claim if succeeds { result.has_none_that_reads_as_new() }

  // The text on an old filing never leads to some other case.
  claim if succeeds {
    every former: OldNumber {
      if result.has(former) and result.look_up(former.printed) is :found(merged) {
        result.resolve(:former(former)) == merged
      }
    }
  }

  published = read_back(code)
  (first, second) = published.former_divisions
  both = read_both(Merger { first, second, merged: code })
  if both.first_where(docket => looks_new(docket.number, code)) is some(docket) {
    fail :misnumbered_docket(docket.number)
  }

  Relinked { dockets, strays } = current_links(published, both)
  prove every docket in dockets {
    not reads_as_new(docket.number, code)
      and every link in docket.consolidated_with { not reads_as_new(link, code) }
  }

  next_edition(published, dockets, strays)
}

spec fn is_usable(listed: [Docket], division: Str, code: DivisionCode) -> Bool {
  every docket in listed {
    docket.number.division == division and is_clear_of(code, docket)
  }
}

spec fn is_clear_of(code: DivisionCode, docket: Docket) -> Bool {
  not reads_as_new(docket.number, code)
    and every link in docket.consolidated_with { not reads_as_new(link, code) }
}

// Writes the table to the records service, as the latest edition under the merged division's code.
pub fn publish(table: Table) fails PublishError uses Records {
  claim before Records.write_table(saved) { saved == saved_form(table) }
  claim Records.write_table.calls.size == 1
  claim succeeds == (Records.write_table returned :saved)
  claim (fails :has_other_table) == (Records.write_table returned :has_other_table)

  match Records.write_table(saved_form(table)) {
    :saved => {}
    :has_other_table => fail :has_other_table
    :failed(why) => fail :not_confirmed(why)
    :timed_out => fail :not_confirmed("it timed out")
    :canceled => fail :not_confirmed("it was canceled")
    :malformed => fail :not_confirmed("its answer was malformed")
  }
}

// Returns the latest edition that was published under a merged division's code.
pub fn read_back(code: DivisionCode) -> Table fails ReadError uses Records {
  claim Records.write_table never called and Records.read_dockets never called
  claim (fails :not_published) == (Records.read_table returned :not_published)

  // It's rebuilt from a whole answer, so the claims of `restore` hold of it.
  claim if succeeds {
    any Records.read_table(read) returned :found(answer) {
      read == code and restore(answer) returns table and identical(result, table)
    }
  }

  claim if succeeds {
    result.division == code and result.has_none_that_reads_as_new()
  }

  saved = match Records.read_table(code) {
    :found(saved) => saved
    :not_published => fail :not_published
    :failed(why) => fail :table_not_read(why)
    :cut_short(_) => fail :table_not_read("it was cut short")
    :timed_out => fail :table_not_read("it timed out")
    :canceled => fail :table_not_read("it was canceled")
    :malformed => fail :table_not_read("the service's answer was malformed")
  }

  if saved.division != code { fail :damaged("it's the table of {saved.division}") }
  restore(saved) catch damage { fail :damaged(damage.why) }
}

fn read_both(merger: Merger) -> List<Docket> fails PrepareError {
  if merger.first == merger.second { fail :same_division }
  read_division(merger.first) + read_division(merger.second)
}

fn read_division(division: Str) -> List<Docket> fails PrepareError {
  match Records.read_dockets(division) {
    :found(listed) => {
      if listed.first_where(docket => docket.number.division != division) is some(misfiled) {
        fail :not_read(division, "the service's answer included {misfiled.number}")
      }

      listed
    }
    :unknown_division => fail :unknown_division(division)
    :failed(why) => fail :not_read(division, why)
    :cut_short(_) => fail :not_read(division, "it was cut short")
    :timed_out => fail :not_read(division, "it timed out")
    :canceled => fail :not_read(division, "it was canceled")
    :malformed => fail :not_read(division, "the service's answer was malformed")
  }
}

// If an old number could be taken for a new one, a filing that has it could lead to the wrong case.
// A number that's only linked to counts, since it goes in the report and can be looked up.
fn first_that_looks_new(listed: [Docket], code: DivisionCode) -> OldNumber? {
  claim (result is none) == every docket in listed { is_clear_of(code, docket) }

  for docket in listed {
    if looks_new(docket.number, code) { return docket.number }
    if docket.consolidated_with.first_where(link => looks_new(link, code)) is some(link) {
      return link
    }
  }

  none
}
