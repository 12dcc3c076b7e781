// What the large checks share: a records service for generated dockets, and a way to fail.

import renumbering { Docket, Merger, OldNumber, Records, SavedTable }

pub const cases_per_division = 250_000

pub fn merger() -> Merger { Merger { first: "North", second: "South", merged: "CEN" } }

pub fn number_at(division: Str, at: Int) -> OldNumber { OldNumber { division, printed: "CV-{at}" } }

// `dockets_of` is given a division, and how many editions have been published.
pub data LargeCourt { dockets_of: fn(Str, Int) -> List<Docket>, latest: SavedTable? = none }

pub LargeCourt is Records {
  fn read_dockets(self, division: Str) -> Records.read_dockets {
    :found(@dockets_of(division, @latest?.edition else 0))
  }

  fn read_table(self, _division: Str) -> Records.read_table {
    :found(@latest else return :not_published)
  }

  fn write_table(edit self, table: SavedTable) -> Records.write_table {
    if @latest == table { return :saved }
    if not table.follows(@latest) { return :has_other_table }
    @latest = table
    :saved
  }
}

pub data WrongAnswer { about: Text }

pub WrongAnswer is Shown {
  fn text(self) -> Text { "the table is wrong about {@about}" }
}
