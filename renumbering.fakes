// A stand-in records service for tests. A test that says `with renumbering` gets an empty one, and
// fills it by `Records.load`.

pub shared type FakeRecords { dockets: Map<Text, List<Docket>> = Map() }

pub fn FakeRecords.new() -> FakeRecords { FakeRecords {} }

// Adds each docket to the division that its number names.
pub fn FakeRecords.load(edit self, listed: [Docket]) {
  for docket in listed {
    @dockets.get_or_insert(docket.number.division, []).push(docket)
  }
}

// Adds a division that may have no dockets.
pub fn FakeRecords.add_division(edit self, division: Str) {
  _ = @dockets.get_or_insert(division, [])
}

pub FakeRecords is Records {
  fn read_dockets(self, division: Str) -> Records.read_dockets {
    :found(@dockets.get(division) else return :unknown_division)
  }
}

with Records = FakeRecords.new()
