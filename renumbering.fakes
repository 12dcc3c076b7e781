// A stand-in records service for tests. A test that says `with renumbering` gets an empty one, and
// fills it by `Records.load`.

pub shared type FakeRecords {
  dockets: Map<Text, List<Docket>> = Map(),
  tables: Map<Text, SavedTable> = Map(),
}

pub fn FakeRecords.new() -> FakeRecords { FakeRecords {} }

// Adds each docket to the division that its number names.
pub fn FakeRecords.load(edit self, listed: [Docket]) {
  for docket in listed {
    @dockets.get_or_insert(docket.number.division, []).push(docket)
  }
}

// Gives a division these dockets in place of those that it had.
pub fn FakeRecords.replace_dockets(edit self, division: Str, listed: [Docket]) {
  @dockets[division] = copy listed
}

// Adds a division that may have no dockets.
pub fn FakeRecords.add_division(edit self, division: Str) {
  _ = @dockets.get_or_insert(division, [])
}

// Returns the latest edition that was written under a merged division's code.
pub fn FakeRecords.saved_table(self, division: Str) -> SavedTable? { try @tables.get(division) }

pub fn FakeRecords.saved_rows(self, division: Str) -> List<Row>? {
  (try @tables.get(division)).rows
}

pub FakeRecords is Records {
  fn read_dockets(self, division: Str) -> Records.read_dockets {
    :found(@dockets.get(division) else return :unknown_division)
  }

  fn read_table(self, division: Str) -> Records.read_table {
    :found(@tables.get(division) else return :not_published)
  }

  fn write_table(edit self, table: SavedTable) -> Records.write_table {
    latest = @tables.get(table.division)
    if latest == table { return :saved }
    if not table.follows(latest) { return :has_other_table }
    @tables[table.division] = table
    :saved
  }
}

with Records = FakeRecords.new()
