import system { FakeLog, FakeStdout }

// This is how a program tests its own letters against the package's stand-in service.
test "a letter gives a consolidated case its lead's new number" with renumbering {
  Records.load(sample_dockets())
  table = renumbering.prepare(Merger { first: "North", second: "South", merged: "CEN" })
  expect letter(table, "CV-19-40") == "Case CV-19-40 is now CEN-2019-CV-00003."
}

test "the demo prints the report, the table and three letters" {
  var stdout = FakeStdout.new()
  code = with Console = edit stdout, Log = FakeLog.new() { main() }
  expect code == 0
  expect stdout.out.utf8_lossy().lines() == [
    "Not placed:",
    "CV-19-93 (South): it has no filing date",
    "",
    "CV-19-12 (South) -> CEN-2019-CV-00001",
    "CV-19-12 (North) -> CEN-2019-CV-00002",
    "CV-19-88 (South) -> CEN-2019-CV-00003",
    "CV-19-40 (North) -> CEN-2019-CV-00003, consolidated",
    "",
    "Case CV-19-40 is now CEN-2019-CV-00003.",
    "Do you mean CV-19-12 (South) or CV-19-12 (North)?",
    "Case CV-19-93 has no new number: it has no filing date.",
  ]
}
