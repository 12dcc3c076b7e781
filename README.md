# Merged Division Renumbering
A Stet package that builds the table of old and new docket numbers when two court divisions merge. It reads both dockets from the court's records service, numbers the cases by filing date, collapses each consolidated group under its lead, and writes the table back. A new number looks like `CEN-2019-CV-00042`: the merged division's code, the year, the case type and a serial.

## Using it
Add it with `stet add DIR court/renumbering`. It needs no grants, since your program reaches the service for it, by providing the `Records` port. demo/main.stet is a whole program with a provider.

```stet
import court/renumbering { Merger, Table }

// Publishes the table once every number has a place, since it can't be changed afterward.
pub fn merge_divisions() -> Table {
  table = renumbering.prepare(Merger { first: "North", second: "South", merged: "CEN" })
  if table.unplaced.is_empty() { renumbering.publish(table) } else { Console.print(table.report()) }
  table
}
```

| Call | What it does |
|-|-|
| `prepare(merger)` | Reads both dockets and returns the table. It writes nothing. |
| `publish(table)` | Writes the table to the service. It's safe to try again. |
| `table.resolve(number)` | Gives the new number for `:former(old_number)` or `:merged(new_number)`, or none. |
| `table.look_up(text)` | Finds a number by its text alone: `:found`, `:ambiguous`, `:unplaced` or `:unknown`. |
| `table.entry(new_number)` | Gives the lead case and its filing date. |
| `table.members(new_number)` | Lists the old numbers that resolve to it, lead first. |
| `table.rows()` | Lists what `publish` writes. |
| `table.unplaced`, `table.report()` | The numbers that couldn't be placed, with reasons, as a Map or as text. |
| `number.text()`, `NewNumber.parse(text)` | Print and read a new number. |

## Testing your own program
A test that says `with renumbering` gets an empty stand-in service. `Records.load` gives it dockets, `Records.add_division` adds a division with none, and `Records.saved_rows` shows what was written.

```stet
import court/renumbering { Docket, OldNumber, Records }
import time

test "an old number leads to the new one" with renumbering {
  number = OldNumber { division: "North", printed: "CV-19-12" }
  Records.load([Docket { number, year: 2019, case_type: "CV", filed: time.Date.of(2019, 3, 4) }])
  Records.add_division("South")

  table = merge_divisions()
  expect table.resolve(:former(number))?.text() == "CEN-2019-CV-00001"
  expect Records.saved_rows("CEN") == table.rows()
}
```

## What's proved
For any list of dockets that a table is built from:
- Every number that's listed or linked to either resolves to one new number or is in `unplaced`, and never both.
- A new number that the table gives out resolves to itself.
- Consolidated cases resolve alike, and cases with no chain of links between them never share a number. The lead is a listed member of its group, and no member was filed before it.
- The serials in each year and case type run from 1 in order of filing date, with no gap or repeat.
- Printing a new number and parsing the text gives the same number.

`prepare` writes nothing, and succeeds only if the service answered for both divisions. `publish` sends rows that agree with `resolve` and leave out no placed number, and succeeds only if the service said that it saved them.

## What's only tested
- That a number goes unplaced only when its group has a fault, that a group gets its lead's case type, and how ties are broken. These are compared with a plain model, on generated dockets.
- That `prepare` builds the table from all that it read, and refuses a code that makes an old number look new.
- The reasons in the report, `look_up`, `members`, a row's `is_lead` and the stand-in service.

Keeping a published table from being replaced is the job of the service, or of your provider.
