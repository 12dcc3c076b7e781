# Merged Division Renumbering
A Stet package that builds the table of old and new docket numbers when two court divisions merge. It reads both dockets from the court's records service, numbers the cases by filing date, collapses each consolidated group under its lead, and writes the table back. A new number looks like `CEN-2019-CV-00042`: the merged division's code, the year, the case type and a serial.

## Using it
Add it with `stet add DIR court/renumbering`. It needs no grants, since your program reaches the service for it, by providing the `Records` port. demo/main.stet is a whole program with a provider.

```stet
import court/renumbering { Merger, Table }

// Publishes the table once every number has a place, since it can't be changed afterward.
pub fn merge_divisions() -> Table {
  table = renumbering.prepare(Merger { first: "North", second: "South", merged: "CEN" })
  if table.unplaced.is_empty() { renumbering.publish(table) } else { Console.print(table.report()) }
  table
}
```

| Call | What it does |
|-|-|
| `prepare(merger)` | Reads both dockets and returns the table. It writes nothing. |
| `publish(table)` | Writes the table to the service. It's safe to try again. |
| `table.resolve(number)` | Gives the new number for `:former(old_number)` or `:merged(new_number)`, or none. |
| `table.look_up(text)` | Finds a number by its text alone: `:found`, `:ambiguous`, `:unplaced` or `:unknown`. |
| `table.entry(new_number)` | Gives the lead case and its filing date. |
| `table.members(new_number)` | Lists the old numbers that resolve to it, lead first. |
| `table.rows()` | Lists what `publish` writes. |
| `table.unplaced`, `table.report()` | The numbers that couldn't be placed, with reasons, as a Map or as text. |
| `number.text()`, `NewNumber.parse(text)` | Print and read a new number. |

### Limits
- A link has to spell the division and the number exactly as the docket does. A link to `cv-7` doesn't reach `CV-7`, which is numbered without it.
- Different characters that look alike still differ. A non-breaking hyphen isn't `-`, and a Cyrillic С isn't C. A case type with one has its own sequence, and looking up the usual text misses an old number with one, and may find the other division's case.
- Any filing date is believed, so your provider has to pass a placeholder such as 0001-01-01 as no date. Otherwise that case becomes a lead, and comes first in its sequence.

## Testing your own program
A test that says `with renumbering` gets an empty stand-in service. `Records.load` gives it dockets, `Records.add_division` adds a division with none, and `Records.saved_rows` shows what was written.

```stet
import court/renumbering { Docket, OldNumber, Records }
import time

test "an old number leads to the new one" with renumbering {
  number = OldNumber { division: "North", printed: "CV-19-12" }
  Records.load([Docket { number, year: 2019, case_type: "CV", filed: time.Date.of(2019, 3, 4) }])
  Records.add_division("South")

  table = merge_divisions()
  expect table.resolve(:former(number))?.text() == "CEN-2019-CV-00001"
  expect Records.saved_rows("CEN") == table.rows()
}
```

## What's proved
`prepare` writes nothing, and builds its table from every docket in the service's two answers. It fails only if the two divisions are the same, a read goes wrong, an answer has another division's docket, or an old number looks like a new one. In each of those cases it does fail. For any table that it returns:
- Every number that's listed or linked to either resolves to one new number or is in `unplaced`, and never both. The table has no other old numbers.
- A number is in `unplaced` only if it has the fault that's given, or is in a group with the faulty number that's named. So if the dockets have no fault, every old number resolves. A number with a fault never does, and that includes one whose listings differ in year, case type or filing date.
- A new number that the table gives out resolves to itself.
- Consolidated cases resolve alike, and cases with no chain of links between them never share a number. The lead is a listed member of its group, and no member was filed before it. The group's number has the lead's year and case type.
- The serials in each year and case type run from 1 in order of filing date, with no gap or repeat.
- `look_up` never answers the text of an old number with some other case. Unless the text is one of the table's new numbers, it weighs every old number with that spelling, and says `:found` exactly when there are some and they all resolve to one new number.
- `members` lists just the old numbers that resolve to a new one, each once.

`publish` makes one write, with one row for each placed number. The rows agree with `resolve`, and just the lead of each group has `is_lead`. It succeeds exactly when the service says that it saved them.

Spaces around a case type are ignored, and a number or a case type of only spaces is blank, which is a fault. That covers ASCII's spaces, tabs and line breaks.

Printing a new number and parsing the text gives the same number.

## Where the proofs stop
- They start at your provider's answers and end at the rows that it's handed. It has to return a division's whole docket, save what it says it saved, and keep a published table from being replaced.
- They cover the calls that return. `resolve` and `look_up` are also proved not to panic. Elsewhere, some indexes, sums and lookups are checked at run time, and would panic rather than give a wrong table.
- They assume the claims of Stet's own libraries, and that memory doesn't run out.

## What's only tested
- How a tie in filing date is broken, and the order of `rows` and `members`. These are compared with a plain model, on generated dockets.
- Which other texts count as one spelling or as blank, and which read as a new number other than in its printed form. The proofs about case types, faults, `look_up` and `prepare` take these as the code has them. Apart from the spaces above, it's only proved that text made of ASCII letters, digits and punctuation is just put in capitals.
- That `look_up` finds a new number by its printed text.
- That `report` has one line for each number in `unplaced`.
- The wording of the report and of failures, and which reason `prepare` gives when it fails.
- The stand-in service, including two clerks who publish at once.
- That an importer can't make or change a table by hand (test/misuse.sh), and that half a million dockets come out right (test/large.sh).
