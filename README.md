# Merged Division Renumbering
When two court divisions merge, the docket numbers on old filings, orders and letters have to keep working. This Stet package builds the table that leads from each old number to a new one. It reads both divisions' dockets from the court's records service, numbers the cases by filing date, and writes the table back. It lists the numbers that it couldn't place in a report, with the reasons.

## Trying it
The demo merges two small divisions, North and South, whose five dockets are built in. Run it from this folder:

```sh
stet run demo/main.stet
```

It prints the report, the table that it publishes, and the answers to three questions about old numbers:

```text
Not placed:
CV-19-93 (South): it has no filing date

CV-19-12 (South) -> CEN-2019-CV-00001
CV-19-12 (North) -> CEN-2019-CV-00002
CV-19-88 (South) -> CEN-2019-CV-00003
CV-19-40 (North) -> CEN-2019-CV-00003, consolidated

Case CV-19-40 is now CEN-2019-CV-00003.
Do you mean CV-19-12 (South) or CV-19-12 (North)?
Case CV-19-93 has no new number: it has no filing date.
```

To check the package itself, run `stet prove --thorough` and then `stet test --thorough --scripts`. AGENTS.md says where the code is, and NOTES.md has the finer rules.

## How cases are numbered
A *docket* is one case as its division recorded it. Its *old number* is the division and the printed number together, since both divisions may have printed the same text. A *new number* looks like `CEN-2019-CV-00042`, which is the merged division's code, the year, the case type and a serial. An old number is *placed* once it has a new one.

A *link* on a docket says that its case is consolidated with another. Links count in both directions and through other cases, and the cases that they join are a *group*. A group uses up one new number, in the year and case type of its *lead*, which is its earliest-filed case. A *fault* is something wrong with one number's record, such as a missing filing date, and it holds back the whole group.

Two texts *read the same* if they differ only in capitals, invisible characters, the kind or amount of space, or how an accented letter is stored.

### Supplements
Each published table is an *edition*. The editions after the first are *supplements*, which add the cases that were repaired or filed later. A placed case keeps its number and its published details, even if its docket is now different, faulty or gone. Its current links still count, and cases that share a new number count as linked. Every other old number that's listed or linked to is *waiting*.

A link may now give a new number, in any division and any spelling that `look_up` accepts. It counts as a link to the cases published under that number, and is never a case itself.

A docket's number has been *tidied* if an earlier number of its division reads the same and is no longer listed, as when `n1` is listed in place of `N1`. A waiting docket counts as linked to each placed number that it was tidied from.

A link is *stray* if it gives a new number that no earlier edition has, whether its docket is placed, waiting or faulty. It's probably mistyped, so it's reported, and joins no cases. Once a published edition has reported it, it stays stray until an edition is published without it. That holds in any spelling, even after that number is given out or its docket's number is tidied. If you did mean the case that now has the number, link to its old number instead.

The first row that fits a group says what becomes of its waiting numbers.

| A group with | Its waiting numbers |
|-|-|
| a fault in a waiting number | are all reported. |
| a stray link | are all reported, with the reason `:stray_link`. |
| no published number | take the next serial in their lead's year and case type, even if they were filed before published cases. |
| one published number | join it. The earliest becomes the lead if it was filed on an earlier day, and the number stays. |
| several published numbers | are reported. The group is a *conflict*, even with nobody waiting, and each number keeps its cases. |

## Using it in your program
Add the package with `stet add DIR court/renumbering`. It needs no grants, because your program reaches the records service for it. Your code that does so is the *provider* of the `Records` port, and these two functions have to be called inside `with Records = … { … }`. demo/main.stet is a whole program with a provider.

```stet
import court/renumbering { Merger, Table }

// Publishes the first edition. What's in its report can be placed by a supplement.
pub fn merge_divisions() -> Table {
  table = renumbering.prepare(Merger { first: "North", second: "South", merged: "CEN" })
  renumbering.publish(table)
  Console.print(table.report())
  table
}

// Publishes the next edition, if anything has changed, and returns the latest.
pub fn add_late_cases() -> Table {
  table = renumbering.prepare_supplement("CEN")
  renumbering.publish(table)
  table
}
```

| Call | What it does |
|-|-|
| `prepare(merger)` | Reads both dockets and returns the first edition. It writes nothing. |
| `read_back(code)` | Returns the latest published edition, without reading dockets. It fails if there's none, or it can't be read, or it's *damaged*, which means that a part is missing or repeated, or that no dockets could give it. |
| `prepare_supplement(code)` | Returns the next edition, from the published one and the current dockets. If neither the rows nor the report would change, that's the published edition itself. It writes nothing. |
| `publish(table)` | Saves an edition, but only over the very table that it was made from. It's safe to try again. After `:has_other_table`, prepare a fresh supplement. |
| `table.resolve(number)` | Gives the new number for `:former(old_number)` or `:merged(new_number)`, or none. |
| `table.look_up(text)` | Finds a number by any text that reads the same, and answers `:found`, `:unplaced` or `:unknown`. If the text could mean two cases, it answers `:ambiguous`, and picks neither. |
| `table.entry(new_number)` | Gives the lead case and its filing date. |
| `table.members(new_number)` | Lists the old numbers that resolve to it, lead first. |
| `table.rows()` | Lists each placed number, with its filing date when it was placed and the edition that placed it. |
| `table.edition`, `table.newly_placed()` | Give the edition, from 1, and the old numbers that it placed. An edition that's returned again lists the same ones, so send notices once for each. |
| `table.unplaced`, `table.report()` | Give the numbers that couldn't be placed, with reasons, as a Map or as text. |
| `table.stray_links` | Has each stray link, with its docket. Each is also a line in the report. |
| `table.conflicts` | Has the published numbers of each conflict. Each is also a line at the report's end. |
| `number.text()`, `NewNumber.parse(text)` | Print and read a new number. |

### Your provider
It has to keep every field of a `SavedTable`, and give its lists back whole, in any order. Store the four counts as they're given, and don't work them out from the lists, since they're what shows a lost row.

It may only save a table if `table.follows(latest)`, and has to check and save in one step, as the comment on `write_table` says. It also has to answer `:saved` if it's given the latest edition again. Comparing edition numbers isn't enough, so a supplement's `made_from` has a *fingerprint*, which is a hash of the table that it was made from. A service that makes the check itself can store `table.fingerprint()` with each edition, and compare that.

An *older table* is one that was saved without `made_from` and `stray_links`. For those fields, give none, an empty list and a count of 0.

### Testing your program
A test that says `with renumbering` gets an empty stand-in service. `Records.load` gives it dockets, `Records.replace_dockets` replaces a division's, and `Records.add_division` adds a division with none. It keeps editions as the real service must, and `Records.saved_table` and `Records.saved_rows` show the latest.

```stet
import court/renumbering { Docket, OldNumber, Records }
import time

test "an old number leads to the new one" with renumbering {
  number = OldNumber { division: "North", printed: "CV-19-12" }
  Records.load([Docket { number, year: 2019, case_type: "CV", filed: time.Date.of(2019, 3, 4) }])
  Records.add_division("South")

  table = merge_divisions()
  expect table.resolve(:former(number))?.text() == "CEN-2019-CV-00001"
  expect Records.saved_rows("CEN") == table.rows()
}
```

## Limits
### Dockets
- Any filing date is believed, so your provider has to pass a placeholder such as 0001-01-01 as no date. Otherwise that case becomes a lead, and comes first in its sequence.
- A number or a link that reads as a new number with the merged division's code stops `prepare`, with `:code_in_use`. No link stops a supplement, but a docket whose own number reads that way does, with `:misnumbered_docket`, until it's corrected. Both failures name the number.
- The dockets can't say whether a tidied number is the same case. If `n1` is listed in place of `N1`, it joins N1's number, even if it's really another case. If both are listed, they're two cases.
- A second, different case under a placed number is taken for the first, with no report.
- Once a reported docket is removed, its text may find the other division's case.

### Links
- A link to an old number has to spell the division and the number exactly as the docket does. A link to `cv-7` doesn't reach `CV-7`, which is numbered without it.
- A misspelled link can make a published old number's text ambiguous until it's corrected.
- A division's blank numbers and blank links count as one number, which can make a false conflict. Your provider should leave out an empty link.
- A mistyped link counts if its number is already published when a supplement first meets it. That includes a link that comes back after an edition was published without it.
- A link that an older table never reported counts if its number is already published.

### Letters
- Different characters that look alike still differ. A non-breaking hyphen isn't `-`, and a Cyrillic С isn't C. A case type with one has its own sequence, and looking up the usual text misses an old number with one, and may find the other division's case.
- Capitals follow Unicode's default rules, so Turkish İ and i differ, and ı reads as i. The case types `İŞ` and `iş` get a sequence each.
- A saved table with ẞ or ϴ in a new number is refused as damaged. Those letters are printed as SS and Θ, so a supplement could give out a number that reads the same.

### Publishing and the report
- A retry after another clerk's edition is refused although it was saved, so notices should go by the editions in `rows`.
- Each number that waits on a conflict names all of that conflict's numbers, so the text of `report()` grows with the two multiplied. The table and its saved form don't.

## What's proved
These hold of every edition, whether it was prepared or read back:
- No old number is both placed and reported, and a new number that the table gives out resolves to itself.
- The serials in each year and case type run from 1, with no gap or repeat.
- Each new number has one lead, and none of its cases was filed earlier, by the dates when they were placed.
- `look_up` never answers the text of an old number in the table with some other case. It says `:found` for that text exactly when all the old numbers that read the same resolve to one new number.
- `members` lists just the old numbers that resolve to a new one, and `newly_placed` just those that this edition placed, each once.

`prepare` and `prepare_supplement` write nothing, and build on every docket in the service's answers for the two divisions. Each fails exactly when the two divisions are the same, a read of the dockets goes wrong, an answer has another division's docket, or a docket's number reads as a new number, with one more cause each. `prepare` also fails if a link reads as a new number, and `prepare_supplement` if reading back fails. These hold of the table that either returns:
- Every old number that's listed or linked to resolves to one new number or is in `unplaced`. The only others in the table are those that an earlier edition placed.
- A case that it places has no fault, and so no listings that differ in year, case type or filing date. It has its docket's date, and resolves like every case that it's linked with.
- Cases never share a number unless a chain of links joins them. In a supplement, that chain may go through tidied numbers and published numbers.

These also hold of a first edition:
- A number is in `unplaced` only if it has the fault that's given, or is in a group with the faulty number that's named. So if the dockets have no fault, every old number resolves.
- A lead is a listed member of its group, and the group's number has its year and case type. The serials go by filing date.

These also hold of what `prepare_supplement` returns:
- It's the published edition, or else the next one, which has the published edition's fingerprint.
- Every old number that was already placed keeps its new number, date and edition, and no new number is withdrawn.
- A link that gives a new number is neither placed nor reported as a case. Unless it's stray, it's taken as a link to that number's lead, so a case that's placed with it gets that number.
- `stray_links` has just the links whose number is unpublished, and those that the published edition reported on the same docket, even if its number has been tidied since. Such a link joins no cases, and a waiting docket that has one isn't placed.
- Links to old numbers stay as they are, and the only links that are added are those for tidied numbers. A waiting docket whose number was tidied from a placed one gets that case's new number, or none.

`publish` makes one write, with one row for each placed number. The rows agree with `resolve`, and just the lead of each group has `is_lead`. It succeeds exactly when the service says that it saved them.

`read_back` writes nothing and reads no dockets. A table that it returns has the code that was asked for, and exactly the edition, rows, unplaced numbers and stray links that the service gave. If what `publish` wrote reads back at all, those are the same as before. Each placed number is in one of its two divisions and isn't blank, and its new number's case type is spelled as `prepare` would print it.

Printing a new number and parsing the text gives the same number. Spaces around a case type are ignored, and a number or a case type of only spaces is blank, which is a fault. That covers ASCII's spaces, tabs and line breaks.

## Where the proofs stop
- They start at your provider's answers and end at the table that it's handed. It has to return a division's whole docket, save what it says it saved, give back the latest edition, and save an edition only if it `follows` the latest.
- They rely on the code to say which texts read the same, are blank or read as a new number. That affects case types, faults, `look_up`, links and tidied numbers. All that's proved of it is the rule on spaces above, and that ASCII letters, digits and punctuation are just put in capitals.
- They cover the calls that return. `resolve` and `look_up` are also proved not to panic. Elsewhere, some indexes, sums and lookups are checked at run time, and would panic rather than give a wrong table.
- They assume the claims of Stet's own libraries, and that memory doesn't run out.
- They only know the published edition as it's read back. If the service has altered it, a number that's in print can go to another case. Reading back doesn't notice damage that leaves a table that other dockets could have given, such as a changed letter in an old number.

## What's only tested
- Ties in filing date, and the order of `rows` and `members`, are compared with a plain model on generated dockets.
- Supplements are compared with a plain model on generated runs of editions, with and without links to new numbers and tidied numbers. That tests that a waiting case is placed whenever the rules allow, which year, case type and serial a new group takes, the reasons and the conflicts, and when the edition stays the same. Such runs also compare the whole edition for a link to a new number with that for a link to its lead.
- Tests show that different tables have different fingerprints, and that an edition `follows` just the table that it was made from, on services that have gone different ways.
- Tests show that an undamaged table does read back, with the same report, conflicts and order, and the same two divisions for a supplement to read.
- Tests show that a damaged table is refused. For generated tables that were altered and still read back, a test finds the dockets that give them.
- Which other texts read the same or are blank is tested, with every letter in capitals and in small letters. So is that `look_up` and a link find a new number by its text, whether as printed or in another spelling.
- The wording of the report and of failures is tested, as is which reason a call gives when it fails, and that `report` has one line for each number in `unplaced`, each stray link and each conflict.
- The stand-in service is tested, including with two clerks who publish at once.
- Scripts check that an importer can't make or change a table by hand (test/misuse.sh), and that half a million dockets come out right, in a first edition and in supplements (test/large.sh and test/mistakes.sh).
