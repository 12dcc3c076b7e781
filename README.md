# Merged Division Renumbering
A Stet package that builds the table of old and new docket numbers when two court divisions merge. It reads both dockets from the court's records service, numbers the cases by filing date, collapses each consolidated group under its lead, and writes the table back. A published table can be read again, and supplements add the cases that are repaired or filed later. A new number looks like `CEN-2019-CV-00042`: the merged division's code, the year, the case type and a serial.

## Using it
Add it with `stet add DIR court/renumbering`. It needs no grants, since your program reaches the service for it, by providing the `Records` port. demo/main.stet is a whole program with a provider.

```stet
import court/renumbering { Merger, Table }

// Publishes the first edition. What's in its report can be placed by a supplement.
pub fn merge_divisions() -> Table {
  table = renumbering.prepare(Merger { first: "North", second: "South", merged: "CEN" })
  renumbering.publish(table)
  Console.print(table.report())
  table
}

// Publishes the next edition, if anything has changed, and returns the latest.
pub fn add_late_cases() -> Table {
  table = renumbering.prepare_supplement("CEN")
  renumbering.publish(table)
  table
}
```

| Call | What it does |
|-|-|
| `prepare(merger)` | Reads both dockets and returns the first edition. It writes nothing. |
| `read_back(code)` | Returns the latest published edition, without reading dockets. It fails if there's none, or it can't be read, or it's damaged. |
| `prepare_supplement(code)` | Returns the next edition, from the published one and the current dockets. If neither the rows nor the report would change, that's the published edition itself. It writes nothing. |
| `publish(table)` | Saves an edition, but only over the very table that it was made from. It's safe to try again. After `:has_other_table`, prepare a fresh supplement. |
| `table.resolve(number)` | Gives the new number for `:former(old_number)` or `:merged(new_number)`, or none. |
| `table.look_up(text)` | Finds a number by its text alone: `:found`, `:ambiguous`, `:unplaced` or `:unknown`. |
| `table.entry(new_number)` | Gives the lead case and its filing date. |
| `table.members(new_number)` | Lists the old numbers that resolve to it, lead first. |
| `table.rows()` | Lists each placed number, with its filing date when it was placed and the edition that placed it. |
| `table.edition`, `table.newly_placed()` | The edition, from 1, and the old numbers that it placed. An edition that's returned again lists the same ones, so send notices once for each. |
| `table.unplaced`, `table.report()` | The numbers that couldn't be placed, with reasons, as a Map or as text. |
| `table.stray_links` | Each link to a new number that doesn't count, with its docket. Each is also a line in the report. |
| `table.conflicts` | The published numbers of each group that has several. Each conflict is also a line at the report's end. |
| `number.text()`, `NewNumber.parse(text)` | Print and read a new number. |

### Supplements
A placed case keeps its number and its published details, even if its docket is now different, faulty or gone. Its current links count unless they're stray, and cases that share a new number count as linked. Every other old number that's listed or linked to is *waiting*.

A link may give a new number, in any division and any spelling that `look_up` accepts. It counts as a link to the cases published under that number, and is never a case itself.

A link to a number that isn't published yet is *stray*, whether its docket is placed, waiting or faulty. It's reported, and joins no cases. Once a published edition has reported it, it stays stray in any spelling, even after that number is given out, until an edition is published without it. If you did mean the case that now has the number, link to its old number instead.

| A group with | Its waiting numbers |
|-|-|
| a fault in a waiting number | are all reported. |
| a stray link | are all reported, with the reason `:stray_link`. |
| no published number | take the next serial in their lead's year and case type, even if they were filed before published cases. |
| one published number | join it. The earliest becomes the lead if it was filed on an earlier day, and the number stays. |
| several published numbers | are reported. The group is a *conflict*, even with nobody waiting, and each number keeps its cases. |

### Your provider
It has to keep every field of a `SavedTable`, and give its lists back whole, in any order. Store the four counts as they're given, and don't work them out from the lists, since they're what shows a lost row.

It may only save a table if `table.follows(latest)`, and has to check and save in one step, as the comment on `write_table` says. Comparing edition numbers isn't enough. A service that makes the check itself can store `table.fingerprint()` with each edition, and save a supplement only if its `made_from` is the stored one.

For a table that was saved without `made_from` and `stray_links`, give none, an empty list and a count of 0.

### Limits
- A link to an old number has to spell the division and the number exactly as the docket does. A link to `cv-7` doesn't reach `CV-7`, which is numbered without it.
- The dockets can't say whether a tidied number is the same case. So a waiting docket counts as linked to each placed number of its own division that reads the same, as in `look_up`, and is no longer listed. If `n1` is listed in place of `N1`, it joins N1's number, even if it's really another case. If both are listed, they're two cases.
- Different characters that look alike still differ. A non-breaking hyphen isn't `-`, and a Cyrillic С isn't C. A case type with one has its own sequence, and looking up the usual text misses an old number with one, and may find the other division's case.
- Capitals follow Unicode's default rules, so Turkish İ and i differ, and ı reads as i. The case types `İŞ` and `iş` get a sequence each.
- A saved table with ẞ or ϴ in a new number is refused as damaged. Those letters are printed as SS and Θ, so a supplement could give out a number that reads the same.
- Any filing date is believed, so your provider has to pass a placeholder such as 0001-01-01 as no date. Otherwise that case becomes a lead, and comes first in its sequence.
- A number or a link that reads as a new number stops `prepare`. No link stops a supplement, but a docket whose own number reads as a new number does, with `:misnumbered_docket`, until it's corrected.
- A mistyped link counts if its number is already published when a supplement first meets it.
- Each number that waits on a conflict names all of that conflict's numbers, so the text of `report()` grows with the two multiplied. The table and its saved form don't.

## Testing your own program
A test that says `with renumbering` gets an empty stand-in service. `Records.load` gives it dockets, `Records.replace_dockets` replaces a division's, and `Records.add_division` adds a division with none. It keeps editions as the real service must, and `Records.saved_table` and `Records.saved_rows` show the latest.

```stet
import court/renumbering { Docket, OldNumber, Records }
import time

test "an old number leads to the new one" with renumbering {
  number = OldNumber { division: "North", printed: "CV-19-12" }
  Records.load([Docket { number, year: 2019, case_type: "CV", filed: time.Date.of(2019, 3, 4) }])
  Records.add_division("South")

  table = merge_divisions()
  expect table.resolve(:former(number))?.text() == "CEN-2019-CV-00001"
  expect Records.saved_rows("CEN") == table.rows()
}
```

## What's proved
`prepare` writes nothing, and builds its table from every docket in the service's two answers. It fails only if the two divisions are the same, a read goes wrong, an answer has another division's docket, or a docket's number or link reads as a new number. In each of those cases it does fail. For any table that it returns:
- Every number that's listed or linked to either resolves to one new number or is in `unplaced`, and never both. The table has no other old numbers.
- A number is in `unplaced` only if it has the fault that's given, or is in a group with the faulty number that's named. So if the dockets have no fault, every old number resolves. A number with a fault never does, and that includes one whose listings differ in year, case type or filing date.
- A new number that the table gives out resolves to itself.
- Consolidated cases resolve alike, and cases with no chain of links between them never share a number. The lead is a listed member of its group, and no member was filed before it. The group's number has the lead's year and case type.
- The serials in each year and case type run from 1 in order of filing date, with no gap or repeat.
- `look_up` never answers the text of an old number in the table with some other case. It says `:found` for that text exactly when all the old numbers that are spelled that way resolve to one new number.
- `members` lists just the old numbers that resolve to a new one, each once.

In every edition, whether it was prepared or read back:
- No old number is both placed and reported, and the serials in each year and case type have no gap or repeat.
- Each new number has one lead, and none of its cases was filed earlier, by the dates when they were placed.
- What's said above of `look_up`, `members` and resolving a new number holds, and `newly_placed` lists just the numbers that this edition placed, each once.

`prepare_supplement` writes nothing, and builds on the edition that it read and every docket in the service's answers for its two divisions. It fails exactly when reading back fails, or for one of `prepare`'s causes, except that no link stops it. It returns the published edition or the next one, in which:
- Every old number that was already placed keeps its new number, date and edition, and no new number is withdrawn.
- Every old number that's listed or linked to resolves or is reported. The only others in the table are those that were already placed. A link that gives a new number is neither placed nor reported as a case.
- Cases never share a number unless a chain of links, tidied numbers and published numbers joins them.
- A newly placed case has no fault, has its docket's date, and resolves like every case that it's linked with. If a link on its docket gives a new number, that number was already published, and the case gets it.
- `stray_links` has just the links whose number is unpublished, and those that the published edition reported on the same docket, even if its number has been tidied since. Such a link joins no cases, and a waiting docket that has one isn't placed.
- A waiting docket whose number was tidied from a placed one gets that case's new number, or none.

Before it places any case, a supplement takes each other link to a new number as a link to its lead's old number. Links to old numbers stay as they are, and the only links that it adds are those for tidied numbers. A new edition has the fingerprint of the table that it was built on.

`read_back` writes nothing and reads no dockets. A table that it returns has the code that was asked for, and exactly the edition, rows, unplaced numbers and stray links that the service gave. If what `publish` wrote reads back at all, those are the same as before. Each placed number is in one of its two divisions and isn't blank, and its new number's case type is spelled as `prepare` would print it.

`publish` makes one write, with one row for each placed number. The rows agree with `resolve`, and just the lead of each group has `is_lead`. It succeeds exactly when the service says that it saved them.

Spaces around a case type are ignored, and a number or a case type of only spaces is blank, which is a fault. That covers ASCII's spaces, tabs and line breaks.

Printing a new number and parsing the text gives the same number.

## Where the proofs stop
- They start at your provider's answers and end at the table that it's handed. It has to return a division's whole docket, save what it says it saved, give back the latest edition, and save an edition only if it `follows` the latest.
- They rely on the code to say which texts are spelled alike, are blank or read as a new number. That affects case types, faults, `look_up`, links and tidied numbers. All that's proved of it is the rule on spaces above, and that ASCII letters, digits and punctuation are just put in capitals.
- They cover the calls that return. `resolve` and `look_up` are also proved not to panic. Elsewhere, some indexes, sums and lookups are checked at run time, and would panic rather than give a wrong table.
- They assume the claims of Stet's own libraries, and that memory doesn't run out.
- They only know the published edition as it's read back. If the service has altered it, a number that's in print can go to another case. Reading back doesn't notice damage that leaves a table that other dockets could have given, such as a changed letter in an old number.

## What's only tested
- How a tie in filing date is broken, and the order of `rows` and `members`. These are compared with a plain model, on generated dockets.
- In a supplement: that a waiting case is placed whenever the rules allow, which year, case type and serial a new group takes, the reasons and the conflicts, and when the edition stays the same. These are compared with a plain model, on generated runs of editions, with and without links to new numbers and tidied numbers. Such runs also compare the whole edition for a link to a new number with that for a link to its lead.
- That different tables have different fingerprints, and that an edition `follows` just the table that it was made from, on services that have gone different ways.
- That an undamaged table does read back, with the same report, conflicts and order, and the same two divisions for a supplement to read.
- That a saved table is refused if a row or a part of its report is missing or repeated, or if no dockets could give it. For generated tables that were altered and still read back, a test finds the dockets that give them.
- Which other texts count as one spelling or as blank. Every letter is tried in capitals and in small letters.
- That `look_up` and a link find a new number by its text, whether as printed or in another spelling.
- That `report` has one line for each number in `unplaced`, each stray link and each conflict.
- The wording of the report and of failures, and which reason a call gives when it fails.
- The stand-in service, including two clerks who publish at once.
- That an importer can't make or change a table by hand (test/misuse.sh), and that half a million dockets come out right, in a first edition and in supplements (test/large.sh and test/mistakes.sh).
