# Reviews

## 2027-01-07, at 2c6f114
One bug, which needs a saved table that the service has altered. I found none with a service that keeps what it's given.

### What I tried
- Links to new numbers: 14 odd spellings, serial 0 and serials too large to hold, and unpublished numbers on waiting, faulty and placed dockets, followed over several editions.
- Saved tables damaged in eight ways that the tests leave out, a retry after another clerk's edition, and each limit in README.md but the size of a long conflict's report.
- About 134,000 characters, each as a case type and in a link. Every new number was found by its printed text, and the table read back the same.
- Up to half a million dockets, as one group, long chains, one docket with 250,000 links, one listed 250,000 times, 250,000 unpublished links and 500,000 case types. Each took under 4 s through two editions and a read back.

The inputs below start from TICKET.md's first edition, in which N1 is 00001, S1 and N2 are 00002, and S2 has no date.

### Bug: a saved table that plainly breaks the rules reads back, and a number in print can go to another case
**Right answer:** `read_back` and `prepare_supplement` fail with `:damaged`. NOTES.md says that a table is damaged "if it breaks a rule above in a way that the table alone shows". The owner accepted damage that leaves a consistent table, but no dockets could give any of these.

**What it did:** it read each one back with no warning.

| The service has edition 1, but | The rule that this breaks | What followed |
|-|-|-|
| every row's case type is `cv`, or `CV` and two spaces, as a fixed-width column would give it | `cv` and `CV` share a sequence, which is printed in capitals, and space makes no difference. | Looking up CEN-2019-CV-00001 gave `:unknown`. With N3 added, filed 2019-07-01, edition 2 **gave N3 CEN-2019-CV-00001**, which is in print as N1's. The stand-in saved it, and that text then found N3. |
| N1's row has 00002, and S1's and N2's have 00001 | Rule 4: the numbers that one edition gives out go by filing date. Here 00001 was filed on 2019-05-01, and 00002 on 2019-03-01. | Looking up N1 found 00002, which is in print as S1's. A supplement kept that. |
| N1's row has a blank old number, or the division East | A blank number or one of a third division is a fault, so it's never placed. | Edition 2 gave N1 a second new number, 00003, and was saved. |
| S2's reason is `:consolidated_with(N1)` | Rule 1: a number is only reported for a fault in its group, and N1 is placed. | The report said that N1 "couldn't be placed", while N1 resolved to 00001. |

### For the owner to decide
These follow README.md and NOTES.md, but could hurt a user.

1. **A mistyped link to an unpublished number can join two unrelated cases for good** (NOTES.md's open question 2). N3 links to 00003, and an unrelated N4 is added. Edition 2 holds N3 back and gives N4 00003. On the same dockets, edition 3 puts N3 under 00003, as its lead if it was filed first. Correcting the link then only makes a conflict.
2. **That can happen without the link ever being reported**, so README.md's advice to correct it in time can't always be followed. S2, still undated, links to 00003, and N4 is added, filed 2019-09-02. Edition 2 gives N4 00003, and only says that S2 has no filing date. Once S2 is dated 2019-08-01, edition 3 makes it the lead of N4's number, with an empty report. Likewise, of a docket's two such links only the lower is named, even if the same edition gives out the other.
3. **Tidying a placed docket's number gives the case a second new number.** If N1 is relisted as `n1`, or with a space after it, it counts as a late case. Edition 2 gives it 00003 for good, reports nothing, and looking up N1 is ambiguous from then on.
4. **A retry can be refused although its edition was saved.** A clerk's edition 2 is saved, and another clerk publishes edition 3. If the first one tries again, as after `:not_confirmed`, the answer is `:has_other_table`. A fresh supplement's `newly_placed` has only edition 3's cases, so edition 2's notices are missed unless the program goes by the editions in `rows`.

The limits that the owner has accepted behave as README.md says: a link to `cv-7` misses `CV-7`, a non-breaking hyphen can send a lookup to the other division's case, and a date of 0001-01-01 comes first in its sequence.

## 2027-01-07, a second review, at 06eed39
Two bugs, both unlikely. The first needs a service that has gone back to a backup, or a second service, and the other needs a rare letter. The code hasn't changed since the review above, so its bug and its questions still stand.

### What I tried
- The package as an importer gets it, by `stet add`. README.md's examples work, and a program that uses it releases with no grants. Its provider stored the table as JSON, and gave every list back reversed.
- 120,000 editions, in runs of six, against a model of my own. They had what the project's model of editions leaves out: every kind of fault, repeated listings, blank links, and numbers that differ only in capitals or space. The rows, reasons, conflicts and lookups all agreed, and each read back the same.
- 30,000 editions with no link to a new number, against the code from before the ticket (82119c4). All were the same.
- Providers that retry after their own time limit, or race two requests. Neither is taken for a read that was cut short.
- About 24,000 pairs of case types that differ only in capitals, or in how an accent is stored.
- Half a million dockets with accented text, over six editions. A supplement took about 4 s, and the run 1.1 GB. Looking up every number and its members took 3 s, and twice the dockets took twice as long.

"The first edition" below is TICKET.md's, in which N1 is 00001, S1 and N2 are 00002, and S2 has no date.

### Bug 1: a supplement is saved over an edition that it wasn't made from, and published numbers change
**Input:** each step uses the stand-in, which keeps to the comment on `write_table`.
1. Publish the first edition, and back it up. Add N3, filed 2019-08-01, and publish edition 2, with N3 as 00003.
2. Add S3, filed 2019-07-01. A clerk prepares edition 3, and holds it to go through its report.
3. The service's table goes back to the backup. (In a test, write the backup to a new stand-in that has the same dockets.) Another clerk publishes a new edition 2, with S3 as 00003 and N3 as 00004.
4. The first clerk publishes edition 3.

**Right answer:** `:has_other_table`. NOTES.md's rule 10 and README.md say that an edition is only saved over the one that it was made from, and rule 8 that a published number never changes.

**What it did:** `publish` succeeded. The table then read back with N3 as 00003 and S3 as 00004, so a notice of either number from the new edition 2 leads to the wrong case.

It also happens with no backup, if a supplement is prepared on one service, such as a rehearsal copy, and published to another. Give the first service the first edition, add N3 and prepare edition 2. Give the second a first edition that also has S0, filed 2019-01-01, so that S0 is 00001 and N1 is 00002. Publishing that edition 2 there succeeded. N1, S1 and N2 all changed their numbers, and looking up S0 gave `:unknown`.

### Bug 2: a few letters don't match their own capitals or stored forms
**Input:** North's case has the type `Bußgeld`, filed 2019-01-01, and South's has `BUẞGELD`, with the capital ẞ (U+1E9E), filed 2019-02-01.

**Right answer:** one sequence, with serials 1 and 2. NOTES.md says that capitals make no difference to a case type or a lookup, and nor does how an accented letter is stored.

**What it did:** it gave out CEN-2019-BUSSGELD-00001 and CEN-2019-BUẞGELD-00001, and reported nothing. Looking up the second in small letters, as `cen-2019-bußgeld-00001`, found North's case. If North has the old number `Buß-7` and South has `BUẞ-7`, each text finds one case, where it should be ambiguous.

The only other pairs that failed were Greek: ϴ (U+03F4) and θ, and a letter with an iota below it and an accent typed after it, such as U+1F80 U+0301 and U+1F84.

### For the owner to decide
These follow README.md and NOTES.md, but could hurt a user.

1. **A second, different case under a placed number is taken for the first, with no report.** After the first edition, North also lists an N1 of 2021 and type CR, and South lists S3, filed 2021-09-01 and linked to N1. Edition 2 gives the second N1 no number, and puts S3 under the 2019 civil case, 00001, for good. A first edition on those dockets reports both.
2. **Once a reported docket is removed, its number finds the other division's case.** Both divisions have CV-7, and South's has no date, so the text is ambiguous. South stops listing it, as it might to clear the report. In edition 2, looking up CV-7 from South's old filings finds North's case, with no warning.
3. **One bad link stops a published number from being found by its text.** Add N3, linked to `n1`, or to N1 in the division CEN. In edition 2, looking up N1 is ambiguous, and one of the two choices is the link, which isn't a case. If the link is N1 with a zero-width space, the choices look the same, and the report seems to say that N1 is on neither docket.
4. **A division's blank numbers all count as one case.** North adds three dockets with no number and different dates, one linked to N1 and another to S1. The report has one line for the three, with nothing to find them by, and says that 00001 and 00002 "are consolidated". So it does if N1 and S1 each have a blank link to North, as a provider might give for an empty column.
5. **Turkish capitals don't match.** The types `İŞ` and `iş` get a sequence each, İŞ and IŞ. That's Unicode's default rule, but README.md's limits don't mention it.
