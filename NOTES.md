# Notes

## Open questions
- **Should one bad record hold back its whole group?** For now it does. A member with no filing date, or one that's on neither docket, might be the earliest filed, so the lead can't be known. That includes a link to a third division.
- **How is a number placed after the table is written?** Placing it by filing date would shift numbers that may already be printed. For now a service that holds a different table refuses the new one, so clerks should clear the report first. `publish` doesn't make them: it saves a table with unplaced numbers, which then never get a new one. Nor does a case that's filed after `prepare` read its division. It could refuse such a table, or later cases could go at the end of their sequence.
- **What if both divisions printed the same number?** For now an old number is a division and a number together. Text that could mean two cases is called ambiguous, and neither is picked.
- **Are `CV-7` and `cv-7` in one division the same case?** For now they aren't. If both are listed, each gets a new number and neither is reported. If a link says `cv-7`, the case with the link is held back, but `CV-7` is numbered without it. They could be taken as one case, or all be reported.
- **Do different characters that look alike count as the same?** For now they don't, so a non-breaking hyphen isn't `-`, and a Cyrillic С isn't C. A case type with one has its own sequence, and looking up the usual text misses an old number with one, and may find the other division's case. They could be mapped, or be reported as faults.
- **Should a mistyped link stop the whole merger?** For now it does if it reads as a new number, until the link or the merged code is changed. It could be reported, with its text called ambiguous.
- **Is any filing date believable?** For now it is, so a placeholder such as 0001-01-01 makes its case the lead and first in its sequence. Dates far from the docket's year could be reported.

## Rules that must always hold
1. No old number is lost. It resolves to exactly one new number, or it's in the report with the reason, and never both. It's only reported for a fault in its own record or in its group.
2. Resolving a new number gives itself.
3. Cases that were consolidated resolve to their lead's new number, and the one lead is the earliest filed. Cases that weren't never share a number.
4. The new numbers in each year and case type run 1, 2, 3 by filing date, with no gap or repeat.
5. A new number that's printed reads back as the same number.
6. No table is written unless both dockets were read, and nobody is told that it's saved unless the service said so.
7. Looking up the text of an old number never leads to some other case.

## Other rules
- Only a lead uses up a new number, which is in the lead's year and case type.
- A case's year is the one on its docket, even if it was filed in another.
- Cases filed on the same day go by division name, and then by number, shorter ones first. That also picks a lead in a tie.
- A link counts in both directions and through other cases. It has to spell the division and the number exactly as the docket does, and so does a call of `resolve`.
- Case types, and the text that `look_up` weighs, are compared as they read. Capitals, invisible characters, the kind or amount of space, and how an accented letter is stored make no difference. So `cv` and `CV` share a sequence, which is printed in capitals.
- A docket has a fault if its number or case type is blank, it has no filing date, or its year doesn't have four digits. Text is blank if it has only space and invisible characters.
- A docket may be listed more than once, and all of its links count. If the year, case type or filing date differ, that's a fault.
- The merged division's code is capitals and digits. It's refused if an old number, whether listed or only linked to, would read as a new number with that code.
- Where an old number is printed, a line break or another control character in it is shown by its code, as in `<U+000A>`. The rows have it as it was stored.
- A serial is padded to five digits, and may have more.
- A read fails if a deadline or a cancel interrupts it, whatever the provider then answers. The provider sets its own time limits, but a read of one division is given up after 24 hours.
- If the service's answer for one division has a docket of another, the read fails.
