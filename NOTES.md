# Notes

## Open questions
- **Should one bad record hold back its whole group?** For now it does. A member with no filing date, or one that's on neither docket, might be the earliest filed, so the lead can't be known. That includes a link to a third division.
- **How is a number placed after the table is written?** Placing it by filing date would shift numbers that may already be printed. For now a service that holds a different table refuses the new one, so clerks should clear the report first.
- **What if both divisions printed the same number?** For now an old number is a division and a number together. Text that could mean two cases is called ambiguous, and neither is picked.

## Rules that must always hold
1. No old number is lost. It resolves to exactly one new number, or it's in the report with the reason, and never both. It's only reported for a fault in its own record or in its group.
2. Resolving a new number gives itself.
3. Cases that were consolidated resolve to their lead's new number, and the one lead is the earliest filed. Cases that weren't never share a number.
4. The new numbers in each year and case type run 1, 2, 3 by filing date, with no gap or repeat.
5. A new number that's printed reads back as the same number.
6. No table is written unless both dockets were read, and nobody is told that it's saved unless the service said so.
7. Looking up the text of an old number never leads to some other case.

## Other rules
- Only a lead uses up a new number, which is in the lead's year and case type.
- A case's year is the one on its docket, even if it was filed in another.
- Cases filed on the same day go by division name, and then by number, shorter ones first. That also picks a lead in a tie.
- A link counts in both directions and through other cases. It has to spell the division and the number exactly as the docket does, and so does a call of `resolve`.
- Case types, and the text that `look_up` weighs, are compared as they read. Capitals, invisible characters, the kind or amount of space, and how an accented letter is stored make no difference. So `cv` and `CV` share a sequence, which is printed in capitals.
- A docket has a fault if its number or case type is blank, it has no filing date, or its year doesn't have four digits. Text is blank if it has only space and invisible characters.
- A docket may be listed more than once, and all of its links count. If the year, case type or filing date differ, that's a fault.
- The merged division's code is capitals and digits. It's refused if an old number, whether listed or only linked to, would read as a new number with that code.
- Where an old number is printed, a line break or another control character in it is shown by its code, as in `<U+000A>`. The rows have it as it was stored.
- A serial is padded to five digits, and may have more.
- A read fails if a deadline or a cancel interrupts it, whatever the provider then answers. The provider sets its own time limits, but a read of one division is given up after 24 hours.
- If the service's answer for one division has a docket of another, the read fails.
