# Notes

## Open questions
1. Has any court published a case type with ẞ (U+1E9E) or ϴ (U+03F4) in its new numbers? Those now read as SS and Θ, so such a number could read the same as another case's. To keep rule 8, such a table is refused as damaged. If one exists, the owner has to say which case its numbers should find.

## Rules that must always hold
1. No old number is lost. In every edition it resolves to exactly one new number, or it's in the report with the reason, and never both. It's only reported for a fault in its own record or in its group, or because its group has a stray link or several published numbers.
2. Resolving a new number gives itself.
3. A case is placed under the same new number as the cases that it's consolidated with, and never with others. Each new number has one lead, which is its earliest-filed case by the dates when placed.
4. The new numbers in each year and case type run 1, 2, 3, with no gap or repeat. Those that one edition gives out go by filing date.
5. A new number that's printed reads back as the same number.
6. No table is made unless both dockets were read, and nobody is told that it's saved unless the service said so.
7. Looking up the text of an old number never leads to some other case.
8. Once published, an old number resolves to the same new number in every later edition, and no new number is withdrawn or reused. No number in print is given to another case.
9. A table that's read back answers everything as it did when published, report included.
10. An edition is saved whole or not at all, and only over the very table that it was made from.
11. No link stops a supplement, and a link to a new number is never a case itself. Unless it's stray, it gives the same edition as a link to the old number of its lead.
12. A link that was reported as unpublished never joins cases while it stays on its docket.

## Other rules
- A group uses up one new number, in the year and case type of the case that leads it then. The number stays if the lead changes.
- A fault in one waiting number holds back all the waiting in its group. That includes a link to a third division.
- An old number is a division and a number together. Text that could mean two cases is called ambiguous, and neither is picked.
- A case's year is the one on its docket, even if it was filed in another.
- Cases filed on the same day go by division name, and then by number, shorter ones first. That also picks a lead in a tie, but a published lead only gives way to a case that was filed on an earlier day.
- Rows, members and an edition's placed numbers are in filing order, by the dates when placed. Among members the lead is first, even in a tie.
- A link counts in both directions and through other cases. One that gives an old number has to spell the division and the number exactly as the docket does, and so does a call of `resolve`. So `CV-7` and `cv-7` in one division are two cases, unless one is a tidied number, as in README.md's limits.
- In a supplement, a link gives a new number if its text reads as one with the merged division's code, as `look_up` would read it. Its own division makes no difference, and nor does whether its docket's case is placed. A number with another court's code is an old number.
- A link to a number that no earlier edition has is stray, even if the edition being prepared gives that number out. It isn't listed as unplaced itself. Stray links go by their new number, and then by their docket's division and text, and a docket's links to one number share a line. The waiting are reported with their group's first, unless a number in their group has a fault.
- A stray link stays stray if its docket's number is tidied. That's when the number that it was reported under is no longer listed, and a docket of that division that reads the same has the link.
- Case types, and the text that `look_up` weighs, are compared as they read. Capitals, invisible characters, the kind or amount of space, and how an accented letter is stored make no difference. So `cv` and `CV` share a sequence, which is printed in capitals.
- A docket has a fault if its number or case type is blank, it has no filing date, or its year doesn't have four digits. Text is blank if it has only space and invisible characters.
- A docket may be listed more than once, and all of its links count. If the year, case type or filing date differ, that's a fault.
- The merged division's code is capitals and digits. A first edition refuses it if an old number, whether listed or only linked to, would read as a new number with that code.
- A docket whose own number reads as a new number stops a supplement. The failure names the number, and says to correct its docket.
- Where an old number is printed, a line break or another control character in it is shown by its code, as in `<U+000A>`. The rows have it as it was stored.
- A serial is padded to five digits, and may have more.
- A read fails if a deadline or a cancel interrupts it, whatever the provider then answers. The provider sets its own time limits, but a read of one division or one table is given up after 24 hours.
- If the service's answer for one division has a docket of another, the read fails.
- A reported number that's no longer listed or linked to is in no later edition.
- Conflicts go by their first number, in order of year, case type and serial. A group that has a fault is still a conflict, and a conflict ends when its links are removed.
- A report whose lines only change places has changed, and makes a new edition.
- It makes no difference to a table which of its two divisions is named first.
- A saved table's lines may come back in any order. It's also damaged if part of its report is missing or repeated, if it's another code's, or if no run of editions on any dockets could give it.
- A late case with the same text as a placed one, unless it joins that case, makes that text ambiguous from then on. The placed case still resolves as before.
- A first edition that's prepared again only counts as the same if its dates are too, including those of members and of held-back cases.
