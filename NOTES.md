# Notes

## Rules that must always hold
1. No old number is lost. In every edition it resolves to exactly one new number, or it's in the report with the reason, and never both. It's only reported for a fault in its own record or in its group, or because its group has a stray link or several published numbers.
2. A new number resolves to itself, and its printed text reads back as the same number.
3. A case is placed under the same new number as the cases that it's consolidated with, and never with others. Each new number has one lead, which is its earliest-filed case by the dates when placed.
4. The new numbers in each year and case type run 1, 2, 3, with no gap or repeat. Those that one edition gives out go by filing date.
5. No table is made unless both dockets were read, and nobody is told that it's saved unless the service said so.
6. Looking up the text of an old number never leads to some other case.
7. Once published, an old number resolves to the same new number in every later edition, and no new number is withdrawn or reused. No number in print is given to another case.
8. A table that's read back answers everything as it did when published, report included.
9. An edition is saved whole or not at all, and only over the very table that it was made from.
10. No link stops a supplement, and a link to a new number is never a case itself. Unless it's stray, it gives the same edition as a link to the old number of its lead.
11. A link that was reported as stray never joins cases while it stays on its docket, even if that docket's number is tidied.

## Other rules
### Dockets and numbers
- A number has a fault if it's blank, its case type is blank, it has no filing date, its year doesn't have four digits, its listings differ in year, case type or filing date, or it's linked to but on neither docket, as a third division's is. Text is blank if it has only space and invisible characters.
- If a docket is listed more than once, all of its links count.
- A case's year is the one on its docket, even if it was filed in another.
- Case types that read the same, such as `cv` and `CV`, share a sequence, which is printed in capitals.
- The merged division's code is capitals and digits, and a number with another court's code is an old number. A serial is padded to five digits, and may have more.
- `resolve` needs an old number spelled exactly as its docket spells it.
- A late case with the same text as a placed one, unless it joins that case, makes that text ambiguous from then on. The placed case still resolves as before.

### Order
- Rows, members and an edition's placed numbers are in filing order, by the dates when placed. Cases filed on the same day go by division name, and then by number, shorter ones first. That also picks a new group's lead in a tie. Among members the lead is always first.
- Stray links go by their new number, and then by their docket's division and text, and a waiting case's reason names its group's first. Conflicts go by their first number. New numbers are in order of year, case type and serial.

### The report
- A docket's stray links to one number share a line.
- A group that has a fault is still a conflict, and a conflict ends when its links are removed.
- A report whose lines only change places has changed, and makes a new edition.
- A reported number that's no longer listed or linked to is in no later edition.
- Where an old number is printed, a line break or another control character in it is shown by its code, as in `<U+000A>`. The rows have it as it was stored.

### The records service
- A read fails if a deadline or a cancel interrupts it, whatever the provider then answers. The provider sets its own time limits, but a read of one division or one table is given up after 24 hours.
- A first edition that's prepared again only counts as the same if its dates are too, including those of members and of held-back cases. It makes no difference which of the two divisions is named first.
- If the service answers with another code's table, that counts as damage.
