# Reviews

## 2027-01-07, at 2c6f114
One bug, which needs a saved table that the service has altered. I found none with a service that keeps what it's given.

### What I tried
- Links to new numbers: 14 odd spellings, serial 0 and serials too large to hold, and unpublished numbers on waiting, faulty and placed dockets, followed over several editions.
- Saved tables damaged in eight ways that the tests leave out, a retry after another clerk's edition, and each limit in README.md but the size of a long conflict's report.
- About 134,000 characters, each as a case type and in a link. Every new number was found by its printed text, and the table read back the same.
- Up to half a million dockets, as one group, long chains, one docket with 250,000 links, one listed 250,000 times, 250,000 unpublished links and 500,000 case types. Each took under 4 s through two editions and a read back.

The inputs below start from TICKET.md's first edition, in which N1 is 00001, S1 and N2 are 00002, and S2 has no date.

### Bug: a saved table that plainly breaks the rules reads back, and a number in print can go to another case
**Right answer:** `read_back` and `prepare_supplement` fail with `:damaged`. NOTES.md says that a table is damaged "if it breaks a rule above in a way that the table alone shows". The owner accepted damage that leaves a consistent table, but no dockets could give any of these.

**What it did:** it read each one back with no warning.

| The service has edition 1, but | The rule that this breaks | What followed |
|-|-|-|
| every row's case type is `cv`, or `CV` and two spaces, as a fixed-width column would give it | `cv` and `CV` share a sequence, which is printed in capitals, and space makes no difference. | Looking up CEN-2019-CV-00001 gave `:unknown`. With N3 added, filed 2019-07-01, edition 2 **gave N3 CEN-2019-CV-00001**, which is in print as N1's. The stand-in saved it, and that text then found N3. |
| N1's row has 00002, and S1's and N2's have 00001 | Rule 4: the numbers that one edition gives out go by filing date. Here 00001 was filed on 2019-05-01, and 00002 on 2019-03-01. | Looking up N1 found 00002, which is in print as S1's. A supplement kept that. |
| N1's row has a blank old number, or the division East | A blank number or one of a third division is a fault, so it's never placed. | Edition 2 gave N1 a second new number, 00003, and was saved. |
| S2's reason is `:consolidated_with(N1)` | Rule 1: a number is only reported for a fault in its group, and N1 is placed. | The report said that N1 "couldn't be placed", while N1 resolved to 00001. |

### For the owner to decide
These follow README.md and NOTES.md, but could hurt a user.

1. **A mistyped link to an unpublished number can join two unrelated cases for good** (NOTES.md's open question 2). N3 links to 00003, and an unrelated N4 is added. Edition 2 holds N3 back and gives N4 00003. On the same dockets, edition 3 puts N3 under 00003, as its lead if it was filed first. Correcting the link then only makes a conflict.
2. **That can happen without the link ever being reported**, so README.md's advice to correct it in time can't always be followed. S2, still undated, links to 00003, and N4 is added, filed 2019-09-02. Edition 2 gives N4 00003, and only says that S2 has no filing date. Once S2 is dated 2019-08-01, edition 3 makes it the lead of N4's number, with an empty report. Likewise, of a docket's two such links only the lower is named, even if the same edition gives out the other.
3. **Tidying a placed docket's number gives the case a second new number.** If N1 is relisted as `n1`, or with a space after it, it counts as a late case. Edition 2 gives it 00003 for good, reports nothing, and looking up N1 is ambiguous from then on.
4. **A retry can be refused although its edition was saved.** A clerk's edition 2 is saved, and another clerk publishes edition 3. If the first one tries again, as after `:not_confirmed`, the answer is `:has_other_table`. A fresh supplement's `newly_placed` has only edition 3's cases, so edition 2's notices are missed unless the program goes by the editions in `rows`.

The limits that the owner has accepted behave as README.md says: a link to `cv-7` misses `CV-7`, a non-breaking hyphen can send a lookup to the other division's case, and a date of 0001-01-01 comes first in its sequence.
