# Reviews

## 2027-01-08, at de6af42: no bug found

### What I tried
- 2,000 drawn histories of 7 settlements each, through the built command, with new issues, new sales,
  about 23,000 amendments, and counts from tens of credits to over 10^15. A separate script checked each
  year's savings by counting days, the cover against a minimum cut, serial numbers, refunds, notices, past
  statements, previews, and that a repeat changes nothing. All agreed.
- The ticket's cases but the seventh, about 80 odd numbers, dates, formulas, names and repeated keys, both
  older ledgers, and README.md's steps for using the library.
- A ledger cut short at every byte, another file in its place, links to it, a pipe, a full disk for the
  output, 8 settlements at once (20 times), and 25 kills during a settlement. None damaged a ledger.
- 100,000 sales over 30 to 45 years, in six patterns of accepted years. No settlement took over 2.5 seconds.

### For the owner to decide
I saw each of these. They follow README.md and NOTES.md, but could hurt someone. The worst is first.

1. **A slip in the project or the survey is settled for good, with no warning.** Only `preview --changes`
   shows it in time. Should `settle` ask before it refunds, or should the last settlement be undoable?
   After the example is settled:
   - A-2 accepting [2024, 2052] in place of [2024, 2025] loses its promise of 333, and is refunded
     2,414.25 USD. Putting 2025 back restores nothing. Leaving out `future_years` gives the same refund.
   - Leaving out C-1's `if_not_replaced` now counts as an amendment. After year two it refunds 2,569.00 USD,
     and Cedar can't wait again.
   - Batch south installed in 2032 in place of 2023 voids 5,187 credits and refunds 19,183.25 USD.
     A usage of 0.062 in place of 0.62 voids 4,182.
2. **A copy of the ledger gives out the same serial numbers, and a hard link becomes such a copy** at the
   first settlement. One new sale through each of two hard links gave both buyers 2024-005001 to 2024-005010.
   A symbolic link is safe. A file with a buyer's name edited by hand is accepted too.
3. **A new sale can take the credits that would have saved a promised buyer from a refund.** A accepts 2023
   and 2024, and is promised 50 of 2024. One settlement issues 100 of 2023, sells them all to N, and cuts
   2024's forecast to 0. A is refunded, and N keeps all 100.
4. **A promise isn't moved to spare another buyer a refund.** 2024 and 2025 each forecast 50. A accepts
   both, and is promised 2024's. B accepts only 2024, loses 50 in the next survey and is refunded, while
   2025's are free. If both lose in one survey, both are promised.
5. **A surplus pays no debt.** After the example, a survey of 0.9 at every age shows a surplus of 1,734 for
   2023, while Cedar is still owed 329 of 2023.
6. **An older ledger's notice 1 asks again for refunds that were paid.** For test/ledger_without_numbers.json
   it says "Total refund to pay: 2,065.00 USD". README.md warns of this, but the notice doesn't.
7. **Names that look alike can be two buyers,** and `--buyer` then prints only one's sales: "Alder Air" with
   a doubled or a non-breaking space inside, or Turkish "Işık" and "IŞIK", which NOTES.md's rule about case
   doesn't except. A settled sale's name can't be corrected.

NOTES.md's rule 6 holds only of the settlement that makes a refund. In the ticket's case 4, Birch Bank stays
refunded while 2025, which it now accepts, is in stock.

## 2027-01-08, at 41ffe71: two bugs

### Bugs

**1. The earliest sale gets only a promise, while a later sale on the same terms gets the last credits in
stock.** Settle this on an empty ledger, with `{"name": "S", "usage_by_age": [0.5, 0.5, 0.5]}`:

```json
{"name": "P", "currency": "USD",
 "stoves": {"formula": "usage", "life_years": 5, "batches": [{"id": "b", "installed": "2022-01-01", "stoves": 300}]},
 "issues": [{"year": 2022, "credits": 300}, {"year": 2023, "credits": 100, "reserve": 50}],
 "future_years": [2024],
 "sales": [
  {"id": "A", "buyer": "A", "year": 2022, "credits": 100, "price": 5, "accepts": [2023, 2024]},
  {"id": "B", "buyer": "B", "year": 2022, "credits": 100, "price": 5, "accepts": [2023, 2024]},
  {"id": "C", "buyer": "C", "year": 2022, "credits": 100, "price": 5, "accepts": [2023]}]}
```

- **The right answer:** each loses 50, and 2023 has 100 to give. C can use nothing else, so it gets 50. A gets
  the other 50, and B is promised 50 of 2024. NOTES.md says "Scarce replacements go to the earliest sale
  first", and README.md "the earliest sale is served first". The program gives this answer if the reserve is 0 or 100.
- **What it did:** B got 2023-000001 to 2023-000050, and A only a promise. It matters, since a promise can
  fail: a next survey of [0.5, 0.5, 0] refunds A 250.00 USD, and B keeps its credits.
- It happens with no reserve too: issue 50 each of 2023 and 2024, with 2025 as the future year, and let A and
  B accept all three, and C the first two. In drawn projects of ten sales with both unsold stock and a
  reserve, a later sale passed an earlier one on the same terms in 198 of 497.
- Every sale is still covered in full, which is all that src/model.tests asks of the order. If the owner
  holds a promise to be as good as a serial number, it's those two sentences that need to change.

**2. A formula whose wear compounds daily takes minutes.** The formula is
`usage * 2.5 * (1 - 0.03/365)^(365*age)`, with a life of 10 years and 3,000 batches of 100 stoves, three a day
from 2015-01-01. 2015 to 2024 are each issued with 1,000, there are no sales, and usage is 0.5 at all ten ages.

- **The right answer** takes seconds at most. The powers are within NOTES.md's limit, README.md gives "a second
  or two" for 3,000 batches, and a Python script got the same ten figures with exact fractions in 0.12 seconds.
- **What it did:** `settle` took 102 seconds, and a `preview` about as long. The figures were right. With
  `0.9999^(365*age)` it took 96 seconds, and with `0.97^age` 0.1.

### What else I tried, and found sound
- 1,000 drawn histories that pass one ledger up through builds of 5c6632a, 0754ebc, 5b4940e and today's program,
  many with years issued out of order. Notices added up to statements, and numbered ones never changed. Shuffling
  the issues, the future years, the settled sales and their years changed no report.
- 5,000 drawn formulas against Python's exact fractions, and 16 odd ways to write a number.
- From another project: building a survey and a sale in code, and writing a project, a survey, a report and a
  notice as JSON and reading them back.
- Odd ledger paths, piped input, swapped files, odd and repeated options, and names in several scripts.
- Four surveys in a row of 100,000 sales, with one buyer, long Greek names, 101 accepted years each, or a chain of
  accepted years. The slowest took 6.4 seconds. 100,000 batches with their own figures, over 20 years, took 17.

### For the owner to decide
I saw each of these. They follow README.md and NOTES.md, and aren't in the list above.

1. **One buyer's amendment can void another buyer's credits.** 2023 has 300, of which B bought 150, and a survey
   supports 150. That cancels the unsold 150, and B loses nothing. But if in that settlement A drops 2024, from
   which it's promised 150, and accepts 2023, A is first given that stock. Then A and B each lose 75, and are refunded.
2. **A decimal comma inside `min` or `max` is read as another argument.** After the example is settled,
   `min(usage, 0,9)` in its formula makes every year earn nothing, and settling would refund 102,747.00 USD.
   The ledger doesn't record the formula, so nothing says that it changed.
3. **Two buyers can be taken for one.** "Weiß GmbH" and "Weiss GmbH" count as differing only in case.
   `notice --buyer "Weiss GmbH"` is addressed to Weiß GmbH, with both firms' sales and both refunds.
4. **An invisible direction mark in a name prints as U+FFFD** in the heading of its statement. Such marks are
   common in pasted Arabic or Hebrew. The name is then a different buyer from the one without it.
