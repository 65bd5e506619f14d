# Reviews

## 2027-01-08, at de6af42: no bug found

### What I tried
- 2,000 drawn histories of 7 settlements each, through the built command, with new issues, new sales,
  about 23,000 amendments, and counts from tens of credits to over 10^15. A separate script checked each
  year's savings by counting days, the cover against a minimum cut, serial numbers, refunds, notices, past
  statements, previews, and that a repeat changes nothing. All agreed.
- The ticket's cases but the seventh, about 80 odd numbers, dates, formulas, names and repeated keys, both
  older ledgers, and README.md's steps for using the library.
- A ledger cut short at every byte, another file in its place, links to it, a pipe, a full disk for the
  output, 8 settlements at once (20 times), and 25 kills during a settlement. None damaged a ledger.
- 100,000 sales over 30 to 45 years, in six patterns of accepted years. No settlement took over 2.5 seconds.

### For the owner to decide
I saw each of these. They follow README.md and NOTES.md, but could hurt someone. The worst is first.

1. **A slip in the project or the survey is settled for good, with no warning.** Only `preview --changes`
   shows it in time. Should `settle` ask before it refunds, or should the last settlement be undoable?
   After the example is settled:
   - A-2 accepting [2024, 2052] in place of [2024, 2025] loses its promise of 333, and is refunded
     2,414.25 USD. Putting 2025 back restores nothing. Leaving out `future_years` gives the same refund.
   - Leaving out C-1's `if_not_replaced` now counts as an amendment. After year two it refunds 2,569.00 USD,
     and Cedar can't wait again.
   - Batch south installed in 2032 in place of 2023 voids 5,187 credits and refunds 19,183.25 USD.
     A usage of 0.062 in place of 0.62 voids 4,182.
2. **A copy of the ledger gives out the same serial numbers, and a hard link becomes such a copy** at the
   first settlement. One new sale through each of two hard links gave both buyers 2024-005001 to 2024-005010.
   A symbolic link is safe. A file with a buyer's name edited by hand is accepted too.
3. **A new sale can take the credits that would have saved a promised buyer from a refund.** A accepts 2023
   and 2024, and is promised 50 of 2024. One settlement issues 100 of 2023, sells them all to N, and cuts
   2024's forecast to 0. A is refunded, and N keeps all 100.
4. **A promise isn't moved to spare another buyer a refund.** 2024 and 2025 each forecast 50. A accepts
   both, and is promised 2024's. B accepts only 2024, loses 50 in the next survey and is refunded, while
   2025's are free. If both lose in one survey, both are promised.
5. **A surplus pays no debt.** After the example, a survey of 0.9 at every age shows a surplus of 1,734 for
   2023, while Cedar is still owed 329 of 2023.
6. **An older ledger's notice 1 asks again for refunds that were paid.** For test/ledger_without_numbers.json
   it says "Total refund to pay: 2,065.00 USD". README.md warns of this, but the notice doesn't.
7. **Names that look alike can be two buyers,** and `--buyer` then prints only one's sales: "Alder Air" with
   a doubled or a non-breaking space inside, or Turkish "Işık" and "IŞIK", which NOTES.md's rule about case
   doesn't except. A settled sale's name can't be corrected.

NOTES.md's rule 6 holds only of the settlement that makes a refund. In the ticket's case 4, Birch Bank stays
refunded while 2025, which it now accepts, is in stock.
