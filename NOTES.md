# Notes

## Rules that must always hold
1. No serial number is ever assigned to two buyers, even after it has been voided.
2. A replacement comes only from a year that the buyer's contract accepts when it's given.
   A promise is always from a year that the contract still accepts.
3. Every overissued credit is either covered once or listed as still owed, however many surveys follow.
4. Every credit that a buyer paid for is confirmed, replaced, promised, refunded or owed, and only one of those.
5. Credits are whole units. No year keeps more of them than its stoves saved, or loses more than it must.
6. Nobody is refunded or left waiting while credits that they accept are neither assigned nor promised.
   But an earlier refund stands if such credits turn up later.
7. No new sale is entered from a year that a buyer who is owed credits at that moment accepts.
8. A ledger's currency never changes once it's recorded.
9. Every serial number that the command prints without the preview mark is in the saved ledger, under that sale,
   or is listed as canceled stock and is canceled in the saved ledger.
10. A sale's notices 1 to N add up to its statement N. So each serial number is given in just one notice
    and voided in one at most, and each refund is paid just once.
11. A settlement's notice and statements never change, whatever is settled later.
12. A serial number that's listed as canceled is listed so only once, and never goes to a buyer.
13. A sale's buyer, year, credits and price never change, and it never goes from `refund` to `wait`.
14. An amendment never takes back a serial number or a refund.
15. No sale could have had more serial numbers in place of its new promises, except at the cost of an
    earlier sale's serial numbers or of someone's total cover. Earlier replacements aren't moved, and stock
    that pays an old debt, before the survey is applied, counts as one. So a later sale's old debt can have
    stock while an earlier sale's new loss gets a promise.
16. Every ledger that an earlier release opened still opens, with the same notices and statements.
17. A refused settlement leaves the ledger as it was.

## Other rules
These are the ones that neither SPEC.md nor README.md gives.

- **Savings.** A stove earns from the day that it's installed, and one from 29 February turns older on the 28th.
  A batch's negative savings count against the others, and a year whose total is negative earns nothing.
- **Missing figures.** A survey has to give usage for every age that an issued or future year needs. A batch's
  parameter is refused unless the formula or the project's parameters have its name.
- **A surplus** is only reported. Nothing is issued for it, no void credit comes back, and it pays off nothing
  that's owed.
- **Serial numbers** run from 1 in each year. Sales and replacements take the lowest free numbers, stock is
  canceled from the highest, and a buyer loses the last of each run.
- **Order.** A sale is earlier if the ledger had it first, wherever it's put in the project's list. Within unsold
  stock or the reserve, the earliest year is used first.
- **Rounding.** A loss, or an issue that's too small for its promises, is split among the buyers, and then among
  each one's runs of serial numbers or sales. Both are rounded by the largest remainder. In a tie the odd credit,
  even if it's a loss, goes to the buyer who first bought anything, and to their earlier run.
- **A replacement,** or a promise that was kept, loses alike with its year's sales, and is then covered again.
- **A promise** may draw on its year's whole forecast. It stands until that forecast falls short or the year leaves
  `future_years`. The buyers then lose in proportion, and are covered afresh. That's part of applying the survey,
  so the same settlement's new sales come first. A new issue keeps its promises from its unsold stock and then its
  reserve. If it's too small, the buyers share it in proportion, and are owed the rest.
- **An amendment** leaves the promises from years that it keeps standing, even if the sale stops waiting or adds a
  year that's in stock. A buyer who stops waiting is refunded only what can't be replaced or promised.
- **Names.** The invisible characters are control characters, direction marks and those that Unicode calls
  default-ignorable. Letters that only look alike, as Latin and Cyrillic A do, are different. A new buyer's name is
  refused if it has U+FFFD itself. A bad name is reported before a lack of stock.
- **The currency** has to match exactly, so `usd` isn't `USD`. An older ledger that has none takes that of its next
  settlement, and until then `history`, `notice` and `statement` refuse it.
- **Numbering.** The project's and the survey's names are stored only with a settlement that gets a number. An
  older ledger that held no issue has no settlement 1, and "not recorded" is in JSON too.
- **A notice** lists issues, canceled stock and promises by year, and an amended sale's years in order and once
  each. Its buyers, their names, their sales and their serial numbers are as in the statements, even if a buyer's
  first sale didn't change. A serial number that's given and voided in one settlement is listed both ways, while
  promises and debts show only the net change.
- **A buyer who had bought nothing** by a settlement is refused its notice and its statement. But if settling would
  get no number, `preview --changes` says just that, with no preview mark, whoever the buyer is.
- **In JSON,** each statement repeats its report's `settled`, and each buyer's part repeats its notice's heading, so
  one that's taken out keeps its mark. A sale that wasn't amended has no `amended`.
