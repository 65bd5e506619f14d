# Notes

## Rules that must always hold
1. No serial number is ever assigned to two buyers, even after it has been voided.
2. A replacement comes only from a year that the buyer's contract accepts when it's given.
   A promise is always from a year that the contract still accepts.
3. Every overissued credit is either covered once or listed as still owed, however many surveys follow.
4. Every credit that a buyer paid for is confirmed, replaced, promised, refunded or owed, and only one of those.
5. Credits are whole units. No year keeps more of them than its stoves saved, or loses more than it must.
6. Nobody is refunded or left waiting while credits that they accept are neither assigned nor promised.
   But an earlier refund stands if such credits turn up later.
7. No new sale is entered from a year that a buyer who is owed credits at that moment accepts.
8. A ledger's currency never changes once it's recorded.
9. Every serial number that the command prints without the preview mark is in the saved ledger, under that sale,
   or is listed as canceled stock and is canceled in the saved ledger.
10. A sale's notices 1 to N add up to its statement N. So each serial number is given in just one notice
    and voided in one at most, and each refund is paid just once.
11. A settlement's notice and statements never change, whatever is settled later.
12. A serial number that's listed as canceled is listed so only once, and never goes to a buyer.
13. A sale's buyer, year, credits and price never change, and it never goes from `refund` to `wait`.
14. An amendment never takes back a serial number or a refund.
15. No sale could have had more serial numbers in place of its new promises, except at the cost of an
    earlier sale's serial numbers or of someone's total cover. Earlier replacements aren't moved, and stock
    that pays an old debt, before the survey is applied, counts as one. So a later sale's old debt can have
    stock while an earlier sale's new loss gets a promise.
16. Every ledger that an earlier release opened still opens, with the same notices and statements.
17. A refused settlement leaves the ledger as it was.

## Other rules
- The contract decides between a refund and waiting: what can't be replaced is refunded, unless the
  sale says to wait. A refund counts as cover.
- A year's holders lose in proportion to what they hold, and a replacement or a kept promise loses
  alike with later sales. Scarce cover goes to the earliest sale first.
- A promise counts as cover, against its year's whole forecast, and has no serial numbers until that
  year is issued. It isn't moved to another year, even if that would spare someone else a refund.
- A surplus is only reported. Nothing is issued for it, no void credit comes back, and it pays off
  nothing that's owed.
- A settlement can't be undone, even if its survey was mistyped.
- A sale is amended by changing the years that it accepts, or from `wait` to `refund`. The order of
  its years and any repeats are no change. It keeps its place among the sales.
- Amendments come first in a settlement. So a promise from a dropped year is owed again before that
  year's issue is entered, and is an old debt, which stock pays before any new sale. It's covered on the
  new terms, even if that ends in a refund.
- An amendment leaves a sale's other promises standing, even if it stops waiting or adds a year that's
  in stock. A buyer who stops waiting is refunded only what can't be replaced or promised.
- A preview is unsettled if it's given no ledger, or if settling would change anything in the ledger
  but its currency, even something that's only about another buyer. It then carries the preview mark.
- In a report's JSON, each statement has the report's `settled` too, so one that's taken out keeps its mark.
- The program numbers each year's credits from 1, as in 2023-000001. Sales and replacements take the
  lowest free numbers, stock is canceled from the highest, and a buyer loses the last of each run.
- A loss, or an issue that's too small for its promises, is split among the buyers, and then among
  each one's runs of serial numbers or sales. Both are rounded by the largest remainder. In a tie the
  odd credit, even if it's a loss, goes to the buyer who first bought anything, and to their earlier run.
- Within unsold stock, the reserve or future issues, the earliest year is used first.
- A replacement can itself be voided by a later survey, and is then covered again.
- A promise from a year that's still accepted stands until that year's forecast falls short or it leaves
  `future_years`. The buyers then lose in proportion, and are covered afresh. That's part of applying
  the survey, so the same settlement's new sales come first.
- A new issue keeps its promises from its unsold stock and then its reserve. If it's too small, the
  buyers share it in proportion, and are owed the rest.
- A sale is earlier if the ledger had it first, wherever it's put in the project's list.
- Amendments aside, a project is refused if it changes or drops an issue or a sale that's in the
  ledger. The ledger doesn't record the stoves or the formula, so those can be corrected.
- Statements show totals to date. The refund to pay for one settlement is in its notice.
- A settlement gets the next number, from 1, if it changes more than the ledger's currency, even if
  it only amends a sale. Only then are the project's and the survey's names stored.
- All that a ledger held before settlements were numbered is settlement 1, unless it held no issue. Both
  its names are "not recorded", in JSON too. If it has no currency, `history`, `notice` and `statement` refuse it.
- A notice lists issues, canceled stock and promises by year. Its buyers, their names, their sales and
  their serial numbers are as in the statements, even if a buyer's first sale didn't change.
- A serial number that's given and voided in one settlement is listed both ways. Promises and debts
  show only the net change.
- In a notice, an amended sale begins with its new and old years, each in order and once, and then with
  whether it stopped waiting. In JSON that's `amended`, which other sales leave out.
- In a notice's JSON, each buyer's part repeats the heading, so one that's taken out keeps its number and its mark.
- A buyer who had bought nothing by a settlement is refused its notice and its statement. But if settling
  would get no number, `preview --changes` says just that, with no preview mark, whoever the buyer is.
- In a new buyer's name, the invisible characters are control characters, direction marks and those that
  Unicode calls default-ignorable. Letters that only look alike, as Latin and Cyrillic A do, are different.
- A new buyer's name is refused if it has U+FFFD itself. A bad name is reported before a lack of stock.
- A ledger's first settlement records the currency, and an older ledger that has none takes the
  currency of its next. A project is then refused unless it has exactly that, so `usd` isn't `USD`.
- Prices have at most two decimal places.
- A stove earns from the day that it's installed. One from 29 February turns older on the 28th.
- A batch's parameter is refused unless the formula or the project's parameters have its name.
- A batch's negative savings count against the others. A year whose total is negative earns nothing.
- A survey has to give usage for every age that an issued or future year needs. Nothing is extrapolated.
- A formula may nest 200 deep, and a power in it may have 65,536 bits and an exponent no larger than
  that. The total of credits, and of cents paid, has to fit in 63 bits.
