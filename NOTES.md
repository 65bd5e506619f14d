# Notes

## Open questions about the spec
- **When is a credit refunded, and when is it still owed?** The spec names both. Here the contract
  decides: what can't be replaced is refunded, unless the sale says to wait. A refund counts as cover.
- **Who bears a shortfall, and who gets scarce replacements?** Here a year's holders lose in
  proportion to what they hold, and replacements go to the earliest sale first.
- **Does a future issue count as cover before it exists?** Here it does, as a promise against the
  year's whole forecast. A promise has no serial numbers until that year is issued.
- **What if a survey raises usage?** Here the surplus is only reported. Nothing is issued for it, no
  void credit comes back, and it pays off nothing that's owed.

## Rules that must always hold
1. No serial number is ever assigned to two buyers, even after it has been voided.
2. A replacement comes only from a year that the buyer's contract accepts.
3. Every overissued credit is either covered once or listed as still owed, however many surveys follow.
4. Every credit that a buyer paid for is confirmed, replaced, promised, refunded or owed, and only one of those.
5. Credits are whole units. No year keeps more of them than its stoves saved, or loses more than it must.
6. Nobody is refunded or left waiting while there are credits that could have covered them.
