// What it means for a notice to be true, as terms for claims.
part of notice

spec fn times_listed(runs: [Run], year: Year, serial: Int) -> Int {
  runs.count(run => run.year == year and run.first <= serial <= run.last)
}

// The highest of a year's serial numbers are the canceled ones.
spec fn times_canceled(ledger: Ledger, year: Year, serial: Int) -> Int {
  issued = ledger.vintages.get(year)?.issue.credits else 0
  if issued - canceled_in(ledger.vintages, year) < serial <= issued { 1 } else { 0 }
}

spec fn times_given(lots: [Lot], account: Int, year: Year, serial: Int) -> Int {
  lots.count(lot => lot.account == account and lot.year == year and lot.first <= serial <= lot.last)
}

spec fn times_voided(lots: [Lot], account: Int, year: Year, serial: Int) -> Int {
  lots.count(lot => {
    lot.account == account and lot.year == year and lot.last - lot.voided < serial <= lot.last
  })
}

// Whether the runs have each serial number that the account gained, once, and no other.
spec fn are_given(runs: [Given], was: [Lot], now: [Lot], account: Int) -> Bool {
  every year: Year {
    every serial: Int {
      runs.count(run => run.year == year and run.first <= serial <= run.last)
        == times_given(now, account, year, serial) - times_given(was, account, year, serial)
    }
  }
}

// The same, for those that became void.
spec fn are_voided(runs: [Run], was: [Lot], now: [Lot], account: Int) -> Bool {
  every year: Year {
    every serial: Int {
      times_listed(runs, year, serial)
        == times_voided(now, account, year, serial) - times_voided(was, account, year, serial)
    }
  }
}

spec fn have_same_years(one: [Year], other: [Year]) -> Bool {
  every year: Year { one.has(year) == other.has(year) }
}

// Whether `told` has the difference between a sale's terms as they were and as they are.
spec fn compares_terms(told: Amendment?, was: Sale, now: Sale) -> Bool {
  stopped_waiting = was.if_not_replaced is :wait and now.if_not_replaced is :refund
  amended = told else return have_same_years(was.accepts, now.accepts) and not stopped_waiting
  amended.no_longer_waits == stopped_waiting
    and if amended.accepts is some(years) {
      not have_same_years(was.accepts, now.accepts)
        and have_same_years(years.before, was.accepts)
        and have_same_years(years.after, now.accepts)
    } else {
      have_same_years(was.accepts, now.accepts) and stopped_waiting
    }
}

// Whether `told` has the difference between an account as it was and as it is.
spec fn compares(told: SaleNotice, was: Account, now: Account) -> Bool {
  told.id == now.sale.id
    and compares_terms(told.amended, was.sale, now.sale)
    and told.refunded == now.refunded - was.refunded
    and told.refund.units == now.sale.price.units * told.refunded
    and if told.owed is some(debt) {
      debt.before == was.owed and debt.after == now.owed
    } else {
      was.owed == now.owed
    }
    and every change in told.promises {
      change.before == (was.promised.get(change.year) else 0)
        and change.after == (now.promised.get(change.year) else 0)
    }
    and every year: Year {
      told.promises.any(change => change.year == year)
        == ((was.promised.get(year) else 0) != (now.promised.get(year) else 0))
    }
}

// Whether `told` is just what the settlement changed in the account at `index`.
spec fn is_change_in(told: SaleNotice, settlement: Settlement, index: Int) -> Bool {
  opaque
  now = settlement.after.accounts.get(index) else return false
  compares(told, settlement.before.accounts.get(index) else Account { sale: now.sale }, now)
    and are_given(told.given, settlement.before.lots, settlement.after.lots, index)
    and are_voided(told.voided, settlement.before.lots, settlement.after.lots, index)
}

spec fn is_unchanged(settlement: Settlement, index: Int) -> Bool {
  opaque
  now = settlement.after.accounts.get(index) else return false
  was = settlement.before.accounts.get(index) else Account { sale: now.sale }
  (was.refunded == now.refunded and was.owed == now.owed)
    and compares_terms(none, was.sale, now.sale)
    and every year: Year {
      (was.promised.get(year) else 0) == (now.promised.get(year) else 0)
    }
    and are_given([], settlement.before.lots, settlement.after.lots, index)
    and are_voided([], settlement.before.lots, settlement.after.lots, index)
}

// Whether all its sales are its buyer's, all that it says of them is true, and its refund is
// theirs.
spec fn BuyerNotice.is_true(self, settlement: Settlement) -> Bool {
  (@settled == settlement.settled and @currency == settlement.currency)
    and @refund.units == @sales.sum(told => told.refund.units)
    and every told in @sales {
      any index in 0..settlement.after.accounts.size {
        is_change_in(told, settlement, index)
          and is_same_buyer(settlement.after.accounts[index].sale.buyer, @buyer)
      }
    }
}

spec fn times_told(buyers: [BuyerNotice], id: Str) -> Int {
  buyers.sum(told => told.sales.count(sale => sale.id == id))
}

// What the settlement added to the refunds of this many accounts, from the first, in cents.
spec fn newly_refunded(settlement: Settlement, accounts: Int) -> Int {
  range_list(0, accounts).sum(index => {
    (settlement.after.accounts.get(index)?.sale.price.units else 0)
      * (settlement.after.refunded_to(index) - settlement.before.refunded_to(index))
  })
}
