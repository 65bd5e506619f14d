// How far buyers have to be covered, as terms for claims.
part of shortfall

// A year's credits that are neither assigned nor promised, in one stock or else in its forecast.
spec fn free_in(ledger: Ledger, forecast: Map<Year, Credits>, year: Year, stock: Stock?) -> Int {
  if stock is some(kept) {
    ledger.in_stock(year, kept)
  } else {
    (forecast.get(year) else 0) - ledger.promised_from(year)
  }
}

pub spec fn promises_fit(ledger: Ledger, forecast: Map<Year, Credits>) -> Bool {
  every year: Year { ledger.promised_from(year) <= (forecast.get(year) else 0) }
}

// Whoever is owed credits, or has just been refunded, accepts no year that has any free.
pub spec fn covers_all_it_can(was: Ledger, now: Ledger, forecast: Map<Year, Credits>) -> Bool {
  every index, account in now.accounts {
    if account.owed > 0 or account.refunded > was.refunded_to(index) {
      every year in account.sale.accepts {
        free_in(now, forecast, year, Stock.unsold) == 0
          and free_in(now, forecast, year, Stock.reserve) == 0
          and free_in(now, forecast, year, none) == 0
      }
    }
  }
}

// Whether some buyer who is owed credits accepts this year's.
pub spec fn is_awaited(ledger: Ledger, year: Year) -> Bool {
  any account in ledger.accounts { account.owed > 0 and account.sale.accepts.has(year) }
}

// Whoever is owed credits accepts no year that has any unsold or in reserve.
pub spec fn stock_is_not_awaited(ledger: Ledger) -> Bool {
  every index, account in ledger.accounts {
    if ledger.owed_to(index) > 0 {
      every year in account.sale.accepts {
        ledger.in_stock(year, :unsold) == 0 and ledger.in_stock(year, :reserve) == 0
      }
    }
  }
}

pub spec fn owes_only_those_who_wait(ledger: Ledger) -> Bool {
  every account in ledger.accounts { account.owed == 0 or account.sale.if_not_replaced is :wait }
}

pub spec fn refunds_nothing(was: Ledger, now: Ledger) -> Bool {
  every account: Int { now.refunded_to(account) == was.refunded_to(account) }
}

// Debts became refunds, and no stock or promise changed.
spec fn only_refunds(was: Ledger, now: Ledger) -> Bool {
  every account: Int {
    now.owed_to(account) + now.refunded_to(account)
      == was.owed_to(account) + was.refunded_to(account)
  }
    and every year: Year {
      now.promised_from(year) == was.promised_from(year)
        and every stock: Stock { now.in_stock(year, stock) == was.in_stock(year, stock) }
    }
}

// No serial number, stock or refund changed, and no sale was added.
pub spec fn only_amends(was: Ledger, now: Ledger) -> Bool {
  now.extends(was)
    and now.lots == was.lots
    and identical(now.vintages, was.vintages)
    and now.accounts.size == was.accounts.size
    and refunds_nothing(was, now)
}
