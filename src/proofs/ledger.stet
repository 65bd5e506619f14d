// The terms for claims about a ledger: what it keeps, and what each entry changes.
part of ledger

// Whether all that `earlier` recorded still stands.
pub spec fn Ledger.extends(self, earlier: Ledger) -> Bool {
  keeps_lots(earlier.lots, @lots)
    and keeps_accounts(earlier.accounts, @accounts)
    and keeps_issues(earlier.vintages, @vintages)
    and keeps_canceled(earlier.vintages, @vintages)
    and (earlier.currency is none or @currency == earlier.currency)
    and earlier.journal.is_prefix_of(@journal)
}

// The same, and no sale has been amended since, or given a replacement that it doesn't accept.
pub spec fn Ledger.keeps_terms(self, earlier: Ledger) -> Bool {
  @extends(earlier)
    and replaces_as_accepted(earlier.lots, @lots, @accounts)
    and every i in 0..earlier.accounts.size { @accounts[i].sale == earlier.accounts[i].sale }
}

// The prover uses this by itself, to carry `keeps_terms` from one step of a revision to the next.
pub proof fn keeps_terms_twice(first: Ledger, second: Ledger, third: Ledger) {
  about second.keeps_terms(first), third.keeps_terms(second)
  claim if second.keeps_terms(first) and third.keeps_terms(second) { third.keeps_terms(first) }
}

// The same as `keeps_terms`, and it has no issue or sale that `earlier` hadn't.
pub spec fn Ledger.only_settles(self, earlier: Ledger) -> Bool {
  @keeps_terms(earlier)
    and @accounts.size == earlier.accounts.size
    and @vintages.keys() == earlier.vintages.keys()
    and every year: Year { @vintages.has(year) == earlier.vintages.has(year) }
}

// Whether each year has the issue that it had, and as many credits that still count.
pub spec fn Ledger.has_same_years(self, earlier: Ledger) -> Bool {
  every year: Year {
    @vintages.get(year)?.issue == earlier.vintages.get(year)?.issue
      and @standing(year) == earlier.standing(year)
  }
}

// Whether all that it adds to `earlier`'s journal is a currency, or else begins a new settlement.
pub spec fn Ledger.begins_anew(self, earlier: Ledger) -> Bool {
  @journal.get(earlier.journal.size) is some(:settlement(..))
    or every at in earlier.journal.size..@journal.size { @journal[at] is :currency(_) }
}

// Whether the account is on these terms, and no other sale has changed.
pub spec fn Ledger.has_amended(
  self,
  was: Ledger,
  account: Int,
  accepts: [Year],
  if_not_replaced: Fallback,
) -> Bool {
  0 <= account < @accounts.size
    and @accounts.size == was.accounts.size
    and @accounts[account].sale.accepts == accepts
    and @accounts[account].sale.if_not_replaced == if_not_replaced
    and every i in 0..@accounts.size { i == account or @accounts[i].sale == was.accounts[i].sale }
}

// Whether it has each of these issues, and no other.
pub spec fn Ledger.has_just_issues(self, issues: [Issue]) -> Bool {
  every issue in issues { @vintages.get(issue.year)?.issue == issue } and every year: Year {
    if @vintages.get(year) is some(vintage) { issues.has(vintage.issue) }
  }
}

// Whether it has each of these sales, and no other.
pub spec fn Ledger.has_just_sales(self, sales: [Sale]) -> Bool {
  every sale in sales { @accounts.any(account => says_the_same(account.sale, sale)) }
    and every account in @accounts { sales.any(sale => says_the_same(account.sale, sale)) }
}

// The order of the years that a sale accepts doesn't matter, and nor do repeats.
pub spec fn says_the_same(one: Sale, other: Sale) -> Bool {
  opaque
  keeps_contract(one, other)
    and one.if_not_replaced == other.if_not_replaced
    and every year: Year { one.accepts.has(year) == other.accepts.has(year) }
}

// This is kept apart from `buyer_key`, which it checks.
pub spec fn is_same_buyer(one: Str, other: Str) -> Bool {
  unicode.name_key(one) == unicode.name_key(other)
}

pub spec fn valid_in_year(lots: [Lot], year: Int) -> Int {
  lots.sum(lot => if lot.year == year { lot.last - lot.first + 1 - lot.voided } else { 0 })
}

spec fn valid_for_account(lots: [Lot], account: Int) -> Int {
  lots.sum(lot => if lot.account == account { lot.last - lot.first + 1 - lot.voided } else { 0 })
}

spec fn replaced_for_account(lots: [Lot], account: Int) -> Int {
  lots.sum(lot => if lot.account == account and lot.origin is :replacement(_) {
    lot.last - lot.first + 1
  } else {
    0
  })
}

spec fn keeps_issues(was: Map<Year, Vintage>, now: Map<Year, Vintage>) -> Bool {
  every year: Year {
    if was.get(year) is some(vintage) { now.get(year)?.issue == vintage.issue }
  }
}

spec fn keeps_canceled(was: Map<Year, Vintage>, now: Map<Year, Vintage>) -> Bool {
  every year: Year { canceled_in(was, year) <= canceled_in(now, year) }
}

pub spec fn canceled_in(vintages: Map<Year, Vintage>, year: Year) -> Int {
  vintage = vintages.get(year) else return 0
  vintage.canceled_unsold + vintage.canceled_reserve
}

spec fn keeps_accounts(was: [Account], now: [Account]) -> Bool {
  was.size <= now.size and every i in 0..was.size {
    keeps_contract(was[i].sale, now[i].sale) and now[i].refunded >= was[i].refunded
  }
}

// Only the years that it accepts may differ, and it may have stopped waiting.
pub spec fn keeps_contract(was: Sale, now: Sale) -> Bool {
  now.id == was.id
    and now.buyer == was.buyer
    and now.year == was.year
    and now.credits == was.credits
    and now.price == was.price
    and (was.if_not_replaced is :wait or now.if_not_replaced is :refund)
}

// Whether each replacement that's been added to the lots is from a year that its account accepts.
pub spec fn replaces_as_accepted(was: [Lot], now: [Lot], accounts: [Account]) -> Bool {
  every i in was.size..now.size {
    if now[i].origin is :replacement(_) {
      accounts.get(now[i].account) is some(account) and account.sale.accepts.has(now[i].year)
    }
  }
}

spec fn keeps_lots(was: [Lot], now: [Lot]) -> Bool {
  was.size <= now.size and every i in 0..was.size {
    now[i].account == was[i].account
      and now[i].year == was[i].year
      and now[i].first == was[i].first
      and now[i].last == was[i].last
      and now[i].origin == was[i].origin
      and now[i].voided >= was[i].voided
  }
}

pub spec fn Ledger.in_stock(self, year: Year, stock: Stock) -> Int {
  vintage = @vintages.get(year) else return 0
  if stock is :unsold { vintage.unsold } else { vintage.reserve }
}

pub spec fn Ledger.refunded_to(self, account: Int) -> Int {
  @accounts.get(account)?.refunded else 0
}

pub spec fn Ledger.owed_to(self, account: Int) -> Int { @accounts.get(account)?.owed else 0 }

pub spec fn Ledger.promised_from(self, year: Year) -> Int {
  @accounts.sum(account => account.promised.get(year) else 0)
}

// Whether the year is issued, and has nothing left unsold or in reserve.
pub spec fn Ledger.is_sold_out(self, year: Year) -> Bool {
  @vintages.get(year) is some(vintage) and vintage.unsold + vintage.reserve == 0
}

// Only an issue makes credits, and only canceling or voiding takes them away.
pub spec fn change_in_standing(entry: Entry, lots: [Lot], year: Int) -> Int {
  match entry {
    :issue(issue) if issue.year == year => issue.credits
    :cancel(canceled, _, credits) if canceled == year => -credits
    :void(lot, credits) if lots.get(lot)?.year == year => -credits
    else => 0
  }
}

spec fn change_in_stock(entry: Entry, year: Int, stock: Stock) -> Int {
  match entry {
    :issue(issue) if issue.year == year => if stock is :reserve {
      issue.reserve
    } else {
      issue.credits - issue.reserve
    }
    :sell(sale) if sale.year == year and stock is :unsold => -sale.credits
    :cancel(of, from, credits) | :replace(_, of, from, credits) if of == year and from == stock =>
      -credits
    else => 0
  }
}

spec fn change_in_promises(entry: Entry, year: Int) -> Int {
  match entry {
    :promise(_, of, credits) if of == year => credits
    :release(_, of, credits) if of == year => -credits
    else => 0
  }
}

spec fn change_in_debt(entry: Entry, lots: [Lot], account: Int) -> Int {
  match entry {
    :void(lot, credits) if lots.get(lot) is some(held) and held.account == account => credits
    :release(to, _, credits) if to == account => credits
    :replace(to, _, _, credits) | :promise(to, _, credits) | :refund(to, credits)
      if to == account => -credits
    else => 0
  }
}

spec fn change_in_refunds(entry: Entry, account: Int) -> Int {
  if entry is :refund(to, credits) and to == account { credits } else { 0 }
}

// Whether the stock, the promises, the debts and the refunds changed by just what the entry says.
pub spec fn Ledger.follows(self, was: Ledger, entry: Entry) -> Bool {
  every year: Year {
    @promised_from(year) == was.promised_from(year) + change_in_promises(entry, year)
      and every stock: Stock {
        @in_stock(year, stock) == was.in_stock(year, stock) + change_in_stock(entry, year, stock)
      }
  }
    and every account: Int {
      @owed_to(account) == was.owed_to(account) + change_in_debt(entry, was.lots, account)
        and @refunded_to(account) == was.refunded_to(account) + change_in_refunds(entry, account)
    }
}
