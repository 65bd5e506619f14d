// Decides which credits to withdraw and how to cover them, and enters that in the ledger.
import time { Year }
import ./ledger { Entry, Ledger, Stock, change_in_standing }
import ./matching { Need, Supply }
import ./stoves { Credits }

// Withdraws every credit that `supported` no longer backs, and covers the buyers as far as it can.
// `forecast` has the credits that are expected from years that aren't issued yet.
pub fn settle(edit ledger: Ledger, supported: Map<Year, Credits>, forecast: Map<Year, Credits>) {
  require supported.all((year, _) => ledger.vintages.has(year))
  require forecast.all((year, _) => not ledger.vintages.has(year))

  claim ledger.only_settles(old ledger)

  // No year keeps more credits than it supports, or loses more than it must.
  claim every year, credits in supported {
    ledger.standing(year) == min((old ledger).standing(year), credits)
  }

  claim every year: Year {
    if not supported.has(year) { ledger.standing(year) == (old ledger).standing(year) }
  }

  for year, credits in supported { withdraw_excess(edit ledger, year, credits) }
  trim_promises(edit ledger, forecast)
  cover_debts(edit ledger, forecast)
  refund_debts(edit ledger)
}

// Turns the promises for a year that has just been issued into serial numbers. If the issue is too
// small, the buyers share it in proportion, and are owed the rest.
pub fn keep_promises(edit ledger: Ledger, year: Year) {
  require ledger.vintages.has(year)

  claim ledger.only_settles(old ledger)
  claim every other: Year { ledger.standing(other) == (old ledger).standing(other) }

  promised = promises_from(ledger, year)
  vintage = ledger.vintages.get(year) else panic("the year is issued")
  var unsold = Int(vintage.unsold)
  shares = shares_of(min(promised.sum(), vintage.unsold + vintage.reserve), promised)
  for account, share in shares {
    from_unsold = min(share, unsold)
    unsold -= from_unsold
    if promised[account] > 0 {
      post(edit ledger, :release(account, year, promised[account]))
    }

    if from_unsold > 0 {
      post(edit ledger, :replace(account, year, :unsold, from_unsold))
    }

    if share > from_unsold {
      post(edit ledger, :replace(account, year, :reserve, share - from_unsold))
    }
  }
}

// Brings an issued year down to the credits that it supports. The project's own stock goes first,
// so that a buyer's credits are voided only when none of that year's are left to cancel.
fn withdraw_excess(edit ledger: Ledger, year: Year, supported: Credits) {
  claim ledger.only_settles(old ledger)
  claim ledger.standing(year) == min((old ledger).standing(year), supported)
  claim every other: Year {
    if other != year { ledger.standing(other) == (old ledger).standing(other) }
  }

  vintage = ledger.vintages.get(year) else panic("only an issued year has an excess")
  excess = vintage.standing() - supported
  if excess <= 0 { return }

  unsold = min(excess, vintage.unsold)
  reserve = min(excess - unsold, vintage.reserve)
  sold = excess - unsold - reserve
  if unsold > 0 { post(edit ledger, :cancel(year, :unsold, unsold)) }
  if reserve > 0 { post(edit ledger, :cancel(year, :reserve, reserve)) }
  if sold > 0 { void_in_proportion(edit ledger, year, sold) }
}

fn void_in_proportion(edit ledger: Ledger, year: Year, credits: Credits) {
  claim ledger.only_settles(old ledger)
  claim every other: Year {
    ledger.standing(other) == (old ledger).standing(other) - if other == year { credits } else { 0 }
  }

  held = ledger.lots.map(lot => if lot.year == year { lot.valid() } else { 0 })
  shares = shares_of(credits, held)
  for lot, share in shares {
    invariant every other: Year {
      ledger.standing(other)
        == (old ledger).standing(other) - if other == year { shares[..lot].sum() } else { 0 }
    }

    if share > 0 { post(edit ledger, :void(lot, share)) }
  }
}

// An earlier promise stands as long as its year's forecast can meet it. If that has fallen, or the
// year is no longer expected, the buyers lose in proportion.
fn trim_promises(edit ledger: Ledger, forecast: Map<Year, Credits>) {
  claim ledger.only_settles(old ledger)
  claim every year: Year { ledger.standing(year) == (old ledger).standing(year) }

  years = Set.of(ledger.accounts.flat_map(account => account.promised.keys()))
  for year in years {
    promised = promises_from(ledger, year)
    excess = promised.sum() - (forecast.get(year) else 0)
    if excess <= 0 { continue }
    for account, share in shares_of(excess, promised) {
      if share > 0 { post(edit ledger, :release(account, year, share)) }
    }
  }
}

// Credits that could cover a debt. Those of a future year are in no stock yet.
data Source { year: Year, stock: Stock?, credits: Credits }

// Lists what's free to use, in the order to use it: unsold stock, the reserve and then future
// issues, each from its earliest year.
fn sources(ledger: Ledger, forecast: Map<Year, Credits>) -> List<Source> {
  var found = List<Source>()
  vintages = ledger.vintages.values().sorted_by(vintage => vintage.issue.year)
  for stock in [Stock.unsold, :reserve] {
    for vintage in vintages {
      found.push(Source { year: vintage.issue.year, stock, credits: vintage.in_stock(stock) })
    }
  }

  for year in forecast.keys().sorted() {
    expected = forecast.get(year) else panic("it's one of the keys")
    found.push(Source { year, stock: none, credits: expected - promises_from(ledger, year).sum() })
  }

  found.filter(source => source.credits > 0)
}

// What each account has been promised from a year.
fn promises_from(ledger: Ledger, year: Year) -> List<Int> {
  ledger.accounts.map(account => Int(account.promised_from(year)))
}

fn cover_debts(edit ledger: Ledger, forecast: Map<Year, Credits>) {
  claim ledger.only_settles(old ledger)
  claim every year: Year { ledger.standing(year) == (old ledger).standing(year) }

  free = sources(ledger, forecast)
  supplies = free.map(source => Supply { year: source.year, credits: source.credits })
  needs =
    ledger.accounts.map(account => Need { accepts: account.sale.accepts, credits: account.owed })
  for made in matching.allocate(supplies, needs) {
    source = free[made.supply]
    if source.stock is some(stock) {
      post(edit ledger, :replace(made.need, source.year, stock, made.credits))
    } else {
      post(edit ledger, :promise(made.need, source.year, made.credits))
    }
  }
}

fn refund_debts(edit ledger: Ledger) {
  claim ledger.only_settles(old ledger)
  claim every year: Year { ledger.standing(year) == (old ledger).standing(year) }

  for index in 0..ledger.accounts.size {
    account = ledger.accounts[index]
    if account.owed > 0 and account.sale.if_not_replaced is :refund {
      post(edit ledger, :refund(index, account.owed))
    }
  }
}

type Whole = Decimal(0)

// Splits whole credits in proportion to the weights, by the largest remainder.
fn shares_of(credits: Credits, weights: [Int]) -> List<Int> {
  claim result.size == weights.size and result.sum() == credits
  claim every i in 0..result.size {
    result[i] >= 0 and if weights[i] == 0 { result[i] == 0 }
  }

  if credits == 0 { return List.filled(weights.size, 0) }
  shares = Whole(credits).split_by_weights(weights) else panic("someone holds the credits")
  shares.map(share => share.units)
}

// Every entry here is worked out from the ledger itself, so only a bug can get one refused.
fn post(edit ledger: Ledger, entry: Entry) {
  claim entry is :issue(_) | :sell(_) or ledger.only_settles(old ledger)
  claim every year: Year {
    ledger.standing(year)
      == (old ledger).standing(year) + change_in_standing(entry, (old ledger).lots, year)
  }

  ledger.record(entry) catch refusal { panic("the ledger refused a settlement: {refusal}") }
}
