// Decides which credits to withdraw and how to cover them, and enters that in the ledger.
import time { Year }
import ./ledger { Entry, Ledger, Stock, change_in_standing }
import ./losses {
  is_fair_share, lost_by_lot, lost_fairly, lost_in_proportion, lost_in_year, spared,
  withdraws_nothing,
}
import ./matching { Need, Supply }
import ./stoves { Credits }

// Withdraws every credit that `supported` no longer backs, and covers the buyers as far as it can.
// `forecast` has the credits that are expected from years that aren't issued yet.
pub fn settle(edit ledger: Ledger, supported: Map<Year, Credits>, forecast: Map<Year, Credits>) {
  require supported.all((year, _) => ledger.vintages.has(year))
  require forecast.all((year, _) => not ledger.vintages.has(year))

  claim ledger.only_settles(old ledger)

  // No year keeps more credits than it supports, or loses more than it must.
  claim every year, credits in supported {
    ledger.standing(year) == min((old ledger).standing(year), credits)
  }

  claim every year: Year {
    if not supported.has(year) { ledger.standing(year) == (old ledger).standing(year) }
  }

  // The loss falls on unsold stock, then on the reserve, and only then on buyers, in proportion.
  claim every year: Year { lost_fairly(old ledger, ledger, year) }

  withdraw_all(edit ledger, supported)
  spec withdrawn = ledger
  cover_buyers(edit ledger, forecast)
  proof losses.fairness_lasts(old ledger, withdrawn, ledger)
}

fn withdraw_all(edit ledger: Ledger, supported: Map<Year, Credits>) {
  claim ledger.only_settles(old ledger)
  claim every year: Year {
    ledger.standing(year) == standing_after(old ledger, supported, year)
  }

  claim every year: Year { lost_fairly(old ledger, ledger, year) }

  for year, credits in supported {
    invariant ledger.only_settles(old ledger)
    invariant every other: Year {
      if supported.has(other) and not _rest.has(other) {
        ledger.standing(other) == standing_after(old ledger, supported, other)
          and lost_fairly(old ledger, ledger, other)
      } else {
        ledger.standing(other) == (old ledger).standing(other) and spared(old ledger, ledger, other)
      }
    }

    spec before = ledger
    withdraw_excess(edit ledger, year, credits)
    proof losses.fairness_lasts(old ledger, before, ledger)
  }

  proof losses.sparing_is_fair(old ledger, ledger)
}

spec fn standing_after(ledger: Ledger, supported: Map<Year, Credits>, year: Year) -> Int {
  standing = ledger.standing(year)
  if supported.get(year) is some(credits) { min(standing, credits) } else { standing }
}

fn cover_buyers(edit ledger: Ledger, forecast: Map<Year, Credits>) {
  claim withdraws_nothing(old ledger, ledger)

  trim_promises(edit ledger, forecast)
  cover_debts(edit ledger, forecast)
  refund_debts(edit ledger)
}

// Turns the promises for a year that has just been issued into serial numbers. If the issue is too
// small, the buyers share it in proportion, and are owed the rest.
pub fn keep_promises(edit ledger: Ledger, year: Year) {
  require ledger.vintages.has(year)

  claim withdraws_nothing(old ledger, ledger)

  promised = promises_from(ledger, year)
  vintage = ledger.vintages.get(year) else panic("the year is issued")
  var unsold = Int(vintage.unsold)
  shares = shares_of(min(promised.sum(), vintage.unsold + vintage.reserve), promised)
  for account, share in shares {
    from_unsold = min(share, unsold)
    unsold -= from_unsold
    if promised[account] > 0 {
      post(edit ledger, :release(account, year, promised[account]))
    }

    if from_unsold > 0 {
      post(edit ledger, :replace(account, year, :unsold, from_unsold))
    }

    if share > from_unsold {
      post(edit ledger, :replace(account, year, :reserve, share - from_unsold))
    }
  }
}

// Brings an issued year down to the credits that it supports. The project's own stock goes first,
// so that a buyer's credits are voided only when none of that year's are left to cancel.
fn withdraw_excess(edit ledger: Ledger, year: Year, supported: Credits) {
  claim ledger.only_settles(old ledger)
  claim ledger.standing(year) == min((old ledger).standing(year), supported)
  claim every other: Year {
    if other != year { ledger.standing(other) == (old ledger).standing(other) }
  }

  claim lost_fairly(old ledger, ledger, year)
  claim every other: Year { other == year or spared(old ledger, ledger, other) }

  vintage = ledger.vintages.get(year) else panic("only an issued year has an excess")
  excess = vintage.standing() - supported
  if excess <= 0 { return }

  unsold = min(excess, vintage.unsold)
  reserve = min(excess - unsold, vintage.reserve)
  sold = excess - unsold - reserve
  if unsold > 0 { post(edit ledger, :cancel(year, :unsold, unsold)) }
  if reserve > 0 { post(edit ledger, :cancel(year, :reserve, reserve)) }
  if sold > 0 { void_in_proportion(edit ledger, year, sold) }
}

fn void_in_proportion(edit ledger: Ledger, year: Year, credits: Credits) {
  claim ledger.only_settles(old ledger)
  claim every other: Year {
    ledger.standing(other) == (old ledger).standing(other) - if other == year { credits } else { 0 }
  }

  claim lost_in_proportion(old ledger, ledger, year)
  claim ledger.is_sold_out(year) == (old ledger).is_sold_out(year)
  claim every other: Year { other == year or spared(old ledger, ledger, other) }

  held = ledger.lots.map(lot => if lot.year == year { lot.valid() } else { 0 })
  shares = shares_of(credits, held)
  for lot, share in shares {
    invariant every other: Year {
      ledger.standing(other)
        == (old ledger).standing(other) - if other == year { shares[..lot].sum() } else { 0 }
    }

    invariant ledger.only_settles(old ledger) and ledger.lots.size == shares.size
    invariant lost_in_year(old ledger, ledger, year) == shares[..lot].sum()
    invariant every index in 0..shares.size {
      lost_by_lot(old ledger, ledger, index) == if index < lot { shares[index] } else { 0 }
    }

    invariant ledger.is_sold_out(year) == (old ledger).is_sold_out(year)
    invariant ledger.vintages.get(year)?.assigned == (old ledger).vintages.get(year)?.assigned
    invariant every other: Year { other == year or spared(old ledger, ledger, other) }

    if share > 0 { post(edit ledger, :void(lot, share)) }
  }
}

// An earlier promise stands as long as its year's forecast can meet it. If that has fallen, or the
// year is no longer expected, the buyers lose in proportion.
fn trim_promises(edit ledger: Ledger, forecast: Map<Year, Credits>) {
  claim withdraws_nothing(old ledger, ledger)

  years = Set.of(ledger.accounts.flat_map(account => account.promised.keys()))
  for year in years {
    promised = promises_from(ledger, year)
    excess = promised.sum() - (forecast.get(year) else 0)
    if excess <= 0 { continue }
    for account, share in shares_of(excess, promised) {
      if share > 0 { post(edit ledger, :release(account, year, share)) }
    }
  }
}

// Credits that could cover a debt. Those of a future year are in no stock yet.
data Source { year: Year, stock: Stock?, credits: Credits }

// Lists what's free to use, in the order to use it: unsold stock, the reserve and then future
// issues, each from its earliest year.
fn sources(ledger: Ledger, forecast: Map<Year, Credits>) -> List<Source> {
  var found = List<Source>()
  vintages = ledger.vintages.values().sorted_by(vintage => vintage.issue.year)
  for stock in [Stock.unsold, :reserve] {
    for vintage in vintages {
      found.push(Source { year: vintage.issue.year, stock, credits: vintage.in_stock(stock) })
    }
  }

  for year in forecast.keys().sorted() {
    expected = forecast.get(year) else panic("it's one of the keys")
    found.push(Source { year, stock: none, credits: expected - promises_from(ledger, year).sum() })
  }

  found.filter(source => source.credits > 0)
}

// What each account has been promised from a year.
fn promises_from(ledger: Ledger, year: Year) -> List<Int> {
  ledger.accounts.map(account => Int(account.promised_from(year)))
}

fn cover_debts(edit ledger: Ledger, forecast: Map<Year, Credits>) {
  claim withdraws_nothing(old ledger, ledger)

  free = sources(ledger, forecast)
  supplies = free.map(source => Supply { year: source.year, credits: source.credits })
  needs =
    ledger.accounts.map(account => Need { accepts: account.sale.accepts, credits: account.owed })
  for made in matching.allocate(supplies, needs) {
    source = free[made.supply]
    if source.stock is some(stock) {
      post(edit ledger, :replace(made.need, source.year, stock, made.credits))
    } else {
      post(edit ledger, :promise(made.need, source.year, made.credits))
    }
  }
}

fn refund_debts(edit ledger: Ledger) {
  claim withdraws_nothing(old ledger, ledger)

  for index in 0..ledger.accounts.size {
    account = ledger.accounts[index]
    if account.owed > 0 and account.sale.if_not_replaced is :refund {
      post(edit ledger, :refund(index, account.owed))
    }
  }
}

type Whole = Decimal(0)

// Splits whole credits in proportion to the weights, by the largest remainder.
fn shares_of(credits: Credits, weights: [Int]) -> List<Int> {
  claim result.size == weights.size and result.sum() == credits
  claim every i in 0..result.size {
    result[i] >= 0 and if weights[i] == 0 { result[i] == 0 }
  }

  claim every i in 0..result.size { is_fair_share(result[i], credits, weights[i], weights.sum()) }

  if credits == 0 { return List.filled(weights.size, 0) }
  shares = Whole(credits).split_by_weights(weights) else panic("someone holds the credits")
  shares.map(share => share.units)
}

// Every entry here is worked out from the ledger itself, so only a bug can get one refused.
fn post(edit ledger: Ledger, entry: Entry) {
  claim entry is :issue(_) | :sell(_) or ledger.only_settles(old ledger)
  claim every year: Year {
    ledger.standing(year)
      == (old ledger).standing(year) + change_in_standing(entry, (old ledger).lots, year)
  }

  claim every year: Year {
    change_in_standing(entry, (old ledger).lots, year) < 0 or spared(old ledger, ledger, year)
  }

  claim if entry is :replace(..) | :promise(..) | :release(..) | :refund(..) {
    withdraws_nothing(old ledger, ledger)
  }

  claim if entry is :void(lot, credits) {
    every index: Int {
      lost_by_lot(old ledger, ledger, index) == if index == lot { credits } else { 0 }
    }
  }

  ledger.record(entry) catch refusal { panic("the ledger refused a settlement: {refusal}") }
}
