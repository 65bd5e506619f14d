// Decides which credits to withdraw and how to cover them, and enters that in the ledger.
part proofs/shortfall/cover, proofs/shortfall/losses, proofs/shortfall/loss_lemmas

import time { Year }
import unicode
import ./ledger { Entry, Ledger, Lot, Sale, Stock, change_in_standing, valid_in_year }
import ./matching { Need, Supply }
import ./shares { Holding, by_buyer, is_fair_share, is_fair_split, total, total_for }
import ./values { Credits }

// Withdraws every credit that `supported` no longer backs, and covers the buyers as far as it can.
// `forecast` has the credits that are expected from years that aren't issued yet.
pub fn apply_survey(
  edit ledger: Ledger,
  supported: Map<Year, Credits>,
  forecast: Map<Year, Credits>,
) {
  proved require supported.all((year, _) => ledger.vintages.has(year))
  proved require forecast.all((year, _) => not ledger.vintages.has(year))

  claim ledger.only_settles(old ledger)

  // No year keeps more credits than it supports, or loses more than it must.
  claim every year, credits in supported {
    ledger.standing(year) == min((old ledger).standing(year), credits)
  }

  claim every year: Year {
    if not supported.has(year) { ledger.standing(year) == (old ledger).standing(year) }
  }

  // The loss falls on unsold stock, then on the reserve, and only then on buyers, in proportion.
  claim loses_fairly(old ledger, ledger)

  claim promises_fit(ledger, forecast)
  claim covers_all_it_can(old ledger, ledger, forecast)
  claim owes_only_those_who_wait(ledger)

  withdraw_all(edit ledger, supported)
  spec withdrawn = ledger
  cover_buyers(edit ledger, forecast)
  proof fairness_lasts(old ledger, withdrawn, ledger)
}

fn withdraw_all(edit ledger: Ledger, supported: Map<Year, Credits>) {
  claim ledger.only_settles(old ledger) and refunds_nothing(old ledger, ledger)
  claim every year: Year {
    ledger.standing(year) == standing_after(old ledger, supported, year)
  }

  claim every year: Year { lost_fairly(old ledger, ledger, year) }

  for year, credits in supported {
    invariant every other: Year {
      if supported.has(other) and not _rest.has(other) {
        ledger.standing(other) == standing_after(old ledger, supported, other)
          and lost_fairly(old ledger, ledger, other)
      } else {
        ledger.standing(other) == (old ledger).standing(other) and spared(old ledger, ledger, other)
      }
    }

    spec before = ledger
    withdraw_excess(edit ledger, year, credits)
    proof fairness_lasts(old ledger, before, ledger)
  }
}

fn cover_buyers(edit ledger: Ledger, forecast: Map<Year, Credits>) {
  claim withdraws_nothing(old ledger, ledger)
  claim promises_fit(ledger, forecast)
  claim covers_all_it_can(old ledger, ledger, forecast)
  claim owes_only_those_who_wait(ledger)

  trim_promises(edit ledger, forecast)
  cover_debts(edit ledger, forecast)
  refund_debts(edit ledger)
}

// Puts an account on the terms of `edited`. What it was promised from a year that it no longer
// accepts is owed again.
pub fn amend(edit ledger: Ledger, account: Size, edited: Sale) {
  claim only_amends(old ledger, ledger)
  claim ledger.has_amended(old ledger, account, edited.accepts, edited.if_not_replaced)

  for year, credits in copy ledger.accounts[account].promised {
    invariant only_amends(old ledger, ledger) and ledger.keeps_terms(old ledger)

    if credits > 0 and not edited.accepts.has(year) {
      post(edit ledger, :release(account, year, credits))
    }
  }

  post(edit ledger, :amend(account, edited.accepts, edited.if_not_replaced))
}

// Turns the promises for a year that has just been issued into serial numbers. If the issue is too
// small, the buyers share it in proportion, and are owed the rest.
pub fn keep_promises(edit ledger: Ledger, year: Year) {
  require ledger.vintages.has(year)

  claim withdraws_nothing(old ledger, ledger) and spares_all(old ledger, ledger)
  claim refunds_nothing(old ledger, ledger)

  promised = promises_from(ledger, year)
  vintage = ledger.vintages.get(year) else panic("the year is issued")
  var unsold = Int(vintage.unsold)
  shares = shares_of_promises(ledger, year, min(promised.sum(), vintage.unsold + vintage.reserve))
  for account, share in shares {
    from_unsold = min(share, unsold)
    unsold -= from_unsold
    if promised[account] > 0 {
      post(edit ledger, :release(account, year, promised[account]))
    }

    if from_unsold > 0 {
      post(edit ledger, :replace(account, year, :unsold, from_unsold))
    }

    if share > from_unsold {
      post(edit ledger, :replace(account, year, :reserve, share - from_unsold))
    }
  }
}

// Replaces what's owed from unsold stock and then the reserve, as far as the contracts allow.
pub fn replace_from_stock(edit ledger: Ledger) {
  claim withdraws_nothing(old ledger, ledger) and spares_all(old ledger, ledger)
  claim ledger.only_settles(old ledger) and ledger.has_same_years(old ledger)
  claim refunds_nothing(old ledger, ledger)
  claim every year: Year {
    ledger.promised_from(year) == (old ledger).promised_from(year)
  }

  claim stock_is_not_awaited(ledger)

  cover_debts(edit ledger, Map())
}

// Brings an issued year down to the credits that it supports. The project's own stock goes first,
// so that a buyer's credits are voided only when none of that year's are left to cancel.
fn withdraw_excess(edit ledger: Ledger, year: Year, supported: Credits) {
  claim ledger.only_settles(old ledger) and refunds_nothing(old ledger, ledger)
  claim ledger.standing(year) == min((old ledger).standing(year), supported)
  claim every other: Year {
    if other != year { ledger.standing(other) == (old ledger).standing(other) }
  }

  claim lost_fairly(old ledger, ledger, year)
  claim every other: Year { other == year or spared(old ledger, ledger, other) }

  vintage = ledger.vintages.get(year) else panic("only an issued year has an excess")
  excess = vintage.standing() - supported
  if excess <= 0 { return }

  unsold = min(excess, vintage.unsold)
  reserve = min(excess - unsold, vintage.reserve)
  sold = excess - unsold - reserve
  if unsold > 0 { post(edit ledger, :cancel(year, :unsold, unsold)) }
  if reserve > 0 { post(edit ledger, :cancel(year, :reserve, reserve)) }
  spec canceled = ledger
  prove canceled.only_settles(old ledger) and refunds_nothing(old ledger, canceled)
  prove voids_nothing(old ledger, canceled, year)
  prove stock_went_first(old ledger, canceled, year)
  prove every other: Year { other == year or spared(old ledger, canceled, other) }
  if sold > 0 {
    prove canceled.is_sold_out(year)
    void_in_proportion(edit ledger, year, sold)
    proof proportion_starts_earlier(old ledger, canceled, ledger, year)
    proof spared_twice(old ledger, canceled, ledger)
  }
}

fn void_in_proportion(edit ledger: Ledger, year: Year, credits: Credits) {
  claim ledger.only_settles(old ledger) and refunds_nothing(old ledger, ledger)
  claim every other: Year {
    ledger.standing(other) == (old ledger).standing(other) - if other == year { credits } else { 0 }
  }

  claim lost_in_proportion(old ledger, ledger, year)
  claim ledger.is_sold_out(year) == (old ledger).is_sold_out(year)
  claim every other: Year { other == year or spared(old ledger, ledger, other) }

  held = ledger.lots.map(lot => Holding {
    buyer: ledger.accounts[lot.account].sale.buyer_key(),
    credits: if lot.year == year { lot.valid() } else { 0 },
  })

  shares = by_buyer(credits, held)
  void_shares(edit ledger, year, shares.map(share => share.credits))
  proof fair_split_is_fair_loss(old ledger, ledger, year, held, shares)
}

// `shares` has what each lot loses.
fn void_shares(edit ledger: Ledger, year: Year, shares: [Int]) {
  proved require shares.size == ledger.lots.size
  proved require every index, share in shares {
    share >= 0 and (share == 0 or ledger.lots[index].year == year)
  }

  claim ledger.only_settles(old ledger) and refunds_nothing(old ledger, ledger)
  claim every other: Year {
    ledger.standing(other)
      == (old ledger).standing(other) - if other == year { shares.sum() } else { 0 }
  }

  claim ledger.lots.size == shares.size and lost_in_year(old ledger, ledger, year) == shares.sum()
  claim every index, share in shares { lost_by_lot(old ledger, ledger, index) == share }
  claim ledger.vintages.get(year)?.assigned == (old ledger).vintages.get(year)?.assigned
  claim ledger.is_sold_out(year) == (old ledger).is_sold_out(year)
  claim every other: Year { other == year or spared(old ledger, ledger, other) }

  for lot, share in shares {
    invariant ledger.only_settles(old ledger) and ledger.lots.size == shares.size
    invariant lost_in_year(old ledger, ledger, year) == shares[..lot].sum()
    invariant every index in 0..shares.size {
      lost_by_lot(old ledger, ledger, index) == if index < lot { shares[index] } else { 0 }
    }

    spec before = ledger
    if share > 0 { post(edit ledger, :void(lot, share)) }
    proof spared_twice(old ledger, before, ledger)
  }
}

// An earlier promise stands as long as its year's forecast can meet it. If that has fallen, or the
// year is no longer expected, the buyers lose in proportion.
fn trim_promises(edit ledger: Ledger, forecast: Map<Year, Credits>) {
  claim withdraws_nothing(old ledger, ledger)
  claim refunds_nothing(old ledger, ledger)
  claim promises_fit(ledger, forecast)

  years = Set.of(ledger.accounts.flat_map(account => account.promised.keys()))
  prove every year: Year { years.has(year) or ledger.promised_from(year) == 0 }
  for year in years {
    invariant every other: Year {
      _rest.has(other) or ledger.promised_from(other) <= (forecast.get(other) else 0)
    }

    excess = promises_from(ledger, year).sum() - (forecast.get(year) else 0)
    if excess <= 0 { continue }

    spec before = ledger
    shares = shares_of_promises(ledger, year, excess)
    for account, share in shares {
      invariant every other: Year {
        ledger.promised_from(other)
          == before.promised_from(other) - if other == year { shares[..account].sum() } else { 0 }
      }

      if share > 0 { post(edit ledger, :release(account, year, share)) }
    }
  }
}

// Credits that could cover a debt. Those of a future year are in no stock yet.
data Source { year: Year, stock: Stock? }

// Lists what's free to use, in the order to use it: unsold stock, the reserve and then future
// issues, each from its earliest year.
fn sources(ledger: Ledger, forecast: Map<Year, Credits>) -> List<Source> {
  claim result.all_distinct(source => (source.year, source.stock))
  claim every source in result { source.stock is not none or forecast.has(source.year) }
  claim every year: Year {
    every stock: Stock? {
      free_in(ledger, forecast, year, stock) <= 0
        or result.any(source => source.year == year and source.stock == stock)
    }
  }

  issued = ledger.vintages.keys().sorted()
  future = forecast.keys().sorted()
  prove issued.all_distinct(year => year) and future.all_distinct(year => year)
  all = issued.map(year => Source { year, stock: :unsold })
    + issued.map(year => Source { year, stock: :reserve })
    + future.map(year => Source { year, stock: none })
  prove every at, year in issued {
    all[at] == Source { year, stock: :unsold }
      and all[issued.size + at] == Source { year, stock: :reserve }
  }

  prove every at, year in future { all[2 * issued.size + at] == Source { year, stock: none } }
  prove every year: Year {
    issued.has(year) == ledger.vintages.has(year) and future.has(year) == forecast.has(year)
  }

  prove every year: Year { ledger.promised_from(year) >= 0 }
  prove every year: Year {
    every stock: Stock? {
      free_in(ledger, forecast, year, stock) <= 0 or all.has(Source { year, stock })
    }
  }

  all.filter(source => source.free(ledger, forecast) > 0)
}

fn Source.free(self, ledger: Ledger, forecast: Map<Year, Credits>) -> Credits {
  claim result == free_in(ledger, forecast, @year, @stock)

  if @stock is some(stock) {
    ledger.vintages.get(@year)?.in_stock(stock) else 0
  } else {
    (forecast.get(@year) else 0) - promises_from(ledger, @year).sum()
  }
}

// What each account has been promised from a year.
fn promises_from(ledger: Ledger, year: Year) -> List<Int> {
  claim result.sum() == ledger.promised_from(year)

  ledger.accounts.map(account => Int(account.promised_from(year)))
}

// Splits the credits among the accounts, by what each buyer has been promised from a year.
fn shares_of_promises(ledger: Ledger, year: Year, credits: Credits) -> List<Int> {
  claim result.size == ledger.accounts.size and result.sum() == credits
  claim every share in result { share >= 0 }

  promised = ledger.accounts.map(account => {
    Holding { buyer: account.sale.buyer_key(), credits: account.promised_from(year) }
  })

  by_buyer(credits, promised).map(share => share.credits)
}

fn cover_debts(edit ledger: Ledger, forecast: Map<Year, Credits>) {
  claim withdraws_nothing(old ledger, ledger)
  claim refunds_nothing(old ledger, ledger)
  claim stock_is_not_awaited(ledger)
  claim every year: Year {
    forecast.has(year) or ledger.promised_from(year) == (old ledger).promised_from(year)
  }

  claim if promises_fit(old ledger, forecast) {
    promises_fit(ledger, forecast) and covers_all_it_can(old ledger, ledger, forecast)
  }

  free = sources(ledger, forecast)
  supplies = free.map(source => Supply {
    year: source.year,
    credits: source.free(ledger, forecast),
    is_future: source.stock is none,
  })

  needs =
    ledger.accounts.map(account => Need { accepts: account.sale.accepts, credits: account.owed })
  allocations = matching.allocate_stock_first(supplies, needs)
  for at, made in allocations {
    invariant withdraws_nothing(old ledger, ledger) and refunds_nothing(old ledger, ledger)
    invariant every account: Int {
      ledger.owed_to(account)
        == (old ledger).owed_to(account) - matching.given_to(allocations[..at], account)
    }

    invariant every index, source in free {
      free_in(ledger, forecast, source.year, source.stock)
        == supplies[index].credits - matching.given_by(allocations[..at], index)
    }

    invariant every year: Year {
      every stock: Stock? {
        free_in(ledger, forecast, year, stock) == min(free_in(old ledger, forecast, year, stock), 0)
          or free.any(source => source.year == year and source.stock == stock)
      }
    }

    invariant every year: Year {
      ledger.promised_from(year) == (old ledger).promised_from(year)
        or free.any(source => source.year == year and source.stock is none)
    }

    source = free[made.supply]
    if source.stock is some(stock) {
      post(edit ledger, :replace(made.need, source.year, stock, made.credits))
    } else {
      post(edit ledger, :promise(made.need, source.year, made.credits))
    }
  }

  prove every index, account in ledger.accounts {
    if ledger.owed_to(index) > 0 {
      every year in account.sale.accepts {
        free_in(ledger, forecast, year, Stock.unsold) <= 0
          and free_in(ledger, forecast, year, Stock.reserve) <= 0
      }
    }
  }
}

fn refund_debts(edit ledger: Ledger) {
  claim withdraws_nothing(old ledger, ledger)
  claim only_refunds(old ledger, ledger)
  claim owes_only_those_who_wait(ledger)

  for index in 0..ledger.accounts.size {
    invariant withdraws_nothing(old ledger, ledger) and only_refunds(old ledger, ledger)
    invariant every done in 0..index {
      ledger.owed_to(done) == 0 or (old ledger).accounts[done].sale.if_not_replaced is :wait
    }

    account = ledger.accounts[index]
    if account.owed > 0 and account.sale.if_not_replaced is :refund {
      post(edit ledger, :refund(index, account.owed))
    }
  }
}

// Every entry here is worked out from the ledger itself, so only a bug can get one refused.
fn post(edit ledger: Ledger, entry: Entry) {
  claim ledger.follows(old ledger, entry)
  claim entry is :issue(_) | :sell(_) | :amend(..) or ledger.only_settles(old ledger)
  claim every year: Year {
    ledger.standing(year)
      == (old ledger).standing(year) + change_in_standing(entry, (old ledger).lots, year)
  }

  claim every year: Year {
    change_in_standing(entry, (old ledger).lots, year) < 0 or spared(old ledger, ledger, year)
  }

  claim if entry is :replace(..) | :promise(..) | :release(..) | :refund(..) {
    withdraws_nothing(old ledger, ledger)
  }

  claim if entry is :void(lot, credits) {
    every index: Int {
      lost_by_lot(old ledger, ledger, index) == if index == lot { credits } else { 0 }
    }
  }

  claim if entry is :void(lot, credits) and (old ledger).lots.get(lot) is some(held) {
    ledger.lots.size == (old ledger).lots.size
      and lost_in_year(old ledger, ledger, held.year) == credits
      and ledger.vintages.get(held.year)?.assigned == (old ledger).vintages.get(held.year)?.assigned
      and ledger.is_sold_out(held.year) == (old ledger).is_sold_out(held.year)
  }

  claim if entry is :amend(account, accepts, if_not_replaced) {
    ledger.has_amended(old ledger, account, accepts, if_not_replaced)
  }

  claim if entry is :cancel(year, _, _) {
    voids_nothing(old ledger, ledger, year) and ledger.lots.size == (old ledger).lots.size
  }

  ledger.record(entry) catch refusal { panic("the ledger refused a settlement: {refusal}") }
}
