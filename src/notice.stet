// What one settlement changed, which is found by comparing the ledger before it and after it.
part proofs/notice

import json { Json }
import time { Year }
import ./ledger { Account, Issue, Ledger, Lot, Sale, buyer_key, canceled_in, is_same_buyer }
import ./settlement { ArchiveError, Settlement }
import ./values { Money }

// Unless it's `settled`, its figures and serial numbers aren't saved, and may change. `canceled`
// has a run for each year that lost stock, and `buyers` leaves out those with nothing to show.
pub data Notice {
  number: Int,
  project: Text,
  survey: Text,
  currency: Text,
  settled: Bool,
  issued: List<Issue>,
  canceled: List<Run>,
  refund: Money,
  buyers: List<BuyerNotice>,
}

// One buyer's part, with just their sales that changed. It repeats the heading, to stand alone.
pub data BuyerNotice {
  number: Int,
  project: Text,
  survey: Text,
  currency: Text,
  settled: Bool,
  buyer: Text,
  refund: Money,
  sales: List<SaleNotice>,
}

pub Notice is Json
pub BuyerNotice is Json

// A serial number can be both `given` and `voided`. `amended` is none if the terms didn't change,
// and `owed` if the debt didn't.
pub data SaleNotice {
  id: Text,
  amended: Amendment? = none,
  given: List<Given>,
  voided: List<Run>,
  promises: List<PromiseChange>,
  refunded: Int,
  refund: Money,
  owed: DebtChange?,
}

// `accepts` is none if the years didn't change. They're listed in order, once each.
pub data Amendment { accepts: YearsChange?, no_longer_waits: Bool }
pub data YearsChange { before: List<Year>, after: List<Year> }

pub data Run { year: Year, first: Int, last: Int }
pub data Given { year: Year, first: Int, last: Int, how: How }
pub type How = bought | from_unsold | from_reserve
pub data PromiseChange { year: Year, before: Int, after: Int }
pub data DebtChange { before: Int, after: Int }

pub fn Notice.new(settlement: Settlement) -> Notice {
  // Each sale that changed is listed once, with just what changed.
  claim every told in result.buyers { told.is_true(settlement) }
  claim every index, account in settlement.after.accounts {
    times_told(result.buyers, account.sale.id) == 1 or is_unchanged(settlement, index)
  }

  claim every id: Text { times_told(result.buyers, id) <= 1 }

  // The total is all that the settlement added to the refunds.
  claim result.refund.units == newly_refunded(settlement, settlement.after.accounts.size)
  claim result.settled == settlement.settled

  // A serial number is listed as canceled, once, just if this settlement canceled it.
  claim every year: Year {
    every serial: Int {
      times_listed(result.canceled, year, serial)
        == times_canceled(settlement.after, year, serial)
          - times_canceled(settlement.before, year, serial)
    }
  }

  // No buyer has ever had one of those.
  claim every run in result.canceled {
    every lot in settlement.after.lots { lot.year != run.year or lot.last < run.first }
  }

  before = settlement.before
  issues = settlement.after.vintages.values().map(vintage => vintage.issue)
  buyers = buyer_notices(settlement).filter(told => not told.sales.is_empty())
  Notice {
    number: settlement.number,
    project: settlement.project,
    survey: settlement.survey,
    currency: settlement.currency,
    settled: settlement.settled,
    issued: issues
      .filter(issue => not before.vintages.has(issue.year))
      .sorted_by(issue => issue.year),
    canceled: newly_canceled(before, settlement.after),
    refund: buyers.sum(told => told.refund),
    buyers,
  }
}

// It has no sales if none of the buyer's changed.
pub fn BuyerNotice.new(settlement: Settlement, buyer: Str) -> BuyerNotice fails ArchiveError {
  claim if succeeds {
    result.is_true(settlement) and is_same_buyer(result.buyer, buyer)
  }

  key = buyer_key(buyer)
  buyer_notices(settlement).first_where(told => buyer_key(told.buyer) == key)
    else fail ArchiveError.no_buyer(buyer, settlement.number)
}

// Stock is canceled from the highest number down, whether it's unsold or in the reserve.
fn newly_canceled(before: Ledger, after: Ledger) -> List<Run> {
  proved require after.extends(before)

  claim every year: Year {
    every serial: Int {
      times_listed(result, year, serial)
        == times_canceled(after, year, serial) - times_canceled(before, year, serial)
    }
  }

  claim every run in result {
    after.vintages.get(run.year) is some(vintage) and vintage.assigned < run.first
  }

  var runs = List<Run>()
  for year, vintage in after.vintages {
    invariant every other: Year {
      every serial: Int {
        times_listed(runs, other, serial)
          == if _rest.has(other) {
            0
          } else {
            times_canceled(after, other, serial) - times_canceled(before, other, serial)
          }
      }
    }

    issued = vintage.issue.credits
    earlier = before.vintages.get(year)?.canceled() else 0
    if vintage.canceled() > earlier {
      runs.push(Run { year, first: issued - vintage.canceled() + 1, last: issued - earlier })
    }
  }

  runs.sorted_by(run => run.year)
}

// Returns one for each buyer, in the order of their first sales, even if nothing of theirs changed.
fn buyer_notices(settlement: Settlement) -> List<BuyerNotice> {
  claim every told in result { told.is_true(settlement) }
  claim every index, account in settlement.after.accounts {
    times_told(result, account.sale.id) == 1 or is_unchanged(settlement, index)
  }

  claim every id: Text { times_told(result, id) <= 1 }

  claim result.sum(told => told.refund.units)
    == newly_refunded(settlement, settlement.after.accounts.size)

  sales = sale_notices(settlement)
  var by_buyer = Map<Text, BuyerNotice>()
  for index, sale in sales {
    invariant every key, told in by_buyer { key == buyer_key(told.buyer) }
    invariant every _, told in by_buyer { told.is_true(settlement) }
    invariant every id: Text {
      times_told(by_buyer.values(), id)
        == sales[..index].count(done => done.id == id and not done.is_empty())
    }

    invariant by_buyer.values().sum(told => told.refund.units)
      == sales[..index].sum(done => done.refund.units)

    buyer = settlement.after.accounts[index].sale.buyer
    edit told = by_buyer.get_or_insert(buyer_key(buyer), BuyerNotice {
      number: settlement.number,
      project: settlement.project,
      survey: settlement.survey,
      currency: settlement.currency,
      settled: settlement.settled,
      buyer,
      refund: 0,
      sales: [],
    })

    told.refund += sale.refund
    if not sale.is_empty() { told.sales.push(sale) }
  }

  by_buyer.values()
}

// Returns one for each account, even if it didn't change.
fn sale_notices(settlement: Settlement) -> List<SaleNotice> {
  claim result.size == settlement.after.accounts.size
  claim every index, told in result {
    is_change_in(told, settlement, index) and told.id == settlement.after.accounts[index].sale.id
  }

  claim every index, told in result {
    if told.is_empty() { is_unchanged(settlement, index) and told.refund == 0 }
  }

  claim every id: Text { result.count(told => told.id == id) <= 1 }
  claim result.sum(told => told.refund.units) == newly_refunded(settlement, result.size)

  given = newly_given(settlement.before, settlement.after)
  voided = newly_voided(settlement.before, settlement.after)
  var sales = List<SaleNotice>()
  for index, account in settlement.after.accounts {
    invariant sales.sum(told => told.refund.units) == newly_refunded(settlement, index)

    earlier = settlement.before.accounts.get(index) else Account { sale: account.sale }
    sales.push(describe_change(earlier, account, given[index], voided[index]))
  }

  sales
}

// The serial numbers that each account was given.
fn newly_given(before: Ledger, after: Ledger) -> List<List<Given>> {
  proved require after.extends(before)

  claim result.size == after.accounts.size
  claim every account, runs in result { are_given(runs, before.lots, after.lots, account) }

  var runs = List.filled(after.accounts.size, List<Given>())
  for index in before.lots.size..after.lots.size {
    invariant every account, own in runs {
      are_given(own, after.lots[..before.lots.size], after.lots[..index], account)
    }

    lot = after.lots[index]
    runs[lot.account].push(Given {
      year: lot.year,
      first: lot.first,
      last: lot.last,
      how: how(lot),
    })
  }

  runs
}

fn how(lot: Lot) -> How {
  match lot.origin {
    :purchase => :bought
    :replacement(:unsold) => :from_unsold
    :replacement(:reserve) => :from_reserve
  }
}

// The serial numbers of each account that became void. A lot is voided from its last one down.
fn newly_voided(before: Ledger, after: Ledger) -> List<List<Run>> {
  proved require after.extends(before)

  claim result.size == after.accounts.size
  claim every account, runs in result { are_voided(runs, before.lots, after.lots, account) }

  var runs = List.filled(after.accounts.size, List<Run>())
  for index, lot in after.lots {
    invariant every account, own in runs {
      are_voided(own, before.lots[..min(index, before.lots.size)], after.lots[..index], account)
    }

    earlier = before.lots.get(index)?.voided else 0
    if lot.voided > earlier {
      run = Run { year: lot.year, first: lot.last - lot.voided + 1, last: lot.last - earlier }
      runs[lot.account].push(run)
    }
  }

  runs
}

fn describe_change(was: Account, now: Account, given: [Given], voided: [Run]) -> SaleNotice {
  claim result.given == given and result.voided == voided and compares(result, was, now)

  promises = Set.of(was.promised.keys() + now.promised.keys()).map(year => {
    PromiseChange { year, before: was.promised_from(year), after: now.promised_from(year) }
  })

  refunded = now.refunded - was.refunded
  SaleNotice {
    id: now.sale.id,
    amended: amendment(was.sale, now.sale),
    given: copy given,
    voided: copy voided,
    promises: promises.filter(one => one.before != one.after).sorted_by(one => one.year),
    refunded,
    refund: now.sale.price * refunded,
    owed: if was.owed == now.owed {
      none
    } else {
      DebtChange { before: was.owed, after: now.owed }
    },
  }
}

fn amendment(was: Sale, now: Sale) -> Amendment? {
  claim compares_terms(result, was, now)

  no_longer_waits = was.if_not_replaced is :wait and now.if_not_replaced is :refund
  if not was.accepts_same_years(now) {
    accepts = YearsChange { before: in_order(was.accepts), after: in_order(now.accepts) }
    return Amendment { accepts, no_longer_waits }
  }

  if no_longer_waits { Amendment { accepts: none, no_longer_waits } } else { none }
}

fn in_order(years: [Year]) -> List<Year> { Set.of(years).keys().sorted() }

fn SaleNotice.is_empty(self) -> Bool {
  @amended is none
    and @given.is_empty()
    and @voided.is_empty()
    and @promises.is_empty()
    and @refunded == 0
    and @owed is none
}
