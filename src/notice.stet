// What one settlement changed, which is found by comparing the ledger before it and after it.
part proofs/notice

import json { Json }
import time { Year }
import unicode
import ./archive { ArchiveError, Settlement }
import ./ledger { Account, Issue, Ledger, Lot, Money, canceled_in }

// Unless it's `settled`, its figures and serial numbers aren't saved, and may change. `canceled`
// has a run for each year that lost stock, and `buyers` leaves out those with nothing to show.
pub data Notice {
  number: Int,
  project: Text,
  survey: Text,
  currency: Text,
  settled: Bool,
  issued: List<Issue>,
  canceled: List<Run>,
  refund: Money,
  buyers: List<BuyerNotice>,
}

// One buyer's part, with just their sales that changed. It repeats the heading, to stand alone.
pub data BuyerNotice {
  number: Int,
  project: Text,
  survey: Text,
  currency: Text,
  settled: Bool,
  buyer: Text,
  refund: Money,
  sales: List<SaleNotice>,
}

pub Notice is Json
pub BuyerNotice is Json

// A serial number can be both `given` and `voided`. `owed` is none if it didn't change.
pub data SaleNotice {
  id: Text,
  given: List<Given>,
  voided: List<Run>,
  promises: List<PromiseChange>,
  refunded: Int,
  refund: Money,
  owed: DebtChange?,
}

pub data Run { year: Year, first: Int, last: Int }
pub data Given { year: Year, first: Int, last: Int, how: How }
pub type How = bought | from_unsold | from_reserve
pub data PromiseChange { year: Year, before: Int, after: Int }
pub data DebtChange { before: Int, after: Int }

pub fn Notice.new(settlement: Settlement) -> Notice {
  // A serial number is listed as canceled, once, just if this settlement canceled it.
  claim every year: Year {
    every serial: Int {
      times_listed(result.canceled, year, serial)
        == times_canceled(settlement.after, year, serial)
          - times_canceled(settlement.before, year, serial)
    }
  }

  // No buyer has ever had one of those.
  claim every run in result.canceled {
    every lot in settlement.after.lots { lot.year != run.year or lot.last < run.first }
  }

  before = settlement.before
  issues = settlement.after.vintages.values().map(vintage => vintage.issue)
  buyers = buyer_notices(settlement).filter(told => not told.sales.is_empty())
  Notice {
    number: settlement.number,
    project: settlement.project,
    survey: settlement.survey,
    currency: settlement.currency,
    settled: settlement.settled,
    issued: issues
      .filter(issue => not before.vintages.has(issue.year))
      .sorted_by(issue => issue.year),
    canceled: newly_canceled(before, settlement.after),
    refund: buyers.sum(told => told.refund),
    buyers,
  }
}

// It has no sales if none of the buyer's changed.
pub fn BuyerNotice.new(settlement: Settlement, buyer: Str) -> BuyerNotice fails ArchiveError {
  key = unicode.name_key(buyer)
  buyer_notices(settlement).first_where(told => unicode.name_key(told.buyer) == key)
    else fail ArchiveError.no_buyer(buyer, settlement.number)
}

// Stock is canceled from the highest number down, whether it's unsold or in the reserve.
fn newly_canceled(before: Ledger, after: Ledger) -> List<Run> {
  proved require after.extends(before)

  claim every year: Year {
    every serial: Int {
      times_listed(result, year, serial)
        == times_canceled(after, year, serial) - times_canceled(before, year, serial)
    }
  }

  var runs = List<Run>()
  for year, vintage in after.vintages {
    invariant every other: Year {
      every serial: Int {
        times_listed(runs, other, serial)
          == if _rest.has(other) {
            0
          } else {
            times_canceled(after, other, serial) - times_canceled(before, other, serial)
          }
      }
    }

    issued = vintage.issue.credits
    earlier = before.vintages.get(year)?.canceled() else 0
    if vintage.canceled() > earlier {
      runs.push(Run { year, first: issued - vintage.canceled() + 1, last: issued - earlier })
    }
  }

  runs.sorted_by(run => run.year)
}

// Returns one for each buyer, in the order of their first sales, even if nothing of theirs changed.
fn buyer_notices(settlement: Settlement) -> List<BuyerNotice> {
  given = newly_given(settlement.before, settlement.after)
  voided = newly_voided(settlement.before, settlement.after)
  var by_buyer = Map<Text, BuyerNotice>()
  for index, account in settlement.after.accounts {
    edit told = by_buyer.get_or_insert(account.sale.buyer_key(), BuyerNotice {
      number: settlement.number,
      project: settlement.project,
      survey: settlement.survey,
      currency: settlement.currency,
      settled: settlement.settled,
      buyer: account.sale.buyer,
      refund: 0,
      sales: [],
    })

    earlier = settlement.before.accounts.get(index) else Account { sale: account.sale }
    sale = describe_change(earlier, account, given[index], voided[index])
    if not sale.is_empty() {
      told.refund += sale.refund
      told.sales.push(sale)
    }
  }

  by_buyer.values()
}

// The serial numbers that each account was given.
fn newly_given(before: Ledger, after: Ledger) -> List<List<Given>> {
  var runs = List.filled(after.accounts.size, List<Given>())
  for lot in after.lots[before.lots.size..] {
    runs[lot.account].push(Given {
      year: lot.year,
      first: lot.first,
      last: lot.last,
      how: how(lot),
    })
  }

  runs
}

fn how(lot: Lot) -> How {
  match lot.origin {
    :purchase => :bought
    :replacement(:unsold) => :from_unsold
    :replacement(:reserve) => :from_reserve
  }
}

// The serial numbers of each account that became void. A lot is voided from its last one down.
fn newly_voided(before: Ledger, after: Ledger) -> List<List<Run>> {
  var runs = List.filled(after.accounts.size, List<Run>())
  for index, lot in after.lots {
    earlier = before.lots.get(index)?.voided else 0
    if lot.voided > earlier {
      run = Run { year: lot.year, first: lot.last - lot.voided + 1, last: lot.last - earlier }
      runs[lot.account].push(run)
    }
  }

  runs
}

fn describe_change(was: Account, now: Account, given: [Given], voided: [Run]) -> SaleNotice {
  // A year stays in an account's promises even when none of them are left.
  promises = now.promised.map((year, after) => {
    PromiseChange { year, before: was.promised_from(year), after }
  })

  refunded = now.refunded - was.refunded
  SaleNotice {
    id: now.sale.id,
    given: copy given,
    voided: copy voided,
    promises: promises.filter(one => one.before != one.after).sorted_by(one => one.year),
    refunded,
    refund: now.sale.price * refunded,
    owed: if was.owed == now.owed {
      none
    } else {
      DebtChange { before: was.owed, after: now.owed }
    },
  }
}

fn SaleNotice.is_empty(self) -> Bool {
  @given.is_empty()
    and @voided.is_empty()
    and @promises.is_empty()
    and @refunded == 0
    and @owed is none
}
