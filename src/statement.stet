// What each buyer is told. A statement covers every survey so far, and not just the latest.
part proofs/statement

import json { Json }
import time { Year }
import ./ledger { Account, Ledger, Lot, buyer_key, is_same_buyer }
import ./values { Money }

// Unless it's `settled`, its figures and serial numbers aren't saved, and may change.
pub data Statement {
  buyer: Text,
  currency: Text,
  settled: Bool,
  refund: Money,
  sales: List<SaleStatement>,
}

pub Statement is Json

pub data SaleStatement {
  id: Text,
  year: Year,
  bought: Int,
  confirmed: Int,
  replaced: Int,
  promised: Int,
  refunded: Int,
  owed: Int,
  refund: Money,
  serials: List<Serials>,
  promises: List<Promise>,
} where confirmed + replaced + promised + refunded + owed == bought

pub data Serials { year: Year, first: Int, last: Int, status: Status }
pub type Status = confirmed | from_unsold | from_reserve | void
pub data Promise { year: Year, credits: Int }

// Returns one statement for each buyer, in the order of their first sales.
pub fn statements(ledger: Ledger, currency: Str, settled: Bool) -> List<Statement> {
  // Every sale is listed once, in its own buyer's statement.
  claim every account in ledger.accounts {
    result.any(statement => statement.lists(account.sale.id))
  }

  claim result.sum(statement => statement.sales.size) == ledger.accounts.size
  claim every statement in result {
    every account in ledger.accounts {
      if statement.lists(account.sale.id) { statement.is_for(account.sale.buyer) }
    }
  }

  // All that it says of a sale is true, and its refund is the total of theirs.
  claim every statement in result { statement.is_true(ledger) and statement.adds_up() }
  claim every statement in result {
    statement.currency == currency and statement.settled == settled
  }

  claim every statement in result { statement.is_backed_by(ledger) }

  var lots = List.filled(ledger.accounts.size, List<Lot>())
  for at, lot in ledger.lots {
    invariant every index, held in lots {
      held == ledger.lots[..at].filter(one => one.account == index)
    }

    lots[lot.account].push(lot)
  }

  var by_buyer = Map<Text, Statement>()
  for index, account in ledger.accounts {
    invariant every done in ledger.accounts[..index] {
      any _, kept in by_buyer { kept.lists(done.sale.id) }
    }

    invariant every key, kept in by_buyer { key == buyer_key(kept.buyer) }
    invariant every key, kept in by_buyer {
      every other in ledger.accounts {
        if kept.lists(other.sale.id) { key == buyer_key(other.sale.buyer) }
      }
    }

    invariant every _, kept in by_buyer { kept.is_true(ledger) }
    invariant every _, kept in by_buyer { kept.adds_up() }
    invariant every _, kept in by_buyer { kept.currency == currency and kept.settled == settled }
    invariant every _, kept in by_buyer { kept.is_backed_by(ledger) }
    invariant by_buyer.values().sum(kept => kept.sales.size) == index

    buyer = account.sale.buyer
    edit statement = by_buyer.get_or_insert(buyer_key(buyer), Statement {
      buyer,
      currency,
      settled,
      refund: 0,
      sales: [],
    })

    sale = describe_sale(account, lots[index])
    prove is_true_of(sale, ledger, index) and sale.id == account.sale.id
    statement.refund += sale.refund
    statement.sales.push(sale)
  }

  by_buyer.values()
}

pub fn Statement.is_for(self, buyer: Str) -> Bool {
  claim result == is_same_buyer(@buyer, buyer)

  buyer_key(@buyer) == buyer_key(buyer)
}

fn describe_sale(account: Account, lots: [Lot]) -> SaleStatement {
  claim describes(result, account, lots)
  claim every run in result.serials {
    any lot in lots { is_within(run, lot) }
  }

  promises = account.promised.map((year, credits) => Promise { year, credits })
  open = promises.filter(promise => promise.credits > 0)
  prove every promise in promises { promise.credits >= 0 }
  prove open.sum(promise => promise.credits) == promises.sum(promise => promise.credits)
  SaleStatement {
    id: account.sale.id,
    year: account.sale.year,
    bought: account.sale.credits,
    confirmed: lots.filter(lot => lot.origin is :purchase).sum(lot => lot.valid()),
    replaced: lots.filter(lot => lot.origin is :replacement(_)).sum(lot => lot.valid()),
    promised: promises.sum(promise => promise.credits),
    refunded: account.refunded,
    owed: account.owed,
    refund: account.sale.price * account.refunded,
    serials: lots.flat_map(serials_of),
    promises: open.sorted_by(promise => promise.year),
  }
}

fn serials_of(lot: Lot) -> List<Serials> {
  // The runs have each of the lot's serial numbers once, and no other.
  claim every serial: Int {
    result.count(run => run.first <= serial <= run.last)
      == if lot.first <= serial <= lot.last { 1 } else { 0 }
  }

  claim every run in result {
    run.year == lot.year and lot.first <= run.first <= run.last <= lot.last and match run.status {
      :void => run.first > lot.last - lot.voided
      :confirmed => run.last <= lot.last - lot.voided and lot.origin is :purchase
      :from_unsold => run.last <= lot.last - lot.voided and lot.origin is :replacement(:unsold)
      :from_reserve => run.last <= lot.last - lot.voided and lot.origin is :replacement(:reserve)
    }
  }

  status: Status = match lot.origin {
    :purchase => :confirmed
    :replacement(:unsold) => :from_unsold
    :replacement(:reserve) => :from_reserve
  }

  last_valid = lot.last - lot.voided
  var runs = List<Serials>()
  if lot.valid() > 0 {
    runs.push(Serials { year: lot.year, first: lot.first, last: last_valid, status })
  }

  if lot.voided > 0 {
    runs.push(Serials { year: lot.year, first: last_valid + 1, last: lot.last, status: :void })
  }

  runs
}
