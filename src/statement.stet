// What each buyer is told. A statement covers every survey so far, and not just the latest.
import json { Json }
import time { Year }
import unicode
import ./ledger { Account, Ledger, Lot, Money }

pub data Statement { buyer: Text, currency: Text, refund: Money, sales: List<SaleStatement> }

pub Statement is Json

pub data SaleStatement {
  id: Text,
  year: Year,
  bought: Int,
  confirmed: Int,
  replaced: Int,
  promised: Int,
  refunded: Int,
  owed: Int,
  refund: Money,
  serials: List<Serials>,
  promises: List<Promise>,
} where confirmed + replaced + promised + refunded + owed == bought

pub data Serials { year: Year, first: Int, last: Int, status: Status }
pub type Status = confirmed | from_unsold | from_reserve | void
pub data Promise { year: Year, credits: Int }

// Returns one statement for each buyer, in the order of their first sales.
pub fn statements(ledger: Ledger, currency: Str) -> List<Statement> {
  var lots = List.filled(ledger.accounts.size, List<Lot>())
  for lot in ledger.lots { lots[lot.account].push(lot) }

  var by_buyer = Map<Text, Statement>()
  for index, account in ledger.accounts {
    buyer = account.sale.buyer
    edit statement = by_buyer.get_or_insert(unicode.name_key(buyer), Statement {
      buyer,
      currency,
      refund: 0,
      sales: [],
    })

    sale = describe_sale(account, lots[index])
    statement.refund += sale.refund
    statement.sales.push(sale)
  }

  by_buyer.values()
}

pub fn Statement.is_for(self, buyer: Str) -> Bool {
  unicode.name_key(@buyer) == unicode.name_key(buyer)
}

fn describe_sale(account: Account, lots: [Lot]) -> SaleStatement {
  promises = account.promised.map((year, credits) => Promise { year, credits })
  SaleStatement {
    id: account.sale.id,
    year: account.sale.year,
    bought: account.sale.credits,
    confirmed: lots.filter(lot => lot.origin is :purchase).sum(lot => lot.valid()),
    replaced: lots.filter(lot => lot.origin is :replacement(_)).sum(lot => lot.valid()),
    promised: promises.sum(promise => promise.credits),
    refunded: account.refunded,
    owed: account.owed,
    refund: account.sale.price * account.refunded,
    serials: lots.flat_map(serials_of),
    promises: promises.filter(promise => promise.credits > 0).sorted_by(promise => promise.year),
  }
}

fn serials_of(lot: Lot) -> List<Serials> {
  status: Status = match lot.origin {
    :purchase => :confirmed
    :replacement(:unsold) => :from_unsold
    :replacement(:reserve) => :from_reserve
  }

  last_valid = lot.last - lot.voided
  var runs = List<Serials>()
  if lot.valid() > 0 {
    runs.push(Serials { year: lot.year, first: lot.first, last: last_valid, status })
  }

  if lot.voided > 0 {
    runs.push(Serials { year: lot.year, first: last_valid + 1, last: lot.last, status: :void })
  }

  runs
}
