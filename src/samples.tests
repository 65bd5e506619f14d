// Builders that several modules' tests share.
import time { Year }
import ./ledger { Count, Entry, Fallback, Issue, Ledger, Sale }
import ./stoves { Credits, Name }

pub fn issue(year: Year, credits: Credits, reserve: Credits = 0) -> Issue {
  Issue { year, credits, reserve }
}

// The buyer has the sale's name, and pays 2.50 a credit.
pub fn sale(
  id: Str,
  year: Year,
  credits: Count,
  accepts: [Year] = [],
  if_not_replaced: Fallback = :refund,
) -> Sale {
  Sale {
    id: Name(id),
    buyer: Name(id),
    year,
    credits,
    price: 2.50,
    accepts: copy accepts,
    if_not_replaced,
  }
}

pub fn ledger_of(issues: [Issue], sales: [Sale]) -> Ledger {
  var ledger = Ledger.new()
  for issued in issues { ledger.record(Entry.issue(issued)) }
  for sold in sales { ledger.record(Entry.sell(sold)) }
  ledger
}
