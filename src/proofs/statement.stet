// What it means for a statement to be true, as terms for claims.
part of statement

// This is kept apart from `Lot.valid`, which it checks.
spec fn not_void(lot: Lot) -> Int { lot.last - lot.first + 1 - lot.voided }

// Whether `told` is true of an account that holds these lots.
spec fn describes(told: SaleStatement, account: Account, lots: [Lot]) -> Bool {
  opaque
  sale = account.sale
  (told.id == sale.id and told.year == sale.year and told.bought == sale.credits)
    and told.confirmed == lots.sum(lot => if lot.origin is :purchase { not_void(lot) } else { 0 })
    and told.replaced == lots.sum(lot => if lot.origin is :purchase { 0 } else { not_void(lot) })
    and told.promised == account.promised.values().sum()
    and told.refunded == account.refunded
    and told.owed == account.owed
    and told.refund.units == sale.price.units * account.refunded
    and told.serials == lots.flat_map(serials_of)
    and told.promises.sum(promise => promise.credits) == told.promised
    and every promise in told.promises { account.promised.get(promise.year) == promise.credits }
}

// Whether `told` is true of the ledger's account at `index`.
spec fn is_true_of(told: SaleStatement, ledger: Ledger, index: Int) -> Bool {
  ledger.accounts.get(index) is some(account)
    and describes(told, account, ledger.lots.filter(lot => lot.account == index))
}

// No serial number is shown under two sales.
pub proof fn serials_are_apart(
  ledger: Ledger,
  one: SaleStatement,
  i: Int,
  other: SaleStatement,
  j: Int,
) {
  require is_true_of(one, ledger, i) and is_true_of(other, ledger, j) and i != j
  require every lot in ledger.lots { serials_of(lot) returns _ }
  claim every a in one.serials {
    every b in other.serials { a.year != b.year or a.last < b.first or b.last < a.first }
  }
}

spec fn Statement.adds_up(self) -> Bool { @refund.units == @sales.sum(told => told.refund.units) }

spec fn Statement.is_true(self, ledger: Ledger) -> Bool {
  every told in @sales {
    any index in 0..ledger.accounts.size { is_true_of(told, ledger, index) }
  }
}

spec fn is_within(run: Serials, lot: Lot) -> Bool {
  run.year == lot.year and lot.first <= run.first and run.last <= lot.last
}

// Whether the ledger has each of the statement's serial numbers, under the same sale.
pub spec fn Statement.is_backed_by(self, ledger: Ledger) -> Bool {
  every told in @sales {
    every run in told.serials {
      any lot in ledger.lots {
        is_within(run, lot) and ledger.accounts[lot.account].sale.id == told.id
      }
    }
  }
}

spec fn Statement.lists(self, id: Str) -> Bool { @sales.any(told => told.id == id) }
