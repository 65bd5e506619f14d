// Decides which credits to withdraw and how to cover them, and enters that in the ledger.
import time { Year }
import ./ledger { Entry, Ledger, change_in_standing, keeps_lots }
import ./stoves { Credits }

// Brings an issued year down to the credits that it supports. The project's own stock goes first,
// so that a buyer's credits are voided only when none of that year's are left to cancel.
pub fn withdraw_excess(edit ledger: Ledger, year: Year, supported: Credits) {
  claim ledger.standing(year) == min((old ledger).standing(year), supported)
  claim every other: Year {
    if other != year { ledger.standing(other) == (old ledger).standing(other) }
  }

  vintage = ledger.vintages.get(year) else panic("only an issued year has an excess")
  excess = vintage.standing() - supported
  if excess <= 0 { return }

  unsold = min(excess, vintage.unsold)
  reserve = min(excess - unsold, vintage.reserve)
  sold = excess - unsold - reserve
  if unsold > 0 { post(edit ledger, :cancel(year, :unsold, unsold)) }
  if reserve > 0 { post(edit ledger, :cancel(year, :reserve, reserve)) }
  if sold > 0 { void_in_proportion(edit ledger, year, sold) }
}

fn void_in_proportion(edit ledger: Ledger, year: Year, credits: Credits) {
  claim every other: Year {
    ledger.standing(other) == (old ledger).standing(other) - if other == year { credits } else { 0 }
  }

  held = ledger.lots.map(lot => if lot.year == year { lot.valid() } else { 0 })
  shares = shares_of(credits, held)
  for lot, share in shares {
    invariant keeps_lots((old ledger).lots, ledger.lots)
    invariant every other: Year {
      ledger.standing(other)
        == (old ledger).standing(other) - if other == year { shares[..lot].sum() } else { 0 }
    }

    if share > 0 { post(edit ledger, :void(lot, share)) }
  }
}

type Whole = Decimal(0)

// Splits whole credits in proportion to the weights, by the largest remainder.
fn shares_of(credits: Credits, weights: [Int]) -> List<Int> {
  claim result.size == weights.size and result.sum() == credits
  claim every i in 0..result.size {
    result[i] >= 0 and if weights[i] == 0 { result[i] == 0 }
  }

  shares = Whole(credits).split_by_weights(weights) else panic("someone holds the credits")
  shares.map(share => share.units)
}

// Every entry here is worked out from the ledger itself, so only a bug can get one refused.
fn post(edit ledger: Ledger, entry: Entry) {
  claim keeps_lots((old ledger).lots, ledger.lots)
  claim every year: Year {
    ledger.standing(year)
      == (old ledger).standing(year) + change_in_standing(entry, (old ledger).lots, year)
  }

  ledger.record(entry) catch refusal { panic("the ledger refused a settlement: {refusal}") }
}
