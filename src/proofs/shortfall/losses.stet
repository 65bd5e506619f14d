// Who bears an overissue, as terms for claims. They compare a ledger as it `was` with what it is
// `now`.
part of shortfall

// How many of a year's credits still count once its excess is withdrawn.
spec fn standing_after(ledger: Ledger, supported: Map<Year, Credits>, year: Year) -> Int {
  standing = ledger.standing(year)
  if supported.get(year) is some(credits) { min(standing, credits) } else { standing }
}

// What the year's buyers lost.
spec fn lost_in_year(was: Ledger, now: Ledger, year: Year) -> Int {
  (now.vintages.get(year)?.voided else 0) - (was.vintages.get(year)?.voided else 0)
}

spec fn lost_by_lot(was: Ledger, now: Ledger, lot: Int) -> Int {
  (now.lots.get(lot)?.voided else 0) - (was.lots.get(lot)?.voided else 0)
}

spec fn lost_by_reserve(was: Ledger, now: Ledger, year: Year) -> Int {
  (now.vintages.get(year)?.canceled_reserve else 0)
    - (was.vintages.get(year)?.canceled_reserve else 0)
}

// The reserve lost nothing if any stock is unsold, and buyers lost nothing if any stock is left.
spec fn stock_went_first(was: Ledger, now: Ledger, year: Year) -> Bool {
  (lost_by_reserve(was, now, year) == 0 or now.in_stock(year, :unsold) == 0)
    and (lost_in_year(was, now, year) == 0 or now.is_sold_out(year))
}

// Names that differ only in how they were typed are one buyer.
spec fn buyer_of(ledger: Ledger, lot: Lot) -> Text? {
  unicode.name_key((try ledger.accounts.get(lot.account)).sale.buyer)
}

// How many of a year's credits one buyer has been given, void or not.
spec fn given_to(ledger: Ledger, year: Year, buyer: Text?) -> Int {
  ledger.lots.sum(lot => if lot.year == year and buyer_of(ledger, lot) == buyer {
    lot.last - lot.first + 1
  } else {
    0
  })
}

spec fn voided_from(ledger: Ledger, year: Year, buyer: Text?) -> Int {
  ledger.lots.sum(lot => if lot.year == year and buyer_of(ledger, lot) == buyer {
    lot.voided
  } else {
    0
  })
}

// The lot's buyer lost their part of the year's loss, by what they held until then, and the lot
// lost its part of the buyer's.
spec fn lost_its_part(was: Ledger, now: Ledger, index: Int) -> Bool {
  opaque
  lot = now.lots.get(index) else return false
  buyer = buyer_of(now, lot)
  lost = lost_in_year(was, now, lot.year)
  buyer_lost = voided_from(now, lot.year, buyer) - voided_from(was, lot.year, buyer)
  buyer_held = given_to(now, lot.year, buyer) - voided_from(was, lot.year, buyer)
  lot_lost = lost_by_lot(was, now, index)
  lot_held = lot.last - lot.first + 1 - lot.voided + lot_lost
  is_fair_share(buyer_lost, lost, buyer_held, valid_in_year(now.lots, lot.year) + lost)
    and is_fair_share(lot_lost, buyer_lost, lot_held, buyer_held)
}

spec fn lost_in_proportion(was: Ledger, now: Ledger, year: Year) -> Bool {
  every index, lot in now.lots {
    if lot.year == year {
      if lost_in_year(was, now, year) == 0 {
        lost_by_lot(was, now, index) == 0
      } else {
        lost_its_part(was, now, index)
      }
    }
  }
}

// None of the year's serial numbers were voided.
spec fn voids_nothing(was: Ledger, now: Ledger, year: Year) -> Bool {
  lost_in_year(was, now, year) == 0 and every index, lot in now.lots {
    if lot.year == year { lost_by_lot(was, now, index) == 0 }
  }
}

// Neither the year's reserve nor its buyers lost anything, and stock that had run out stayed so.
spec fn spared(was: Ledger, now: Ledger, year: Year) -> Bool {
  lost_by_reserve(was, now, year) == 0
    and voids_nothing(was, now, year)
    and (was.vintages.get(year)?.unsold != 0 or now.in_stock(year, :unsold) == 0)
    and if was.is_sold_out(year) {
      now.is_sold_out(year)
        and valid_in_year(now.lots, year) == valid_in_year(was.lots, year)
        and every index in was.lots.size..now.lots.size { now.lots[index].year != year }
    }
}

spec fn lost_fairly(was: Ledger, now: Ledger, year: Year) -> Bool {
  opaque
  stock_went_first(was, now, year) and lost_in_proportion(was, now, year)
}

// All that was recorded still stands, and every year is spared.
pub spec fn spares_all(was: Ledger, now: Ledger) -> Bool {
  opaque
  now.extends(was) and every year: Year { spared(was, now, year) }
}

// All that was recorded still stands, and whatever a year lost, it lost fairly.
pub spec fn loses_fairly(was: Ledger, now: Ledger) -> Bool {
  opaque
  now.extends(was) and every year: Year { lost_fairly(was, now, year) }
}

pub spec fn withdraws_nothing(was: Ledger, now: Ledger) -> Bool {
  opaque
  now.only_settles(was) and every year: Year {
    now.standing(year) == was.standing(year) and spared(was, now, year)
  }
}
