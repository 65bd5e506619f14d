// Who bears an overissue, as terms for claims. They compare a ledger as it `was` with what it is
// `now`, and none of them is built.
import time { Year }
import ./ledger { Ledger, valid_in_year }

// `share` is less than one credit away from its exact part of `credits`.
pub spec fn is_fair_share(share: Int, credits: Int, weight: Int, total_weight: Int) -> Bool {
  if credits == 0 {
    share == 0
  } else {
    -total_weight < share * total_weight - credits * weight < total_weight
  }
}

// What the year's buyers lost.
pub spec fn lost_in_year(was: Ledger, now: Ledger, year: Year) -> Int {
  (now.vintages.get(year)?.voided else 0) - (was.vintages.get(year)?.voided else 0)
}

pub spec fn lost_by_lot(was: Ledger, now: Ledger, lot: Int) -> Int {
  (now.lots.get(lot)?.voided else 0) - (was.lots.get(lot)?.voided else 0)
}

spec fn lost_by_reserve(was: Ledger, now: Ledger, year: Year) -> Int {
  (now.vintages.get(year)?.canceled_reserve else 0)
    - (was.vintages.get(year)?.canceled_reserve else 0)
}

// The reserve lost nothing if any stock is unsold, and buyers lost nothing if any stock is left.
pub spec fn stock_went_first(was: Ledger, now: Ledger, year: Year) -> Bool {
  (lost_by_reserve(was, now, year) == 0 or now.in_stock(year, :unsold) == 0)
    and (lost_in_year(was, now, year) == 0 or now.is_sold_out(year))
}

// Each lot of the year lost its part of the buyers' loss, by what it held until then.
pub spec fn lost_in_proportion(was: Ledger, now: Ledger, year: Year) -> Bool {
  lost = lost_in_year(was, now, year)
  every index, lot in now.lots {
    if lot.year == year {
      share = lost_by_lot(was, now, index)
      held = lot.last - lot.first + 1 - lot.voided + share
      is_fair_share(share, lost, held, valid_in_year(now.lots, year) + lost)
    }
  }
}

// Neither the year's reserve nor its buyers lost anything, and stock that had run out stayed so.
pub spec fn spared(was: Ledger, now: Ledger, year: Year) -> Bool {
  lost_by_reserve(was, now, year) == 0
    and lost_in_year(was, now, year) == 0
    and every index, lot in now.lots {
      if lot.year == year { lost_by_lot(was, now, index) == 0 }
    }
    and (was.vintages.get(year)?.unsold != 0 or now.in_stock(year, :unsold) == 0)
    and if was.is_sold_out(year) {
      now.is_sold_out(year)
        and valid_in_year(now.lots, year) == valid_in_year(was.lots, year)
        and every index in was.lots.size..now.lots.size { now.lots[index].year != year }
    }
}

pub spec fn lost_fairly(was: Ledger, now: Ledger, year: Year) -> Bool {
  opaque
  stock_went_first(was, now, year) and lost_in_proportion(was, now, year)
}

pub spec fn withdraws_nothing(was: Ledger, now: Ledger) -> Bool {
  opaque
  now.only_settles(was) and every year: Year {
    now.standing(year) == was.standing(year) and spared(was, now, year)
  }
}

pub proof fn nothing_twice(first: Ledger, second: Ledger, third: Ledger) {
  about withdraws_nothing(first, second), withdraws_nothing(second, third)
  claim if withdraws_nothing(first, second) and withdraws_nothing(second, third) {
    withdraws_nothing(first, third)
  }
}

// A fair loss is still fair with a step before or after it that spares its year.
pub proof fn fairness_lasts(first: Ledger, second: Ledger, third: Ledger) {
  require second.extends(first) and third.extends(second)
  claim every year: Year {
    if spared(first, second, year) and lost_fairly(second, third, year) {
      lost_fairly(first, third, year)
    }
  }

  claim every year: Year {
    if lost_fairly(first, second, year) and spared(second, third, year) {
      lost_fairly(first, third, year)
    }
  }
}
