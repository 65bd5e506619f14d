// Lemmas that carry a fair loss from a split to the ledger, and from one ledger to the next.
part of shortfall

pub proof fn nothing_twice(first: Ledger, second: Ledger, third: Ledger) {
  about withdraws_nothing(first, second), withdraws_nothing(second, third)
  claim if withdraws_nothing(first, second) and withdraws_nothing(second, third) {
    withdraws_nothing(first, third)
  }
}

proof fn spared_twice(first: Ledger, second: Ledger, third: Ledger) {
  require second.extends(first) and third.extends(second)
  claim every year: Year {
    if spared(first, second, year) and spared(second, third, year) { spared(first, third, year) }
  }
}

// A fair loss is still fair with a step before or after it that spares its year.
proof fn fairness_lasts(first: Ledger, second: Ledger, third: Ledger) {
  require second.extends(first) and third.extends(second)
  claim every year: Year {
    if spared(first, second, year) and lost_fairly(second, third, year) {
      lost_fairly(first, third, year)
    }
  }

  claim every year: Year {
    if lost_fairly(first, second, year) and spared(second, third, year) {
      lost_fairly(first, third, year)
    }
  }

  prove every year: Year {
    if spared(first, second, year) and lost_in_proportion(second, third, year) {
      lost_in_proportion(first, third, year)
    }
  } by {
    proportion_starts_earlier(first, second, third, year)
  }

  prove every year: Year {
    if lost_fairly(first, second, year) and spared(second, third, year) {
      lost_in_proportion(first, third, year)
    }
  } by {
    proportion_ends_later(first, second, third, year)
  }
}

// The prover uses these two by itself, so a revision needs no proof between its steps.
pub proof fn spares_all_twice(first: Ledger, second: Ledger, third: Ledger) {
  about spares_all(first, second), spares_all(second, third)
  claim if spares_all(first, second) and spares_all(second, third) { spares_all(first, third) }

  if spares_all(first, second) and spares_all(second, third) { spared_twice(first, second, third) }
}

pub proof fn spares_and_then_loses(first: Ledger, second: Ledger, third: Ledger) {
  about spares_all(first, second), loses_fairly(second, third)
  claim if spares_all(first, second) and loses_fairly(second, third) { loses_fairly(first, third) }

  if spares_all(first, second) and loses_fairly(second, third) {
    fairness_lasts(first, second, third)
  }
}

proof fn proportion_starts_earlier(first: Ledger, second: Ledger, third: Ledger, year: Year) {
  require second.extends(first) and third.extends(second)
  require voids_nothing(first, second, year) and lost_in_proportion(second, third, year)
  claim lost_in_proportion(first, third, year)

  prove every index, lot in third.lots {
    if lot.year == year and lost_its_part(second, third, index) {
      lost_its_part(first, third, index)
    }
  } by {
    same_voided(first, second, year, buyer_of(third, lot))
  }
}

proof fn proportion_ends_later(first: Ledger, second: Ledger, third: Ledger, year: Year) {
  require second.extends(first) and third.extends(second)
  require lost_fairly(first, second, year) and spared(second, third, year)
  claim lost_in_proportion(first, third, year)

  if lost_in_year(first, second, year) == 0 { return }
  prove second.is_sold_out(year)
  prove every index, lot in third.lots {
    if lot.year == year { lost_its_part(first, third, index) }
  } by {
    prove index < second.lots.size and second.lots[index] == lot
    prove lost_its_part(first, second, index)
    prove buyer_of(second, lot) == buyer_of(third, lot)
    same_voided(second, third, year, buyer_of(third, lot))
    same_given(second, third, year, buyer_of(third, lot))
  }
}

// `held` has what each lot held of the year, and `shares` has what it lost.
spec fn mirrors(was: Ledger, now: Ledger, year: Year, held: [Holding], shares: [Holding]) -> Bool {
  now.extends(was)
    and now.lots.size == was.lots.size
    and held.size == was.lots.size
    and shares.size == held.size
    and every index, lot in was.lots {
      buyer_of(was, lot) == held[index].buyer
        and shares[index].buyer == held[index].buyer
        and held[index].credits
          == (if lot.year == year { lot.last - lot.first + 1 - lot.voided } else { 0 })
        and shares[index].credits == lost_by_lot(was, now, index)
        and (lot.year == year or shares[index].credits == 0)
    }
}

proof fn fair_split_is_fair_loss(
  was: Ledger,
  now: Ledger,
  year: Year,
  held: [Holding],
  shares: [Holding],
) {
  require mirrors(was, now, year, held, shares)
    and is_fair_split(shares, lost_in_year(was, now, year), held)
  require now.vintages.get(year)?.assigned == was.vintages.get(year)?.assigned
  claim lost_in_proportion(was, now, year)

  same_terms(
    was.lots,
    lot => if lot.year == year { lot.last - lot.first + 1 - lot.voided } else { 0 },
    held,
    holding => holding.credits,
  )
  prove valid_in_year(now.lots, year) + lost_in_year(was, now, year) == total(held)
  prove every index, lot in now.lots {
    if lot.year == year { lost_its_part(was, now, index) }
  } by {
    prove buyer_of(now, lot) == held[index].buyer
    buyer_totals(was, now, year, held, shares, held[index].buyer)
    prove is_fair_share(
      total_for(shares, held[index].buyer),
      lost_in_year(was, now, year),
      total_for(held, held[index].buyer),
      total(held),
    )
  }
}

proof fn buyer_totals(
  was: Ledger,
  now: Ledger,
  year: Year,
  held: [Holding],
  shares: [Holding],
  buyer: Text,
) {
  require mirrors(was, now, year, held, shares)
  claim total_for(held, buyer) == given_to(now, year, buyer) - voided_from(was, year, buyer)
  claim total_for(shares, buyer) == voided_from(now, year, buyer) - voided_from(was, year, buyer)

  terms_add_up(
    shares,
    one => if one.buyer == buyer { one.credits } else { 0 },
    was.lots,
    lot => if lot.year == year and buyer_of(was, lot) == buyer { lot.voided } else { 0 },
    now.lots,
    lot => if lot.year == year and buyer_of(now, lot) == buyer { lot.voided } else { 0 },
  )
}

proof fn terms_add_up(
  a: [Holding],
  f: fn(Holding) -> Int,
  b: [Lot],
  g: fn(Lot) -> Int,
  c: [Lot],
  h: fn(Lot) -> Int,
) {
  require a.size == c.size and b.size == c.size
  require every i in 0..c.size { f(a[i]) + g(b[i]) == h(c[i]) }
  claim a.sum(f) + b.sum(g) == c.sum(h)
}

// Two lists have the same sum if their terms agree, and the longer one's extra terms are 0.
proof fn same_terms<A: Exact, B: Exact>(a: [A], f: fn(A) -> Int, b: [B], g: fn(B) -> Int) {
  require a.size <= b.size
  require every i in 0..b.size {
    g(b[i]) == if i < a.size { f(a[i]) } else { 0 }
  }

  claim a.sum(f) == b.sum(g)
}

proof fn same_voided(was: Ledger, now: Ledger, year: Year, buyer: Text?) {
  require now.extends(was) and voids_nothing(was, now, year)
  claim voided_from(now, year, buyer) == voided_from(was, year, buyer)

  same_terms(
    was.lots,
    lot => if lot.year == year and buyer_of(was, lot) == buyer { lot.voided } else { 0 },
    now.lots,
    lot => if lot.year == year and buyer_of(now, lot) == buyer { lot.voided } else { 0 },
  )
}

proof fn same_given(was: Ledger, now: Ledger, year: Year, buyer: Text?) {
  require now.extends(was)
    and every index in was.lots.size..now.lots.size { now.lots[index].year != year }
  claim given_to(now, year, buyer) == given_to(was, year, buyer)

  same_terms(
    was.lots,
    lot => if lot.year == year and buyer_of(was, lot) == buyer {
      lot.last - lot.first + 1
    } else {
      0
    },
    now.lots,
    lot => if lot.year == year and buyer_of(now, lot) == buyer {
      lot.last - lot.first + 1
    } else {
      0
    },
  )
}
