import random

fn allocated(supplies: [(Year, Credits)], needs: [(List<Year>, Credits)]) -> List<(Int, Int, Int)> {
  allocate(
    supplies.map(((year, credits)) => Supply { year, credits }),
    needs.map(((accepts, credits)) => Need { accepts, credits }),
  ).map(allocation => (Int(allocation.need), Int(allocation.supply), Int(allocation.credits)))
}

test "an easygoing buyer makes room for a strict one" {
  expect allocated([(2021, 5), (2022, 5)], [([2021, 2022], 5), ([2021], 3)])
    == [(0, 0, 2), (0, 1, 3), (1, 0, 3)]
}

test "making room can take several swaps" {
  expect allocated([(1, 4), (2, 4), (3, 4)], [([1, 2], 4), ([2, 3], 4), ([1], 4)])
    == [(0, 1, 4), (1, 2, 4), (2, 0, 4)]
}

test "scarce credits go to the earliest need that accepts them" {
  expect allocated([(2021, 5)], [([], 9), ([2021, 2021], 4), ([2021], 4)]) == [(1, 0, 4), (2, 0, 1)]
  expect allocated([], [([2021], 4)]) == []
}

// By the max-flow min-cut theorem, the most that can be met is the least, over each set of years,
// of the supply in those years plus the needs that accept some other year.
fn most_that_can_be_met(supplies: [Supply], needs: [Need]) -> Int {
  var least = Int.max_value()
  for set in 0..32 {
    supplied = supplies.sum(supply => if is_in(set, supply.year) { Int(supply.credits) } else { 0 })
    others = needs.filter(need => not need.accepts.all(year => is_in(set, year)))
    least = min(least, supplied + others.sum(need => Int(need.credits)))
  }

  least
}

fn is_in(set: Int, year: Year) -> Bool { ((set >> year) & 1) == 1 }

test "no supply or need could be better served without robbing an earlier one" (seed: u64) {
  var rng = random.new(seed)
  years: List<Year> = [0, 1, 2, 3, 4]
  for _ in 0..10 {
    supplies =
      List.filled_by(rng.below(8), _ => Supply { year: rng.below(5), credits: rng.below(12) })
    needs = List.filled_by(rng.below(10), _ => Need {
      accepts: years.filter(_ => rng.below(5) < 2),
      credits: rng.below(9),
    })

    allocations = allocate(supplies, needs)
    expect allocations.all(made => needs[made.need].accepts.has(supplies[made.supply].year))

    for index, supply in supplies {
      expect total(allocations.filter(made => made.supply == index)) <= supply.credits
      expect total(allocations.filter(made => made.supply <= index))
        == most_that_can_be_met(supplies[..index + 1], needs)
    }

    for index, need in needs {
      expect total(allocations.filter(made => made.need == index)) <= need.credits
      expect total(allocations.filter(made => made.need <= index))
        == most_that_can_be_met(supplies, needs[..index + 1])
    }
  }
}

fn total(allocations: [Allocation]) -> Int { allocations.sum(made => Int(made.credits)) }

// Years from 3 on are future ones.
fn drawn_supplies(edit rng: random.Rng) -> List<Supply> {
  stock = List.filled_by(rng.below(5), _ => Supply { year: rng.below(3), credits: rng.below(12) })
  stock + [3, 4].map(year => Supply { year, credits: rng.below(20), is_future: true })
}

test "putting stock first changes no need's total, and nothing else unless an earlier need gains" (
  seed: u64,
) {
  var rng = random.new(seed)
  years: List<Year> = [0, 1, 2, 3, 4]
  for _ in 0..20 {
    supplies = drawn_supplies(edit rng)
    needs = List.filled_by(rng.below(12), _ => Need {
      accepts: years.filter(_ => rng.below(2) == 0),
      credits: rng.below(9),
    })

    plain = allocate(supplies, needs)
    traded = allocate_stock_first(supplies, needs)
    expect by_need(traded, needs) == by_need(plain, needs)
    for index, supply in supplies {
      if supply.is_future { continue }
      expect total(traded.filter(made => made.supply == index))
        == total(plain.filter(made => made.supply == index))
    }

    expect traded == plain
      or by_need(traded.filter(made => not supplies[made.supply].is_future), needs)
        > by_need(plain.filter(made => not supplies[made.supply].is_future), needs)
  }
}

fn by_need(allocations: [Allocation], needs: [Need]) -> List<Int> {
  List.filled_by(needs.size, need => total(allocations.filter(made => made.need == need)))
}
