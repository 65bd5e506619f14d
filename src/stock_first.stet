// Decides which needs are met from stock, and which only by a promise, which may yet fail.
part of matching

// Meets as much of each need as `allocate` does, and uses as much of each supply that's in stock.
// Within that, the earliest need gets all that it can from stock, then the next, and so on. The
// rest comes from the earliest future supplies that can give it. Stock has to be listed before
// those.
pub fn allocate_stock_first(supplies: [Supply], needs: [Need]) -> List<Allocation> {
  claim every index, supply in supplies { given_by(result, index) <= supply.credits }

  // A need goes short only if each supply that it accepts is used up.
  claim every index, supply in supplies {
    given_by(result, index) == supply.credits or every position, need in needs {
      if need.accepts.has(supply.year) { given_to(result, position) == need.credits }
    }
  }

  cover = allocate(supplies, needs)
  from_stock = stock_after_trades(supplies, needs, cover) else return cover

  var left = copy supplies, unmet = copy needs
  for at, made in from_stock {
    invariant left.size == supplies.size and every index, supply in supplies {
      left[index].year == supply.year
        and left[index].credits == supply.credits - given_by(from_stock[..at], index)
    }

    invariant unmet.size == needs.size and every index, need in needs {
      unmet[index].accepts == need.accepts
        and unmet[index].credits == need.credits - given_to(from_stock[..at], index)
    }

    left[made.supply].credits -= made.credits
    unmet[made.need].credits -= made.credits
  }

  var allocations = from_stock + allocate(left, unmet)
  allocations.sort_by(allocation => (allocation.need, allocation.supply))
  allocations
}

// Each need in turn trades its promises for stock, for as long as later needs can take them on.
// Returns who then has the stock, or none if `cover` leaves nothing to trade.
fn stock_after_trades(supplies: [Supply], needs: [Need], cover: [Allocation]) -> List<Allocation>? {
  promises = cover.count(made => supplies[made.supply].is_future)
  if promises == 0 or promises == cover.size { return none }

  var trades = Trades.new(supplies, needs, cover), has_traded = false
  for need in 0..needs.size {
    if trades.serve(need) { has_traded = true }
  }

  if not has_traded { return none }

  trades.plan.allocations().filter(made => not supplies[made.supply].is_future)
}

type Trades {
  plan: Plan,
  is_future: List<Bool>,
  // For a future supply, the set that a search from it reached when it last failed. No later search
  // from it can get outside that set, so a need that wants nothing inside is spared the search.
  //
  // When the search failed, no swap that it allowed led out of the set. A later need's ring is made
  // only of such swaps, its own included, so it can't enter the set and come out again. Nor can
  // another ring of the same need, which wants nothing inside. So every trade is wholly inside the
  // set or wholly outside it, and neither kind makes a new way out.
  within_reach: Map<Size, Set<Size>> = Map(),
}

fn Trades.new(supplies: [Supply], needs: [Need], cover: [Allocation]) -> Trades {
  var plan = Plan.new(supplies, needs), unused = supplies.map(supply => Int(supply.credits))
  for made in cover {
    plan.draw(made.need, made.supply, made.credits)
    unused[made.supply] -= made.credits
  }

  // One more need stands for the forecast that nobody is promised, so a trade can draw on that too.
  future = List.filled_by(supplies.size, at => Size(at)).filter(at => supplies[at].is_future)
  plan.accepted.push(future)
  for supply in future { plan.draw(needs.size, supply, unused[supply]) }

  Trades { plan, is_future: supplies.map(supply => supply.is_future) }
}

// Trades all of a need's promises that it can for stock, and returns whether there were any.
// The needs have to be served in order.
fn Trades.serve(edit self, need: Size) -> Bool {
  accepted = copy @plan.accepted[need]
  wanted = accepted.filter(supply => not @is_future[supply])
  var has_traded = false
  for promised in accepted.filter(supply => @is_future[supply]) {
    while held(@plan.drawn, need, promised) > 0 and @find(need, promised, wanted) is some(ring) {
      _ = @plan.make_swaps(ring, held(@plan.drawn, need, promised))
      has_traded = true
    }
  }

  has_traded
}

// Finds the shortest ring of swaps in which `need` frees `promised`, and takes one of `wanted`.
fn Trades.find(edit self, need: Size, promised: Size, wanted: [Size]) -> List<Swap>? {
  if @within_reach.get(promised) is some(reach) and not wanted.any(one => reach.has(one)) {
    return none
  }

  // Anyone may move within the stock, or within the future, but only a later need between them.
  // Needs are served in order, so one that's too early now is too early for every later search,
  // which can safely forget that swap.
  search = @plan.search(promised, goals: wanted, may_swap: step => {
    step.need > need or @is_future[step.takes] == @is_future[step.frees]
  })

  if search.reached.last() is some(found) and wanted.has(found) {
    var ring = search.swaps_to(found)
    ring.insert(0, Swap { need, takes: found, frees: promised })
    return ring
  }

  @within_reach[promised] = Set.of(search.reached)
  none
}
