// Shares out replacement credits among buyers who each accept only some years.
//
// Serving one buyer at a time isn't enough, since an easygoing buyer could take the only year that
// another accepts. So this is a maximum flow, which moves a buyer to another supply to make room.
part stock_first, proofs/matching

import time { Year }
import ./values { Count, Credits }

// A future supply can only be promised. Any other is in stock.
pub data Supply { year: Year, credits: Credits, is_future: Bool = false }

pub data Need { accepts: List<Year>, credits: Credits }

// `need` and `supply` are positions in the lists that `allocate` was given.
pub data Allocation { need: Size, supply: Size, credits: Count }

// Meets as much need as the supplies allow. Among the ways to do that, it uses up earlier supplies
// first, and fills earlier needs first. The result is in order of need, and then of supply.
pub fn allocate(supplies: [Supply], needs: [Need]) -> List<Allocation> {
  claim every index, supply in supplies { given_by(result, index) <= supply.credits }

  // A need goes short only if each supply that it accepts is used up.
  claim every index, supply in supplies {
    given_by(result, index) == supply.credits or every position, need in needs {
      if need.accepts.has(supply.year) { given_to(result, position) == need.credits }
    }
  }

  var plan = Plan.new(supplies, needs)
  for index, supply in supplies {
    invariant plan.is_for(supplies, needs)
    invariant every done in 0..index { plan.is_done_with(supplies, needs, done) }
    invariant every later in index..supplies.size { plan.drawn_from(later) == 0 }

    var left = Int(supply.credits)
    while left > 0 and plan.best_route(index) is some(route) {
      invariant plan.is_for(supplies, needs)
      invariant every done in 0..index { plan.is_done_with(supplies, needs, done) }
      invariant left >= 0 and plan.drawn_from(index) == supply.credits - left
      invariant every later in index + 1..supplies.size { plan.drawn_from(later) == 0 }

      left -= plan.send(route, left)
    }
  }

  var allocations = List<Allocation>()
  for (need, supply), credits in plan.drawn {
    if credits > 0 { allocations.push(Allocation { need, supply, credits }) }
  }

  prove every supply: Int { given_by(allocations, supply) == plan.drawn_from(supply) }
  prove every need: Int { given_to(allocations, need) == plan.drawn_for(need) }
  allocations.sort_by(allocation => (allocation.need, allocation.supply))
  allocations
}

type Plan {
  // For each need, the credits that it still lacks and the supplies that it accepts.
  unmet: List<Credits> = [],
  accepted: List<List<Size>> = [],
  // The credits that each (need, supply) has so far.
  drawn: Map<(Size, Size), Credits> = Map(),
  // `waiting[a]` has the needs that accept supply a, earliest last. `movable[a][b]` has those that
  // accept a and draw on b. An entry that's no longer true is dropped when it comes to the top.
  waiting: List<List<Size>>,
  movable: List<Map<Size, List<Size>>>,
}

// A need takes credits from one supply, and gives up as many of another.
data Swap { need: Size, takes: Size, frees: Size }

// After the swaps, there are credits to spare in `supply`, which `need` accepts.
data Route { swaps: List<Swap>, supply: Size, need: Size }

fn Plan.new(supplies: [Supply], needs: [Need]) -> Plan {
  claim result.is_for(supplies, needs) and result.drawn.is_empty()

  var plan = Plan {
    waiting: List.filled(supplies.size, []),
    movable: List.filled(supplies.size, Map()),
  }

  for index, need in needs {
    invariant plan.is_for(supplies, needs[..index]) and plan.drawn.is_empty()

    var accepted = List<Size>()
    for position, supply in supplies {
      invariant plan.waiting.size == supplies.size and every done in 0..position {
        if need.accepts.has(supplies[done].year) { plan.waiting[done].has(index) }
      }

      if not need.accepts.has(supply.year) { continue }
      accepted.push(position)
      plan.waiting[position].push(index)
    }

    plan.unmet.push(need.credits)
    plan.accepted.push(accepted)
  }

  for edit queue in plan.waiting { queue.reverse() }
  plan
}

// Finds the earliest unmet need that credits from `start` can help, by the fewest swaps.
fn Plan.best_route(edit self, start: Size) -> Route? {
  claim @only_tidies(old self)
  claim if result is some(route) {
    route.is_chain() and route.short_after(route.swaps.size) == start
  } else {
    every need: Int { not (old self).is_waiting(need, start) }
  }

  var reached: List<Size> = [start], reached_by = Map<Size, Swap>(), best: Route? = none
  var next = 0
  while next < reached.size {
    invariant @only_tidies(old self) and reached.first() == start
    invariant next == 0
      or best is not none
      or every need: Int { not (old self).is_waiting(need, start) }
    invariant every one in reached { one == start or reached_by.has(one) }
    invariant every one, step in reached_by { step.frees == one and reached.has(step.takes) }
    invariant if best is some(route) { route.swaps.is_empty() and reached.has(route.supply) }

    supply = reached[next]
    next += 1
    if @earliest_waiting(supply) is some(need)
        and (best is none or best is some(b) and need < b.need) {
      best = Route { swaps: [], supply, need }
    }

    for other, edit movers in @movable[supply] {
      if other == start or reached_by.has(other) { continue }
      while movers.last() is some(need) and @drawn.get((need, other)) == 0 { _ = movers.pop() }
      need = movers.last() else continue
      reached_by[other] = Swap { need, takes: supply, frees: other }
      reached.push(other)
    }
  }

  var route = try best
  var supply = route.supply
  while reached_by.get(supply) is some(step) {
    invariant route.is_chain() and route.short_after(route.swaps.size) == supply

    route.swaps.push(step)
    supply = step.takes
  }

  route
}

fn Plan.earliest_waiting(edit self, supply: Size) -> Size? {
  claim @only_tidies(old self)
  claim if result is none {
    every need: Int { not (old self).is_waiting(need, supply) }
  }

  edit queue = @waiting[supply]
  while queue.last() is some(need) and @unmet[need] == 0 { _ = queue.pop() }
  queue.last()
}

// Sends as many credits along the route as it can carry, up to `limit`, and returns how many.
fn Plan.send(edit self, route: Route, limit: Credits) -> Int {
  proved require route.is_chain()
  claim 0 <= result <= limit and @waiting == old @waiting
  claim every supply: Int {
    @drawn_from(supply)
      == (old self).drawn_from(supply)
        + if supply == route.short_after(route.swaps.size) { result } else { 0 }
  }

  claim @unmet.size == old @unmet.size and every need, unmet in @unmet {
    unmet <= (old @unmet)[need]
      and unmet + @drawn_for(need) == (old @unmet)[need] + (old self).drawn_for(need)
  }

  var credits = min(limit, @unmet[route.need])
  for step in route.swaps {
    held = @drawn.get((step.need, step.frees)) else panic("a swap frees credits that were drawn")
    credits = min(credits, held)
  }

  for at, step in route.swaps {
    invariant every need: Int { @drawn_for(need) == (old self).drawn_for(need) }
    invariant every supply: Int {
      @drawn_from(supply) + (if supply == route.supply { credits } else { 0 })
        == (old self).drawn_from(supply) + if supply == route.short_after(at) { credits } else { 0 }
    }

    @drawn.get_or_insert((step.need, step.frees), 0) -= credits
    @draw(step.need, step.takes, credits)
  }

  @draw(route.need, route.supply, credits)
  @unmet[route.need] -= credits
  credits
}

fn Plan.draw(edit self, need: Size, supply: Size, credits: Int) {
  claim every one: Int {
    @drawn_from(one) == (old self).drawn_from(one) + if one == supply { credits } else { 0 }
  }

  claim every one: Int {
    @drawn_for(one) == (old self).drawn_for(one) + if one == need { credits } else { 0 }
  }

  edit drawn = @drawn.get_or_insert((need, supply), 0)
  if drawn == 0 {
    for other in @accepted[need] { @movable[other].get_or_insert(supply, []).push(need) }
  }

  drawn += credits
}
