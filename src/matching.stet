// Shares out replacement credits among buyers who each accept only some years.
//
// Serving one buyer at a time isn't enough, since an easygoing buyer could take the only year that
// another accepts. So this is a maximum flow, which moves a buyer to another supply to make room.
part stock_first, proofs/matching

import time { Year }
import ./values { Count, Credits }

// A future supply can only be promised. Any other is in stock.
pub data Supply { year: Year, credits: Credits, is_future: Bool = false }

pub data Need { accepts: List<Year>, credits: Credits }

// `need` and `supply` are positions in the lists that `allocate` was given.
pub data Allocation { need: Size, supply: Size, credits: Count }

// Meets as much need as the supplies allow. Among the ways to do that, it uses up earlier supplies
// first, and fills earlier needs first. The result is in order of need, and then of supply.
pub fn allocate(supplies: [Supply], needs: [Need]) -> List<Allocation> {
  claim every index, supply in supplies { given_by(result, index) <= supply.credits }

  // A need goes short only if each supply that it accepts is used up.
  claim every index, supply in supplies {
    given_by(result, index) == supply.credits or every position, need in needs {
      if need.accepts.has(supply.year) { given_to(result, position) == need.credits }
    }
  }

  var plan = Plan.new(supplies, needs)
  for index, supply in supplies {
    invariant plan.is_for(supplies, needs)
    invariant every later in index..supplies.size { plan.drawn_from(later) == 0 }

    // Swaps leave an earlier supply's total as it was, so one that's done with stays so.
    invariant every done in 0..index { plan.is_done_with(supplies, needs, done) }

    var left = Int(supply.credits)
    while left > 0 and plan.best_route(index) is some(route) {
      invariant plan.is_for(supplies, needs)
      invariant every done in 0..index { plan.is_done_with(supplies, needs, done) }
      invariant left >= 0 and plan.drawn_from(index) == supply.credits - left

      left -= plan.send(route, left)
    }
  }

  var allocations = plan.allocations()
  allocations.sort_by(allocation => (allocation.need, allocation.supply))
  allocations
}

type Plan {
  // For each need, the credits that it still lacks and the supplies that it accepts.
  unmet: List<Credits> = [],
  accepted: List<List<Size>> = [],
  // The credits that each (need, supply) has so far.
  drawn: Map<(Size, Size), Credits> = Map(),
  // `waiting[a]` has the needs that accept supply a, earliest last. `movable[a][b]` has those that
  // accept a and draw on b. An entry is dropped when it comes to the top, if it's no longer true or
  // if no later search could use it.
  waiting: List<List<Size>>,
  movable: List<Map<Size, List<Size>>>,
}

// A need takes credits from one supply, and gives up as many of another.
data Swap { need: Size, takes: Size, frees: Size }

// After the swaps, there are credits to spare in `supply`, which `need` accepts.
data Route { swaps: List<Swap>, supply: Size, need: Size }

// `reached` has the supplies that a search came to, nearest first. `reached_by` has the swap that
// frees credits of each but the first.
data Search { reached: List<Size>, reached_by: Map<Size, Swap> = Map() }

fn Plan.new(supplies: [Supply], needs: [Need]) -> Plan {
  claim result.is_for(supplies, needs) and result.drawn.is_empty()

  var plan = Plan {
    waiting: List.filled(supplies.size, []),
    movable: List.filled(supplies.size, Map()),
  }

  for index, need in needs {
    invariant plan.is_for(supplies, needs[..index]) and plan.drawn.is_empty()

    var accepted = List<Size>()
    for position, supply in supplies {
      invariant plan.waiting.size == supplies.size and every done in 0..position {
        if need.accepts.has(supplies[done].year) { plan.waiting[done].has(index) }
      }

      if not need.accepts.has(supply.year) { continue }
      accepted.push(position)
      plan.waiting[position].push(index)
    }

    plan.unmet.push(need.credits)
    plan.accepted.push(accepted)
  }

  for edit queue in plan.waiting { queue.reverse() }
  plan
}

// Finds the earliest unmet need that credits from `start` can help, by the fewest swaps.
fn Plan.best_route(edit self, start: Size) -> Route? {
  claim @only_tidies(old self)
  claim if result is some(route) {
    is_chain(route.swaps, route.supply, start)
  } else {
    every need: Int { not (old self).is_waiting(need, start) }
  }

  search = @search(start, goals: [], may_swap: _ => true)
  var best: Route? = none
  for at, supply in search.reached {
    invariant @only_tidies(old self)
    invariant at == 0
      or best is not none
      or every need: Int { not (old self).is_waiting(need, start) }
    invariant if best is some(route) { search.reached.has(route.supply) }

    if @earliest_waiting(supply) is some(need)
        and (best is none or best is some(b) and need < b.need) {
      best = Route { swaps: [], supply, need }
    }
  }

  route = try best
  Route { ..route, swaps: search.swaps_to(route.supply) }
}

fn Plan.earliest_waiting(edit self, supply: Size) -> Size? {
  claim @only_tidies(old self)
  claim if result is none {
    every need: Int { not (old self).is_waiting(need, supply) }
  }

  edit queue = @waiting[supply]
  while queue.last() is some(need) and @unmet[need] == 0 { _ = queue.pop() }
  queue.last()
}

// Finds the supplies whose credits could be freed by drawing on `start`, and stops at the first of
// the `goals`. A swap that `may_swap` refuses is forgotten, so no later search may allow it.
fn Plan.search(edit self, start: Size, goals: [Size], may_swap: fn(Swap) -> Bool) -> Search {
  claim @only_tidies(old self) and result.is_from(start)

  var search = Search { reached: [start] }, next = 0
  while next < search.reached.size {
    invariant @only_tidies(old self) and search.is_from(start)

    takes = search.reached[next]
    next += 1
    for frees, edit movers in @movable[takes] {
      if frees == start or search.reached_by.has(frees) { continue }
      while movers.last() is some(need)
          and (not may_swap(Swap { need, takes, frees }) or held(@drawn, need, frees) == 0) {
        _ = movers.pop()
      }

      need = movers.last() else continue
      search.reached_by[frees] = Swap { need, takes, frees }
      search.reached.push(frees)
      if goals.has(frees) { return search }
    }
  }

  search
}

// The fewest swaps that free credits of a supply that was reached. The last draws on the start.
fn Search.swaps_to(self, supply: Size) -> List<Swap> {
  claim every start: Int {
    if @is_from(start) and @reached.has(supply) { is_chain(result, supply, start) }
  }

  var swaps = List<Swap>(), short = supply
  while @reached_by.get(short) is some(step) {
    invariant every start: Int {
      if @is_from(start) and @reached.has(supply) {
        is_chain(swaps, supply, short) and @reached.has(short)
      }
    }

    swaps.push(step)
    short = step.takes
  }

  swaps
}

// Sends as many credits along the route as it can carry, up to `limit`, and returns how many.
fn Plan.send(edit self, route: Route, limit: Credits) -> Int {
  proved require is_chain(route.swaps, route.supply, route.start())
  claim 0 <= result <= limit and @waiting == old @waiting
  claim every supply: Int {
    @drawn_from(supply)
      == (old self).drawn_from(supply) + if supply == route.start() { result } else { 0 }
  }

  claim @unmet.size == old @unmet.size and every need, unmet in @unmet {
    unmet <= (old @unmet)[need]
      and unmet + @drawn_for(need) == (old @unmet)[need] + (old self).drawn_for(need)
  }

  credits = @make_swaps(route.swaps, min(limit, @unmet[route.need]))
  @draw(route.need, route.supply, credits)
  @unmet[route.need] -= credits
  credits
}

// Makes each swap for as many credits as all of them can, up to `limit`, and returns how many.
fn Plan.make_swaps(edit self, swaps: [Swap], limit: Credits) -> Int {
  claim 0 <= result <= limit and @waiting == old @waiting and @unmet == old @unmet
  claim every need: Int { @drawn_for(need) == (old self).drawn_for(need) }
  claim if links_up(swaps) { @has_shifted(old self, swaps, result) }

  var credits = Int(limit)
  for step in swaps { credits = min(credits, held(@drawn, step.need, step.frees)) }
  for at, step in swaps {
    invariant every need: Int { @drawn_for(need) == (old self).drawn_for(need) }
    invariant if links_up(swaps) { @has_shifted(old self, swaps[..at], credits) }

    @drawn.get_or_insert((step.need, step.frees), 0) -= credits
    @draw(step.need, step.takes, credits)
  }

  credits
}

// It takes just `Plan.drawn`, so that a search can call it while it edits `Plan.movable`.
fn held(drawn: Map<(Size, Size), Credits>, need: Size, supply: Size) -> Credits {
  drawn.get((need, supply)) else 0
}

fn Plan.draw(edit self, need: Size, supply: Size, credits: Credits) {
  claim every one: Int {
    @drawn_from(one) == (old self).drawn_from(one) + if one == supply { credits } else { 0 }
  }

  claim every one: Int {
    @drawn_for(one) == (old self).drawn_for(one) + if one == need { credits } else { 0 }
  }

  edit drawn = @drawn.get_or_insert((need, supply), 0)
  if drawn == 0 {
    for other in @accepted[need] { @movable[other].get_or_insert(supply, []).push(need) }
  }

  drawn += credits
}

fn Plan.allocations(self) -> List<Allocation> {
  claim every supply: Int { given_by(result, supply) == @drawn_from(supply) }
  claim every need: Int { given_to(result, need) == @drawn_for(need) }

  var allocations = List<Allocation>()
  for (need, supply), credits in @drawn {
    if credits > 0 { allocations.push(Allocation { need, supply, credits }) }
  }

  allocations
}
