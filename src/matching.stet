// Shares out replacement credits among buyers who each accept only some years.
//
// Serving one buyer at a time isn't enough, since an easygoing buyer could take the only year that
// another accepts. So this is a maximum flow, which moves a buyer to another supply to make room.
import time { Year }
import ./ledger { Count }
import ./stoves { Credits }

pub data Supply { year: Year, credits: Credits }
pub data Need { accepts: List<Year>, credits: Credits }

// `need` and `supply` are positions in the lists that `allocate` was given.
pub data Allocation { need: Size, supply: Size, credits: Count }

// Meets as much need as the supplies allow. Among the ways to do that, it uses up earlier supplies
// first, and fills earlier needs first. The result is in order of need, and then of supply.
pub fn allocate(supplies: [Supply], needs: [Need]) -> List<Allocation> {
  var plan = Plan.new(supplies, needs)
  for index, supply in supplies {
    var left = Int(supply.credits)
    while left > 0 and plan.best_route(index) is some(route) { left -= plan.send(route, left) }
  }

  var allocations = List<Allocation>()
  for (need, supply), credits in plan.drawn {
    if credits > 0 { allocations.push(Allocation { need, supply, credits }) }
  }

  allocations.sort_by(allocation => (allocation.need, allocation.supply))
  allocations
}

type Plan {
  // For each need, the credits that it still lacks and the supplies that it accepts.
  unmet: List<Int> = [],
  accepted: List<List<Size>> = [],
  // The credits that each (need, supply) has so far.
  drawn: Map<(Size, Size), Int> = Map(),
  // `waiting[a]` has the needs that accept supply a, earliest last. `movable[a][b]` has those that
  // accept a and draw on b. An entry that's no longer true is dropped when it comes to the top.
  waiting: List<List<Size>>,
  movable: List<Map<Size, List<Size>>>,
}

// A need takes credits from one supply, and gives up as many of another.
data Swap { need: Size, takes: Size, frees: Size }

// After the swaps, there are credits to spare in `supply`, which `need` accepts.
data Route { swaps: List<Swap>, supply: Size, need: Size }

fn Plan.new(supplies: [Supply], needs: [Need]) -> Plan {
  var plan = Plan {
    waiting: List.filled(supplies.size, []),
    movable: List.filled(supplies.size, Map()),
  }

  for index, need in needs {
    var accepted = List<Size>()
    for position, supply in supplies {
      if not need.accepts.has(supply.year) { continue }
      accepted.push(position)
      plan.waiting[position].push(index)
    }

    plan.unmet.push(need.credits)
    plan.accepted.push(accepted)
  }

  for edit queue in plan.waiting { queue.reverse() }
  plan
}

// Finds the earliest unmet need that credits from `start` can help, by the fewest swaps.
fn Plan.best_route(edit self, start: Size) -> Route? {
  var reached: List<Size> = [start], reached_by = Map<Size, Swap>(), best: Route? = none
  var next = 0
  while next < reached.size {
    supply = reached[next]
    next += 1
    if @earliest_waiting(supply) is some(need)
        and (best is none or best is some(b) and need < b.need) {
      best = Route { swaps: [], supply, need }
    }

    for other, edit movers in @movable[supply] {
      if other == start or reached_by.has(other) { continue }
      while movers.last() is some(need) and @drawn.get((need, other)) == 0 { _ = movers.pop() }
      need = movers.last() else continue
      reached_by[other] = Swap { need, takes: supply, frees: other }
      reached.push(other)
    }
  }

  var route = try best
  var supply = route.supply
  while reached_by.get(supply) is some(step) {
    route.swaps.push(step)
    supply = step.takes
  }

  route
}

fn Plan.earliest_waiting(edit self, supply: Size) -> Size? {
  edit queue = @waiting[supply]
  while queue.last() is some(need) and @unmet[need] == 0 { _ = queue.pop() }
  queue.last()
}

// Sends as many credits along the route as it can carry, up to `limit`, and returns how many.
fn Plan.send(edit self, route: Route, limit: Int) -> Int {
  var credits = min(limit, @unmet[route.need])
  for step in route.swaps {
    held = @drawn.get((step.need, step.frees)) else panic("a swap frees credits that were drawn")
    credits = min(credits, held)
  }

  for step in route.swaps {
    @drawn.get_or_insert((step.need, step.frees), 0) -= credits
    @draw(step.need, step.takes, credits)
  }

  @draw(route.need, route.supply, credits)
  @unmet[route.need] -= credits
  credits
}

fn Plan.draw(edit self, need: Size, supply: Size, credits: Int) {
  edit drawn = @drawn.get_or_insert((need, supply), 0)
  if drawn == 0 {
    for other in @accepted[need] { @movable[other].get_or_insert(supply, []).push(need) }
  }

  drawn += credits
}
