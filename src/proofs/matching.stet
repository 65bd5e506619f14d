// The terms for claims about allocations, and about the plan that they come from.
part of matching

pub spec fn given_by(allocations: [Allocation], supply: Int) -> Int {
  allocations.sum(made => if made.supply == supply { made.credits } else { 0 })
}

pub spec fn given_to(allocations: [Allocation], need: Int) -> Int {
  allocations.sum(made => if made.need == need { made.credits } else { 0 })
}

// Whether each swap makes up for the one before it.
spec fn links_up(swaps: [Swap]) -> Bool {
  every at in 1..swaps.size { swaps[at].frees == swaps[at - 1].takes }
}

// Whether the swaps free credits of one supply, and draw as many on another.
spec fn is_chain(swaps: [Swap], freed: Int, drawn: Int) -> Bool {
  links_up(swaps)
    and (swaps.first()?.frees else freed) == freed
    and (swaps.last()?.takes else freed) == drawn
}

// The supply whose credits the route uses up.
spec fn Route.start(self) -> Int { @swaps.last()?.takes else @supply }

// Whether every supply that it reached can be traced back to `start`.
spec fn Search.is_from(self, start: Int) -> Bool {
  @reached.size > 0
    and @reached[0] == start
    and every one in @reached { one == start or @reached_by.has(one) }
    and every one, step in @reached_by { step.frees == one and @reached.has(step.takes) }
}

// Whether these credits have gone from the supply that the swaps free to the one that they draw on.
spec fn Plan.has_shifted(self, was: Plan, swaps: [Swap], credits: Int) -> Bool {
  every supply: Int {
    @drawn_from(supply)
        + (if swaps.first() is some(step) and step.frees == supply { credits } else { 0 })
      == was.drawn_from(supply)
        + if swaps.last() is some(step) and step.takes == supply { credits } else { 0 }
  }
}

spec fn Plan.drawn_from(self, supply: Int) -> Int {
  @drawn.entry_list().sum(entry => if entry.key.1 == supply { entry.value } else { 0 })
}

spec fn Plan.drawn_for(self, need: Int) -> Int {
  @drawn.entry_list().sum(entry => if entry.key.0 == need { entry.value } else { 0 })
}

spec fn Plan.is_waiting(self, need: Int, supply: Int) -> Bool {
  (@unmet.get(need) else 0) > 0
    and @waiting.get(supply) is some(queue)
    and queue.any(one => one == need)
}

// Whether it knows what each need lacks, and has it waiting for every supply that it accepts.
spec fn Plan.is_for(self, supplies: [Supply], needs: [Need]) -> Bool {
  @unmet.size == needs.size and every index, need in needs {
    @unmet[index] + @drawn_for(index) == need.credits and every position, supply in supplies {
      if @unmet[index] > 0 and need.accepts.has(supply.year) { @is_waiting(index, position) }
    }
  }
}

// Whether a supply is used up, or has more than those who accept it want.
spec fn Plan.is_done_with(self, supplies: [Supply], needs: [Need], position: Int) -> Bool {
  supply = supplies.get(position) else return false
  @drawn_from(position) == supply.credits
    or @drawn_from(position) < supply.credits and every index, need in needs {
      if need.accepts.has(supply.year) { @unmet.get(index) == 0 }
    }
}

// Whether nothing has changed, but for entries that were dropped and won't be missed.
spec fn Plan.only_tidies(self, was: Plan) -> Bool {
  @unmet == was.unmet and identical(@drawn, was.drawn) and every need: Int {
    every supply: Int {
      if was.is_waiting(need, supply) { @is_waiting(need, supply) }
    }
  }
}
