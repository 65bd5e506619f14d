// The terms for claims about allocations, and about the plan that they come from.
part of matching

pub spec fn given_by(allocations: [Allocation], supply: Int) -> Int {
  allocations.sum(made => if made.supply == supply { made.credits } else { 0 })
}

pub spec fn given_to(allocations: [Allocation], need: Int) -> Int {
  allocations.sum(made => if made.need == need { made.credits } else { 0 })
}

// The supply that's short of credits once the first `swaps` swaps are made.
spec fn Route.short_after(self, swaps: Int) -> Int { @swaps.get(swaps - 1)?.takes else @supply }

// Whether each swap makes up for the one before it.
spec fn Route.is_chain(self) -> Bool {
  every at, step in @swaps { step.frees == @short_after(at) }
}

spec fn Plan.drawn_from(self, supply: Int) -> Int {
  @drawn.entry_list().sum(entry => if entry.key.1 == supply { entry.value } else { 0 })
}

spec fn Plan.drawn_for(self, need: Int) -> Int {
  @drawn.entry_list().sum(entry => if entry.key.0 == need { entry.value } else { 0 })
}

spec fn Plan.is_waiting(self, need: Int, supply: Int) -> Bool {
  (@unmet.get(need) else 0) > 0
    and @waiting.get(supply) is some(queue)
    and queue.any(one => one == need)
}

// Whether it knows what each need lacks, and has it waiting for every supply that it accepts.
spec fn Plan.is_for(self, supplies: [Supply], needs: [Need]) -> Bool {
  @unmet.size == needs.size and every index, need in needs {
    @unmet[index] + @drawn_for(index) == need.credits and every position, supply in supplies {
      if @unmet[index] > 0 and need.accepts.has(supply.year) { @is_waiting(index, position) }
    }
  }
}

// Whether a supply is used up, or has more than those who accept it want.
spec fn Plan.is_done_with(self, supplies: [Supply], needs: [Need], position: Int) -> Bool {
  supply = supplies.get(position) else return false
  @drawn_from(position) == supply.credits
    or @drawn_from(position) < supply.credits and every index, need in needs {
      if need.accepts.has(supply.year) { @unmet.get(index) == 0 }
    }
}

// Whether nothing has changed but entries that were no longer true.
spec fn Plan.only_tidies(self, was: Plan) -> Bool {
  @unmet == was.unmet and identical(@drawn, was.drawn) and every need: Int {
    every supply: Int {
      if was.is_waiting(need, supply) { @is_waiting(need, supply) }
    }
  }
}
