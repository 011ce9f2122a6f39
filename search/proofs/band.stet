// Why a band's floor is true. The distance to each number of steps is at least the band's cost for
// that number, or else at least the cost of leaving the band.
part of band

spec fn Band.is_at_most(self, passed: Int, limit: Int) -> Bool {
  @floor <= limit or (@costs.get(passed - @first) is some(cost) and cost <= limit)
}

// Whether the band lies within the sequence, and its floor covers going past its last step.
spec fn Band.is_closed(self, turns: [Turn]) -> Bool {
  last = @first + @costs.size - 1
  @costs.size > 0
    and (last == turns.size or (last < turns.size and @floor <= @costs[@costs.size - 1]))
}

spec fn Band.is_true(self, prices: [Price], turns: [Turn], events: [Event], taken: Int) -> Bool {
  every passed in 0..=turns.size {
    @is_at_most(passed, distance(prices, turns, events, taken, passed))
  }
}

// Whether no hop reaches a place in a band that begins at `first` for less than its cost there.
spec fn Band.leads_to(
  self,
  turns: [Turn],
  name: NameId,
  extra_cost: Int,
  first: Int,
  costs: [Int],
  at: Int,
) -> Bool {
  cost = costs.get(at) else return false
  before = first + at - @first
  (if @costs.get(before) is some(from) { cost <= from + extra_cost })
    and if turns.get(first + at - 1) is some(turn) {
      (if costs.get(at - 1) is some(from) { cost <= from + turn.skip_cost })
        and if turn.name == name and @costs.get(before - 1) is some(from) { cost <= from }
    }
}

// Whether this is an earlier band, after one more event.
spec fn Band.comes_after(
  self,
  earlier: Band,
  turns: [Turn],
  name: NameId,
  extra_cost: Int,
) -> Bool {
  @is_closed(turns)
    and @costs.size == earlier.costs.size
    and @floor <= earlier.floor
    and (@first == earlier.first or (@first == earlier.first + 1 and @floor <= earlier.costs[0]))
    and every at in 0..@costs.size {
      earlier.leads_to(turns, name, extra_cost, @first, @costs, at)
    }
}

spec fn cost_of_skipping(turns: [Turn]) -> Int { turns.sum(turn => turn.skip_cost) }
