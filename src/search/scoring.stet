// What it means for one rounding to beat another. The search's claims are stated in these terms.
part of problem

pub spec fn Run.has(self, journey: Int) -> Bool { @start <= journey < @end }

// It's 1 if the journey takes this segment, and otherwise 0.
pub spec fn Leg.times_taken(self, journey: Int) -> Int { @journeys.count(run => run.has(journey)) }

// The steps that a journey gets from the first `count` segments.
pub spec fn Problem.total(self, rounding: [Steps], journey: Int, count: Int) -> Int {
  decreases count

  if not 0 < count <= min(@legs.size, rounding.size) { return 0 }
  @total(rounding, journey, count - 1) + @legs[count - 1].times_taken(journey) * rounding[count - 1]
}

// The score of the first `count` journeys.
pub spec fn Problem.score(self, rounding: [Steps], count: Int) -> Score {
  decreases count

  if not 0 < count <= @targets.size { return Score { outside: 0, excess: 0, lost: 0 } }
  total = @total(rounding, count - 1, @legs.size)
  @score(rounding, count - 1).plus(@targets[count - 1].score(total))
}

// Each segment's length is in its interval.
pub spec fn fits(rounding: [Steps], intervals: [Interval]) -> Bool {
  rounding.size == intervals.size
    and every segment, steps in rounding { intervals[segment].has(steps) }
}

pub spec fn Problem.allows(self, rounding: [Steps]) -> Bool {
  rounding.size == @legs.size
    and every segment, steps in rounding { @legs[segment].allowed.has(steps) }
}

// A journey gets a new sign unless one that's up shows its total.
pub spec fn Problem.slots(self, rounding: [Steps]) -> [Slot] {
  range_list(0, @targets.size).map(journey => Slot {
    post: @posts[journey],
    is_new: @targets[journey].posted.count_of(@total(rounding, journey, @legs.size)) == 0,
  })
}

pub spec fn Problem.money(self, rounding: [Steps]) -> Int {
  money_for(@slots(rounding), @always_visited, @prices)
}

pub spec fn Problem.standing(self, rounding: [Steps]) -> Standing {
  money = @money(rounding)
  over_budget = if @prices is some(prices) { prices.exact_over_budget(money) } else { 0 }
  Standing { over_budget, money, score: @score(rounding, @targets.size) }
}

pub spec fn Problem.is_no_better(self, rounding: [Steps], rank: Rank) -> Bool {
  rank.standing().is_at_most(@standing(rounding))
}

pub spec fn Problem.has_nothing_better(self, rank: Rank) -> Bool {
  every rival: List<Steps> {
    if @allows(rival) { @is_no_better(rival, rank) }
  }
}

pub spec fn Problem.is_as_good(self, rounding: [Steps], rival: [Steps]) -> Bool {
  @standing(rounding).is_at_most(@standing(rival))
}

pub spec fn Problem.cannot_beat(self, rounding: [Steps]) -> Bool {
  every rival: List<Steps> {
    if @allows(rival) { @is_as_good(rounding, rival) }
  }
}
