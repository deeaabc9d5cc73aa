// Why the exact search misses nothing. A region's bound is at most the score of any rounding in it,
// and each rounding is either no better than the best or still in a waiting branch.
part of exact

spec fn lows_of(intervals: [Interval]) -> [Steps] { intervals.map(interval => interval.low) }

spec fn highs_of(intervals: [Interval]) -> [Steps] { intervals.map(interval => interval.high) }

spec fn Reach.spans(self, problem: Problem, intervals: [Interval], journey: Int) -> Bool {
  @low == problem.total(lows_of(intervals), journey, problem.legs.size)
    and @high == problem.total(highs_of(intervals), journey, problem.legs.size)
}

// A segment that the journey takes this many times has changed from one interval to another.
spec fn Reach.has_moved(self, earlier: Reach, from: Interval, to: Interval, times: Int) -> Bool {
  @low == earlier.low + times * (to.low - from.low)
    and @high == earlier.high + times * (to.high - from.high)
    and (times > 0 or @least == earlier.least)
}

spec fn sum_of_least(reaches: [Reach]) -> Score {
  Score {
    outside: reaches.sum(reach => reach.least.outside),
    excess: reaches.sum(reach => reach.least.excess),
    lost: reaches.sum(reach => reach.least.lost),
  }
}

spec fn Region.has_true_bounds(self, problem: Problem) -> Bool {
  @reaches.size == problem.targets.size
    and @bound.score() == sum_of_least(@reaches)
    and every journey, reach in @reaches {
      problem.targets[journey].scores_at_least(reach.least, reach.low, reach.high)
    }
}

spec fn Needs.are_for(self, problem: Problem) -> Bool {
  @by_all.is_for(problem.posts, problem.always_visited)
    and @by_most_accurate.is_for(problem.posts, problem.always_visited)
}

spec fn Needs.match_reach(self, problem: Problem, journey: Int, reach: Reach) -> Bool {
  target = problem.targets.get(journey) else return false
  by_all = @by_all.slots.get(journey) else return false
  by_most_accurate = @by_most_accurate.slots.get(journey) else return false
  (not by_all.is_new or every steps in target.posted { not reach.low <= steps <= reach.high })
    and (not by_most_accurate.is_new or reach.least.lost == target.posted.size)
}

spec fn Needs.are_up_to_date(self, problem: Problem, reaches: [Reach]) -> Bool {
  @are_for(problem) and every journey, reach in reaches { @match_reach(problem, journey, reach) }
}

spec fn Region.is_up_to_date(self, problem: Problem) -> Bool {
  @intervals.size == problem.legs.size
    and @has_true_bounds(problem)
    and (problem.prices is none or @needs.are_up_to_date(problem, @reaches))
    and every journey, reach in @reaches { reach.spans(problem, @intervals, journey) }
}

// Only the segments in `order` as far as `depth` have been narrowed.
spec fn Region.is_open_after(self, problem: Problem, order: [Size], depth: Int) -> Bool {
  @intervals.size == problem.legs.size
    and 0 <= depth < order.size
    and every segment, interval in @intervals {
      interval == problem.legs[segment].allowed or any at in 0..=depth { order[at] == segment }
    }
}

spec fn are_distinct(order: [Size]) -> Bool {
  every later in 0..order.size {
    every earlier in 0..later { order[earlier] != order[later] }
  }
}

spec fn are_shallowest_first(branches: [Branch], depths: Int) -> Bool {
  every at, branch in branches {
    branch.depth < depths and every earlier in 0..at { branches[earlier].depth <= branch.depth }
  }
}

// Whether the rounding is one of this branch's, given the intervals of the shallower segments.
spec fn Branch.holds(self, rounding: [Steps], order: [Size], intervals: [Interval]) -> Bool {
  @interval.has(rounding[order[@depth]])
    and every depth in 0..@depth { intervals[order[depth]].has(rounding[order[depth]]) }
}

proof fn total_after_change(
  problem: Problem,
  before: [Steps],
  after: [Steps],
  segment: Size,
  journey: Int,
  count: Size,
) {
  require before.size == problem.legs.size,
    after.size == before.size,
    segment < before.size,
    count <= before.size
  require every other in 0..before.size { other == segment or after[other] == before[other] }
  claim problem.total(after, journey, count)
    == problem.total(before, journey, count)
      + if segment < count {
        problem.legs[segment].times_taken(journey) * (after[segment] - before[segment])
      } else {
        0
      }

  decreases count

  if count > 0 {
    total_after_change(problem, before, after, segment, journey, count - 1)
  }
}

proof fn first_bounds_hold(problem: Problem, region: Region, rounding: [Steps], count: Size) {
  require region.is_up_to_date(problem),
    fits(rounding, region.intervals),
    count <= problem.targets.size
  claim sum_of_least(region.reaches[..count]).is_at_most(problem.score(rounding, count))

  // To be as accurate as the bound, a rounding has to be as accurate on every journey.
  claim if sum_of_least(region.reaches[..count]).is_as_accurate_as(problem.score(rounding, count)) {
    every journey in 0..count {
      region.reaches[journey].least.lost
        <= problem.targets[journey].score(problem.total(rounding, journey, rounding.size)).lost
    }
  }

  decreases count

  if count > 0 {
    first_bounds_hold(problem, region, rounding, count - 1)
    total_is_in_reach(problem, region, rounding, count - 1)
    prove region.reaches[count - 1].least.score().is_at_most(
      problem.targets[count - 1].score(problem.total(rounding, count - 1, rounding.size))
    )
  }
}

proof fn total_is_in_reach(problem: Problem, region: Region, rounding: [Steps], journey: Size) {
  require region.is_up_to_date(problem),
    fits(rounding, region.intervals),
    journey < problem.targets.size
  claim region.reaches[journey].low
    <= problem.total(rounding, journey, rounding.size)
    <= region.reaches[journey].high
}

proof fn bounds_hold(problem: Problem, region: Region, rival: [Steps]) {
  require region.is_up_to_date(problem), fits(rival, region.intervals)
  claim region.bound.score().is_at_most(problem.score(rival, problem.targets.size))
  claim costs_at_most(region.needs.by_all, problem, rival)
  claim if region.bound.score().is_as_accurate_as(problem.score(rival, problem.targets.size)) {
    costs_at_most(region.needs.by_most_accurate, problem, rival)
  }

  first_bounds_hold(problem, region, rival, problem.targets.size)
  if problem.prices is not none {
    prove every journey, slot in region.needs.by_all.slots {
      if slot.is_new { problem.slots(rival)[journey] == slot }
    } by {
      total_is_in_reach(problem, region, rival, journey)
    }

    // The first tally bounds the amount over the budget. The second bounds the cost, which only
    // matters between roundings that are equally accurate.
    needed_signs_are_paid_for(region.needs.by_all, problem, rival)
    if region.bound.score().is_as_accurate_as(problem.score(rival, problem.targets.size)) {
      needed_signs_are_paid_for(region.needs.by_most_accurate, problem, rival)
    }
  }
}

spec fn costs_at_most(tally: Tally, problem: Problem, rounding: [Steps]) -> Bool {
  prices = problem.prices else return true
  prices.exact_charge(tally.new_signs, tally.visits) <= problem.money(rounding)
}

proof fn needed_signs_are_paid_for(tally: Tally, problem: Problem, rounding: [Steps]) {
  require tally.is_for(problem.posts, problem.always_visited),
    are_among(tally.slots, problem.slots(rounding))
  claim costs_at_most(tally, problem, rounding)

  fewer_cost_less(tally.slots, problem.slots(rounding), problem.always_visited, problem.prices)
}
