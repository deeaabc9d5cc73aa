// What it means for one rounding to beat another. The search's claims are stated in these terms.
part of problem

pub spec fn Run.has(self, journey: Int) -> Bool { @start <= journey < @end }

// It's 1 if the journey takes this segment, and otherwise 0.
pub spec fn Choice.times_taken(self, journey: Int) -> Int {
  @journeys.count(run => run.has(journey))
}

// The steps that a journey gets from the first `count` segments.
pub spec fn Problem.total(self, rounding: [Steps], journey: Int, count: Int) -> Int {
  decreases count

  if not 0 < count <= min(@choices.size, rounding.size) { return 0 }
  @total(rounding, journey, count - 1)
    + @choices[count - 1].times_taken(journey) * rounding[count - 1]
}

// The score of the first `count` journeys.
pub spec fn Problem.score(self, rounding: [Steps], count: Int) -> Score {
  decreases count

  if not 0 < count <= @targets.size { return Score { outside: 0, excess: 0, lost: 0 } }
  total = @total(rounding, count - 1, @choices.size)
  @score(rounding, count - 1).plus(@targets[count - 1].score(total))
}

// Each segment's length is in its interval.
pub spec fn fits(rounding: [Steps], intervals: [Interval]) -> Bool {
  rounding.size == intervals.size
    and every segment, steps in rounding { intervals[segment].has(steps) }
}

pub spec fn Problem.allows(self, rounding: [Steps]) -> Bool {
  rounding.size == @choices.size
    and every segment, steps in rounding { @choices[segment].allowed.has(steps) }
}

pub spec fn Problem.is_no_better(self, rounding: [Steps], cost: Cost) -> Bool {
  cost.score().is_at_most(@score(rounding, @targets.size))
}

pub spec fn Problem.has_nothing_better(self, cost: Cost) -> Bool {
  every rival: List<Steps> {
    if @allows(rival) { @is_no_better(rival, cost) }
  }
}

pub spec fn Problem.cannot_beat(self, rounding: [Steps]) -> Bool {
  every rival: List<Steps> {
    if @allows(rival) {
      @score(rounding, @targets.size).is_at_most(@score(rival, @targets.size))
    }
  }
}
