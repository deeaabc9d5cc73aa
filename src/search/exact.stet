// A branch-and-bound search, which either covers every rounding or runs out of budget.
import /src/lengths { Steps }
import ./cost { Cost }
import ./problem { Candidate, Interval, Problem }

// A set of roundings, with a cost that none of them is below.
type Region {
  intervals: List<Interval>,  // One for each segment.
  reaches: List<Reach>,       // One for each journey.
  bound: Cost,
  work: Int = 0,  // How many journeys have been updated so far.
}

// The totals that a journey can still have, and the lowest cost among them.
type Reach { low: Int, high: Int, least: Cost }

// A region to explore, where the segments before `depth` keep the lengths that they have now.
type Branch { depth: Size, interval: Interval }

// Replaces `best` with any better rounding that it finds. Returns true if it has shown that none is
// better in the signs left outside, their excess or the signs lost.
pub fn improve(problem: Problem, edit best: Candidate, budget: Int) -> Bool {
  // Settling the busiest segments first narrows the most journeys.
  order = problem.open_segments().sorted_by(segment => -problem.choices[segment].traffic())
  allowed = order.map(segment => problem.choices[segment].allowed)
  if order.is_empty() { return true }

  var region = Region(problem), deepest = 0
  var branches: List<Branch> = [Branch { depth: 0, interval: allowed[0] }]
  while branches.pop() is some(Branch { depth, interval }) {
    if region.work > budget { return false }
    for undone in depth + 1..=deepest { region.set(problem, order[undone], allowed[undone]) }
    region.set(problem, order[depth], interval)
    deepest = depth

    // The total error is the slowest part to settle and matters least, so it only gets some time.
    to_beat = if region.work < budget / 4 { best.cost } else { Cost { ..best.cost, error: 0 } }
    if region.bound >= to_beat { continue }

    if interval.low < interval.high {
      (sooner, later) = halves(interval, best.rounding[order[depth]])
      branches.push(Branch { depth, interval: later })
      branches.push(Branch { depth, interval: sooner })
    } else if depth + 1 < order.size {
      branches.push(Branch { depth: depth + 1, interval: allowed[depth + 1] })
    } else {
      for segment in order { best.rounding[segment] = region.intervals[segment].low }
      best.cost = region.bound
    }
  }

  true
}

// Splits an interval in two, and puts first the half that's nearer to `favorite`.
fn halves(interval: Interval, favorite: Steps) -> (Interval, Interval) {
  require interval.low < interval.high
  claim every steps: Int {
    interval.has(steps) == (result.0.has(steps) or result.1.has(steps))
  }

  middle = interval.low + (interval.high - interval.low) / 2
  lower = Interval { low: interval.low, high: middle }
  upper = Interval { low: middle + 1, high: interval.high }
  if favorite <= middle { (lower, upper) } else { (upper, lower) }
}

fn Region.new(problem: Problem) -> Region {
  intervals = problem.choices.map(choice => choice.allowed)
  lows = problem.totals(intervals.map(interval => interval.low))
  highs = problem.totals(intervals.map(interval => interval.high))
  var reaches = List<Reach>(), bound = Cost {}
  for journey, target in problem.targets {
    least = target.least_cost(lows[journey], highs[journey])
    reaches.push(Reach { low: lows[journey], high: highs[journey], least })
    bound = bound.plus(least)
  }

  Region { intervals, reaches, bound }
}

fn Region.set(edit self, problem: Problem, segment: Size, interval: Interval) {
  before = replace(edit @intervals[segment], interval)
  if before == interval { return }
  for run in problem.choices[segment].journeys {
    for journey in run.start..run.end {
      edit reach = @reaches[journey]
      reach.low += interval.low - before.low
      reach.high += interval.high - before.high
      least = problem.targets[journey].least_cost(reach.low, reach.high)
      @bound = @bound.minus(reach.least).plus(least)
      reach.least = least
    }

    @work += run.end - run.start
  }
}
