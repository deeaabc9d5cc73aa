// A branch-and-bound search, which either covers every rounding or reaches its limit.
import /src/lengths { Steps }
import ./penalty { Penalty, Rank, Score, Target }
import ./problem { Candidate, Interval, Problem, Run, fits }
import ./tally { Tally, are_among, fewer_cost_less }

part proofs/exact

// A set of roundings, with a penalty that none of them is below.
type Region {
  intervals: List<Interval>,  // One for each segment.
  reaches: List<Reach>,       // One for each journey.
  bound: Penalty,
  needs: Needs,
  work: Int = 0,  // How many journeys have been updated so far.
}

// The new signs that are needed by every rounding in a region, and by every one that's as accurate
// as its bound. With no prices, they aren't kept up to date.
type Needs { by_all: Tally, by_most_accurate: Tally }

// The totals that a journey can still have, and the lowest penalty among them.
type Reach { low: Int, high: Int, least: Penalty }

// A region to explore, where the segments before `depth` keep the lengths that they have now.
type Branch { depth: Size, interval: Interval }

// Replaces `best` with any better rounding that it finds. Returns true if it has shown that none is
// better in anything but the total error.
pub fn improve(problem: Problem, edit best: Candidate, work_limit: Int) -> Bool {
  claim if result { problem.has_nothing_better(best.rank(problem)) }
  claim best.rank(problem).standing().is_at_most((old best).rank(problem).standing())

  // Settling the busiest segments first narrows the most journeys.
  order = problem.open_segments().sorted_by(segment => -problem.legs[segment].traffic())
  allowed = order.map(segment => problem.legs[segment].allowed)
  var region = Region(problem), deepest = 0
  if order.is_empty() { return best.rank(problem) <= region.least_rank(problem) }

  prove are_distinct(order)
  var branches: List<Branch> = [Branch { depth: 0, interval: allowed[0] }]
  while branches.pop() is some(Branch { depth, interval }) {
    invariant region.is_up_to_date(problem), region.is_open_after(problem, order, deepest)
    invariant best.rank(problem).standing().is_at_most((old best).rank(problem).standing())
    invariant are_shallowest_first(branches, order.size)
    invariant every rival: List<Steps> {
      if problem.allows(rival) {
        problem.is_no_better(rival, best.rank(problem))
          or any branch in branches { branch.holds(rival, order, region.intervals) }
      }
    }

    if region.work > work_limit { return false }
    region.enter(problem, order, Branch { depth, interval }, deepest)
    deepest = depth
    prove every rival: List<Steps> {
      if problem.allows(rival) {
        problem.is_no_better(rival, best.rank(problem))
          or fits(rival, region.intervals)
          or any branch in branches { branch.holds(rival, order, region.intervals) }
      }
    }

    // The total error is the slowest part to settle and matters least, so it only gets some time.
    var to_beat = best.rank(problem)
    if region.work >= work_limit / 4 { to_beat.error = 0 }
    least = region.least_rank(problem)
    if least >= to_beat { continue }

    if interval.low < interval.high {
      (sooner, later) = halves(interval, best.rounding[order[depth]])
      branches.push(Branch { depth, interval: later })
      branches.push(Branch { depth, interval: sooner })
    } else if depth + 1 < order.size {
      branches.push(Branch { depth: depth + 1, interval: allowed[depth + 1] })
    } else {
      for segment in order { best.rounding[segment] = region.intervals[segment].low }
      best.penalty = region.bound
      best.money = region.needs.by_all.money(problem.prices)
      if best.rank(problem) != least { panic("the bound on a single rounding is its rank") }
    }
  }

  true
}

// Splits an interval in two, and puts first the half that's nearer to `favorite`.
fn halves(interval: Interval, favorite: Steps) -> (Interval, Interval) {
  require interval.low < interval.high
  claim every steps: Int {
    interval.has(steps) == (result.0.has(steps) or result.1.has(steps))
  }

  middle = interval.low + (interval.high - interval.low) / 2
  lower = Interval { low: interval.low, high: middle }
  upper = Interval { low: middle + 1, high: interval.high }
  if favorite <= middle { (lower, upper) } else { (upper, lower) }
}

fn Region.new(problem: Problem) -> Region {
  claim result.is_up_to_date(problem)
  claim every segment, leg in problem.legs { result.intervals[segment] == leg.allowed }

  intervals = problem.legs.map(leg => leg.allowed)
  lows = problem.totals(intervals.map(interval => interval.low))
  highs = problem.totals(intervals.map(interval => interval.high))
  var reaches = List<Reach>(), bound = Penalty {}
  for journey, target in problem.targets {
    invariant reaches.size == journey, bound.score() == sum_of_least(reaches)
    invariant every at, reach in reaches {
      reach.low == lows[at]
        and reach.high == highs[at]
        and problem.targets[at].scores_at_least(reach.least, reach.low, reach.high)
    }

    least = target.least_penalty(lows[journey], highs[journey])
    reaches.push(Reach { low: lows[journey], high: highs[journey], least })
    bound = bound.plus(least)
  }

  Region { intervals, reaches, bound, needs: Needs(problem, reaches) }
}

fn Needs.new(problem: Problem, reaches: [Reach]) -> Needs {
  proved require reaches.size == problem.targets.size
  claim result.are_up_to_date(problem, reaches)

  blank = Tally(problem.posts, problem.always_visited)
  var needs = Needs { by_all: blank, by_most_accurate: blank }
  needs.update(problem, reaches, [Run { start: 0, end: reaches.size }])
  needs
}

fn Needs.update(edit self, problem: Problem, reaches: [Reach], changed: [Run]) {
  proved require @are_for(problem), reaches.size == problem.targets.size
  claim @are_for(problem)
  claim every journey, reach in reaches {
    if (old self).match_reach(problem, journey, reach)
        or changed.count(run => run.has(journey)) > 0 {
      @match_reach(problem, journey, reach)
    }
  }

  for run in changed {
    for journey in run.start..run.end {
      target = problem.targets[journey]
      @by_all.set(journey, reaches[journey].keeps_no_sign(target))
      @by_most_accurate.set(journey, reaches[journey].keeps_no_sign_at_best(target))
    }
  }
}

fn Reach.keeps_no_sign(self, target: Target) -> Bool {
  not target.posted.any(steps => @low <= steps <= @high)
}

fn Reach.keeps_no_sign_at_best(self, target: Target) -> Bool { @least.lost == target.posted.size }

fn Region.least_rank(self, problem: Problem) -> Rank {
  proved require @is_up_to_date(problem)
  claim every rival: List<Steps> {
    if fits(rival, @intervals) { problem.is_no_better(rival, result) }
  } by {
    bounds_hold(problem, self, rival)
  }

  Rank {
    ..problem.rank(@bound, @needs.by_most_accurate.money(problem.prices)),
    over_budget: problem.over_budget(@needs.by_all.money(problem.prices)),
  }
}

// Moves to a branch, which frees the segments that deeper branches had narrowed.
fn Region.enter(edit self, problem: Problem, order: [Size], branch: Branch, deepest: Int) {
  proved require are_distinct(order), every segment in order { segment < problem.legs.size }
  proved require @is_up_to_date(problem),
    @is_open_after(problem, order, deepest),
    branch.depth < order.size
  claim @is_up_to_date(problem), @is_open_after(problem, order, branch.depth)
  claim @intervals[order[branch.depth]] == branch.interval
  claim every depth in 0..branch.depth {
    @intervals[order[depth]] == (old @intervals)[order[depth]]
  }

  for undone in branch.depth + 1..deepest + 1 {
    invariant every depth in branch.depth + 1..undone {
      @intervals[order[depth]] == problem.legs[order[depth]].allowed
    }

    invariant @is_open_after(problem, order, deepest)

    @set(problem, order[undone], problem.legs[order[undone]].allowed)
  }

  @set(problem, order[branch.depth], branch.interval)
}

fn Region.set(edit self, problem: Problem, segment: Size, interval: Interval) {
  proved require @is_up_to_date(problem)
  claim @is_up_to_date(problem), @intervals == (old @intervals).with_item_at(segment, interval)

  before = replace(edit @intervals[segment], interval)
  if before == interval { return }
  spec runs = problem.legs[segment].journeys
  for at, run in problem.legs[segment].journeys {
    invariant @has_true_bounds(problem)
    invariant every index, reach in @reaches {
      reach.has_moved(
        (old @reaches)[index],
        before,
        interval,
        runs[..at].count(done => done.has(index)),
      )
    }

    spec earlier = @reaches
    for journey in run.start..run.end {
      invariant @has_true_bounds(problem)
      invariant every index, reach in @reaches {
        reach.has_moved(
          earlier[index],
          before,
          interval,
          if run.start <= index < journey { 1 } else { 0 },
        )
      }

      edit reach = @reaches[journey]
      reach.low += interval.low - before.low
      reach.high += interval.high - before.high
      least = problem.targets[journey].least_penalty(reach.low, reach.high)
      @bound = @bound.minus(reach.least).plus(least)
      reach.least = least
    }

    @work += run.end - run.start
  }

  if problem.prices is not none {
    @needs.update(problem, @reaches, problem.legs[segment].journeys)
  }

  prove every journey, reach in @reaches { reach.spans(problem, @intervals, journey) } by {
    total_after_change(
      problem,
      lows_of(old @intervals),
      lows_of(@intervals),
      segment,
      journey,
      problem.legs.size,
    )
    total_after_change(
      problem,
      highs_of(old @intervals),
      highs_of(@intervals),
      segment,
      journey,
      problem.legs.size,
    )
  }
}
