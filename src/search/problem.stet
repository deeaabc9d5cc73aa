// A park as the search sees it: numbers to choose, and targets for their sums.
import /src/lengths { Steps, nearest_steps }
import /src/money { Money, Prices }
import /src/park { Park, PostId, Segment }
import /src/routes { Journey, Routes }
import ./penalty { Penalty, Rank, Score, Standing, Target }
import ./tally { Slot, Tally, money_for }

part scoring

pub data Problem {
  legs: List<Leg>,  // One for each segment.
  targets: List<Target>,  // One for each journey.
  segments_at: SideTable<PostId, List<Size>>,  // Only those that some journey takes.
  posts: List<Size>,  // Where each journey's sign goes.
  always_visited: List<Bool>,  // For each post, whether it has work whatever the rounding.
  prices: Prices?,
} where posts.size == targets.size

// A segment as the search sees it. `rounded_alone` is its length with no regard for the others.
pub data Leg { allowed: Interval, rounded_alone: Steps, journeys: List<Run>, ends: [PostId; 2] }

pub data Interval { low: Steps, high: Steps } where low <= high

pub fn Interval.has(self, steps: Int) -> Bool { @low <= steps <= @high }

// The journeys in `start..end`. Those that take one segment to one destination are side by side.
pub data Run { start: Size, end: Size }

// A number of steps for each segment, with its penalty and what it costs.
pub data Candidate { rounding: List<Steps>, penalty: Penalty, money: Money = 0 }

pub fn Problem.new(park: Park, routes: Routes) -> Problem {
  var legs = park.segments.map(segment => Leg {
    allowed: allowed_steps(park, segment),
    rounded_alone: nearest_steps(segment.measured, park.step),
    journeys: [],
    ends: [segment.start, segment.end],
  })

  for start, end in ends_of_runs(routes.journeys) {
    legs[routes.journeys[start].segment].journeys.push(Run { start, end })
  }

  var segments_at = SideTable<PostId, List<Size>>.filled(park.posts, [])
  for segment, leg in legs {
    if leg.journeys.is_empty() { continue }
    for post in leg.ends { segments_at[post].push(segment) }
  }

  targets = targets_of(park, routes)
  Problem {
    legs,
    targets,
    segments_at,
    posts: routes.journeys.map(journey => Size(Int(journey.post))),
    always_visited: posts_always_visited(park, routes, targets),
    prices: park.prices,
  }
}

pub fn Problem.at(self, prices: Prices?) -> Problem { Problem { ..self, prices } }

// A segment may be rounded up or down, or further if it stays within the permitted error. Without
// that limit, two signs that are off in opposite ways could make a stroll look like a march.
fn allowed_steps(park: Park, segment: Segment) -> Interval {
  (measured, step) = (segment.measured.units, park.step.units)
  slack = park.tolerance.permitted_error(segment.measured).units
  Interval {
    low: max(1, min(measured / step, (measured - slack).ceil_div(step))),
    high: max(measured.ceil_div(step), (measured + slack) / step),
  }
}

// For each journey, where the run of the longer journeys that end with it stops.
fn ends_of_runs(journeys: [Journey]) -> List<Size> {
  var ends = List.filled_by(journeys.size, index => Size(index + 1))
  for index, journey in reverse journeys {
    if journey.onward is some(next) { ends[next] = max(ends[next], ends[index]) }
  }

  ends
}

fn targets_of(park: Park, routes: Routes) -> List<Target> {
  var targets = routes.journeys.map(journey => Target {
    step: park.step,
    measured: journey.measured,
    permitted: park.tolerance.permitted_error(journey.measured),
    posted: [],
  })

  for sign in park.signs {
    index = routes.find(sign.post, sign.destination) else continue
    if routes.journeys[index].matches_arrow(sign) and sign.distance % park.step == 0 {
      targets[index].posted.push(sign.distance.units / park.step.units)
    }
  }

  targets
}

// A post has work in any case if it has a sign that no rounding keeps, or two that disagree. Any
// other post has work just when it gets a new sign.
fn posts_always_visited(park: Park, routes: Routes, targets: [Target]) -> List<Bool> {
  var in_doubt = SideTable<PostId, Int>.filled(park.posts, 0)
  for sign in park.signs { in_doubt[sign.post] += 1 }
  for journey, target in targets {
    first = target.posted.first() else continue
    in_doubt[routes.journeys[journey].post] -= target.posted.count(steps => steps == first)
  }

  in_doubt.items.map(signs => signs > 0)
}

// How many journeys take this segment.
pub fn Leg.traffic(self) -> Int { @journeys.sum(run => run.end - run.start) }

// Adds steps to the total of each journey that takes this segment.
pub fn Leg.add_to_journeys(self, edit totals: [Int], steps: Int) {
  claim every journey, total in totals {
    total == (old totals)[journey] + @times_taken(journey) * steps
  }

  for run in @journeys {
    for edit total in totals[run.start..run.end] { total += steps }
  }
}

// The segments that have more than one length to choose from, and that some sign depends on.
pub fn Problem.open_segments(self) -> List<Size> {
  claim every segment in result { segment < @legs.size and result.count_of(segment) == 1 }

  List.filled_by(@legs.size, segment => Size(segment)).filter(segment => {
    leg = @legs[segment]
    leg.allowed.low < leg.allowed.high and not leg.journeys.is_empty()
  })
}

// The number of steps in each journey.
pub fn Problem.totals(self, rounding: [Steps]) -> List<Int> {
  claim result.size == @targets.size
  claim every journey, total in result { total == @total(rounding, journey, @legs.size) }

  var totals = List.filled(@targets.size, 0)
  for segment, leg in @legs { leg.add_to_journeys(edit totals, rounding[segment]) }

  totals
}

pub fn Problem.penalty(self, totals: [Int]) -> Penalty {
  claim every rounding: List<Steps> {
    if every journey, total in totals { total == @total(rounding, journey, @legs.size) } {
      result.score() == @score(rounding, totals.size)
    }
  }

  var penalty = Penalty {}
  for journey, total in totals { penalty = penalty.plus(@targets[journey].penalty(total)) }

  penalty
}

pub fn Problem.tally(self, totals: [Int]) -> Tally {
  require totals.size == @targets.size
  claim result.is_for(@posts, @always_visited)
  claim every journey, total in totals {
    result.slots[journey].is_new == (@targets[journey].posted.count_of(total) == 0)
  }

  var tally = Tally(@posts, @always_visited)
  for journey, total in totals { tally.set(journey, not @targets[journey].posted.has(total)) }

  tally
}

// Brings a tally up to date for the journeys that take a segment, as if each had `extra` more
// steps. With no prices, nothing depends on the tally, so no time is spent on it.
pub fn Problem.retally(self, edit tally: Tally, leg: Leg, totals: [Int], extra: Int = 0) {
  if @prices is none { return }
  for run in leg.journeys {
    for journey in run.start..run.end {
      tally.set(journey, not @targets[journey].posted.has(totals[journey] + extra))
    }
  }
}

pub fn Problem.over_budget(self, money: Money) -> Money { @prices?.over_budget(money) else 0 }

pub fn Problem.rank(self, penalty: Penalty, money: Money) -> Rank {
  Penalty { outside, excess, lost, error } = penalty
  Rank { over_budget: @over_budget(money), outside, excess, money, lost, error }
}

pub fn Candidate.rank(self, problem: Problem) -> Rank { problem.rank(@penalty, @money) }

pub fn Problem.candidate(self, take rounding: List<Steps>) -> Candidate {
  claim result.rounding == rounding, result.penalty.score() == @score(rounding, @targets.size)
  claim result.money.units == @money(rounding)

  totals = @totals(rounding)
  tally = @tally(totals)
  proof tally.has_the_money(@posts, @always_visited, @prices)
  Candidate { rounding, penalty: @penalty(totals), money: tally.money(@prices) }
}

// Whether a candidate's lengths are allowed, and its penalty and money are what they come to.
pub fn Problem.confirms(self, candidate: Candidate) -> Bool {
  claim if result {
    @allows(candidate.rounding)
      and candidate.penalty.score() == @score(candidate.rounding, @targets.size)
      and candidate.money.units == @money(candidate.rounding)
  }

  if candidate.rounding.size != @legs.size { return false }
  for segment, leg in @legs {
    if not leg.allowed.has(candidate.rounding[segment]) { return false }
  }

  @candidate(candidate.rounding) == candidate
}

// Rounds each segment to the nearest step.
pub fn Problem.rounded_alone(self) -> Candidate { @candidate(@legs.map(leg => leg.rounded_alone)) }

// Works back from each destination, and gives a segment the length that's most accurate for the
// first journey to begin with it. So errors don't pile up along a route, as `rounded_alone` lets
// them.
pub fn Problem.by_running_totals(self, routes: Routes) -> Candidate {
  var lengths = Map<Size, Steps>(), totals = List<Int>()
  for index, journey in routes.journeys {
    rest = journey.onward.map(next => totals[next]) else 0
    allowed = @legs[journey.segment].allowed
    closest = @targets[index].closest(rest + allowed.low, rest + allowed.high)
    totals.push(rest + lengths.get_or_insert(journey.segment, Steps(closest - rest)))
  }

  @candidate(
    List.filled_by(@legs.size, segment => lengths.get(segment) else @legs[segment].rounded_alone)
  )
}

// Gives each segment the length that the signs at its ends most often give it. In a park that's
// fully signed by an earlier plan, that's the plan itself, which a search might not find again.
pub fn Problem.as_signed(self, routes: Routes) -> Candidate {
  claim result.penalty.score() == @score(result.rounding, @targets.size)
  claim result.money.units == @money(result.rounding)

  @candidate(@legs.map(leg => {
    var votes = Map<Steps, Int>()
    for run in leg.journeys {
      drop = @posted_drop(routes, run.start) else continue
      if leg.allowed.has(drop) { votes.increment(drop) }
    }

    votes.entry_list().max_by(entry => entry.value)?.key else leg.rounded_alone
  }))
}

// How far the existing signs fall over the first segment of a journey, if both ends show it.
fn Problem.posted_drop(self, routes: Routes, journey: Size) -> Int? {
  here = try @targets[journey].posted.first()
  onward = routes.journeys[journey].onward else return here
  here - (try @targets[onward].posted.first())
}
