import /src/lengths { Length }
import /src/money { Money, Prices }
import /src/park { PostId }
import /src/plan { Plan }
import /src/replacements { Replacements }
import /src/sample_parks {
  park_of, planned_signs, random_nearest_park, random_park, random_priced_park, with_prices,
}
import /src/ties/ties { find_routes }

fn rounding_of(lines: Str) -> List<Steps> {
  park = park_of(lines)
  outcome = find_rounding(park, find_routes(park), 1)
  expect outcome.is_best
  outcome.rounding
}

const trail = "step 1; segment A, B, 1.4; segment B, C, 1.4; segment C, D, 1.4; destination D;"

test "one segment is rounded up so that the long journey stays accurate" {
  expect rounding_of(trail) == [1, 2, 1]
}

test "an existing sign decides which segment that is" {
  expect rounding_of(trail + "sign B, D, 2") == [2, 1, 1]
  expect rounding_of(trail + "sign C, D, 2") == [1, 1, 2]
}

test "a sign isn't kept at the price of accuracy" {
  expect rounding_of(trail + "sign B, D, 2; tolerance 0.5") == [1, 2, 1]
}

test "a sign that's outside either way isn't replaced to gain less than a step" {
  expect rounding_of("step 1; tolerance 0.1; segment A, B, 1.49; destination B; sign A, B, 2")
    == [2]
}

test "a segment on no signed route is rounded to the nearest step" {
  expect rounding_of(trail + "segment A, D, 9.6") == [1, 2, 1, 10]
}

test "the search stops once it has the best, whatever the effort" {
  park = park_of(trail)
  expect find_rounding(park, find_routes(park), 1_000_000).is_best
}

test "a search that reaches its limit on work says so, and more effort settles the same park" {
  // Either sign could stay, and it takes some searching to show that both can't.
  park = park_of(trail + "sign B, D, 2; sign A, D, 5")
  expect not find_rounding(park, find_routes(park), 1, exact_limit: 2).is_best
  expect find_rounding(park, find_routes(park), 100, exact_limit: 2).is_best
}

// The model follows README.md's words, and tries every rounding. Lower is better.
type ModelScore = (Int, Int, Int, Length)

fn permitted(park: Park, measured: Length) -> Length {
  share = measured.mul_div(park.tolerance.percent.units, 10_000, :down) else panic("it's small")
  max(park.tolerance.fixed, share)
}

fn plus(a: ModelScore, b: ModelScore) -> ModelScore { (a.0 + b.0, a.1 + b.1, a.2 + b.2, a.3 + b.3) }

// The signs outside, their whole steps outside, the existing signs that come down, and the error.
fn journey_score(park: Park, routes: Routes, index: Size, rounding: [Steps]) -> ModelScore {
  journey = routes.journeys[index]
  shown = routes.segments_of(index).sum(segment => park.step * rounding[segment])
  error = (shown - journey.measured).abs()
  beyond = error - permitted(park, journey.measured)
  lost = park.signs.count(sign => {
    (sign.post, sign.destination) == (journey.post, journey.destination)
      and (sign.distance != shown or (sign.via is not none and sign.via != journey.via))
  })

  if beyond > 0 { (1, beyond.units / park.step.units, lost, error) } else { (0, 0, lost, error) }
}

fn score(park: Park, routes: Routes, rounding: [Steps]) -> ModelScore {
  var total: ModelScore = (0, 0, 0, 0)
  for index, _ in routes.journeys {
    total = plus(total, journey_score(park, routes, index, rounding))
  }

  total
}

fn lengths_for(park: Park, measured: Length) -> List<Steps> {
  List.filled_by(20, index => Steps(index + 1)).filter(steps => {
    error = (park.step * steps - measured).abs()
    error < park.step or error <= permitted(park, measured)
  })
}

fn every_rounding(park: Park) -> List<List<Steps>> {
  var roundings: List<List<Steps>> = [[]]
  for segment in park.segments {
    lengths = lengths_for(park, segment.measured)
    roundings = roundings.flat_map(start => lengths.map(steps => start + [steps]))
  }

  roundings
}

fn best_score(park: Park, routes: Routes) -> ModelScore {
  every_rounding(park).map(rounding => score(park, routes, rounding)).min()
    else panic("every segment has a length")
}

test "a small park gets the best of all roundings" (seed: u32) {
  park = random_park(seed, 4)
  routes = find_routes(park)
  outcome = find_rounding(park, routes, 1)
  expect outcome.is_best and every_rounding(park).has(outcome.rounding)
  expect score(park, routes, outcome.rounding) == best_score(park, routes)
}

test "with any limit on its work, the exact search only says that it's done if it is" (seed: u32) {
  park = random_park(seed, 4)
  routes = find_routes(park)
  problem = Problem(park, routes)
  (outside, excess, lost, _) = best_score(park, routes)
  for limit in [0, 10, 30, 100, 300, 1_000_000] {
    var best = problem.rounded_alone()
    is_done = exact.improve(problem, edit best, limit)
    found = score(park, routes, best.rounding)
    expect best == problem.candidate(best.rounding)
      and best.penalty <= problem.rounded_alone().penalty
    expect is_done or limit < 1_000_000
    if is_done {
      expect (found.0, found.1, found.2) == (outside, excess, lost)
    }
  }
}

// Whether some rounding beats this one in more than its total error. It chooses the segments in
// order, and scores each journey once it has all of its segments. Scores only grow, so it drops a
// start that's already no better, which lets it cover larger parks than `every_rounding` does.
fn can_be_beaten(park: Park, routes: Routes, rounding: [Steps]) -> Bool {
  (outside, excess, lost, _) = score(park, routes, rounding)
  var completed_by = List.filled(park.segments.size, List<Size>())
  for index, _ in routes.journeys {
    completed_by[routes.segments_of(index).max() else panic("it has a segment")].push(index)
  }

  lengths = park.segments.map(segment => lengths_for(park, segment.measured))
  var starts: List<(List<Steps>, ModelScore)> = [([], (0, 0, 0, 0))]
  while starts.pop() is some((start, so_far)) {
    if (so_far.0, so_far.1, so_far.2) >= (outside, excess, lost) { continue }
    if start.size == park.segments.size { return true }
    for steps in lengths[start.size] {
      longer = start + [steps]
      var total = so_far
      for index in completed_by[start.size] {
        total = plus(total, journey_score(park, routes, index, longer))
      }

      starts.push((longer, total))
    }
  }

  false
}

test "the model sees when a rounding can be beaten" {
  park = park_of(trail + "sign B, D, 2")
  expect can_be_beaten(park, find_routes(park), [1, 1, 1])
    and can_be_beaten(park, find_routes(park), [1, 2, 1])
  expect not can_be_beaten(park, find_routes(park), [2, 1, 1])
}

test "on a larger park, no rounding beats one that's called the best" (seed: u32) {
  park = random_park(seed, 9)
  routes = find_routes(park)
  outcome = find_rounding(park, routes, 1)
  expect outcome.is_best and not can_be_beaten(park, routes, outcome.rounding)

  // Annealing often leaves the exact search nothing to find, so it's also tried alone.
  problem = Problem(park, routes)
  var best = problem.rounded_alone()
  expect exact.improve(problem, edit best, usual_exact_limit)
  expect not can_be_beaten(park, routes, best.rounding)
}

// The proof that nothing does better is about a Problem, so this is what ties it to the park.
test "a problem has the model's lengths, and ranks roundings as the model does" (seed: u32) {
  park = random_park(seed, 30)
  routes = find_routes(park)
  problem = Problem(park, routes)
  lengths = park.segments.map(segment => lengths_for(park, segment.measured))
  for segment, leg in problem.legs {
    expect lengths[segment].first() == leg.allowed.low
    expect lengths[segment].last() == leg.allowed.high
  }

  // Only the model counts the signs that come down whatever the rounding.
  var rng = random.new(seed), always_lost = Set<Int>()
  for _ in 0..5 {
    rounding = lengths.map(choices => choices[rng.below(choices.size)])
    (outside, excess, lost, error) = score(park, routes, rounding)
    penalty = problem.candidate(rounding).penalty
    expect penalty.outside == outside and penalty.excess == excess and penalty.error == error.units
    always_lost.add(lost - penalty.lost)
  }

  expect always_lost.size == 1
}

// A sign is made unless a right one is up. A post is visited to put one up or take one down.
fn money_for(park: Park, prices: Prices, routes: Routes, rounding: [Steps]) -> Money {
  var wrong = copy park.signs, visited = Set<PostId>(), made = 0
  for index, journey in routes.journeys {
    shown = routes.segments_of(index).sum(segment => park.step * rounding[segment])
    before = wrong.size
    wrong.retain(sign => {
      (sign.post, sign.destination, sign.distance, sign.via else journey.via)
        != (journey.post, journey.destination, shown, journey.via)
    })

    if wrong.size == before {
      made += 1
      visited.add(journey.post)
    }
  }

  for sign in wrong { visited.add(sign.post) }
  prices.sign * made + prices.visit * visited.size
}

// The amount over the budget, the signs and the steps outside, the money, and the signs lost.
fn priced_score(park: Park, routes: Routes, rounding: [Steps]) -> (Money, Int, Int, Money, Int) {
  prices = park.prices else panic("the park has prices")
  (outside, excess, lost, _) = score(park, routes, rounding)
  money = money_for(park, prices, routes, rounding)
  over = prices.budget.map(budget => max(money - budget, 0)) else 0
  (over, outside, excess, money, lost)
}

test "with prices and any budget, a small park gets the best of all roundings" (seed: u32) {
  park = each(random_priced_park(seed, 4), with_prices(random_nearest_park(seed, 4), seed))
  routes = find_routes(park)
  least = every_rounding(park).map(rounding => priced_score(park, routes, rounding)).min()
  outcome = find_rounding(park, routes, 1)
  expect outcome.is_best and least == priced_score(park, routes, outcome.rounding)

  // The exact search alone has to get there too, and not say so before it has.
  problem = Problem(park, routes)
  for limit in [0, 10, 30, 100, 300, 1_000_000] {
    var best = problem.rounded_alone()
    is_done = exact.improve(problem, edit best, limit)
    expect problem.confirms(best) and (is_done or limit < 1_000_000)
    if is_done { expect least == priced_score(park, routes, best.rounding) }
  }
}

test "a problem prices roundings as the model does" (seed: u32) {
  park = each(random_priced_park(seed, 30), with_prices(random_nearest_park(seed, 30), seed))
  routes = find_routes(park)
  problem = Problem(park, routes)
  for candidate in [problem.rounded_alone(), problem.as_signed(routes)] {
    (over_budget, _, _, money, _) = priced_score(park, routes, candidate.rounding)
    expect candidate.rank(problem).over_budget == over_budget and candidate.money == money
  }
}

test "once any plan is up, a budget of 0 changes nothing" (seed: u32) {
  var park = each(random_park(seed, 8), random_nearest_park(seed, 8)), rng = random.new(seed)
  first_routes = find_routes(park)
  lengths = park.segments.map(segment => lengths_for(park, segment.measured))
  rounding = lengths.map(choices => choices[rng.below(choices.size)])
  park.signs = planned_signs(first_routes, Plan(park, first_routes, rounding))
  rng.shuffle(edit park.signs)
  park.prices = Prices { sign: 0.01, budget: 0 }

  // The exact search gets no time, as it would be no help on a large park.
  routes = find_routes(park)
  outcome = find_rounding(park, routes, Effort(rng.between(1, 2)), exact_limit: 0)
  work = Replacements(park, routes, Plan(park, routes, outcome.rounding))
  expect work.jobs(park, routes).is_empty()
}

// The proofs that compare two runs take both to have the same routes and the same Problem.
test "the price and budget lines change nothing else that the search is given" (seed: u32) {
  park = random_priced_park(seed, 30)
  unpriced = Park { ..park, prices: none }
  expect find_routes(park).journeys == find_routes(unpriced).journeys
  expect Problem(park, find_routes(park))
    == Problem(unpriced, find_routes(unpriced)).at(park.prices)
}

test "signs that aren't among the nearest don't affect the rounding" (seed: u32) {
  park = random_nearest_park(seed, 8)
  routes = find_routes(park)
  others = Park { ..park, signs: park.signs.filter(sign => not routes.drops_as_farther(sign)) }
  expect find_rounding(park, routes, 1) == find_rounding(others, routes, 1)
}
