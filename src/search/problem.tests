import random
import /src/bill { Bill }
import /src/plan { Plan }
import /src/replacements { Replacements }
import /src/sample_parks { park_of, planned_signs, random_park }
import /src/ties/ties { find_routes }

fn allowed(measured: Str, tolerance: Str) -> Interval {
  park = park_of("step 1; tolerance {tolerance}; segment A, B, {measured}; destination B")
  allowed_steps(park, park.segments[0])
}

test "a segment may round either way, or as far as the permitted error, but never to nothing" {
  expect allowed("5.2", "0") == Interval { low: 5, high: 6 }
  expect allowed("5", "0.9") == Interval { low: 5, high: 5 }
  expect allowed("5", "40%") == Interval { low: 3, high: 7 }
  expect allowed("0.1", "2") == Interval { low: 1, high: 2 }
}

test "the penalty of a rounding is what its plan and replacement list come to" (seed: u32) {
  park = random_park(seed, 12)
  routes = find_routes(park)
  problem = Problem(park, routes)
  var rng = random.new(seed)
  rounding = problem.legs.map(leg => Steps(rng.between(leg.allowed.low, leg.allowed.high)))
  plan = Plan(park, routes, rounding)
  kept = Replacements(park, routes, plan).verdicts.count(verdict => verdict is :keep)
  penalty = problem.candidate(rounding).penalty

  expect problem.totals(rounding).map(total => park.step * total) == plan.distances
  expect penalty.outside == plan.outside.size
  expect penalty.lost + kept == problem.targets.sum(target => target.posted.size)
}

test "a rounding's tally has the new signs and the visits of its bill" (seed: u32) {
  var park = random_park(seed, 12), rng = random.new(seed)
  allowed = Problem(park, find_routes(park)).legs.map(leg => leg.allowed)
  rounding = allowed.map(interval => Steps(rng.between(interval.low, interval.high)))

  // Most of its signs are up already, so many posts have no work, or only a wrong twin to remove.
  planned = planned_signs(find_routes(park), Plan(park, find_routes(park), rounding))
  park.signs += planned.filter(_ => rng.chance(0.8))
  rng.shuffle(edit park.signs)

  routes = find_routes(park)
  problem = Problem(park, routes)
  tally = problem.tally(problem.totals(rounding))
  work = Replacements(park, routes, Plan(park, routes, rounding))
  bill = Bill(Prices { sign: 1 }, work.jobs(park, routes))
  expect tally.new_signs == bill.new_signs and tally.visits == bill.visits.size
}

test "a plan's rounding is read back from its signs" (seed: u32) {
  var park = random_park(seed, 12)
  routes = find_routes(park)
  longest = Problem(park, routes).legs.map(leg => leg.allowed.high)
  park.signs = planned_signs(routes, Plan(park, routes, longest))

  later_routes = find_routes(park)
  found = Problem(park, later_routes).as_signed(later_routes)
  expect found.penalty.lost == 0
  expect routes.journeys.all(journey => found.rounding[journey.segment] == longest[journey.segment])
}

test "running totals give each segment an allowed length" (seed: u32) {
  park = random_park(seed, 12)
  routes = find_routes(park)
  problem = Problem(park, routes)
  expect problem.confirms(problem.by_running_totals(routes))
}

test "a candidate isn't confirmed if its penalty is off, or a length isn't allowed" {
  park = park_of("step 1; segment A, B, 1.4; destination B")
  problem = Problem(park, find_routes(park))
  expect problem.confirms(problem.candidate([2]))
  expect not problem.confirms(Candidate { rounding: [2], penalty: problem.candidate([1]).penalty })
  expect not problem.confirms(problem.candidate([3]))
  expect not problem.confirms(Candidate { rounding: [], penalty: Penalty {} })
}
