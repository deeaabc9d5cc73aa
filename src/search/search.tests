import /src/lengths { Length }
import /src/sample_parks { park_of, random_park }

fn rounding_of(lines: Str) -> List<Steps> {
  park = park_of(lines)
  outcome = find_rounding(park, Routes(park), 1)
  expect outcome.is_best
  outcome.rounding
}

const trail = "step 1; segment A, B, 1.4; segment B, C, 1.4; segment C, D, 1.4; destination D;"

test "one segment is rounded up so that the long journey stays accurate" {
  expect rounding_of(trail) == [1, 2, 1]
}

test "an existing sign decides which segment that is" {
  expect rounding_of(trail + "sign B, D, 2") == [2, 1, 1]
  expect rounding_of(trail + "sign C, D, 2") == [1, 1, 2]
}

test "a sign isn't kept at the price of accuracy" {
  expect rounding_of(trail + "sign B, D, 2; tolerance 0.5") == [1, 2, 1]
}

test "a sign that's outside either way isn't replaced to gain less than a step" {
  expect rounding_of("step 1; tolerance 0.1; segment A, B, 1.49; destination B; sign A, B, 2")
    == [2]
}

test "a segment on no signed route is rounded to the nearest step" {
  expect rounding_of(trail + "segment A, D, 9.6") == [1, 2, 1, 10]
}

test "the search stops once it has the best, whatever the effort" {
  park = park_of(trail)
  expect find_rounding(park, Routes(park), 1_000_000).is_best
}

// The model follows README.md's words, and tries every rounding. Lower is better.
type Score = (Int, Int, Int, Length)

fn permitted(park: Park, measured: Length) -> Length {
  share = measured.mul_div(park.tolerance.percent.units, 10_000, :down) else panic("it's small")
  max(park.tolerance.fixed, share)
}

fn score(park: Park, routes: Routes, rounding: [Steps]) -> Score {
  var outside = 0, excess = 0, kept = 0, total_error = Length(0)
  for index, journey in routes.journeys {
    shown = routes.segments_of(index).sum(segment => park.step * rounding[segment])
    error = (shown - journey.measured).abs()
    total_error += error
    if error > permitted(park, journey.measured) {
      outside += 1
      excess += (error - permitted(park, journey.measured)).units / park.step.units
    }

    kept += park.signs.count(sign => {
      (sign.post, sign.destination, sign.distance) == (journey.post, journey.destination, shown)
        and (sign.via is none or sign.via == journey.via)
    })
  }

  (outside, excess, -kept, total_error)
}

fn every_rounding(park: Park) -> List<List<Steps>> {
  var roundings: List<List<Steps>> = [[]]
  for segment in park.segments {
    lengths = List.filled_by(20, index => Steps(index + 1)).filter(steps => {
      error = (park.step * steps - segment.measured).abs()
      error < park.step or error <= permitted(park, segment.measured)
    })

    roundings = roundings.flat_map(start => lengths.map(steps => start + [steps]))
  }

  roundings
}

fn best_score(park: Park, routes: Routes) -> Score {
  every_rounding(park).map(rounding => score(park, routes, rounding)).min()
    else panic("every segment has a length")
}

test "a small park gets the best of all roundings" (seed: u32) {
  park = random_park(seed, 4)
  routes = Routes(park)
  outcome = find_rounding(park, routes, 1)
  expect outcome.is_best and every_rounding(park).has(outcome.rounding)
  expect score(park, routes, outcome.rounding) == best_score(park, routes)
}

test "on any budget, the exact search only says that it's done if it is" (seed: u32) {
  park = random_park(seed, 4)
  routes = Routes(park)
  problem = Problem(park, routes)
  (outside, excess, kept, _) = best_score(park, routes)
  for budget in [0, 10, 30, 100, 300, 1_000_000] {
    var best = problem.nearest()
    is_done = exact.improve(problem, edit best, budget)
    found = score(park, routes, best.rounding)
    expect best == problem.candidate(best.rounding) and best.cost <= problem.nearest().cost
    expect is_done or budget < 1_000_000
    if is_done {
      expect (found.0, found.1, found.2) == (outside, excess, kept)
    }
  }
}
