import /src/sample_parks { random_park }
import /src/ties/ties { find_routes }

test "afterwards, no segment is better a step longer or shorter" (seed: u32) {
  park = random_park(seed, 12)
  problem = Problem(park, find_routes(park))
  var best = problem.candidate(problem.legs.map(leg => leg.allowed.high))
  improve(problem, edit best, 1_000_000)

  expect best == problem.candidate(best.rounding)
  for segment, leg in problem.legs {
    expect leg.allowed.has(best.rounding[segment])
    for steps in [best.rounding[segment] - 1, best.rounding[segment] + 1] {
      if not leg.allowed.has(steps) { continue }
      var changed = best.rounding
      changed[segment] = steps
      expect best.penalty <= problem.candidate(changed).penalty
    }
  }
}
