import /src/lengths { Length }
import /src/park { Park }
import /src/sample_parks { park_of, random_park, random_priced_park }
import /src/ties/ties { find_routes }

fn annealed(problem: Problem) -> Candidate {
  var best = problem.rounded_alone(), rng = random.new(1)
  improve(problem, problem.rounded_alone().rounding, edit best, 1, edit rng)
  best
}

// A branching trail whose signs all agree on half-mile lengths, which often aren't the nearest.
fn well_signed_park(seed: Int, step: Str) -> Park {
  var rng = random.new(seed), text = "step {step}; tolerance 0.5; destination P0;"
  var shown: List<Length> = [0], errors: List<Length> = [0]
  for post in 1..40 {
    nearer = rng.between(max(0, post - 3), post - 1)
    rounded = Length.units(5000 * rng.between(2, 5))
    shown.push(shown[nearer] + rounded)
    errors.push(Length.units(rng.between(-2500, 2500)))
    text += "segment P{nearer}, P{post}, {rounded + errors[post] - errors[nearer]};"
    if rng.chance(0.6) { text += "sign P{post}, P0, {shown[post]};" }
  }

  park_of(text)
}

test "signs that already agree are all kept, even when the step is much finer" {
  park = well_signed_park(each(0..3), each("0.5", "0.01"))
  problem = Problem(park, find_routes(park))
  best = annealed(problem)
  expect problem.rounded_alone().penalty.lost > 0
  expect best.penalty.outside == 0 and best.penalty.lost == 0
}

test "the walk stays among the allowed lengths, and knows the penalty of its best" (seed: u32) {
  park = random_park(seed, 5)
  problem = Problem(park, find_routes(park))
  best = annealed(problem)
  expect best == problem.candidate(best.rounding)
  for segment, leg in problem.legs {
    expect leg.allowed.has(best.rounding[segment])
    if leg.journeys.is_empty() { expect best.rounding[segment] == leg.rounded_alone }
  }
}

// Each of its 20 trails has two signs outside the permitted error. A new sign at the far end brings
// one inside, and two new signs bring both.
fn trails_with_short_signs(prices: Str) -> Park {
  var text = "step 1; destination Hub; {prices};"
  for trail in 0..20 {
    for miles in 1..=4 {
      nearer = if miles == 1 { "Hub" } else { "T{trail} {miles - 1}" }
      text += "segment {nearer}, T{trail} {miles}, 1.4; sign T{trail} {miles}, Hub, {miles};"
    }
  }

  park_of(text)
}

test "the walk gets all the accuracy that a budget can buy" {
  new_signs = each(5, 15, 30)
  park = trails_with_short_signs("price 40, visit 120; budget {160 * new_signs}")
  best = annealed(Problem(park, find_routes(park)))
  expect best.money == Money(160) * new_signs and best.penalty.outside == 40 - new_signs
}

test "with prices, the walk knows the penalty and the money of its best" (seed: u32) {
  park = random_priced_park(seed, 5)
  problem = Problem(park, find_routes(park))
  expect problem.confirms(annealed(problem))
}
