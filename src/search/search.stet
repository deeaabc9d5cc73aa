// Chooses a rounded length for each segment. Annealing finds a good rounding, which the exact
// search then tries to beat, or to show is the best. What each of them finds is polished.
import random
import /src/lengths { Steps }
import /src/park { Park }
import /src/routes { Routes }
import ./anneal
import ./exact
import ./polish
import ./problem { Candidate, Problem }

// A multiple of the usual limits. They count work and not time, so that a park gets the same
// plan on every run.
pub type Effort = Int where 1 <= it <= 1_000_000

const polish_limit = 100_000_000
const usual_exact_limit = 40_000_000

// If `is_best`, no rounding is better in anything but the total error.
pub data Outcome { rounding: List<Steps>, is_best: Bool }

// Tests pass a small `exact_limit`, to have the search give up on a small park.
pub fn find_rounding(
  park: Park,
  routes: Routes,
  effort: Effort,
  exact_limit: Int = usual_exact_limit,
) -> Outcome {
  claim Problem(park, routes).allows(result.rounding)
  claim if result.is_best { Problem(park, routes).cannot_beat(result.rounding) }

  outcomes = search_line_by_line(Problem(park, routes), routes, effort, exact_limit)
  outcomes[outcomes.size - 1]
}

// Returns what the park gets with no price line, and then as its price and its budget are added.
// A search can miss what another found, so each starts from those before it, and a new line never
// makes the plan worse.
fn search_line_by_line(
  problem: Problem,
  routes: Routes,
  effort: Effort,
  exact_limit: Int,
) -> List<Outcome> {
  var outcomes = List<Outcome>()
  if problem.prices is some(prices) {
    simpler = Problem { ..problem, prices: prices.without_last_line() }
    outcomes = search_line_by_line(simpler, routes, effort, exact_limit)
  }

  outcomes.push(search(problem, routes, outcomes, effort, exact_limit))
  outcomes
}

fn search(
  problem: Problem,
  routes: Routes,
  earlier: [Outcome],
  effort: Effort,
  exact_limit: Int,
) -> Outcome {
  as_signed = problem.as_signed(routes)
  var starts: List<Candidate> = [as_signed, problem.by_running_totals(routes)]
  for outcome in earlier { starts.push(problem.candidate(outcome.rounding)) }

  var best = problem.nearest(), rng = random.new(1)
  for start in starts {
    if start.rank(problem) < best.rank(problem) { best = copy start }
  }

  // Some parks need more attempts and others a slower one, so each takes twice as long as the last.
  var spent = 0, is_best = false
  while spent < effort and not is_best {
    invariant if is_best { problem.has_nothing_better(best.cost) }

    patience = min(spent + 1, effort - spent)
    anneal.improve(problem, as_signed.rounding, edit best, patience, edit rng)
    polish.improve(problem, edit best, polish_limit * patience)
    is_best = exact.improve(problem, edit best, exact_limit * patience)
    polish.improve(problem, edit best, polish_limit * patience)
    spent += patience
  }

  // Each search keeps a running cost, and one that was too low would have ruled out better
  // roundings.
  if not problem.confirms(best) {
    panic("the best rounding is allowed, and costs what it says")
  }

  Outcome { rounding: best.rounding, is_best }
}
