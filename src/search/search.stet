// Chooses a rounded length for each segment. Annealing finds a good rounding, which the exact
// search then tries to beat, or to show is the best. What each of them finds is polished.
import random
import /src/lengths { Steps }
import /src/money { Amount, Money, Prices }
import /src/park { Park }
import /src/routes { Routes }
import ./anneal
import ./exact
import ./polish
import ./problem { Candidate, Problem }

part promises, proofs/search

// A multiple of the usual limits. They count work and not time, so that a park gets the same
// plan on every run.
pub type Effort = Int where 1 <= it <= 1_000_000

const polish_limit = 100_000_000
const usual_exact_limit = 40_000_000
const most_segments_when_small = 80

// If `is_best`, no rounding is better in anything but the total error.
pub data Outcome { rounding: List<Steps>, money: Money, is_best: Bool }

fn Outcome.new(best: Candidate, is_best: Bool) -> Outcome {
  Outcome { rounding: best.rounding, money: best.money, is_best }
}

pub data WorkLimits { effort: Effort, exact_limit: Int }

// Tests pass a small `exact_limit`, to have the search give up on a small park.
pub fn find_rounding(
  park: Park,
  routes: Routes,
  effort: Effort,
  exact_limit: Int = usual_exact_limit,
) -> Outcome {
  claim Problem(park, routes).allows(result.rounding)
  claim if result.is_best { Problem(park, routes).cannot_beat(result.rounding) }

  problem = Problem(park, routes)
  search_at_prices(problem, problem.prices, routes, WorkLimits { effort, exact_limit })
}

// A search can miss what another found. So this first makes the plans that the park gets without
// its price line and without its budget line, and each later search starts from those.
fn search_at_prices(
  problem: Problem,
  prices: Prices?,
  routes: Routes,
  limits: WorkLimits,
) -> Outcome {
  claim problem.at(prices).allows(result.rounding)
  claim result.money.units == problem.at(prices).money(result.rounding)
  claim if result.is_best { problem.at(prices).cannot_beat(result.rounding) }

  plain = search(problem.at(none), routes, [], limits)
  given = prices else return plain

  later = limits.for_later_searches(problem, plain)
  priced = search(problem.at(given.with_budget(none)), routes, [plain], later)
  budget = given.budget else return priced
  proof same_score_and_money(problem.at(given), problem.at(given.with_budget(none)))
  if priced.is_best and priced.money <= budget { return priced }

  // This is the same plan whatever the budget. No cheaper one is ever quoted, even if the last
  // search stumbles on one, since a budget equal to that quote wouldn't be met.
  cheapest = search(problem.at(given.with_budget(0)), routes, [plain, priced], later)
  proof same_score_and_money(problem.at(given), problem.at(given.with_budget(0)))
  if cheapest.money >= budget { return cheapest }

  earlier = [plain, priced, cheapest]
  found = search(problem.at(given), routes, earlier, later)
  if found.money >= cheapest.money { return found }
  Outcome(best_of(problem.at(given), earlier), is_best: false)
}

// Up to three searches follow the first, and together they should take about twice as long as it.
// So they only get the whole limit on a small park, which they're likely to settle.
fn WorkLimits.for_later_searches(self, problem: Problem, first: Outcome) -> WorkLimits {
  if first.is_best and problem.legs.size <= most_segments_when_small { return self }
  WorkLimits { ..self, exact_limit: @exact_limit / 8 }
}

fn best_of(problem: Problem, outcomes: [Outcome]) -> Candidate {
  claim any outcome in outcomes { outcome.rounding == result.rounding }
  claim every outcome in outcomes { problem.is_no_better(outcome.rounding, result.rank(problem)) }
  claim result.money.units == problem.money(result.rounding)
  claim result.rank(problem).standing() == problem.standing(result.rounding)

  candidates = outcomes.map(outcome => problem.candidate(outcome.rounding))
  candidates.min_by(candidate => candidate.rank(problem)) else panic("there's an outcome")
}

fn search(problem: Problem, routes: Routes, earlier: [Outcome], limits: WorkLimits) -> Outcome {
  claim problem.allows(result.rounding), result.money.units == problem.money(result.rounding)
  claim if result.is_best { problem.cannot_beat(result.rounding) }
  claim every outcome in earlier { problem.is_as_good(result.rounding, outcome.rounding) }
  claim problem.is_as_good(result.rounding, problem.as_signed(routes).rounding)

  WorkLimits { effort, exact_limit } = limits
  as_signed = problem.as_signed(routes)
  var starts: List<Candidate> = [as_signed, problem.by_running_totals(routes)]
  if not earlier.is_empty() { starts.push(best_of(problem, earlier)) }

  var best = problem.rounded_alone(), rng = random.new(1)
  for at, start in starts {
    invariant every seen in starts[..at] { best.rank(problem) <= seen.rank(problem) }

    if start.rank(problem) < best.rank(problem) { best = copy start }
  }

  // Some parks need more attempts and others a slower one, so each takes twice as long as the last.
  spec at_first = best.rank(problem).standing()
  var spent = 0, is_best = false
  while spent < effort and not is_best {
    invariant if is_best { problem.has_nothing_better(best.rank(problem)) }
    invariant best.rank(problem).standing().is_at_most(at_first)

    patience = min(spent + 1, effort - spent)
    anneal.improve(problem, as_signed.rounding, edit best, patience, edit rng)
    polish.improve(problem, edit best, polish_limit * patience)
    is_best = exact.improve(problem, edit best, exact_limit * patience)
    polish.improve(problem, edit best, polish_limit * patience)
    spent += patience
  }

  // Each search keeps a running penalty, and one that was too low would have ruled out better
  // roundings.
  if not problem.confirms(best) {
    panic("the best rounding is allowed, and has the penalty and money that it says")
  }

  Outcome(best, is_best)
}
