// How the plans compare when a ranger changes only a park's price and budget lines.
part of search

// Adding the price line, the budget line or both never gives a worse plan.
pub proof fn no_line_makes_it_worse(
  problem: Problem,
  prices: Prices,
  routes: Routes,
  limits: WorkLimits,
) {
  claim if search_at_prices(problem, prices, routes, limits) returns after {
    if search_at_prices(problem, none, routes, limits) returns before {
      problem.at(prices).is_as_good(after.rounding, before.rounding)
    }
  }

  claim if search_at_prices(problem, prices, routes, limits) returns after {
    if search_at_prices(problem, prices.with_budget(none), routes, limits) returns before {
      problem.at(prices).is_as_good(after.rounding, before.rounding)
    }
  }

  same_score_and_money(problem.at(prices), problem.at(prices.with_budget(none)))
  same_score_and_money(problem.at(prices), problem.at(prices.with_budget(0)))
}

// A budget that covers a quote is met, whether that quote was made under another budget or none.
pub proof fn any_quote_is_met(
  problem: Problem,
  prices: Prices,
  budget: Amount,
  routes: Routes,
  limits: WorkLimits,
) {
  claim if search_at_prices(problem, prices, routes, limits) returns quote {
    if search_at_prices(problem, prices.with_budget(budget), routes, limits) returns plan {
      quote.money > budget or plan.money <= budget
    }
  }

  same_score_and_money(problem.at(prices), problem.at(prices.with_budget(0)))
  same_score_and_money(problem.at(prices.with_budget(budget)), problem.at(prices.with_budget(0)))
  same_score_and_money(problem.at(prices.with_budget(none)), problem.at(prices.with_budget(0)))
}

// Under a budget of 0, the plan costs no more than the rounding that the existing signs suggest.
// Once a plan is up, that's nothing.
pub proof fn a_standing_plan_is_free(
  problem: Problem,
  prices: Prices,
  routes: Routes,
  limits: WorkLimits,
) {
  require prices.budget == 0
  claim if search_at_prices(problem, prices, routes, limits) returns plan {
    if problem.at(prices).as_signed(routes) returns standing { plan.money <= standing.money }
  }
}
