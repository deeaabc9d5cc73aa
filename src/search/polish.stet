// Annealing can leave a segment rounded the long way for no reason, which a ranger would notice.
// This changes one segment at a time, for as long as that lowers the rank.
import ./penalty { Penalty }
import ./problem { Candidate, Leg, Problem }

// `work_limit` is roughly how many journeys it may look at.
pub fn improve(problem: Problem, edit best: Candidate, work_limit: Int) {
  claim best.rank(problem) <= (old best).rank(problem)

  var totals = problem.totals(best.rounding), tally = problem.tally(totals), work = 0
  while work < work_limit {
    before = best.rank(problem)
    for segment in problem.open_segments() {
      leg = problem.legs[segment]
      for amount in amounts_up_to(leg.allowed.high - leg.allowed.low) {
        if not leg.allowed.has(best.rounding[segment] + amount) { continue }
        work += leg.traffic()
        penalty = best.penalty.plus(change_in_penalty(problem, totals, leg, amount))
        problem.retally(edit tally, leg, totals, amount)
        money = tally.money(problem.prices)
        if problem.rank(penalty, money) < best.rank(problem) {
          best.rounding[segment] += amount
          best.penalty = penalty
          best.money = money
          leg.add_to_journeys(edit totals, amount)
        } else {
          problem.retally(edit tally, leg, totals)
        }
      }
    }

    if best.rank(problem) == before { return }
  }
}

// Powers of two in both directions, so that a fine step doesn't take many passes.
fn amounts_up_to(width: Int) -> List<Int> {
  var amounts = List<Int>(), amount = 1
  while amount <= width {
    amounts.extend([amount, -amount])
    amount *= 2
  }

  amounts.reversed()
}

fn change_in_penalty(problem: Problem, totals: [Int], leg: Leg, amount: Int) -> Penalty {
  var change = Penalty {}
  for run in leg.journeys {
    for journey in run.start..run.end {
      target = problem.targets[journey]
      total = totals[journey]
      change = change.plus(target.penalty(total + amount)).minus(target.penalty(total))
    }
  }

  change
}
