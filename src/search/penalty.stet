// How good a distance is on one sign.
import /src/lengths { Length, Positive }
import /src/money { Money }

// Lower is better, and each field matters more than all those after it.
pub data Penalty {
  outside: Int = 0,  // Signs outside the permitted error.
  excess: i128 = 0,  // How many whole steps outside it they are. Less isn't worth a sign.
  lost: Int = 0,     // Existing signs that come down, of those that some rounding might keep.
  error: i128 = 0,   // How far all the signs are from their measurements, in a Length's units.
}

pub Penalty is Ordered

// How good a whole rounding is: its signs' Penalty, with its money in among that. Money can't be
// added up sign by sign, since a post's signs share one visit. With no prices, it's 0.
pub data Rank {
  over_budget: Money,
  outside: Int,
  excess: i128,
  money: Money,
  lost: Int,
  error: i128,
}

pub Rank is Ordered

// The part of a Rank that "No rounding does better" is about, in exact numbers.
pub spec data Standing { over_budget: Int, money: Int, score: Score }

pub spec fn Rank.standing(self) -> Standing {
  score = Score { outside: @outside, excess: @excess, lost: @lost }
  Standing { over_budget: @over_budget.units, money: @money.units, score }
}

pub spec fn Standing.is_at_most(self, other: Standing) -> Bool {
  if @over_budget != other.over_budget { return @over_budget < other.over_budget }
  if @score.outside != other.score.outside { return @score.outside < other.score.outside }
  if @score.excess != other.score.excess { return @score.excess < other.score.excess }
  if @money != other.money { return @money < other.money }
  @score.lost <= other.score.lost
}

// The same part of a Penalty.
pub spec data Score { outside: Int, excess: Int, lost: Int }

pub spec fn Penalty.score(self) -> Score {
  Score { outside: @outside, excess: @excess, lost: @lost }
}

pub spec fn Score.is_at_most(self, other: Score) -> Bool {
  if @outside != other.outside { return @outside < other.outside }
  if @excess != other.excess { return @excess < other.excess }
  @lost <= other.lost
}

pub spec fn Score.is_as_accurate_as(self, other: Score) -> Bool {
  @outside == other.outside and @excess == other.excess
}

pub spec fn Score.plus(self, other: Score) -> Score {
  Score {
    outside: @outside + other.outside,
    excess: @excess + other.excess,
    lost: @lost + other.lost,
  }
}

pub fn Penalty.plus(self, other: Penalty) -> Penalty {
  Penalty {
    outside: @outside + other.outside,
    excess: @excess + other.excess,
    lost: @lost + other.lost,
    error: @error + other.error,
  }
}

pub fn Penalty.minus(self, other: Penalty) -> Penalty {
  Penalty {
    outside: @outside - other.outside,
    excess: @excess - other.excess,
    lost: @lost - other.lost,
    error: @error - other.error,
  }
}

// What one journey should add up to. `posted` has the distances on its existing signs, in steps.
pub data Target { step: Positive, measured: Length, permitted: Length, posted: List<Int> }

pub spec fn Target.score(self, steps: Int) -> Score {
  beyond = (@step.units * steps - @measured.units).abs() - @permitted.units
  lost = @posted.size - @posted.count_of(steps)
  if beyond <= 0 { return Score { outside: 0, excess: 0, lost } }
  Score { outside: 1, excess: beyond / @step.units, lost }
}

// No total from `low` to `high` steps scores less than this.
pub spec fn Target.scores_at_least(self, least: Penalty, low: Int, high: Int) -> Bool {
  opaque
  every steps in low..=high { least.score().is_at_most(@score(steps)) }
}

pub fn Target.penalty(self, steps: Int) -> Penalty {
  claim result.score() == @score(steps)

  error = (@step * steps - @measured).abs().units
  lost = @posted.count(posted => posted != steps)
  if error <= @permitted.units { return Penalty { lost, error } }
  Penalty { outside: 1, excess: (error - @permitted.units) / @step.units, lost, error }
}

// The lowest penalty of any total from `low` to `high` steps.
pub fn Target.least_penalty(self, low: Int, high: Int) -> Penalty {
  require low <= high

  // The exact search skips whatever this rules out, so it must never be too high.
  claim every steps in low..=high {
    if @penalty(steps) returns penalty { result <= penalty }
  }

  claim @scores_at_least(result, low, high)

  // Any other total is further off than the closest, so it can only win by keeping a sign.
  closest = @closest(low, high)
  var least = @penalty(closest)
  for at, posted in @posted {
    invariant least <= @penalty(closest)
    invariant every seen in @posted[..at] {
      if low <= seen <= high {
        least <= @penalty(seen) and least.score().is_at_most(@score(seen))
      }
    }

    if low <= posted <= high { least = min(least, @penalty(posted)) }
  }

  least
}

// The total from `low` to `high` steps that's nearest to the measurement.
pub fn Target.closest(self, low: Int, high: Int) -> Int {
  require low <= high
  claim every steps in low..=high {
    (@step.units * result - @measured.units).abs() <= (@step.units * steps - @measured.units).abs()
  }

  (2 * @measured.units + @step.units).floor_div(2 * @step.units).clamp(low, high)
}
