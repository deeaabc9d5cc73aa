// Simulated annealing, which finds a good rounding where there are too many to cover.
import random
import /src/lengths { Steps }
import /src/money { Money, Prices }
import ./penalty { Target }
import ./problem { Candidate, Problem }
import ./tally { Tally }

// The walk is steered by a weighted sum and not by a Penalty's strict order, so that it can leave a
// sign outside for a while on its way to keeping others. No one set of weights suits every park.
// `pull` draws a total toward its existing sign, which matters when that's many steps away.
// `money` weighs what's spent, and `over` weighs the part of it that's over the budget.
table Aim       | outside: F64 | lost: F64 | pull: F64 | error: F64 | money: F64 | over: F64 {
  old_signs     | 1.0          | 0.5       | 1.0       | 0.02       | 0.0        | 0.0
  balance       | 3.0          | 1.0       | 0.0       | 0.02       | 0.0        | 0.0
  accuracy      | 3.0          | 0.05      | 0.0       | 0.001      | 0.0        | 0.0
  strict        | 100.0        | 1.0       | 0.0       | 0.05       | 0.0        | 0.0
  thrift        | 3.0          | 0.5       | 0.0       | 0.02       | 0.5        | 0.0
  strict_thrift | 100.0        | 0.3       | 0.0       | 0.05       | 1.0        | 0.0
  budget        | 3.0          | 0.2       | 0.0       | 0.01       | 0.1        | 6.0
  strict_budget | 3.0          | 0.1       | 0.0       | 0.01       | 0.1        | 30.0
}

// A sweep tries one move for each segment. A large park gets fewer, to keep its time down.
const usual_sweeps = 2_000
const updates_per_cooling = 100_000_000

const most_neighbors_per_move = 4
const coldest = 0.02
const repair_temperature = 10.0

// A rounding that's being changed, with each journey's total kept up to date.
type Walk { rounding: List<Steps>, totals: List<Int>, tally: Tally }

// Adds `by` steps to a segment.
type Shift { segment: Size, by: Int }

type Cooling { aim: Aim, hottest: F64, sweeps: Int }

// Replaces `best` with any better rounding that it finds, in a time that grows with `patience`.
// `as_signed` is the rounding that the existing signs suggest.
pub fn improve(
  problem: Problem,
  as_signed: [Steps],
  edit best: Candidate,
  patience: Int,
  edit rng: random.Rng,
) {
  claim best.rank(problem) <= (old best).rank(problem)

  open = problem.open_segments()
  if open.is_empty() { return }
  traffic = open.sum(segment => problem.legs[segment].traffic())
  sweeps = patience * min(usual_sweeps, updates_per_cooling.ceil_div(traffic))

  // A move changes the energy in proportion to the journeys that it touches.
  hottest = F64(traffic) / F64(open.size)
  (aims, repair_aim) = aims_for(problem.prices)
  repair = Cooling { aim: repair_aim, hottest: repair_temperature, sweeps: sweeps.ceil_div(2) }

  // The existing signs may only need mending here and there, and a hot walk would forget them.
  var mending = Walk(problem, as_signed)
  mending.cool(problem, repair, edit best, edit rng)
  for aim in aims {
    var walk = Walk(problem, best.rounding)
    walk.cool(problem, Cooling { aim, hottest, sweeps }, edit best, edit rng)
    walk.cool(problem, repair, edit best, edit rng)
  }
}

// The aims of the hot walks, and of the repairs.
fn aims_for(prices: Prices?) -> (List<Aim>, Aim) {
  match prices {
    none => ([:old_signs, :balance, :accuracy], :strict)
    some(Prices { budget: none, .. }) => ([:thrift], :strict_thrift)
    some(_) => ([:budget], :strict_budget)
  }
}

fn Walk.new(problem: Problem, rounding: [Steps]) -> Walk {
  totals = problem.totals(rounding)
  Walk { rounding, totals, tally: problem.tally(totals) }
}

fn Walk.cool(
  edit self,
  problem: Problem,
  cooling: Cooling,
  edit best: Candidate,
  edit rng: random.Rng,
) {
  claim best.rank(problem) <= (old best).rank(problem)

  open = problem.open_segments()
  for sweep in 1..=cooling.sweeps {
    progress = F64(sweep) / F64(cooling.sweeps)
    temperature = cooling.hottest * (coldest / cooling.hottest).pow(progress)
    for segment in open {
      shifts = @propose(problem, segment, edit rng)
      var rise = 0.0
      for shift in shifts {
        rise += @rise(problem, cooling.aim, shift)
        @apply(problem, shift)
      }

      if problem.prices is some(prices) {
        before = @tally.money(prices)
        @retally(problem, shifts)
        rise += cooling.aim.money_rise(problem, prices, before, @tally.money(prices))
      }

      if rise > 0.0 and not rng.chance((-rise / temperature).exp()) {
        for shift in shifts { @apply(problem, Shift { ..shift, by: -shift.by }) }
        if problem.prices is not none { @retally(problem, shifts) }
      }
    }

    penalty = problem.penalty(@totals)
    money = @tally.money(problem.prices)
    if problem.rank(penalty, money) < best.rank(problem) {
      best = Candidate { rounding: @rounding, penalty, money }
    }
  }
}

// Changes a segment, and perhaps makes up for that on the others at one of its ends, so that
// journeys through that post keep their totals.
fn Walk.propose(self, problem: Problem, segment: Size, edit rng: random.Rng) -> List<Shift> {
  first = Shift { segment, by: @pick_amount(problem, segment, edit rng) }
  if not @allows(problem, first) { return [] }

  var shifts: List<Shift> = [first]
  if rng.chance(0.5) {
    post = problem.legs[segment].ends[rng.below(2)]
    neighbors = problem.segments_at[post]
    start = rng.below(neighbors.size)
    for offset in 0..min(neighbors.size, most_neighbors_per_move) {
      neighbor = neighbors[(start + offset) % neighbors.size]
      shift = Shift { segment: neighbor, by: -first.by }
      if neighbor != segment and @allows(problem, shift) and rng.chance(0.8) { shifts.push(shift) }
    }
  }

  shifts
}

// One step either way, or sometimes just what it takes to keep one of the segment's signs.
fn Walk.pick_amount(self, problem: Problem, segment: Size, edit rng: random.Rng) -> Int {
  if rng.chance(0.5) and rng.choice(problem.legs[segment].journeys) is some(run) {
    journey = rng.between(run.start, run.end - 1)
    if rng.choice(problem.targets[journey].posted) is some(posted) and posted != @totals[journey] {
      return posted - @totals[journey]
    }
  }

  if rng.chance(0.5) { 1 } else { -1 }
}

fn Walk.allows(self, problem: Problem, shift: Shift) -> Bool {
  problem.legs[shift.segment].allowed.has(@rounding[shift.segment] + shift.by)
}

fn Walk.apply(edit self, problem: Problem, shift: Shift) {
  @rounding[shift.segment] += shift.by
  problem.legs[shift.segment].add_to_journeys(edit @totals, shift.by)
}

fn Walk.retally(edit self, problem: Problem, shifts: [Shift]) {
  for shift in shifts {
    problem.retally(edit @tally, problem.legs[shift.segment], @totals)
  }
}

// How much a shift would add to the energy.
fn Walk.rise(self, problem: Problem, aim: Aim, shift: Shift) -> F64 {
  var rise = 0.0
  for run in problem.legs[shift.segment].journeys {
    for journey in run.start..run.end {
      target = problem.targets[journey]
      total = @totals[journey]
      rise += aim.energy(target, total + shift.by) - aim.energy(target, total)
    }
  }

  rise
}

inline fn Aim.energy(self, target: Target, total: Int) -> F64 {
  steps_per_unit = 1.0 / F64(target.step.units)
  error = (target.step * total - target.measured).abs().units
  excess = error - target.permitted.units
  var energy = @error * F64(error) * steps_per_unit
  if excess > 0 { energy += @outside * (1.0 + F64(excess) * steps_per_unit) }
  for posted in target.posted {
    if posted != total { energy += @lost + @pull * F64((posted - total).abs()) }
  }

  energy
}

// Money is counted in signs, each with its share of a visit, so that the weights suit any prices.
fn Aim.money_rise(self, problem: Problem, prices: Prices, before: Money, after: Money) -> F64 {
  signs = problem.targets.size
  per_sign = F64(prices.charge(signs, min(signs, problem.always_visited.size)).units) / F64(signs)
  further_over = prices.over_budget(after) - prices.over_budget(before)
  (@money * F64((after - before).units) + @over * F64(further_over.units)) / per_sign
}
