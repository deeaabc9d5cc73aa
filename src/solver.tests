import random

const variable_count = 9

// Each bit of `values` is a variable's value.
fn is_true(literal: Literal, values: Int) -> Bool {
  (values >> literal.variable()) & 1 != literal.code % 2
}

fn random_literal(edit rng: random.Rng) -> Literal {
  Literal { code: rng.below(2 * variable_count) }
}

test "a solution is found just when trying every one finds it, as clauses are added" (seed: u32) {
  var rng = random.new(seed), solver = Solver(none), clauses = List<Clause>()
  for _ in 0..variable_count { _ = solver.add_variable(rng.chance(0.5)) }

  var solutions = List.filled_by(1 << variable_count, values => values)
  for _ in 0..60 {
    size = if rng.chance(0.02) { 1 } else { rng.between(3, 4) }
    clause = Set.of(List.filled_by(size, _ => random_literal(edit rng))).keys()
    if not clause.any(literal => solver.holds(literal)) { continue }
    solver.add_clause(clause)
    clauses.push(clause)
    solutions.retain(values => clause.any(literal => is_true(literal, values)))

    wanted = random_literal(edit rng)
    is_possible = solutions.any(values => is_true(wanted, values))
    expect solver.solve(wanted) == is_possible and solver.holds(wanted) == is_possible
    expect clauses.all(each => each.any(literal => solver.holds(literal)))
  }
}

test "a new solution only changes what it has to" {
  var solver = Solver(none)
  literals = List.filled_by(4, _ => solver.add_variable(false))
  solver.add_clause([literals[0].opposite(), literals[1], literals[2]])
  expect solver.solve(literals[0])
  expect literals.count(literal => solver.holds(literal)) == 2 and not solver.holds(literals[3])
}

test "a search that runs out of steps keeps the last solution" {
  step_limit = each(10, 1000)
  var solver = Solver(step_limit)
  literals = List.filled_by(100, _ => solver.add_variable(false))
  expect solver.solve(literals[0]) == (step_limit > literals.size)
  expect literals.count(literal => solver.holds(literal)) == Int(step_limit > literals.size)
}
