import random

const variable_count = 9

// Each bit of `values` is a variable's value.
fn is_true(literal: Literal, values: Int) -> Bool {
  (values >> literal.variable()) & 1 != literal.code % 2
}

fn random_literal(edit rng: random.Rng) -> Literal {
  Literal { code: rng.below(2 * variable_count) }
}

test "a solution is found just when trying every one finds it, as clauses are added" (seed: u32) {
  var rng = random.new(seed), solver = Solver(none), clauses = List<Clause>()
  for _ in 0..variable_count { _ = solver.add_variable(rng.chance(0.5)) }

  var solutions = List.filled_by(1 << variable_count, values => values)
  for _ in 0..60 {
    size = if rng.chance(0.02) { 1 } else { rng.between(3, 4) }
    clause = Set.of(List.filled_by(size, _ => random_literal(edit rng))).keys()
    if not clause.any(literal => solver.holds(literal)) { continue }
    solver.add_clause(clause)
    clauses.push(clause)
    solutions.retain(values => clause.any(literal => is_true(literal, values)))

    wanted = random_literal(edit rng)
    is_possible = solutions.any(values => is_true(wanted, values))
    expect solver.solve(wanted) == is_possible and solver.holds(wanted) == is_possible
    expect clauses.all(each => each.any(literal => solver.holds(literal)))
  }
}

test "a new solution only changes what it has to" {
  var solver = Solver(none)
  literals = List.filled_by(4, _ => solver.add_variable(false))
  solver.add_clause([literals[0].opposite(), literals[1], literals[2]])
  expect solver.solve(literals[0])
  expect literals.count(literal => solver.holds(literal)) == 2 and not solver.holds(literals[3])
}

// Each of the literals needs one of the next two, and none holds yet.
fn add_chain(edit solver: Solver, size: Size) -> List<Literal> {
  chain = List.filled_by(size, _ => solver.add_variable(false))
  for at in 2..size { solver.imply(chain[at - 2], chain[at - 1..at + 1]) }
  chain
}

test "a search that runs out of steps keeps the last solution" {
  (step_limit, patience) = each((10, 10_000), (10_000, 10))
  var solver = Solver(step_limit)
  chain = add_chain(edit solver, 100)
  expect not solver.solve(chain[0], patience)
  expect not chain.any(literal => solver.holds(literal))

  // Only the limit on all searches is final.
  expect solver.solve(chain[0]) == (step_limit > patience)
}

test "a small change takes few steps, however many variables there are" {
  var solver = Solver(100)
  chains = List.filled_by(1000, _ => add_chain(edit solver, 5))
  expect solver.solve(chains[0][0])
}
