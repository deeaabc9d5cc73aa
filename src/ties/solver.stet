// A small SAT solver, which changes one solution into another. A solution gives true-or-false
// variables values that satisfy every clause. The search learns a new clause from each dead end, so
// that it never comes to the same one twice.

// A variable or its opposite. Those of variable n are 2n and 2n + 1.
pub type Literal { code: Size }

pub fn Literal.opposite(self) -> Literal { Literal { code: @code ^ 1 } }

fn Literal.variable(self) -> Size { @code / 2 }

// At least one of these has to hold. The first two are the ones that are watched.
type Clause = List<Literal>

// `other` is another of the clause's literals. If that's set, there's no need to read the clause.
type Watch { clause: Size, other: Literal }

type Variable {
  // Its literal that holds in the last solution. That's always the guess, so little else changes.
  usual: Literal,
  // How many guesses it took to give it its value, and the clause that forced it, if any did.
  depth: Size = 0,
  reason: Size? = none,
  // The step at which it last had a part in a dead end. The latest are guessed first.
  urgency: Int = 0,
  // The given clauses that it's in.
  clauses: List<Size> = [],
}

pub type Solver {
  variables: List<Variable> = [],
  clauses: List<Clause> = [],
  // For each literal, whether it's set now, and the clauses to look at if it's ruled out.
  holding: List<Bool> = [],
  watches: List<List<Watch>> = [],
  // The literals that hold, in the order that they were set. Each guess is a position in it, and
  // the consequences of the first `followed` have been drawn.
  trail: List<Literal> = [],
  guesses: List<Size> = [],
  followed: Size = 0,
  // Only the variables near a change need guessing, since the last solution will do for the others.
  // Those that have no value are waiting, by their urgency.
  disturbed: Set<Size> = Set(),
  waiting: Heap<(Int, Size)> = Heap(),
  // The work that all the searches together have done, and the most that they may do.
  steps: Int = 0,
  step_limit: Int?,
}

pub fn Solver.new(step_limit: Int?) -> Solver { Solver { step_limit } }

pub fn Solver.variable_count(self) -> Size { @variables.size }

// Adds a variable, with its value in the last solution.
pub fn Solver.add_variable(edit self, value: Bool) -> Literal {
  literal = Literal { code: 2 * @variables.size }
  usual = if value { literal } else { literal.opposite() }
  @variables.push(Variable { usual })
  @holding.grow_by(2, false)
  @watches.grow_by(2, [])
  literal
}

// Whether the literal holds in the last solution.
pub fn Solver.holds(self, literal: Literal) -> Bool {
  @variables[literal.variable()].usual == literal
}

// Requires at least one of the literals to hold, as one has to in the last solution.
pub fn Solver.add_clause(edit self, literals: [Literal]) {
  require literals.any(literal => @holds(literal))

  if literals.any(literal => @is_set(literal)) { return }
  clause = literals.filter(literal => not @is_set(literal.opposite()))
  if clause.size == 1 { return @set(clause[0], none) }
  for literal in clause { @variables[literal.variable()].clauses.push(@clauses.size) }
  _ = @watch(clause)
}

// Whenever the condition holds, so must one of the outcomes.
pub fn Solver.imply(edit self, condition: Literal, outcomes: [Literal]) {
  @add_clause([condition.opposite()] + outcomes)
}

// Moves to a solution in which `wanted` holds. Returns false, and keeps the last solution, if there
// is none or the steps have run out. `patience` is how many of them this search may take.
pub fn Solver.solve(edit self, wanted: Literal, patience: Int? = none) -> Bool {
  if @holds(wanted) { return true }

  is_solved = @search(wanted, patience.map(steps => @steps + steps))
  if is_solved {
    for literal in @trail[@guesses[0]..] { @variables[literal.variable()].usual = literal }
  }

  @disturbed = Set()
  @waiting.clear()
  @undo_guesses(0)
  is_solved
}

fn Solver.search(edit self, wanted: Literal, last_step: Int?) -> Bool {
  while @is_within(last_step) and @is_within(@step_limit) {
    if @draw_consequences() is some(broken) {
      @learn(broken)
    } else if @is_set(wanted.opposite()) {
      return false
    } else {
      guess = if @is_set(wanted) { @next_guess() else return true } else { wanted }
      @guesses.push(@trail.size)
      @set(guess, none)
    }
  }

  false
}

fn Solver.is_within(self, limit: Int?) -> Bool { @steps <= (limit else @steps) }

fn Solver.is_set(self, literal: Literal) -> Bool { @holding[literal.code] }

fn Solver.set(edit self, literal: Literal, reason: Size?) {
  @holding[literal.code] = true
  @variables[literal.variable()].depth = @guesses.size
  @variables[literal.variable()].reason = reason
  @trail.push(literal)
}

fn Solver.watch(edit self, take clause: Clause) -> Size {
  index = @clauses.size
  @watches[clause[0].code].push(Watch { clause: index, other: clause[1] })
  @watches[clause[1].code].push(Watch { clause: index, other: clause[0] })
  @clauses.push(clause)
  index
}

// The clauses that relied on a usual literal may now need something else to change.
fn Solver.disturb(edit self, lost: Literal) {
  for index in @variables[lost.variable()].clauses {
    @steps += 1
    if not @clauses[index].has(lost) { continue }
    for literal in @clauses[index] {
      variable = literal.variable()
      if @disturbed.add(variable) {
        @waiting.push((@variables[variable].urgency, variable), is_more_urgent)
      }
    }
  }
}

fn is_more_urgent(first: (Int, Size), second: (Int, Size)) -> Bool { first > second }

fn Solver.next_guess(edit self) -> Literal? {
  while @waiting.pop(is_more_urgent) is some((_, variable)) {
    @steps += 1
    literal = @variables[variable].usual
    if not @is_set(literal) and not @is_set(literal.opposite()) { return literal }
  }

  none
}

fn Solver.undo_guesses(edit self, depth: Size) {
  start = @guesses.get(depth) else return
  for literal in @trail[start..] {
    @holding[literal.code] = false
    variable = literal.variable()
    if @disturbed.has(variable) {
      @waiting.push((@variables[variable].urgency, variable), is_more_urgent)
    }
  }

  @trail.truncate(start)
  @guesses.truncate(depth)
  @followed = start
}

// Sets each literal that's the last one left in a clause. Returns a clause that has none left.
fn Solver.draw_consequences(edit self) -> Size? {
  while @trail.get(@followed) is some(literal) {
    @followed += 1
    if not @holds(literal) { @disturb(literal.opposite()) }
    if @rule_out(literal.opposite()) is some(broken) { return broken }
  }

  none
}

// Has each clause that watches `lost` watch another literal, or else rely on its other watched one.
fn Solver.rule_out(edit self, lost: Literal) -> Size? {
  for at in reverse 0..@watches[lost.code].size {
    @steps += 1
    watch = @watches[lost.code][at]
    if @is_set(watch.other) { continue }

    index = watch.clause
    if @clauses[index][0] == lost { @clauses[index].swap(0, 1) }
    other = @clauses[index][0]
    if @is_set(other) { continue }

    if @clauses[index][2..].find_where(spare => not @is_set(spare.opposite())) is some(spare) {
      @clauses[index].swap(1, spare + 2)
      @watches[@clauses[index][1].code].push(Watch { clause: index, other })
      _ = @watches[lost.code].swap_remove(at)
    } else if @is_set(other.opposite()) {
      return index
    } else {
      @set(other, index)
    }
  }

  none
}

// Traces a dead end back to a single literal that the last guess led to, and some earlier ones.
// They can't all hold, so that's the new clause. The search goes back to where it first applies.
fn Solver.learn(edit self, broken: Size) {
  var involved = Set<Size>(), learned = Clause(), untraced = 0, reason = broken, at = @trail.size
  loop {
    for literal in @clauses[reason] {
      depth = @variables[literal.variable()].depth
      if depth == 0 or not involved.add(literal.variable()) { continue }
      if depth == @guesses.size { untraced += 1 } else { learned.push(literal) }
    }

    at = @trail[..at].find_last_where(literal => involved.has(literal.variable()))
      else panic("the clauses have a solution, so a dead end comes from a guess")
    untraced -= 1
    if untraced == 0 { break }
    reason = @variables[@trail[at].variable()].reason else panic("only a guess has no reason")
  }

  for variable in involved {
    @variables[variable].urgency = @steps
    @disturbed.add(variable)
  }

  forced = @trail[at].opposite()
  learned.sort_by(literal => -@variables[literal.variable()].depth)
  @undo_guesses(learned.first().map(literal => @variables[literal.variable()].depth) else 0)
  @set(forced, if learned.is_empty() { none } else { @watch([forced] + learned) })
}
