// Puts back the existing arrows that a layout has turned, where that turns no other.
import /src/arrows { Arrows }
import /src/park { Park, PostId }
import /src/routes { starts_of }
import /src/survey { Survey, Ways }
import ./layout { Layout }
import ./solver { Literal, Solver }
import ./two_way { settle }

// Changing every destination's signs together can take exponential time, so that search has limits
// on its size and its steps. They only apply to a park with more than `exempt_posts`.
pub data PutBackLimits {
  exempt_posts: Int = 30,
  variables: Int = 1_000_000,
  steps: Int = 200_000_000,
}

// Each arrow gets this many steps in turn, so that a hard one can't use up those of the easy ones.
const rounds_of_patience: List<Int?> = [20_000, 200_000, 2_000_000, 20_000_000, none]

// `arrows` has those of all the park's signs, including any that had no say in the layout.
pub fn put_back_arrows(
  park: Park,
  take layout: Layout,
  arrows: [Arrows],
  limits: PutBackLimits,
) -> Layout {
  proved require layout.keeps_the_rules(park)
  claim result.keeps_the_rules(park)

  if not layout.turns_any(arrows) { return layout }
  better = better_ways(park, layout, arrows, limits)
  var choices = take layout.choices
  for index, ways in better { choices[index].choose_all(park, ways) }

  // The search keeps each way back the way there, but that isn't proved, and `settle` is.
  settle(park, choices, :rank)
}

// Returns each destination's new ways, for the posts that have its signs.
fn better_ways(park: Park, layout: Layout, arrows: [Arrows], limits: PutBackLimits) -> List<Ways> {
  var trees = List<Tree>()
  for index, its_arrows in arrows { trees.push(Tree(park, layout, index, its_arrows)) }

  // The second pass may lose a farther destination's sign, which can free more arrows.
  has_limits = park.posts.size > limits.exempt_posts
  loop {
    put_back_together(park, edit trees, if has_limits { limits } else { none })
    left = count_turned(trees)
    put_back_separately(park, edit trees)
    if has_limits or count_turned(trees) == left { return trees.map(tree => tree.ways) }
  }
}

// The signs for one destination.
type Tree {
  survey: read Survey,
  arrows: read Arrows,
  starts: Set<PostId>,
  // It's none at a post that no route passes.
  ways: Ways,
}

// `index` is the destination's position in the park's list.
fn Tree.new(park: Park, layout: Layout, index: Size, arrows: Arrows) -> Tree {
  destination = park.destinations[index]
  var ways = Ways.filled(park.posts, none)
  for post: PostId, _ in park.posts { ways[post] = layout.routes.way_from(post, destination.post) }

  starts = starts_of(park, destination, layout.choices[index].farther)
  Tree { survey: layout.choices[index].survey, arrows, starts, ways }
}

fn Tree.turned_posts(self) -> List<PostId> {
  @arrows.by_post.keys().filter(post => @arrows.are_turned(post, @ways[post]))
}

// The ways that a post's sign may point without turning another arrow.
fn Tree.open_ways(self, post: PostId) -> List<Size> {
  if not @arrows.are_turned(post, @ways[post]) and @arrows.first(post) is some(first) {
    return [@ways[post] else first.way]
  }

  @survey.shortest_ways[post]
}

// Changes one destination's signs at a time, which is quick in a park of any size. A route that
// stops passing another destination frees the way back from there, so this goes round again.
fn put_back_separately(park: Park, edit trees: [Tree]) {
  loop {
    before = count_turned(trees)
    for index in 0..trees.size {
      if trees[index].turned_posts().is_empty() { continue }

      var solver = Solver(none)
      rerouting = Rerouting(park, trees[index], edit solver)
      for other in trees { rerouting.retrace(park, other, edit solver) }
      rerouting.put_back(trees[index], edit solver)
      trees[index].ways = rerouting.solution(park, solver)
    }

    if count_turned(trees) == before { return }
  }
}

// Lets the new signs for every destination change at once. If the search finishes, no plan follows
// a turned arrow along with all those that stay.
fn put_back_together(park: Park, edit trees: [Tree], limits: PutBackLimits?) {
  var solver = Solver(limits?.steps), all = List<Rerouting>()
  for tree in trees {
    rerouting = Rerouting(park, tree, edit solver)
    for other in all {
      rerouting.share_a_route(other, edit solver)
      if limits is some(most) and solver.variable_count() > most.variables { return }
    }

    all.push(rerouting)
  }

  // Going around a farther destination's sign would save one arrow only by losing another.
  for index, tree in trees {
    for post, _ in tree.arrows.by_post {
      if tree.arrows.followed(post, tree.ways[post]) is none { continue }
      solver.add_clause([all[index].by_post[post].is_passed])
    }
  }

  for patience in rounds_of_patience {
    for index, rerouting in all { rerouting.put_back(trees[index], edit solver, patience) }
  }

  for index, rerouting in all { trees[index].ways = rerouting.solution(park, solver) }
}

fn count_turned(trees: [Tree]) -> Int { trees.sum(tree => tree.turned_posts().size) }

// What may become of one destination's signs, as a solver's variables.
type Rerouting { destination: PostId, by_post: Map<PostId, Junction> }

// A post that a route may pass, and the ways that it may leave by.
type Junction { is_passed: Literal, exits: List<Exit> }

type Exit { way: Size, next: PostId, is_taken: Literal }

fn Junction.exit_taken(self, solver: Solver) -> Exit? {
  @exits.first_where(exit => solver.holds(exit.is_taken))
}

// The solutions are the ways to route every start, and the solver begins at the tree's own.
fn Rerouting.new(park: Park, tree: Tree, edit solver: Solver) -> Rerouting {
  destination = tree.survey.destination
  var by_post = Map<PostId, Junction>(), entrances = Map<PostId, List<Literal>>()
  var waiting = tree.starts.keys().filter(start => tree.ways[start] is not none)
  while waiting.pop() is some(post) {
    if post == destination or by_post.has(post) { continue }

    var junction = Junction {
      is_passed: solver.add_variable(tree.ways[post] is not none),
      exits: [],
    }

    for way in tree.open_ways(post) {
      next = park.segments[way].other_end(post)
      is_taken = solver.add_variable(tree.ways[post] == way)
      junction.exits.push(Exit { way, next, is_taken })
      entrances.get_or_insert(next, []).push(is_taken)
      waiting.push(next)
    }

    by_post[post] = junction
  }

  // A post is passed just if it's a start or a route enters it, and then one exit is taken.
  for post, junction in by_post {
    if tree.starts.has(post) {
      solver.add_clause([junction.is_passed])
    } else {
      solver.imply(junction.is_passed, entrances[post])
    }

    solver.imply(junction.is_passed, junction.exits.map(exit => exit.is_taken))
    for at, exit in junction.exits {
      solver.imply(exit.is_taken, [junction.is_passed])
      if exit.next != destination { solver.imply(exit.is_taken, [by_post[exit.next].is_passed]) }
      for other in junction.exits[..at] { solver.imply(exit.is_taken, [other.is_taken.opposite()]) }
    }
  }

  Rerouting { destination, by_post }
}

// It's none if no route can leave the post that way.
fn Rerouting.is_taken(self, post: PostId, way: Size) -> Literal? {
  (try @by_post.get(post)).exits.first_where(exit => exit.way == way)?.is_taken
}

// A route from the other tree's destination has to retrace that tree's route from this one.
fn Rerouting.retrace(self, park: Park, other: Tree, edit solver: Solver) {
  junction = @by_post.get(other.survey.destination) else return
  var post = @destination
  while other.ways[post] is some(way) {
    post = park.segments[way].other_end(post)
    if @is_taken(post, way) is some(is_taken) {
      solver.imply(junction.is_passed, [is_taken])
    } else {
      solver.add_clause([junction.is_passed.opposite()])
    }
  }
}

// If there's a route each way between two destinations, some walk from one to the other has to be
// both of them.
fn Rerouting.share_a_route(self, back: Rerouting, edit solver: Solver) {
  (start, end) = (back.destination, @destination)
  goes = @by_post.get(start)?.is_passed else return
  comes = back.by_post.get(end)?.is_passed else return
  is_shared = solver.holds(goes) and solver.holds(comes)
  walk = if is_shared { @route_from(start, solver) } else { Set<PostId>() }
  if is_shared and walk.all(post => @has_no_choice(post) and back.has_no_choice(post)) { return }

  var is_on_walk = Map.of_pairs([(start, solver.add_variable(is_shared))])
  solver.imply(goes, [comes.opposite(), is_on_walk[start]])

  var entrances = Map<PostId, List<Literal>>(), waiting: List<PostId> = [start]
  while waiting.pop() is some(post) {
    if post == end { continue }

    var exits = List<Literal>()
    for exit in @by_post[post].exits {
      is_retraced = back.is_taken(exit.next, exit.way) else continue
      if not is_on_walk.has(exit.next) {
        is_on_walk[exit.next] = solver.add_variable(walk.has(exit.next))
        waiting.push(exit.next)
      }

      is_walked = solver.add_variable(walk.has(post) and solver.holds(exit.is_taken))
      for needed in [exit.is_taken, is_retraced, is_on_walk[post], is_on_walk[exit.next]] {
        solver.imply(is_walked, [needed])
      }

      exits.push(is_walked)
      entrances.get_or_insert(exit.next, []).push(is_walked)
    }

    solver.imply(is_on_walk[post], exits)
  }

  // These let the solver work from both ends, and find dead ends sooner.
  for post, ways_in in entrances { solver.imply(is_on_walk[post], ways_in) }
  if is_on_walk.get(end) is some(arrives) { solver.imply(is_on_walk[start], [arrives]) }
}

fn Rerouting.has_no_choice(self, post: PostId) -> Bool {
  post == @destination or @by_post[post].exits.size == 1
}

// The posts of a route in the solver's last solution, including both ends.
fn Rerouting.route_from(self, start: PostId, solver: Solver) -> Set<PostId> {
  var posts = Set.of([start]), post = start
  while @by_post.get(post)?.exit_taken(solver) is some(exit) {
    post = exit.next
    posts.add(post)
  }

  posts
}

// Has a route follow each turned arrow that it can. Once an arrow is back, it stays.
fn Rerouting.put_back(self, tree: Tree, edit solver: Solver, patience: Int? = none) {
  for post in tree.turned_posts() {
    for arrow in tree.arrows.by_post[post] {
      is_taken = @is_taken(post, arrow.way) else panic("a turned sign may point any shortest way")
      if solver.solve(is_taken, patience) {
        solver.add_clause([is_taken])
        break
      }
    }
  }
}

fn Rerouting.solution(self, park: Park, solver: Solver) -> Ways {
  var ways = Ways.filled(park.posts, none)
  for post, junction in @by_post { ways[post] = junction.exit_taken(solver)?.way }
  ways
}
