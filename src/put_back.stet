// Puts back the existing arrows that a layout has turned, where that turns no other.
import ./park { Park, PostId }
import ./routes { Routes, starts_of }
import ./solver { Literal, Solver }
import ./ways { Choices, Survey, Ways }

// Returns each destination's new ways, for the posts that have its signs. It's none if the routes
// turn no arrow that points along a shortest way.
pub fn put_back_arrows(park: Park, choices: [Choices], routes: Routes) -> List<Ways>? {
  is_any_turned = park.signs.any(sign => {
    routes.find(sign.post, sign.destination) is some(index)
      and not routes.journeys[index].matches_arrow(sign)
      and choices.any(choice => choice.survey.way_of_arrow(park, sign) is not none)
  })

  if not is_any_turned { return none }

  var trees = List<Tree>()
  for index, choice in choices { trees.push(Tree(park, routes, index, choice)) }

  put_back_separately(park, edit trees)
  trees.map(tree => tree.ways)
}

// The signs for one destination.
type Tree {
  survey: read Survey,
  starts: Set<PostId>,
  // It's none at a post that no route passes.
  ways: Ways,
  // The existing arrows that point along shortest ways, in the file's order.
  arrows: Map<PostId, List<Size>>,
}

fn Tree.new(park: Park, routes: Routes, index: Size, choices: Choices) -> Tree {
  destination = park.destinations[index]
  var ways = Ways.filled(park.posts, none), arrows = Map<PostId, List<Size>>()
  for post: PostId, _ in park.posts {
    if routes.find(post, destination.post) is not none { ways[post] = choices.chosen[post] }
  }

  for sign in park.signs {
    way = choices.survey.way_of_arrow(park, sign) else continue
    arrows.get_or_insert(sign.post, []).push_unique(way)
  }

  starts = starts_of(park, destination, choices.farther)
  Tree { survey: choices.survey, starts, ways, arrows }
}

fn Tree.is_turned(self, post: PostId) -> Bool {
  @ways[post] is some(way) and @arrows.get(post) is some(arrows) and not arrows.has(way)
}

fn Tree.turned_posts(self) -> List<PostId> { @arrows.keys().filter(post => @is_turned(post)) }

// The ways that a post's sign may point without turning another arrow.
fn Tree.open_ways(self, post: PostId) -> List<Size> {
  if @arrows.get(post) is some(arrows) and not @is_turned(post) {
    return [@ways[post] else arrows[0]]
  }

  @survey.shortest_ways[post]
}

// Changes one destination's signs at a time, which is quick in a park of any size. A route that
// stops passing another destination frees the way back from there, so this goes round again.
fn put_back_separately(park: Park, edit trees: [Tree]) {
  loop {
    before = count_turned(trees)
    for index in 0..trees.size {
      if trees[index].turned_posts().is_empty() { continue }

      var solver = Solver(none)
      options = Options(park, trees[index], edit solver)
      for other in trees { options.retrace(park, other, edit solver) }
      options.put_back(trees[index], edit solver)
      trees[index].ways = options.solution(park, solver)
    }

    if count_turned(trees) == before { return }
  }
}

fn count_turned(trees: [Tree]) -> Int { trees.sum(tree => tree.turned_posts().size) }

// What may become of one destination's signs, as a solver's variables.
type Options { destination: PostId, by_post: Map<PostId, Stop> }

// A post that a route may pass, and the ways that it may leave by.
type Stop { is_passed: Literal, exits: List<Exit> }

type Exit { way: Size, next: PostId, is_taken: Literal }

// The solutions are the ways to route every start, and the solver begins at the tree's own.
fn Options.new(park: Park, tree: Tree, edit solver: Solver) -> Options {
  destination = tree.survey.destination
  var by_post = Map<PostId, Stop>(), entrances = Map<PostId, List<Literal>>()
  var waiting = tree.starts.keys().filter(start => tree.ways[start] is not none)
  while waiting.pop() is some(post) {
    if post == destination or by_post.has(post) { continue }

    var stop = Stop { is_passed: solver.add_variable(tree.ways[post] is not none), exits: [] }
    for way in tree.open_ways(post) {
      next = park.segments[way].other_end(post)
      is_taken = solver.add_variable(tree.ways[post] == way)
      stop.exits.push(Exit { way, next, is_taken })
      entrances.get_or_insert(next, []).push(is_taken)
      waiting.push(next)
    }

    by_post[post] = stop
  }

  // A post is passed just if it's a start or a route enters it, and then one exit is taken.
  for post, stop in by_post {
    if tree.starts.has(post) {
      solver.add_clause([stop.is_passed])
    } else {
      solver.imply(stop.is_passed, entrances[post])
    }

    solver.imply(stop.is_passed, stop.exits.map(exit => exit.is_taken))
    for at, exit in stop.exits {
      solver.imply(exit.is_taken, [stop.is_passed])
      if exit.next != destination { solver.imply(exit.is_taken, [by_post[exit.next].is_passed]) }
      for other in stop.exits[..at] { solver.imply(exit.is_taken, [other.is_taken.opposite()]) }
    }
  }

  Options { destination, by_post }
}

// It's none if no route can leave the post that way.
fn Options.is_taken(self, post: PostId, way: Size) -> Literal? {
  (try @by_post.get(post)).exits.first_where(exit => exit.way == way)?.is_taken
}

// A route from the other tree's destination has to retrace that tree's route from this one.
fn Options.retrace(self, park: Park, other: Tree, edit solver: Solver) {
  stop = @by_post.get(other.survey.destination) else return
  var post = @destination
  while other.ways[post] is some(way) {
    post = park.segments[way].other_end(post)
    if @is_taken(post, way) is some(is_taken) {
      solver.imply(stop.is_passed, [is_taken])
    } else {
      solver.add_clause([stop.is_passed.opposite()])
    }
  }
}

// Has a route follow each turned arrow that it can. Once an arrow is back, it isn't turned again.
fn Options.put_back(self, tree: Tree, edit solver: Solver) {
  for post in tree.turned_posts() {
    for arrow in tree.arrows[post] {
      is_taken = @is_taken(post, arrow) else panic("a turned sign may point any shortest way")
      if solver.solve(is_taken) {
        solver.imply(@by_post[post].is_passed, [is_taken])
        break
      }
    }
  }
}

fn Options.solution(self, park: Park, solver: Solver) -> Ways {
  var ways = Ways.filled(park.posts, none)
  for post, stop in @by_post {
    ways[post] = stop.exits.first_where(exit => solver.holds(exit.is_taken))?.way
  }

  ways
}
