// Makes the way back between two destinations the same as the way there, since two routes could
// round to different distances.
import /src/park { Park, PostId }
import /src/routes { Routes }
import /src/survey { Ways }
import ./choices { Choices, are_choices_for }
import ./layout { Layout }

// Bargaining needn't ever settle, so later rounds take the ranked routes, which always do.
const rounds_of_bargaining = 40

// Routes that share a post can undo each other's choice there. Each change makes the next count
// for more, so that one of them finds another way or, after this many, would sooner turn an arrow.
const changes_per_arrow = 10

// How two destinations pick the route that they share.
pub type Rule =
  | bargain  // Take the route that undoes the fewest arrows and earlier changes.
  | rank     // Take the ranked route. Those never undo each other, but they may turn any arrow.

// In each round, any two destinations whose routes differ agree on one. If none differ, the routes
// just follow the choices. Tests pass fewer `rounds`, to cut the bargaining short.
pub fn settle(
  park: Park,
  take choices: List<Choices>,
  rule: Rule,
  rounds: Int = rounds_of_bargaining,
) -> Layout {
  from choices
  proved require are_choices_for(park, choices)
  claim result.keeps_the_rules(park)

  var round = 0
  loop {
    invariant are_choices_for(park, choices)

    var routes = Routes.empty()
    for index, destination in park.destinations {
      invariant every journey in routes.journeys { park.has_destination(journey.destination) }
      invariant routes.are_shortest(park)

      its_choices = choices[index]
      routes.add(
        park,
        destination,
        its_choices.farther,
        its_choices.chosen,
        proof_only(its_choices.survey.distances),
      )
    }

    pairs = pairs_that_differ(park, routes)
    if pairs.is_empty() { return Layout { choices, routes } }
    this_round = if round < rounds { rule } else { Rule.rank }
    for (first, second) in pairs {
      choices.edit_two(
        first,
        second,
        (there, back) => agree(park, edit there, edit back, this_round),
      )
    }

    round += 1
  }
}

// The destinations whose way back isn't the way there, as pairs of positions in the park's list.
fn pairs_that_differ(park: Park, routes: Routes) -> List<(Size, Size)> {
  claim if result.is_empty() {
    every end in park.destinations {
      every start in park.destinations { routes.is_retraced(start.post, end.post) }
    }
  }

  var pairs = List<(Size, Size)>()
  for first, end in park.destinations {
    for second, start in park.destinations[..first] {
      if differs_going_back(routes, start.post, end.post) { pairs.push((first, second)) }
    }
  }

  pairs
}

fn differs_going_back(routes: Routes, start: PostId, end: PostId) -> Bool {
  claim result == not routes.is_retraced(start, end)

  (some(there), some(back)) = (routes.find(start, end), routes.find(end, start)) else return false
  routes.segments_of(there) != routes.segments_of(back).reversed()
}

// Picks one route between two destinations, and has both directions follow it.
fn agree(park: Park, edit there: Choices, edit back: Choices, rule: Rule) {
  proved require there.are_shortest(park), back.are_shortest(park)
  claim there.are_shortest(park),
    there.survey == (old there).survey,
    there.farther == (old there).farther
  claim back.are_shortest(park),
    back.survey == (old back).survey,
    back.farther == (old back).farther

  ways = match rule {
    :bargain => least_disruptive_ways(park, there, back)
    :rank => there.ranked
  }

  var post = back.survey.destination
  while ways[post] is some(segment) {
    next = park.segments[segment].other_end(post)
    there.choose(post, segment)
    back.choose(next, segment)
    post = next
  }
}

// Lower is better. `upset` is for the arrows and earlier changes that a route undoes.
type Disruption { upset: Int = 0, unranked_ways: Int = 0 }

Disruption is Ordered

// Adds what it takes to send `post` along `way`.
fn Disruption.with_way(self, choices: Choices, post: PostId, way: Size) -> Disruption {
  var disruption = self
  if choices.first_arrows[post] is some(arrow) {
    if arrow.way != way { disruption.upset += changes_per_arrow }

    // Every route that misses this post loses its sign too, so there's no gain in going around it.
    // A sign with no `via` may really point anywhere, so it doesn't draw a route its way.
    if not arrow.is_assumed and choices.farther.has(post) { disruption.upset -= changes_per_arrow }
  }

  if choices.chosen[post] != way { disruption.upset += choices.changes[post] }
  if choices.ranked[post] != way { disruption.unranked_ways += 1 }
  disruption
}

// From each post between the two destinations, the shortest way on that is the least disruptive,
// with both directions counted.
fn least_disruptive_ways(park: Park, there: Choices, back: Choices) -> Ways {
  var ways = Ways.filled(park.posts, none)
  var least = SideTable<PostId, Disruption>.filled(park.posts, Disruption {})
  for post in there.survey.posts_ahead(park, back.survey.destination) {
    for way in there.survey.shortest_ways[post] {
      next = park.segments[way].other_end(post)
      disruption = least[next].with_way(there, post, way).with_way(back, next, way)
      if ways[post] is none or disruption < least[post] {
        ways[post] = way
        least[post] = disruption
      }
    }
  }

  ways
}
