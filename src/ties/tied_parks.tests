// Parks where routes tie, for the tests in this folder.
import random
import /src/lengths { Given, Length }
import /src/park { NearestCount, Park, PostId, Sign }
import /src/sample_parks { random_grid, shortest_distances }
import ./ties { find_routes }

// Routes don't depend on what a sign's distance is. With the same one on every sign, `==` compares
// just their posts, destinations and arrows.
const any_distance: Given = 1

// The two ways between A and D are equally short.
pub const square = "step 1; segment A, B, 1; segment B, D, 2; segment A, C, 2; segment C, D, 1;"

// Every shortest walk, as its posts. `distances` are to the post where it ends.
pub fn every_route(
  park: Park,
  distances: Map<PostId, Length>,
  start: PostId,
) -> List<List<PostId>> {
  here = distances.get(start) else return []
  if here == 0 { return [[start]] }

  var routes = List<List<PostId>>()
  for segment in park.segments {
    for (post, next) in [(segment.start, segment.end), (segment.end, segment.start)] {
      if post == start and distances.get(next) == here - segment.measured {
        routes.append(every_route(park, distances, next).map(rest => [start] + rest))
      }
    }
  }

  routes
}

// About half of the posts have an arrow for each destination, along one of the shortest ways.
pub fn grid_with_arrows(edit rng: random.Rng, destination_count: Size) -> Park {
  var park = random_grid(edit rng, 4, destination_count)
  for destination in park.destinations.map(destination => destination.post) {
    distances = shortest_distances(park, destination)
    for post in distances.keys() {
      if post == destination or rng.chance(0.5) { continue }
      routes = every_route(park, distances, post)
      via = routes[rng.below(routes.size)][1]
      park.signs.push(Sign { post, destination, distance: any_distance, via })
    }
  }

  park
}

// A sign for each of the planned journeys, of which only the arrow matters.
pub fn planned_arrows(park: Park) -> List<Sign> {
  find_routes(park).journeys.map(journey => {
    Sign {
      post: journey.post,
      destination: journey.destination,
      distance: any_distance,
      via: journey.via,
    }
  })
}

pub fn arrows_turned(park: Park) -> Int {
  planned = planned_arrows(park)
  park.signs.count(sign => not planned.has(sign))
}

// A grid with a part of its unsigned plan up. That plan may have had a nearest line, which may
// since have been deleted.
pub fn partly_signed_grid(seed: Int) -> Park {
  var rng = random.new(seed)
  var park = random_grid(edit rng, 10, 25)
  if rng.chance(0.3) {
    for edit destination in park.destinations[..12] {
      destination.starts = [PostId(rng.below(100))]
    }
  }

  if rng.chance(0.5) { park.nearest = NearestCount(rng.between(1, 6)) }
  share = if park.nearest is none { 0.1 } else { rng.float() }
  park.signs = planned_arrows(park).filter(_ => rng.chance(share))
  if rng.chance(0.5) { park.nearest = none }
  park
}
