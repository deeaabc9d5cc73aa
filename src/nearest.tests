import ./contradictions { find_contradictions }
import ./lengths { Length }
import ./plan { Plan }
import ./replacements { Replacements }
import ./routes { describe }
import ./sample_parks { park_of, random_nearest_park, random_park, shortest_distances }
import ./ties/ties { find_routes }

const long_trail = """
  step 1; nearest 1; segment Gate, Bench, 1; segment Bench, Lake, 5; segment Lake, Hut, 1
  destination Gate; destination Lake;
  """

test "a post on the way shows a destination that isn't among its nearest" {
  expect describe(park_of(long_trail)) == [
    "Bench to Gate via Gate",
    "Bench to Lake via Lake",
    "Gate to Lake via Bench",
    "Hut to Lake via Lake",
    "Lake to Gate via Bench",
  ]
}

test "a nearest line that leaves no destination out changes nothing" (seed: u32) {
  park = Park { ..random_park(seed, 12), nearest: none }
  expect find_routes(Park { ..park, nearest: each(4, 1_000_000) }) == find_routes(park)
}

// A model of the `nearest` line, as README.md describes it. Each pair is a post, and a destination
// that isn't among its nearest.
fn farther_pairs(park: Park) -> Set<(PostId, PostId)> {
  count = park.nearest else return Set()
  places = park.destinations.filter(place => place.starts is none).map(place => place.post)
  distances = places.map(place => shortest_distances(park, place))
  var pairs = Set<(PostId, PostId)>()
  for post: PostId, _ in park.posts {
    var left = Map<PostId, Length>()
    for line, place in places {
      if place != post and distances[line].get(post) is some(distance) { left[place] = distance }
    }

    for _ in 0..count {
      shortest = left.values().min()
      first =
        places.first_where(place => left.has(place) and left.get(place) == shortest) else break
      _ = left.swap_remove(first)
    }

    for place, _ in left { pairs.add((post, place)) }
  }

  pairs
}

test "a post shows its nearest, and a farther one only on the way from another post" (seed: u32) {
  park = random_nearest_park(seed, 14)
  (routes, farther) = (find_routes(park), farther_pairs(park))
  as_before = find_routes(Park { ..park, nearest: none })
  expect routes.cut_off == as_before.cut_off

  for destination in park.destinations.filter(place => place.starts is none) {
    for post in shortest_distances(park, destination.post).keys() {
      if post == destination.post { continue }
      is_on_the_way = routes.journeys.any(
        journey => (journey.via, journey.destination) == (post, destination.post)
      )
      expect (routes.find(post, destination.post) is not none)
        == (is_on_the_way or not farther.has((post, destination.post)))
    }
  }
}

test "a sign is removed as not among the nearest just when it's farther and unplanned" (seed: u32) {
  park = random_nearest_park(seed, 14)
  (routes, farther) = (find_routes(park), farther_pairs(park))
  work = Replacements(park, routes, Plan(park, routes, park.segments.map(_ => 1)))
  var others = Park { ..park, signs: [] }
  for index, sign in park.signs {
    is_dropped = farther.has((sign.post, sign.destination))
      and routes.find(sign.post, sign.destination) is none
    expect (work.verdicts[index] == :remove(:not_nearest)) == is_dropped
    if not is_dropped { others.signs.push(sign) }
  }

  expect find_contradictions(park, routes) == find_contradictions(others, routes)
}
