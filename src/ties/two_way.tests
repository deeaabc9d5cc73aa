import random
import /src/arrows { find_arrows }
import /src/routes { Journey, describe }
import /src/sample_parks { park_of, random_nearest_park, random_park, shortest_distances }
import /src/survey { survey_destinations }
import ./choices { find_choices }
import ./tied_parks { arrows_turned, every_route, grid_with_arrows, square }
import ./ties { find_routes }

// Every post of a journey, including both ends.
fn posts_along(routes: Routes, journey: Journey) -> List<PostId> {
  onward = journey.onward else return [journey.post, journey.via]
  [journey.post] + posts_along(routes, routes.journeys[onward])
}

test "the way back between two destinations is the way there" (seed: u32) {
  routes = find_routes(each(random_park(seed, 16), random_nearest_park(seed, 16)))
  for there in routes.journeys {
    back = routes.find(there.destination, there.post) else continue
    expect posts_along(routes, there) == posts_along(routes, routes.journeys[back]).reversed()
  }
}

test "arrows that go out one way and back another can't both stay" {
  arrows = "destination D, from A; destination A, from D; sign A, D, 3, via B; sign D, A, 3, via C"
  expect describe(park_of(square + arrows))
    == ["A to D via B", "B to A via A", "B to D via D", "D to A via B"]
}

test "the way back follows a lone arrow, whichever way other destinations' arrows point" {
  park = park_of(
    square + """
      segment D, E, 1; destination D, from A; destination A, from D; destination E, from A
      sign A, D, 3, via C; sign A, E, 4, via B
      """
  )
  for line in ["A to D via C", "D to A via C", "A to E via B"] { expect describe(park).has(line) }
}

// How many arrows have to be turned if this route is signed in both directions.
fn arrows_against(park: Park, route: List<PostId>) -> Int {
  [route, route.reversed()].sum(posts => park.signs.count(sign => {
    sign.destination == posts.last()
      and posts.find(sign.post) is some(at)
      and sign.via != posts[at + 1]
  }))
}

test "with two destinations, no route between them turns fewer arrows" (seed: u32) {
  var rng = random.new(seed)
  park = grid_with_arrows(edit rng, 2)
  (start, end) = (park.destinations[0].post, park.destinations[1].post)
  routes = every_route(park, shortest_distances(park, end), start)
  expect routes.map(route => arrows_against(park, route)).min() == arrows_turned(park)
}

test "the routes settle, however soon the bargaining is cut short" (seed: u32) {
  var rng = random.new(seed)
  park = grid_with_arrows(edit rng, 8)
  surveys = survey_destinations(park)
  choices = find_choices(park, surveys, find_arrows(park, surveys, park.signs))
  expect settle(park, choices, :bargain, rounds: each(0..4)).routes.journeys.size == 8 * 15
}
