import random
import /src/routes { describe }
import /src/sample_parks { park_of, random_nearest_park, random_park }
import ./tied_parks { arrows_turned, grid_with_arrows, partly_signed_grid, planned_arrows, square }

test "a tie goes to the earlier segment, unless an arrow points the other way" {
  both_ways = square + "destination D, from A; destination A, from D;"
  expect describe(park_of(both_ways))
    == ["A to D via B", "B to A via A", "B to D via D", "D to A via B"]
  expect describe(park_of(both_ways + "sign D, A, 3, via C"))
    == ["A to D via C", "C to A via A", "C to D via D", "D to A via C"]
}

test "a tie that has no arrow of its own goes the way that most other arrows do" {
  park = park_of(
    square + """
      segment D, E, 1; segment D, F, 1; segment D, G, 1; destination D, from A
      destination E, from A; destination F, from A; destination G, from A
      sign A, E, 4, via B; sign A, F, 4, via C; sign A, G, 4, via C
      """
  )
  expect describe(park).filter(line => line.starts_with("A to"))
    == ["A to D via C", "A to E via B", "A to F via C", "A to G via C"]
}

test "of two arrows on a post that point along equally short ways, the first is followed" {
  twins = "destination D, from A; sign A, D, 3, via C; sign A, D, 3, via B"
  expect describe(park_of(square + twins)) == ["A to D via C", "C to D via D"]
}

fn expect_routes_to_last(take park: Park) {
  before = describe(park)
  park.signs = planned_arrows(park)
  expect describe(park) == before
}

test "once the arrows are up, the routes don't change" (seed: u32) {
  expect_routes_to_last(each(random_park(seed, 12), random_nearest_park(seed, 12)))
}

test "new arrows are followed even where they change the ranking" {
  var park = random_park(17, 12)
  _ = park.signs.remove(0)  // This is its only arrow at a tie.
  expect_routes_to_last(park)
}

test "no arrow from an unsigned park's plan is turned or dropped, whichever of them are up" {
  expect arrows_turned(partly_signed_grid(each(0..100))) == 0
}

// The search for turned arrows has a limit, so this has to hold without it.
test "the first layout already follows any part of an unsigned plan, even with few vias" {
  var park = partly_signed_grid(each(0..100))
  surveys = survey_destinations(park)
  ways_to = Map.of(surveys, survey => (survey.destination, survey.shortest_ways))
  for edit sign in park.signs {
    if ways_to[sign.destination][sign.post].size == 1 { sign.via = none }
  }

  routes = best_layout(park, surveys, park.signs).routes
  for sign in park.signs {
    expect routes.find(sign.post, sign.destination) is some(index)
      and routes.journeys[index].matches_arrow(sign)
  }
}

// The way from Gate to Lake ties at Bench, which is nearer to Gate.
const long_tie = """
  step 1; nearest 1; destination Gate; destination Lake; segment Gate, Bench, 1
  segment Bench, B, 1; segment B, Lake, 5; segment Bench, C, 1; segment C, Lake, 5;
  """

test "a farther destination's arrow is followed where a route to it passes" {
  routes = describe(park_of(long_tie + "sign Bench, Lake, 6, via C"))
  expect routes.has("Bench to Lake via C") and routes.has("Lake to Gate via C")
}

test "the arrow of a sign that's removed doesn't settle another tie" {
  park = square + "segment D, E, 9; destination D; destination E; sign A, E, 12, via C;"
  expect describe(park_of(park)).has("A to D via C")
  expect describe(park_of(park + "nearest 1")).has("A to D via B")
}

test "a route doesn't go around a farther destination's arrow, which would lose its sign" {
  park = park_of("""
    step 1; nearest 1; destination Gate; destination Lake; segment Bench, B, 1; segment B, Lake, 5
    segment Gate, Lake, 7; segment Gate, Bench, 1; segment Bench, C, 1; segment C, Lake, 5
    sign Bench, Lake, 6, via C
    """)
  expect describe(park).has("Bench to Lake via C")
}

test "where two arrows conflict, a farther sign only draws the route its way if it has a via" {
  park = """
    step 1; nearest 2; segment West, Gate, 1; segment Lake, Hut, 1; segment Hut, East, 1
    segment Bench, Lake, 1; segment Bench, West, 1; segment Gate, East, 1
    destination Gate; destination Hut; destination Lake
    sign Gate, Lake, 3, via West; sign Lake, Gate, 3, via Hut;
    """
  expect describe(park_of(park + "sign East, Lake, 2")).has("Gate to Lake via West")
  expect describe(park_of(park + "sign East, Lake, 2, via Hut")).has("Gate to Lake via East")
}

// NOTES.md has a rare exception, so this is a standard on fixed parks.
test "the routes are the same without some or all of the signs that they drop" {
  var rng = random.new(each(0..300))
  (destination_count, nearest) = each((2, 1), (3, 1), (6, 3))
  var park = Park { ..grid_with_arrows(edit rng, destination_count), nearest }
  routes = find_routes(park)
  for share_left in [0.5, 0.0] {
    park.signs.retain(sign => not routes.drops_as_farther(sign) or rng.chance(share_left))
    expect find_routes(park).journeys == routes.journeys
  }
}
