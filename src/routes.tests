import random
import ./park { NearestCount }
import ./sample_parks {
  next_posts, park_of, random_grid, random_nearest_park, random_park, shortest_distances,
}
import ./survey { Survey, network_of }
import ./ties/tied_parks {
  arrows_turned, grid_with_arrows, partly_signed_grid, planned_arrows, square,
}

pub fn describe(park: Park) -> List<Text> {
  Routes(park).journeys
    .map(journey => {
      "{park.name(journey.post)} to {park.name(journey.destination)} via {park.name(journey.via)}"
    })
    .sorted()
}

const fork = "step 1; segment A, B, 1; segment B, C, 1; segment B, D, 1; segment A, C, 2.1;"

test "a destination is signed from every post, by the shortest way" {
  expect describe(park_of(fork + "destination C"))
    == ["A to C via B", "B to C via C", "D to C via B"]
}

test "a destination with starts is signed from those, and from posts that show it already" {
  expect describe(park_of(fork + "destination C, from D")) == ["B to C via C", "D to C via B"]
  expect describe(park_of(fork + "destination C, from B; sign A, C, 2"))
    == ["A to C via B", "B to C via C"]
}

test "a tie goes to the earlier segment, unless an arrow points the other way" {
  both_ways = square + "destination D, from A; destination A, from D;"
  expect describe(park_of(both_ways))
    == ["A to D via B", "B to A via A", "B to D via D", "D to A via B"]
  expect describe(park_of(both_ways + "sign D, A, 3, via C"))
    == ["A to D via C", "C to A via A", "C to D via D", "D to A via C"]
}

test "a tie that has no arrow of its own goes the way that most other arrows do" {
  park = park_of(
    square + """
      segment D, E, 1; segment D, F, 1; segment D, G, 1; destination D, from A
      destination E, from A; destination F, from A; destination G, from A
      sign A, E, 4, via B; sign A, F, 4, via C; sign A, G, 4, via C
      """
  )
  expect describe(park).filter(line => line.starts_with("A to"))
    == ["A to D via C", "A to E via B", "A to F via C", "A to G via C"]
}

test "of two arrows on a post that point along equally short ways, the first is followed" {
  twins = "destination D, from A; sign A, D, 3, via C; sign A, D, 3, via B"
  expect describe(park_of(square + twins)) == ["A to D via C", "C to D via D"]
}

test "the longest segments that a file may have are routed, and told apart" {
  park = park_of("""
    step 1; segment A, B, 400000; segment B, D, 400000; segment A, C, 400000
    segment C, D, 399999.9999; destination D
    """)
  expect describe(park) == ["A to D via C", "B to D via D", "C to D via D"]
}

test "posts with no trail to a destination are named" {
  routes = Routes(park_of(fork + "segment E, F, 1; destination A"))
  expect routes.cut_off == [CutOff { destination: PostId(0), posts: [PostId(4), PostId(5)] }]
}

test "every journey is a shortest walk along segments, and is signed to its end" (seed: u32) {
  park = random_park(seed, 12)
  routes = Routes(park)
  for index, journey in routes.journeys {
    segment = park.segments[journey.segment]
    distances = shortest_distances(park, journey.destination)
    expect routes.find(journey.post, journey.destination) == index
    expect Set.of([segment.start, segment.end]) == Set.of([journey.post, journey.via])
    expect distances.get(journey.post) == journey.measured
    expect distances.get(journey.via) == journey.measured - segment.measured
    expect journey.onward == routes.find(journey.via, journey.destination)
    expect (journey.onward is none) == (journey.via == journey.destination)
  }
}

test "a post that should show a destination has a journey, or is cut off" (seed: u32) {
  // A park that's measured in feet has far larger numbers.
  var park = random_park(seed, 12)
  scale = each(1, 100_000)
  for edit segment in park.segments { segment.measured = segment.measured * scale }

  routes = Routes(park)
  for destination in park.destinations {
    reachable = shortest_distances(park, destination.post)
    for post: PostId, _ in park.posts {
      if post == destination.post { continue }
      is_wanted = (destination.starts?.has(post) else true)
        or park.signs.any(sign => sign.post == post and sign.destination == destination.post)
      is_named =
        routes.cut_off.any(each => each.destination == destination.post and each.posts.has(post))
      expect is_named == (is_wanted and not reachable.has(post))
      if is_wanted {
        expect (routes.find(post, destination.post) is none) == is_named
      }
    }
  }
}

// With more destinations the routes come from a heuristic, so this is a standard on fixed parks.
test "when only some of a plan's arrows are up, they're all followed" {
  var rng = random.new(each(0..100))
  var park = grid_with_arrows(edit rng, each(3, 6))
  park.signs = planned_arrows(park).filter(_ => rng.chance(0.4))
  expect arrows_turned(park) == 0
}

test "the routes settle, however soon the bargaining is cut short" (seed: u32) {
  var rng = random.new(seed)
  park = grid_with_arrows(edit rng, 8)
  expect settle(park, find_choices(park, park.signs), each(0..4)).routes.journeys.size == 8 * 15
}

fn expect_routes_to_last(take park: Park) {
  before = describe(park)
  park.signs = planned_arrows(park)
  expect describe(park) == before
}

test "once the arrows are up, the routes don't change" (seed: u32) {
  expect_routes_to_last(each(random_park(seed, 12), random_nearest_park(seed, 12)))
}

test "new arrows are followed even where they change the ranking" {
  var park = random_park(17, 12)
  _ = park.signs.remove(0)  // This is its only arrow at a tie.
  expect_routes_to_last(park)
}

// The way from Gate to Lake ties at Bench, which is nearer to Gate.
const long_tie = """
  step 1; nearest 1; destination Gate; destination Lake; segment Gate, Bench, 1
  segment Bench, B, 1; segment B, Lake, 5; segment Bench, C, 1; segment C, Lake, 5;
  """

test "a farther destination's arrow is followed where a route to it passes" {
  routes = describe(park_of(long_tie + "sign Bench, Lake, 6, via C"))
  expect routes.has("Bench to Lake via C") and routes.has("Lake to Gate via C")
}

test "the arrow of a sign that's removed doesn't settle another tie" {
  park = square + "segment D, E, 9; destination D; destination E; sign A, E, 12, via C;"
  expect describe(park_of(park)).has("A to D via C")
  expect describe(park_of(park + "nearest 1")).has("A to D via B")
}

test "a route doesn't go around a farther destination's arrow, which would lose its sign" {
  park = park_of("""
    step 1; nearest 1; destination Gate; destination Lake; segment Bench, B, 1; segment B, Lake, 5
    segment Gate, Lake, 7; segment Gate, Bench, 1; segment Bench, C, 1; segment C, Lake, 5
    sign Bench, Lake, 6, via C
    """)
  expect describe(park).has("Bench to Lake via C")
}

// The routes come from a heuristic, so this is a standard on fixed parks.
test "the routes are the same without some or all of the signs that they drop" {
  var rng = random.new(each(0..300))
  (destination_count, nearest) = each((2, 1), (3, 1), (6, 3))
  var park = Park { ..grid_with_arrows(edit rng, destination_count), nearest }
  routes = Routes(park)
  for share_left in [0.5, 0.0] {
    park.signs.retain(sign => not routes.drops_as_farther(sign) or rng.chance(share_left))
    expect Routes(park).journeys == routes.journeys
  }
}

// The next post from a post toward a destination.
type Arrows = Map<(PostId, PostId), PostId>

// A model of the plans that a park allows. They're given as arrows, and all start from `starts`.
type Plans { park: read Park, starts: List<(PostId, PostId)> }

fn Plans.new(park: Park, routes: Routes) -> Plans {
  var starts = List<(PostId, PostId)>()
  for destination in park.destinations {
    wanted = starts_of(park, destination, routes.farther[destination.post]).keys()
    ends = wanted.map(post => (post, destination.post))
    starts.append(ends.filter(((post, end)) => routes.find(post, end) is not none))
  }

  // Routes between destinations are tried first, since they're the ones that can fail.
  Plans { park, starts: starts.sorted_by(((post, _)) => not routes.farther.has(post)) }
}

// The posts from `start`, for as long as there are arrows to follow.
fn follow(arrows: Arrows, start: PostId, destination: PostId) -> List<PostId> {
  next = arrows.get((start, destination)) else return [start]
  [start] + follow(arrows, next, destination)
}

// Whether a plan has each `needed` sign, and none that's against the `fixed` arrows. It tries every
// way at each post that a route reaches and that has no arrow yet.
fn Plans.allow(self, edit fixed: Arrows, needed: [(PostId, PostId)]) -> Bool {
  var signed = Set<(PostId, PostId)>(), missing = List<(PostId, PostId)>()
  for (start, destination) in @starts {
    for post in follow(fixed, start, destination) {
      if post == destination or not signed.add((post, destination)) { continue }
      if not fixed.has((post, destination)) { missing.push((post, destination)) }
    }
  }

  for (start, end) in signed {
    if not signed.has((end, start)) { continue }
    there = follow(fixed, start, end)
    if there.last() != end { continue }
    if not there.reversed().starts_with(follow(fixed, end, start)) { return false }
  }

  (post, destination) = missing.first() else return needed.all(ends => signed.has(ends))
  for next in next_posts(@park, post, destination) {
    fixed[(post, destination)] = next
    if @allow(edit fixed, needed) { return true }
  }

  _ = fixed.swap_remove((post, destination))
  false
}

// Which new signs may change to save an arrow. If all may, the signs that are kept have to stay on
// their routes too.
type Scope = its_destination | whole_park

// The turned arrows that some plan follows, with no other existing arrow turned.
fn needlessly_turned(park: Park, routes: Routes, scope: Scope) -> List<Sign> {
  plans = Plans(park, routes)
  planned = Map.of(routes.journeys, journey => ((journey.post, journey.destination), journey.via))
  var existing = Map<(PostId, PostId), List<PostId>>()
  for sign in park.signs {
    via = sign.via else continue
    if next_posts(park, sign.post, sign.destination).has(via) {
      existing.get_or_insert((sign.post, sign.destination), []).push(via)
    }
  }

  park.signs.filter(sign => {
    ends = (sign.post, sign.destination)
    (some(via), some(arrows), some(next)) =
      (sign.via, existing.get(ends), planned.get(ends)) else return false
    if arrows.has(next) or not arrows.has(via) { return false }

    var fixed = Arrows(), needed: List<(PostId, PostId)> = [ends]
    for place, vias in existing {
      if not planned.has(place) { fixed[place] = vias[0] }
    }

    for place, way in planned {
      is_kept = existing.get(place) is some(vias) and vias.has(way)
      if is_kept or (scope is :its_destination and place.1 != sign.destination) {
        fixed[place] = way
      }

      if is_kept and scope is :whole_park { needed.push(place) }
    }

    fixed[ends] = via
    plans.allow(edit fixed, needed)
  })
}

// Some of its destinations may have a `from`, it may show only the nearest, and some of its posts
// have two arrows for one destination.
fn varied_grid(seed: Int, most_destinations: Size) -> Park {
  var rng = random.new(seed)
  var park = grid_with_arrows(edit rng, Size(rng.between(3, most_destinations)))
  if rng.chance(0.5) { park.nearest = NearestCount(rng.between(1, 3)) }

  share_with_from = if rng.chance(0.5) { 0.5 } else { 0.0 }
  for edit destination in park.destinations {
    if rng.chance(share_with_from) { destination.starts = [PostId(rng.below(16))] }
  }

  for sign in park.signs.filter(_ => rng.chance(0.1)) {
    park.signs.push(Sign { ..sign, via: rng.choice(next_posts(park, sign.post, sign.destination)) })
  }

  park
}

test "no arrow is turned that could stay, with only its own destination's new signs changed" {
  park = varied_grid(each(0..400), 7)
  limits = each(
    Limits {},
    Limits { exempt_posts: 0, variables: 0 },
    Limits { exempt_posts: 0, steps: 100 },
  )

  expect needlessly_turned(park, Routes(park, limits), :its_destination) == []
}

test "no arrow from an unsigned park's plan is turned or dropped, whichever of them are up" {
  expect arrows_turned(partly_signed_grid(each(0..100))) == 0
}

// The search for turned arrows has a limit, so this has to hold without it.
test "the first layout already follows any part of an unsigned plan, even with few vias" {
  var park = partly_signed_grid(each(0..100))
  network = network_of(park)
  surveys = Map.of(park.destinations, place => (place.post, Survey(park, network, place.post)))
  for edit sign in park.signs {
    if surveys[sign.destination].shortest_ways[sign.post].size == 1 { sign.via = none }
  }

  expect lay_out(park, park.signs).arrows_followed(park.signs) == park.signs.size
}

test "no arrow from any plan is turned, whichever of them are up" {
  var rng = random.new(each(0..150))
  (side, destination_count, share) = each((5, 15, 0.2), (8, 16, 0.15))
  var park = random_grid(edit rng, side, destination_count)

  // Ties go by the order of the segments, so this is a plan that the park wouldn't get by itself.
  var reordered = copy park
  rng.shuffle(edit reordered.segments)
  park.signs = planned_arrows(reordered).filter(_ => rng.chance(share))
  expect arrows_turned(park) == 0
}

test "on a small park, no arrow is turned that any plan follows along with those that stay" {
  park = varied_grid(each(0..400), 5)
  routes = Routes(park, Limits { variables: 0, steps: 0 })  // These don't apply to it.
  expect needlessly_turned(park, routes, :whole_park) == []
}
