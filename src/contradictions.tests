import random
import ./lengths { Given, Steps }
import ./plan { Plan }
import ./sample_parks {
  next_posts, park_of, plan_rounded_alone, planned_signs, random_grid, random_nearest_park,
  random_park, shortest_distances,
}
import ./ties/ties { find_routes }

const trail = "step 0.5; segment A, B, 1; segment B, C, 1; segment C, D, 1; destination D;"

test "a distance that rises is found past a post with no sign" {
  park = park_of(trail + "sign A, D, 2; sign C, D, 2.5")
  expect find_contradictions(park, find_routes(park))
    == [:does_not_fall(Reading { sign: park.signs[0], later: park.signs[1] })]
}

test "two signs on one post contradict each other only if they differ" {
  park = park_of(trail + "sign A, D, 3; sign A, D, 3; sign A, D, 3.5")
  alone = park.signs.map(sign => Reading { sign, later: none })
  expect find_contradictions(park, find_routes(park)) == [:unequal_lengths([alone[0], alone[2]])]
}

test "two equally short trails between the same posts may be given different lengths" {
  park = park_of("""
    step 0.5; segment A, B, 1; segment B, D, 2; segment A, C, 1.7; segment C, D, 1.3
    segment D, E, 1; destination D; destination E
    sign A, D, 3, via B; sign A, E, 4.5, via C; sign D, E, 1
    """)
  expect find_contradictions(park, find_routes(park)) == []
}

test "a stretch that's given two lengths is found, though one route has a sign halfway" {
  park = park_of(trail + "destination A; sign A, D, 3; sign B, D, 2; sign C, D, 1; sign C, A, 2.5")
  going = Reading { sign: park.signs[0], later: park.signs[2] }
  coming = Reading { sign: park.signs[3], later: none }
  expect find_contradictions(park, find_routes(park)) == [:unequal_lengths([going, coming])]
}

test "a sign is compared with each of the next post's signs" {
  park = park_of(trail + "sign A, D, 3; sign B, D, 2; sign B, D, 3")
  (first, twin, other_twin) = (park.signs[0], park.signs[1], park.signs[2])
  expect find_contradictions(park, find_routes(park)) == [
    :does_not_fall(Reading { sign: first, later: other_twin }),
    :unequal_lengths([
      Reading { sign: twin, later: none },
      Reading { sign: other_twin, later: none },
    ]),
  ]
}

const open_tie = """
  step 1; segment Gate, Fork, 1; segment Fork, East, 1; segment East, Lake, 1
  segment Fork, West, 1; segment West, Lake, 1; segment Lake, Peak, 1
  destination Gate; destination Lake; destination Peak;
  """

fn count_contradictions(lines: Str) -> Int {
  park = park_of(lines)
  find_contradictions(park, find_routes(park)).size
}

test "a sign on one side of a tie only counts once an arrow sends hikers that way" {
  side = each("East", "West")
  park = open_tie + "sign Gate, Lake, 3; sign {side}, Lake, 3;"
  expect count_contradictions(park) == 0
  expect count_contradictions(park + "sign Fork, Lake, 2, via {side}") == 1
}

test "a sign beyond a tie is read past one that a hiker may miss" {
  park = park_of(
    open_tie + "sign Gate, Peak, 4; sign {each("East", "West")}, Peak, 5; sign Lake, Peak, 4"
  )
  expect find_contradictions(park, find_routes(park))
    == [:does_not_fall(Reading { sign: park.signs[0], later: park.signs[2] })]
}

test "hikers to two destinations may take different sides of a tie" {
  park = open_tie + "sign Gate, Lake, 3; sign Gate, Peak, 5; sign Lake, Peak, 1"
  expect count_contradictions(park) == 0
}

test "signs that have to be about one route are compared, though it passes a tie" {
  second = each("sign Gate, Lake, 4", "sign Lake, Gate, 4, via East")
  expect count_contradictions(open_tie + "sign Gate, Lake, 3; " + second) == 1
}

// The segments from a sign to its destination, or none if no route goes the way that it points.
fn trail_from(routes: Routes, sign: Sign) -> List<Size>? {
  index = try routes.find(sign.post, sign.destination)
  if sign.via is some(via) and via != routes.journeys[index].via { return none }
  routes.segments_of(index)
}

// Each sign alone and against every later one, with the segments between in order of their numbers.
fn every_reading(park: Park, routes: Routes) -> List<(Reading, List<Size>)> {
  var readings = List<(Reading, List<Size>)>()
  for sign in park.signs {
    ahead = trail_from(routes, sign) else continue
    readings.push((Reading { sign, later: none }, ahead.sorted()))
    for later in park.signs {
      rest = trail_from(routes, later) else continue
      is_on_the_way = rest.size < ahead.size and ahead.last_items(rest.size) == rest
      if later.destination == sign.destination and is_on_the_way {
        readings.push((Reading { sign, later }, ahead[..ahead.size - rest.size].sorted()))
      }
    }
  }

  readings
}

// The posts between a reading's ends that show its destination.
fn posts_passed(all: [(Reading, List<Size>)], reading: Reading, stretch: [Size]) -> Set<PostId> {
  shorter = all.filter(other => other.0.sign == reading.sign and other.1.size < stretch.size)
  Set.of(shorter.map(other => other.0.end()))
}

// Every walk that a hiker may take from a post, as far as `end`, or else to the destination.
fn walks_from(
  park: Park,
  routes: Routes,
  post: PostId,
  destination: PostId,
  end: PostId,
) -> List<List<PostId>> {
  if post == end or post == destination { return [[post]] }

  shortest = next_posts(park, post, destination)
  signed = shortest.filter(next => park.signs.any(sign => {
    (sign.post, sign.destination) == (post, destination)
      and sign.via == next
      and not routes.drops_as_farther(sign)
  }))

  planned = routes.find(post, destination).map(index => routes.journeys[index].via)
  shortest
    .filter(next => signed.is_empty() or signed.has(next) or planned == next)
    .flat_map(next => walks_from(park, routes, next, destination, end).map(rest => [post] + rest))
}

fn walks_of(park: Park, routes: Routes, reading: Reading) -> List<List<PostId>> {
  sign = reading.sign
  via = sign.via else next_posts(park, sign.post, sign.destination)[0]
  walks_from(park, routes, via, sign.destination, reading.end())
}

// Readings are about one trail if they have the same segments and the same answer here. It's none
// if a hiker has no choice, and otherwise it's who chooses: hikers to one destination, or those who
// go there and back between two.
fn chooser(park: Park, routes: Routes, reading: Reading) -> List<PostId>? {
  if walks_of(park, routes, reading).size == 1 { return none }

  sign = reading.sign
  back = park.signs.first_where(other => {
    (other.post, other.destination) == (sign.destination, sign.post)
      and trail_from(routes, other) is not none
      and other.distance > 0
  })

  (none, some(coming)) = (reading.later, back) else return [sign.destination]
  if walks_of(park, routes, Reading { sign: coming, later: none }).size == 1 { return none }
  [sign.post, sign.destination].sorted()
}

// A model of which readings are compared.
fn compared_readings(park: Park, routes: Routes) -> List<(Reading, List<Size>)> {
  all = every_reading(park, routes)
  sure = all.filter(((reading, _)) => {
    walks_of(park, routes, reading).all(walk => walk.last() == reading.end())
  })

  sure.filter(((reading, stretch)) => {
    passed = posts_passed(sure, reading, stretch)
    if reading.later is none or passed.is_empty() { return true }

    // Another route is read over the same stretch, and no post on it shows both.
    drop_of(reading) > 0 and all.any(other => {
      other.1 == stretch and not passed.has_any(posts_passed(all, other.0, stretch))
    })
  })
}

fn drop_of(reading: Reading) -> Length {
  later = reading.later else return reading.sign.distance
  reading.sign.distance - later.distance
}

// A contradiction, apart from which signs were chosen as evidence for a stretch's lengths.
type Finding = about_signs(Contradiction) | about_stretch(List<Size>, lengths: List<Length>)

fn every_finding(park: Park, routes: Routes) -> List<Finding> {
  var findings = List<Finding>()
  for sign in park.signs {
    if trail_from(routes, sign) is not none { continue }
    findings.push(:about_signs(match routes.find(sign.post, sign.destination) {
      some(index) => :points_off_route(sign, routes.journeys[index].via)
      none => :leads_nowhere(sign)
    }))
  }

  var lengths_given = Map<(List<Size>, List<PostId>?), List<Length>>()
  for (reading, stretch) in compared_readings(park, routes) {
    if drop_of(reading) > 0 {
      subject = (stretch, chooser(park, routes, reading))
      lengths_given.get_or_insert(subject, []).push_unique(drop_of(reading))
    } else {
      findings.push(:about_signs(:does_not_fall(reading)))
    }
  }

  for (stretch, _), lengths in lengths_given {
    if lengths.size > 1 { findings.push(:about_stretch(stretch, lengths.sorted())) }
  }

  findings
}

test "each contradiction in the existing signs is reported, and nothing else" (seed: u32) {
  park = each(
    random_park(seed, 4),
    random_park(seed, 12),
    park_signed_route_by_route(seed),
    grid_with_slips(seed),
  )

  routes = find_routes(park)
  stretches = every_reading(park, routes)

  var found = List<Finding>()
  for contradiction in find_contradictions(park, routes) {
    :unequal_lengths(readings) = contradiction else {
      found.push(:about_signs(contradiction))
      continue
    }

    (_, stretch) = stretches.first_where(known => known.0 == readings[0])
      else panic("the evidence isn't on the signs")
    expect readings.all(reading => stretches.has((reading, stretch)))
    found.push(:about_stretch(stretch, readings.map(drop_of).sorted()))
  }

  expected = every_finding(park, routes)
  for finding in expected + found {
    expect found.count(other => other == finding) == expected.count(other => other == finding)
  }
}

// Each destination has some of the signs of a rounding of its own, so they only contradict those of
// other destinations.
fn park_signed_route_by_route(seed: u32) -> Park {
  park = Park { ..random_park(seed, 20), signs: [] }
  routes = find_routes(park)
  var signs = List<Sign>(), rng = random.new(seed)
  for destination in park.destinations {
    plan = Plan(park, routes, park.segments.map(_ => Steps(if rng.chance(0.1) { 2 } else { 1 })))
    for sign in planned_signs(routes, plan) {
      if sign.destination == destination.post and rng.chance(0.6) { signs.push(sign) }
    }
  }

  Park { ..park, signs }
}

test "wherever two routes give a stretch different lengths, something on it is named" (seed: u32) {
  park = park_signed_route_by_route(seed)
  routes = find_routes(park)
  readings = every_reading(park, routes)
  found = find_contradictions(park, routes)
  no_choice = readings.filter(((reading, _)) => walks_of(park, routes, reading).size == 1)
  named = readings.filter(((reading, _)) => {
    found.any(each => each is :unequal_lengths(evidence) and evidence.has(reading))
  })

  for (reading, stretch) in no_choice {
    if no_choice.any(other => other.1 == stretch and drop_of(other.0) != drop_of(reading)) {
      expect named.any(((_, part)) => part.all(segment => stretch.has(segment)))
    }
  }
}

test "the signs of a plan never contradict each other" (seed: u32) {
  var park = random_park(seed, 12)
  routes = find_routes(park)
  park.signs = planned_signs(routes, plan_rounded_alone(park, routes))

  expect find_contradictions(park, find_routes(park)) == []
}

// Some of the signs of one rounding, along any shortest ways. The program's routes play no part.
fn with_true_signs(take park: Park, edit rng: random.Rng) -> Park {
  lengths = Map.of(park.segments, each => (either_way(each.start, each.end), rng.between(1, 4)))
  park.signs = []
  for destination in park.destinations.map(place => place.post) {
    var shown = Map.of_pairs([(destination, 0)])
    distances = shortest_distances(park, destination)
    for post in distances.keys().sorted_by(post => distances[post])[1..] {
      via = rng.choice(next_posts(park, post, destination)) else panic("the post has a route")
      shown[post] = shown[via] + lengths[either_way(post, via)]
      distance = Given(Length(shown[post]))

      // A journey between two destinations has to be as long going back.
      differs_going_back = park.signs.any(back => {
        (back.post, back.destination) == (destination, post) and back.distance != distance
      })

      if rng.chance(0.5) and not differs_going_back {
        park.signs.push(Sign { post, destination, distance, via })
      }
    }
  }

  park
}

test "distances that can all be right never contradict each other" (seed: u32) {
  var rng = random.new(seed)
  unsigned = each(random_grid(edit rng, 4, 4), random_park(seed, 12), random_nearest_park(seed, 12))
  park = with_true_signs(unsigned, edit rng)
  expect find_contradictions(park, find_routes(park))
      .filter(found => found is not :points_off_route(_, _))
    == []
}

// Some signs have a twin with another distance, which may point along another shortest way.
fn grid_with_slips(seed: u32) -> Park {
  var rng = random.new(seed)
  var park = with_true_signs(random_grid(edit rng, 4, 3), edit rng)
  for sign in park.signs.filter(_ => rng.chance(0.3)) {
    via = rng.choice(next_posts(park, sign.post, sign.destination))
    park.signs.push(Sign { ..sign, distance: Given(Length(rng.between(1, 9))), via })
  }

  park
}
