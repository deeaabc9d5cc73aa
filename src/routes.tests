import ./sample_parks { park_of, random_park, shortest_distances }
import ./ties/ties { find_routes }

pub fn describe(park: Park) -> List<Text> {
  find_routes(park).journeys
    .map(journey => {
      "{park.name(journey.post)} to {park.name(journey.destination)} via {park.name(journey.via)}"
    })
    .sorted()
}

const fork = "step 1; segment A, B, 1; segment B, C, 1; segment B, D, 1; segment A, C, 2.1;"

test "a destination is signed from every post, by the shortest way" {
  expect describe(park_of(fork + "destination C"))
    == ["A to C via B", "B to C via C", "D to C via B"]
}

test "a destination with starts is signed from those, and from posts that show it already" {
  expect describe(park_of(fork + "destination C, from D")) == ["B to C via C", "D to C via B"]
  expect describe(park_of(fork + "destination C, from B; sign A, C, 2"))
    == ["A to C via B", "B to C via C"]
}

test "the longest segments that a file may have are routed, and told apart" {
  park = park_of("""
    step 1; segment A, B, 400000; segment B, D, 400000; segment A, C, 400000
    segment C, D, 399999.9999; destination D
    """)
  expect describe(park) == ["A to D via C", "B to D via D", "C to D via D"]
}

test "posts with no trail to a destination are named" {
  routes = find_routes(park_of(fork + "segment E, F, 1; destination A"))
  expect routes.cut_off == [CutOff { destination: PostId(0), posts: [PostId(4), PostId(5)] }]
}

test "every journey is a shortest walk along segments, and is signed to its end" (seed: u32) {
  park = random_park(seed, 12)
  routes = find_routes(park)
  for index, journey in routes.journeys {
    segment = park.segments[journey.segment]
    distances = shortest_distances(park, journey.destination)
    expect routes.find(journey.post, journey.destination) == index
    expect Set.of([segment.start, segment.end]) == Set.of([journey.post, journey.via])
    expect distances.get(journey.post) == journey.measured
    expect distances.get(journey.via) == journey.measured - segment.measured
    expect journey.onward == routes.find(journey.via, journey.destination)
    expect (journey.onward is none) == (journey.via == journey.destination)
  }
}

test "a post that should show a destination has a journey, or is cut off" (seed: u32) {
  // A park that's measured in feet has far larger numbers.
  var park = random_park(seed, 12)
  scale = each(1, 100_000)
  for edit segment in park.segments { segment.measured = segment.measured * scale }

  routes = find_routes(park)
  for destination in park.destinations {
    reachable = shortest_distances(park, destination.post)
    for post: PostId, _ in park.posts {
      if post == destination.post { continue }
      is_wanted = (destination.starts?.has(post) else true)
        or park.signs.any(sign => sign.post == post and sign.destination == destination.post)
      is_named =
        routes.cut_off.any(each => each.destination == destination.post and each.posts.has(post))
      expect is_named == (is_wanted and not reachable.has(post))
      if is_wanted {
        expect (routes.find(post, destination.post) is none) == is_named
      }
    }
  }
}
