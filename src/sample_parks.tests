// Parks for tests.
import random
import ./lengths { Given, Length, Steps, nearest_steps }
import ./money { Money, Prices }
import ./park { Destination, NearestCount, Park, PostId, Sign }
import ./park_file/park_file
import ./plan { Plan }
import ./routes { Routes }
import ./ties/ties { find_routes }

// Reads a park whose lines are separated by semicolons.
pub fn park_of(lines: Str) -> Park { park_file.parse(lines.replace(";", "\n")) }

// A park of up to `most_posts` posts, whose segments have so few lengths that routes often tie. It
// may have loops, separate pieces, segments shorter than the step, and signs that say anything.
pub fn random_park_text(seed: u32, most_posts: Int) -> Text {
  var rng = random.new(seed)
  var text = "step {pick(edit rng, ["0.25", "0.5", "0.5", "1"])}\n"
  text += "tolerance {pick(edit rng, ["0", "0.2", "0.3, 10%", "0.5", "0.5", "25%"])}\n"

  post_count = rng.between(2, most_posts)
  var ends: List<(Int, Int)> = [(0, 1)]
  for _ in 0..2 * post_count {
    end = rng.between(1, post_count - 1)
    ends.push_unique((rng.between(max(0, end - 3), end - 1), end))
  }

  grain = Length.units(rng.between(1, 16) * 500)
  for (start, end) in ends {
    text += "segment P{start}, P{end}, {grain * rng.between(1, 3)}\n"
  }

  arrows = ends + ends.map(((start, end)) => (end, start))
  posts = Set.of(arrows.map(arrow => arrow.0)).keys()
  for destination in rng.sample(posts, rng.between(1, 4)) {
    starts = if rng.chance(0.3) { ", from P{pick(edit rng, posts)}" } else { "" }
    text += "destination P{destination}{starts}\n"
    for _ in 0..rng.below(post_count) {
      (post, next) = pick(edit rng, arrows)
      if post == destination { continue }
      via = if rng.chance(0.3) { ", via P{next}" } else { "" }
      text += "sign P{post}, P{destination}, {Length.units(rng.below(6) * 5000)}{via}\n"
    }
  }

  text
}

pub fn random_park(seed: u32, most_posts: Int) -> Park {
  park_file.parse(with_needed_vias(random_park_text(seed, most_posts), seed))
}

// A random park in which many posts have more destinations than they're to show.
pub fn random_nearest_park(seed: u32, most_posts: Int) -> Park {
  var park = random_park(seed, most_posts), rng = random.new(seed)
  for post: PostId, _ in park.posts {
    if rng.chance(0.2) and park.destinations.all(destination => destination.post != post) {
      park.destinations.push(Destination { post, starts: none })
    }
  }

  rng.shuffle(edit park.destinations)
  park.nearest = NearestCount(pick(edit rng, [1, 1, 2, 3]))
  park
}

pub fn random_priced_park(seed: u32, most_posts: Int) -> Park {
  with_prices(random_park(seed, most_posts), seed)
}

// The park also gets most of the signs of a careless plan, so that accuracy and money pull in
// different ways. It usually has a budget, which some amount of work would spend exactly.
pub fn with_prices(take park: Park, seed: u32) -> Park {
  var rng = random.new(seed)
  routes = find_routes(park)
  careless = park.segments.map(segment => {
    Steps(max(1, nearest_steps(segment.measured, park.step) + rng.between(-1, 1)))
  })

  planned = planned_signs(routes, Plan(park, routes, careless)).filter(_ => rng.chance(0.9))
  park.signs = park.signs.filter(_ => rng.chance(0.3)) + planned

  sign = Money.units(pick(edit rng, [1, 4250]))
  visit = Money.units(pick(edit rng, [0, 1, 12_000]))
  budget = sign * rng.between(0, planned.size) + visit * rng.between(0, park.posts.size)
  park.prices = Prices { sign, visit, budget: if rng.chance(0.7) { budget } else { none } }
  park
}

// Points each sign of a generated park that needs a via along one of its shortest ways.
pub fn with_needed_vias(text: Str, seed: u32) -> Text {
  var lines = text.lines().map(line => copy line), rng = random.new(seed)
  for (index, next) in signs_needing_via(lines) { lines[index] += ", via {pick(edit rng, next)}" }
  lines.join("\n")
}

// A square grid of equal segments, where most routes tie. It has no signs.
pub fn random_grid(edit rng: random.Rng, side: Size, destination_count: Size) -> Park {
  posts = List.filled_by(side * side, post => post)
  var lines = rng.sample(posts, destination_count).map(post => "destination P{post}")
  for post in posts {
    if post % side > 0 { lines.push("segment P{post - 1}, P{post}, 1") }
    if post >= side { lines.push("segment P{post - side}, P{post}, 1") }
  }

  rng.shuffle(edit lines)
  park_of("step 1;" + lines.join(";"))
}

// Rounds each segment to the nearest step.
pub fn plan_rounded_alone(park: Park, routes: Routes) -> Plan {
  Plan(park, routes, park.segments.map(segment => nearest_steps(segment.measured, park.step)))
}

// The signs that stand once a plan has been carried out.
pub fn planned_signs(routes: Routes, plan: Plan) -> List<Sign> {
  List.filled_by(routes.journeys.size, index => {
    journey = routes.journeys[index]
    distance = Given(plan.distances[index])
    Sign { post: journey.post, destination: journey.destination, distance, via: journey.via }
  })
}

// A slow model, which keeps trying every segment.
pub fn shortest_distances(park: Park, destination: PostId) -> Map<PostId, Length> {
  var distances = Map.of_pairs([(destination, Length(0))])
  for _ in park.posts {
    for segment in park.segments {
      for (near, far) in [(segment.start, segment.end), (segment.end, segment.start)] {
        known = distances.get(near) else continue
        through = known + segment.measured
        distances[far] = min(through, distances.get(far) else through)
      }
    }
  }

  distances
}

// The signs of a generated park that need a via, in order. Each is its position in `lines`, with
// the posts that a shortest route goes to next.
pub fn signs_needing_via(lines: [Text]) -> List<(Size, List<Text>)> {
  park = park_file.parse(lines.filter(line => not line.starts_with("sign")).join("\n"))
  var found = List<(Size, List<Text>)>()
  for index, line in lines {
    fields = line.strip_prefix("sign ") else continue
    [post, destination, _] = fields.split_text(", ").list() else continue
    next = next_posts(park, post_named(park, post), post_named(park, destination))
    if next.size > 1 { found.push((index, next.map(each => copy park.name(each)))) }
  }

  found
}

// The posts that a shortest route goes to next.
pub fn next_posts(park: Park, post: PostId, destination: PostId) -> List<PostId> {
  distances = shortest_distances(park, destination)
  here = distances.get(post) else return []
  var next = List<PostId>()
  for segment in park.segments {
    for (near, far) in [(segment.start, segment.end), (segment.end, segment.start)] {
      if near == post and distances.get(far) == here - segment.measured { next.push(far) }
    }
  }

  next
}

fn post_named(park: Park, name: Str) -> PostId {
  PostId(park.posts.find_where(post => post.name == name) else panic("the park has that post"))
}

fn pick<T: Copy>(edit rng: random.Rng, choices: [T]) -> T { choices[rng.below(choices.size)] }
