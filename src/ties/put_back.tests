import random
import /src/park { NearestCount, Sign }
import /src/routes { Routes }
import /src/sample_parks { next_posts, random_grid }
import ./tied_parks { arrows_turned, grid_with_arrows, planned_arrows }
import ./ties { find_routes }

// The next post from a post toward a destination.
type NextPosts = Map<(PostId, PostId), PostId>

// A model of the plans that a park allows. They're given as arrows, and all start from `starts`.
type Plans { park: read Park, starts: List<(PostId, PostId)> }

fn Plans.new(park: Park, routes: Routes) -> Plans {
  var starts = List<(PostId, PostId)>()
  for destination in park.destinations {
    wanted = starts_of(park, destination, routes.farther[destination.post]).keys()
    ends = wanted.map(post => (post, destination.post))
    starts.append(ends.filter(((post, end)) => routes.find(post, end) is not none))
  }

  // Routes between destinations are tried first, since they're the ones that can fail.
  Plans { park, starts: starts.sorted_by(((post, _)) => not routes.farther.has(post)) }
}

// The posts from `start`, for as long as there are arrows to follow.
fn follow(arrows: NextPosts, start: PostId, destination: PostId) -> List<PostId> {
  next = arrows.get((start, destination)) else return [start]
  [start] + follow(arrows, next, destination)
}

// Whether a plan has each `needed` sign, and none that's against the `fixed` arrows. It tries every
// way at each post that a route reaches and that has no arrow yet.
fn Plans.allow(self, edit fixed: NextPosts, needed: [(PostId, PostId)]) -> Bool {
  var signed = Set<(PostId, PostId)>(), missing = List<(PostId, PostId)>()
  for (start, destination) in @starts {
    for post in follow(fixed, start, destination) {
      if post == destination or not signed.add((post, destination)) { continue }
      if not fixed.has((post, destination)) { missing.push((post, destination)) }
    }
  }

  for (start, end) in signed {
    if not signed.has((end, start)) { continue }
    there = follow(fixed, start, end)
    if there.last() != end { continue }
    if not there.reversed().starts_with(follow(fixed, end, start)) { return false }
  }

  (post, destination) = missing.first() else return needed.all(ends => signed.has(ends))
  for next in next_posts(@park, post, destination) {
    fixed[(post, destination)] = next
    if @allow(edit fixed, needed) { return true }
  }

  _ = fixed.swap_remove((post, destination))
  false
}

// Which new signs may change to save an arrow. If all may, the signs that are kept have to stay on
// their routes too.
type Scope = its_destination | whole_park

// The turned arrows that some plan follows, with no other existing arrow turned.
fn needlessly_turned(park: Park, routes: Routes, scope: Scope) -> List<Sign> {
  plans = Plans(park, routes)
  planned = Map.of(routes.journeys, journey => ((journey.post, journey.destination), journey.via))
  var existing = Map<(PostId, PostId), List<PostId>>()
  for sign in park.signs {
    via = sign.via else continue
    if next_posts(park, sign.post, sign.destination).has(via) {
      existing.get_or_insert((sign.post, sign.destination), []).push(via)
    }
  }

  park.signs.filter(sign => {
    ends = (sign.post, sign.destination)
    (some(via), some(arrows), some(next)) =
      (sign.via, existing.get(ends), planned.get(ends)) else return false
    if arrows.has(next) or not arrows.has(via) { return false }

    var fixed = NextPosts(), needed: List<(PostId, PostId)> = [ends]
    for place, vias in existing {
      if not planned.has(place) { fixed[place] = vias[0] }
    }

    for place, way in planned {
      is_kept = existing.get(place) is some(vias) and vias.has(way)
      if is_kept or (scope is :its_destination and place.1 != sign.destination) {
        fixed[place] = way
      }

      if is_kept and scope is :whole_park { needed.push(place) }
    }

    fixed[ends] = via
    plans.allow(edit fixed, needed)
  })
}

// Some of its destinations may have a `from`, it may show only the nearest, and some of its posts
// have two arrows for one destination.
fn varied_grid(seed: Int, most_destinations: Size) -> Park {
  var rng = random.new(seed)
  var park = grid_with_arrows(edit rng, Size(rng.between(3, most_destinations)))
  if rng.chance(0.5) { park.nearest = NearestCount(rng.between(1, 3)) }

  share_with_from = if rng.chance(0.5) { 0.5 } else { 0.0 }
  for edit destination in park.destinations {
    if rng.chance(share_with_from) { destination.starts = [PostId(rng.below(16))] }
  }

  for sign in park.signs.filter(_ => rng.chance(0.1)) {
    park.signs.push(Sign { ..sign, via: rng.choice(next_posts(park, sign.post, sign.destination)) })
  }

  park
}

test "no arrow is turned that could stay, with only its own destination's new signs changed" {
  park = varied_grid(each(0..400), 7)
  limits = each(
    PutBackLimits {},
    PutBackLimits { exempt_posts: 0, variables: 0 },
    PutBackLimits { exempt_posts: 0, steps: 100 },
  )

  expect needlessly_turned(park, find_routes(park, limits), :its_destination) == []
}

test "on a small park, no arrow is turned that any plan follows along with those that stay" {
  park = varied_grid(each(0..400), 5)
  routes = find_routes(park, PutBackLimits { variables: 0, steps: 0 })  // These don't apply to it.
  expect needlessly_turned(park, routes, :whole_park) == []
}

test "no arrow from any plan is turned, whichever of them are up" {
  var rng = random.new(each(0..150))
  (side, destination_count, share) = each((5, 15, 0.2), (8, 16, 0.15))
  var park = random_grid(edit rng, side, destination_count)

  // Ties go by the order of the segments, so this is a plan that the park wouldn't get by itself.
  var reordered = copy park
  rng.shuffle(edit reordered.segments)
  park.signs = planned_arrows(reordered).filter(_ => rng.chance(share))
  expect arrows_turned(park) == 0
}

// The plans in the test above follow one ranking of the segments. These were made around
// conflicting arrows, so they needn't follow any.
test "no arrow is turned from a plan that was made around other arrows, whichever of them are up" {
  var rng = random.new(each(0..100))
  var park = grid_with_arrows(edit rng, each(3, 6))
  park.signs = planned_arrows(park).filter(_ => rng.chance(0.4))
  expect arrows_turned(park) == 0
}
