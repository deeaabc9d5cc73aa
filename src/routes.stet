// The signed routes, as a journey for each sign that the park needs. ties/ties.stet chooses which
// ways they take.
import ./lengths { Length }
import ./park { Destination, Park, PostId, Sign }
import ./survey {
  Distances, Ways, all_lead_closer, fewer_are_nearer, has_no_shortcut, leads_closer,
  no_walk_arrives, no_walk_is_shorter, posts_nearer, strand_nobody,
}

part proofs/routes

// The walk from a post to a destination, which takes one sign on that post. It begins along
// `segment` to the post `via`, and goes on as the journey `onward`, unless it has arrived.
pub data Journey {
  post: PostId,
  destination: PostId,
  segment: Size,
  via: PostId,
  onward: Size?,
  measured: Length,
}

pub fn Journey.matches_arrow(self, sign: Sign) -> Bool { (sign.via else @via) == @via }

// Posts that should show a destination, but have no trail to it.
pub data CutOff { destination: PostId, posts: List<PostId> }

pub type Routes {
  // In depth-first order: each journey is directly followed by all the longer ones that end with
  // it.
  pub readonly journeys: List<Journey> = [],
  pub readonly cut_off: List<CutOff> = [],
  by_ends: Map<(PostId, PostId), Size> = Map(),
  // For each destination, the posts that don't have it among their nearest.
  pub readonly farther: Map<PostId, Set<PostId>> = Map(),
}
  // No post on the way leaves the destination out, and a journey only stops when it has arrived.
  claim every index, journey in @journeys {
    match journey.onward {
      some(next) => next < index and @journeys[next].is_between(journey.via, journey.destination)
      none => journey.via == journey.destination
    }
  }

  // A post has at most one journey to a destination, which `find` returns, and none to itself.
  claim every journey in @journeys { journey.post != journey.destination }
  claim every index, journey in @journeys {
    @by_ends.get((journey.post, journey.destination)) == index
  }
  claim every ends, index in @by_ends {
    index < @journeys.size and @journeys[index].is_between(ends.0, ends.1)
  }

pub spec fn Journey.is_between(self, post: PostId, destination: PostId) -> Bool {
  @post == post and @destination == destination
}

// Each journey begins along a segment from its post to the next, and measures that much more than
// the rest of it.
pub spec fn Routes.follow_the_trails(self, park: Park) -> Bool {
  every journey in @journeys {
    rest = if journey.onward is some(next) { @journeys[next].measured.units } else { 0 }
    park.segments.get(journey.segment) is some(segment)
      and segment.joins(journey.post, journey.via)
      and journey.measured.units == segment.measured.units + rest
  }
}

// The position of a journey in `journeys`.
pub fn Routes.find(self, post: PostId, destination: PostId) -> Size? {
  claim every index, journey in @journeys {
    (result == index) == journey.is_between(post, destination)
  }

  claim if result is some(index) { index < @journeys.size }

  @by_ends.get((post, destination))
}

// The segment by which the route to a destination leaves a post. It's none if no route passes.
pub fn Routes.way_from(self, post: PostId, destination: PostId) -> Size? {
  @journeys[try @find(post, destination)].segment
}

// The sign's destination isn't among its post's nearest, and no route there passes the post.
pub fn Routes.drops_as_farther(self, sign: Sign) -> Bool {
  @farther.get(sign.destination) is some(posts)
    and posts.has(sign.post)
    and @find(sign.post, sign.destination) is none
}

// The segments that a hiker walks by following the arrows from a journey's first post.
pub spec fn Routes.walk(self, index: Size) -> [Size] {
  decreases index

  journey = @journeys.get(index) else return []
  next = journey.onward else return [journey.segment]
  [journey.segment] + @walk(next)
}

// A journey's measurement is the sum of its segments', and they lead from its post to its
// destination.
pub proof fn Routes.walk_is_measured(self, park: Park, index: Size) {
  require @follow_the_trails(park), index < @journeys.size
  claim park.leads(@journeys[index].post, @walk(index), @journeys[index].destination)
  claim park.measure(@walk(index)) == @journeys[index].measured.units
  decreases index

  if @journeys[index].onward is some(next) { @walk_is_measured(park, next) }
}

// The segments of a journey, in the order that they're walked.
pub fn Routes.segments_of(self, journey: Size) -> List<Size> {
  require journey < @journeys.size
  claim result == @walk(journey)

  var segments = List<Size>(), rest: Size? = journey
  while rest is some(index) {
    invariant segments + (if rest is some(next) { @walk(next) } else { [] }) == @walk(journey)

    segments.push(@journeys[index].segment)
    rest = @journeys[index].onward
  }

  segments
}

// The journeys from each post along a route, beginning with one and stopping short of `end`.
pub type Stretch { journeys: [Journey], rest: Size?, end: PostId }

pub Stretch is Iterator {
  fn next(edit self) -> Journey? {
    journey = @journeys[try @rest]
    if journey.post == @end { return none }
    @rest = journey.onward
    journey
  }
}

pub fn Routes.stretch(self, journey: Size, end: PostId) -> Stretch {
  Stretch { journeys: @journeys, rest: journey, end }
}

// Where there's a journey each way between two posts, one retraces the other.
pub spec fn Routes.retrace_their_steps(self) -> Bool {
  every journey in @journeys { @is_retraced(journey.post, journey.destination) }
}

pub spec fn Routes.is_retraced(self, start: PostId, end: PostId) -> Bool {
  (some(there), some(back)) = (@find(start, end), @find(end, start)) else return true
  @walk(there) == @walk(back).reversed()
}

pub spec fn Routes.are_shortest(self, park: Park) -> Bool {
  every journey in @journeys {
    park.has_no_shorter_walk(journey.post, journey.destination, journey.measured.units)
  }
}

// Each post that should start a route has its journey, or is listed as cut off, unless it has
// enough nearer destinations.
pub spec fn Routes.leave_no_post_out(self, park: Park, destination: Destination) -> Bool {
  every post: PostId {
    if park.should_start(post, destination) and not park.is_farther(post, destination.post) {
      @reach(post, destination.post) or @list_as_cut_off(post, destination.post)
    }
  }
}

// The post has a journey to the destination, or is the destination.
pub spec fn Routes.reach(self, post: PostId, destination: PostId) -> Bool {
  post == destination or @by_ends.has((post, destination))
}

pub spec fn Routes.list_as_cut_off(self, post: PostId, destination: PostId) -> Bool {
  any group in @cut_off { group.destination == destination and group.posts.has(post) }
}

pub spec fn Routes.cut_off_rightly(self, park: Park) -> Bool {
  every group in @cut_off {
    every post in group.posts { park.has_no_trail(post, group.destination) }
  }
}

// No destination is taken to be farther from a post if it's one of its nearest.
pub spec fn Routes.drop_rightly(self, park: Park) -> Bool {
  every destination, posts in @farther {
    every post in posts { park.is_farther(post, destination) }
  }
}

// The posts where a signed route begins: those that the ranger asked for, and any that has a sign,
// unless it has enough nearer destinations.
pub fn starts_of(park: Park, destination: Destination, farther: Set<PostId>) -> Set<PostId> {
  claim every post: PostId {
    result.has(post) == (park.should_start(post, destination) and not farther.has(post))
  }

  var starts =
    Set.of(destination.starts else List.filled_by(park.posts.size, index => PostId(index)))
  for sign in park.signs {
    if sign.destination == destination.post { starts.add(sign.post) }
  }

  prove every post: PostId { starts.has(post) == park.should_start(post, destination) }
  starts.retain(post => not farther.has(post))
  starts
}

pub fn Routes.empty() -> Routes { Routes {} }

// Signs the routes to one more destination, along the given ways.
pub fn Routes.add(
  edit self,
  park: Park,
  destination: Destination,
  farther: Set<PostId>,
  ways: Ways,
  distances: ProofOnly<Distances>,
) {
  proved require has_no_shortcut(park, destination.post, distances),
    all_lead_closer(park, distances, ways),
    strand_nobody(destination.post, distances, ways)
  proved require every post in farther { park.is_farther(post, destination.post) }
  claim @leave_no_post_out(park, destination)
  claim if (old self).drop_rightly(park) { @drop_rightly(park) }
  claim every ends, _ in old @by_ends { @by_ends.has(ends) }
  claim every group in old @cut_off { @cut_off.has(group) }
  claim if (old self).cut_off_rightly(park) { @cut_off_rightly(park) }
  claim if (old self).are_shortest(park) { @are_shortest(park) }
  claim if (old self).follow_the_trails(park) { @follow_the_trails(park) }
  claim every journey in @journeys {
    (old @journeys).has(journey) or journey.destination == destination.post
  }

  @farther[destination.post] = farther
  starts = starts_of(park, destination, farther).keys()
  cut_off = starts.filter(start => ways[start] is none and start != destination.post)
  prove every post in cut_off { park.has_no_trail(post, destination.post) } by {
    no_walk_arrives(park, destination.post, distances, post)
  }

  if not cut_off.is_empty() {
    @cut_off.push(CutOff { destination: destination.post, posts: cut_off })
  }

  arriving = follow_ways(park, starts, ways, distances)
  spec before = self
  @add_journeys(park, destination.post, arriving, distances)
  prove every start in starts {
    if ways.get(start) is some(some(_)) { @reach(start, destination.post) }
  } by {
    @followed_post_is_reached(before, park, destination.post, distances, ways, arriving, start)
  }
}

// Goes from each start until it arrives, or joins an earlier route.
fn follow_ways(
  park: Park,
  starts: [PostId],
  ways: Ways,
  distances: ProofOnly<Distances>,
) -> Arrivals {
  proved require all_lead_closer(park, distances, ways)
  claim every start in starts { is_followed(park, ways, result, start) }
  claim go_all_the_way(park, ways, result, none)
  claim reach_their_posts(park, distances, result)

  var signed = Set<PostId>(), arriving = Arrivals.filled(park.posts, [])
  for at, start in starts {
    invariant every done in signed { is_followed(park, ways, arriving, done) }
    invariant reach_their_posts(park, distances, arriving)

    var post = start
    while ways[post] is some(way) and signed.add(post) {
      invariant every done in starts[..at] { is_followed(park, ways, arriving, done) }
      invariant post == start or is_followed(park, ways, arriving, start)
      invariant go_all_the_way(park, ways, arriving, post)

      post = park.segments[way].other_end(post)
      arriving[post].push(way)
    }
  }

  arriving
}

// The segments by which signed routes reach each post.
type Arrivals = SideTable<PostId, List<Size>>

// Each listed segment reaches its post, and all of its length is progress.
spec fn reach_their_posts(park: Park, distances: Distances, arriving: Arrivals) -> Bool {
  every post: PostId {
    if arriving.get(post) is some(ways) {
      every way in ways { arrives_closer(park, distances, way, post) }
    }
  }
}

spec fn arrives_closer(park: Park, distances: Distances, way: Size, post: PostId) -> Bool {
  segment = park.segments.get(way) else return false
  segment.touches(post) and leads_closer(park, distances, segment.other_end(post), way)
}

// Works back from a destination.
fn Routes.add_journeys(
  edit self,
  park: Park,
  destination: PostId,
  arriving: Arrivals,
  distances: ProofOnly<Distances>,
) {
  proved require has_no_shortcut(park, destination, distances),
    reach_their_posts(park, distances, arriving)
  claim @work_back(old self, park, destination, arriving, [])
  claim every ends, _ in old @by_ends { @by_ends.has(ends) }
  claim if (old self).are_shortest(park) { @are_shortest(park) }
  claim if (old self).follow_the_trails(park) { @follow_the_trails(park) }
  claim every journey in @journeys {
    (old @journeys).has(journey) or journey.destination == destination
  }

  var waiting = arriving[destination].map(segment => (segment, destination))
  while waiting.pop() is some((segment, via)) {
    invariant every (way, next) in waiting { @can_extend(park, way, next, destination) }

    invariant if (old self).are_shortest(park) { @are_shortest(park) }
    invariant every (way, next) in waiting {
      arrives_closer(park, distances, way, next)
        and distances.get(next) is some(some(distance))
        and distance == @measured_from(next, destination)
    }

    // No arrival is forgotten, and no journey is lost.
    invariant @work_back(old self, park, destination, arriving, waiting)
    invariant every ends, _ in old @by_ends { @by_ends.has(ends) }

    spec others = waiting
    post = @extend(park, segment, via, destination)
    proof no_walk_is_shorter(park, destination, distances, post)
    for earlier in arriving[post] { waiting.push((earlier, post)) }
    prove every other in others { waiting.has(other) }
    prove every earlier in arriving[post] { waiting.has((earlier, post)) }
  }
}

// It's 0 at the destination, which has no journey of its own.
spec fn Routes.measured_from(self, post: PostId, destination: PostId) -> Int {
  if @by_ends.get((post, destination)) is some(index) { @journeys[index].measured.units } else { 0 }
}

// The segment reaches `via`, where the way on is already signed.
spec fn Routes.can_extend(
  self,
  park: Park,
  segment: Size,
  via: PostId,
  destination: PostId,
) -> Bool {
  segment < park.segments.size
    and park.segments[segment].touches(via)
    and (via == destination or @by_ends.has((via, destination)))
}

// Adds the journey that reaches `via` by this segment and goes on from there. Returns its post.
fn Routes.extend(edit self, park: Park, segment: Size, via: PostId, destination: PostId) -> PostId {
  proved require @can_extend(park, segment, via, destination)
  claim if (old self).follow_the_trails(park) { @follow_the_trails(park) }

  post = park.segments[segment].other_end(via)
  if post == destination or @by_ends.has((post, destination)) {
    panic("the ways to a destination form a tree")
  }

  onward = @find(via, destination)
  measured = park.segments[segment].measured + (onward.map(rest => @journeys[rest].measured) else 0)
  @by_ends[(post, destination)] = @journeys.size
  @journeys.push(Journey { post, destination, segment, via, onward, measured })
  post
}
