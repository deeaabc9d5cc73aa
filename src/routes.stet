// Finds the route to each destination, and the posts that have to show it.
//
// Ties between equally short routes are settled by one ranking of the segments: of two routes, the
// one wins that has the best-ranked segment that the other lacks. That doesn't depend on direction
// or destination, so all journeys that pass the same two posts take the same trail between them.
// Otherwise the way there and the way back could round to different distances.
import graph
import ./lengths { Length }
import ./park { Destination, Park, PostId, Sign }

// The walk from a post to a destination, which takes one sign on that post. It begins along
// `segment` to the post `via`, and goes on as the journey `onward`, unless it has arrived.
pub data Journey {
  post: PostId,
  destination: PostId,
  segment: Size,
  via: PostId,
  onward: Size?,
  measured: Length,
}

pub fn Journey.matches_arrow(self, sign: Sign) -> Bool { (sign.via else @via) == @via }

// Posts that should show a destination, but have no trail to it.
pub data CutOff { destination: PostId, posts: List<PostId> }

pub type Routes {
  // In depth-first order: each journey is directly followed by all the longer ones that end with
  // it.
  pub readonly journeys: List<Journey> = [],
  pub readonly cut_off: List<CutOff> = [],
  by_ends: Map<(PostId, PostId), Size> = Map(),
}

// The position of a journey in `journeys`.
pub fn Routes.find(self, post: PostId, destination: PostId) -> Size? {
  @by_ends.get((post, destination))
}

pub fn Routes.new(park: Park) -> Routes {
  ends = park.segments.map(segment => (Int(segment.start), Int(segment.end)))
  network = graph.Network.undirected(park.posts.size, ends) else panic("segments end at posts")
  surveys = park.destinations.map(destination => Survey(park, network, destination.post))
  ranks = rank_segments(park, surveys)

  var routes = Routes {}
  for index, destination in park.destinations {
    routes.add(park, destination, surveys[index].choose_ways(park, ranks))
  }

  routes
}

// How far each post is from a destination, and the segments on which a shortest route begins.
type Survey {
  destination: PostId,
  distances: SideTable<PostId, Int?>,
  shortest_ways: SideTable<PostId, List<Size>>,
}

// The segment to take from each post. It's none at the destination, and where there's no route.
type Ways = SideTable<PostId, Size?>

fn Survey.new(park: Park, network: graph.Network, destination: PostId) -> Survey {
  costs = park.segments.map(segment => u32(segment.measured.units))
  paths = network.shortest_paths([Int(destination)], costs)
  var distances = SideTable<PostId, Int?>()
  for post in 0..park.posts.size { distances.push(paths.cost(post)) }

  var shortest_ways = SideTable<PostId, List<Size>>.filled(park.posts, [])
  for index, segment in park.segments {
    (some(from_start), some(from_end)) =
      (distances[segment.start], distances[segment.end]) else continue
    if from_start - from_end == segment.measured.units { shortest_ways[segment.start].push(index) }
    if from_end - from_start == segment.measured.units { shortest_ways[segment.end].push(index) }
  }

  Survey { destination, distances, shortest_ways }
}

// A lower rank is better. It's the negated number of existing arrows that choose the segment over
// an equally short way, and then the segment's position in the file.
type Rank = (Int, Int)

fn rank_segments(park: Park, surveys: [Survey]) -> List<Rank> {
  var arrows = List.filled(park.segments.size, 0)
  for sign in park.signs {
    via = sign.via else continue
    survey = surveys.first_where(each => each.destination == sign.destination)
      else panic("a sign names a destination")
    ways = survey.shortest_ways[sign.post]
    if ways.size < 2 { continue }
    for way in ways {
      if park.segments[way].other_end(sign.post) == via { arrows[way] += 1 }
    }
  }

  List.filled_by(arrows.size, segment => (-arrows[segment], segment))
}

fn Survey.choose_ways(self, park: Park, ranks: [Rank]) -> Ways {
  var ways = Ways.filled(park.posts, none)
  posts = List.filled_by(park.posts.size, index => PostId(index))
  for post in posts
      .filter(post => @distances[post] is not none)
      .sorted_by(post => @distance(post)) {
    for way in @shortest_ways[post] {
      if ways[post] is some(rival) and @wins_tie(park, ranks, ways, post, rival, way) { continue }
      ways[post] = way
    }
  }

  ways
}

fn Survey.distance(self, post: PostId) -> Int {
  @distances[post] else panic("the post has a route")
}

// Follows two equally short ways from a post until they meet, and says whether the first has the
// better-ranked segment. Every nearer post has to have its way already.
fn Survey.wins_tie(
  self,
  park: Park,
  ranks: [Rank],
  ways: Ways,
  post: PostId,
  first: Size,
  second: Size,
) -> Bool {
  var reached = [park.segments[first].other_end(post), park.segments[second].other_end(post)]
  var best = [ranks[first], ranks[second]]
  while reached[0] != reached[1] {
    behind = if @distance(reached[0]) > @distance(reached[1]) { 0 } else { 1 }
    way = ways[reached[behind]] else panic("nearer posts are settled first")
    best[behind] = min(best[behind], ranks[way])
    reached[behind] = park.segments[way].other_end(reached[behind])
  }

  best[0] < best[1]
}

// The posts where a signed route begins: those that the ranger asked for, and any that has a sign.
fn starts_of(park: Park, destination: Destination) -> Set<PostId> {
  var starts =
    Set.of(destination.starts else List.filled_by(park.posts.size, index => PostId(index)))
  for sign in park.signs {
    if sign.destination == destination.post { starts.add(sign.post) }
  }

  starts
}

fn Routes.add(edit self, park: Park, destination: Destination, ways: Ways) {
  var signed = Set<PostId>(), cut_off = List<PostId>()
  var arriving = SideTable<PostId, List<Size>>.filled(park.posts, [])
  for start in starts_of(park, destination) {
    if ways[start] is none and start != destination.post { cut_off.push(start) }
    var post = start
    while ways[post] is some(way) and signed.add(post) {
      post = park.segments[way].other_end(post)
      arriving[post].push(way)
    }
  }

  if not cut_off.is_empty() {
    @cut_off.push(CutOff { destination: destination.post, posts: cut_off })
  }

  @add_journeys(park, destination.post, arriving)
}

// Works back from a destination. `arriving` has the segments by which signed routes reach each
// post.
fn Routes.add_journeys(
  edit self,
  park: Park,
  destination: PostId,
  arriving: SideTable<PostId, List<Size>>,
) {
  var waiting = arriving[destination].map(segment => (segment, destination))
  while waiting.pop() is some((segment, via)) {
    post = park.segments[segment].other_end(via)
    onward = @find(via, destination)
    measured =
      park.segments[segment].measured + (onward.map(rest => @journeys[rest].measured) else 0)
    @by_ends[(post, destination)] = @journeys.size
    @journeys.push(Journey { post, destination, segment, via, onward, measured })
    for earlier in arriving[post] { waiting.push((earlier, post)) }
  }
}
