// Finds which way to walk from each post to each destination, and settles ties.
import graph
import ./nearest { farther_posts }
import ./park { Park, PostId, Segment, Sign }

part proofs/ways

// The segment to take from each post. It's none at the destination, and where there's no route.
pub type Ways = SideTable<PostId, Size?>

// How far each post is from a destination, in a Length's units. It's none where there's no route.
pub type Distances = SideTable<PostId, Int?>

// The shortest ways to a destination, and which of them are taken where they tie.
pub type Choices {
  pub readonly survey: Survey,
  // The posts for which the destination isn't among the nearest.
  pub readonly farther: Set<PostId>,
  // Of two routes, the one wins that has the best-ranked segment that the other lacks. That doesn't
  // depend on direction, so the way back is always the way there.
  pub readonly ranked: Ways,
  // Each post's first existing arrow along a shortest way, if it has one.
  pub readonly arrows: Ways,
  // At first, these are the arrows, or else the ranked ways.
  pub readonly chosen: Ways,
  // How often each post's chosen way has changed since then.
  pub readonly changes: SideTable<PostId, Int>,
}

// The ways are shortest ones, and every post that has a route has a chosen way.
pub spec fn Choices.are_shortest(self, park: Park) -> Bool {
  has_no_shortcut(park, @survey.destination, @survey.distances)
    and @survey.lists_only_shortest_ways(park)
    and all_lead_closer(park, @survey.distances, @ranked)
    and all_lead_closer(park, @survey.distances, @chosen)
    and strand_nobody(@survey.destination, @survey.distances, @chosen)
}

pub fn Choices.has_arrow_at_a_tie(self) -> Bool {
  for post, arrow in @arrows.items {
    if arrow is not none and @survey.shortest_ways.items[post].size > 1 { return true }
  }

  false
}

pub fn Choices.choose(edit self, post: PostId, way: Size) {
  require @survey.shortest_ways[post].has(way)

  if @chosen[post] != way { @changes[post] += 1 }
  @chosen[post] = way
}

pub fn Choices.choose_all(edit self, park: Park, ways: Ways) {
  proved require @are_shortest(park)
  claim @are_shortest(park), @survey == (old self).survey, @farther == (old self).farther

  for post: PostId, _ in park.posts {
    if ways[post] is some(way) { @choose(post, way) }
  }
}

// No segment is a shortcut, so no walk to the destination is shorter than its start's distance.
pub spec fn has_no_shortcut(park: Park, destination: PostId, distances: Distances) -> Bool {
  distances.get(destination) is some(some(0))
    and every segment in park.segments { is_no_shortcut(distances, segment) }
}

pub spec fn is_no_shortcut(distances: Distances, segment: Segment) -> Bool {
  match (distances.get(segment.start), distances.get(segment.end)) {
    (some(some(from_start)), some(some(from_end))) =>
      (from_start - from_end).abs() <= segment.measured.units
    (some(none), some(none)) => true
    else => false
  }
}

// The segment leaves from this post, and all of its length is progress.
pub spec fn leads_closer(park: Park, distances: Distances, post: PostId, way: Size) -> Bool {
  segment = park.segments.get(way) else return false
  segment.touches(post)
    and distances.get(post) is some(some(here))
    and distances.get(segment.other_end(post)) is some(some(there))
    and here == there + segment.measured.units
}

pub spec fn all_lead_closer(park: Park, distances: Distances, ways: Ways) -> Bool {
  every post: PostId {
    if ways.get(post) is some(some(way)) { leads_closer(park, distances, post, way) }
  }
}

// Every post that has a route has a way on, until the destination.
pub spec fn strand_nobody(destination: PostId, distances: Distances, ways: Ways) -> Bool {
  every post: PostId {
    if distances.get(post) is some(some(_)) {
      post == destination or ways.get(post) is some(some(_))
    }
  }
}

// There's one for each of the park's destinations, in order.
pub spec fn are_choices_for(park: Park, choices: [Choices]) -> Bool {
  choices.size == park.destinations.size and every index, choice in choices {
    choice.survey.destination == park.destinations[index].post
      and choice.are_shortest(park)
      and every post in choice.farther { park.is_farther(post, choice.survey.destination) }
  }
}

pub spec fn are_surveys_for(park: Park, surveys: [Survey]) -> Bool {
  surveys.size == park.destinations.size and every index, survey in surveys {
    survey.destination == park.destinations[index].post and survey.is_exact(park)
  }
}

// Ties are settled by the arrows of `signs`.
pub fn find_ways(park: Park, signs: [Sign]) -> List<Choices> {
  claim are_choices_for(park, result)

  network = network_of(park)
  surveys = park.destinations.map(destination => Survey(park, network, destination.post))
  farther = farther_posts(park, surveys)
  ranks = rank_segments(park, signs, surveys, farther)
  List.filled_by(surveys.size, index => surveys[index].choices(park, signs, farther[index], ranks))
}

// A sign with no `via`, though a shortest route goes from its post to each of `next_posts`.
pub data UnknownArrow { sign: Size, next_posts: List<PostId> }

pub fn first_unknown_arrow(park: Park) -> UnknownArrow? {
  claim if result is none { park.has_every_via_at_a_tie() }

  network = network_of(park)
  var surveys = Map<PostId, Survey>()
  for index, sign in park.signs {
    invariant every destination, survey in surveys {
      survey.destination == destination and survey.is_exact(park)
    }

    if sign.via is not none { continue }
    survey =
      surveys.get_or_insert_by(sign.destination, () => Survey(park, network, sign.destination))
    ways = survey.shortest_ways[sign.post]
    if ways.size > 1 {
      next_posts = ways.map(way => park.segments[way].other_end(sign.post))
      return UnknownArrow { sign: index, next_posts }
    }

    proof survey.one_way_is_no_tie(park, sign.post)
  }

  none
}

pub fn network_of(park: Park) -> graph.Network {
  ends = park.segments.map(segment => (Int(segment.start), Int(segment.end)))
  graph.Network.undirected(park.posts.size, ends) else panic("segments end at posts")
}

// How far each post is from a destination, and the segments on which a shortest route begins.
pub data Survey {
  destination: PostId,
  distances: Distances,
  shortest_ways: SideTable<PostId, List<Size>>,
}

spec fn Survey.lists_only_shortest_ways(self, park: Park) -> Bool {
  every post: PostId {
    if @shortest_ways.get(post) is some(ways) {
      every way in ways { leads_closer(park, @distances, post, way) }
    }
  }
}

spec fn Survey.has_a_way_on(self, park: Park) -> Bool {
  @distances.items.size == park.posts.size and every post: PostId {
    if @distances.get(post) is some(some(_)) {
      post == @destination or (@shortest_ways.get(post) is some(ways) and ways.size > 0)
    }
  }
}

spec fn Survey.lists_every_shortest_way(self, park: Park) -> Bool {
  every post: PostId {
    every way, _ in park.segments {
      if leads_closer(park, @distances, post, way) {
        @shortest_ways.get(post) is some(ways) and ways.has(way)
      }
    }
  }
}

pub spec fn Survey.is_exact(self, park: Park) -> Bool {
  has_no_shortcut(park, @destination, @distances)
    and @lists_only_shortest_ways(park)
    and @lists_every_shortest_way(park)
    and @has_a_way_on(park)
}

spec fn has_only_segments(park: Park, network: graph.Network) -> Bool {
  network.has_only_edges(park.segments.map(segment => (Int(segment.start), Int(segment.end))), true)
}

spec fn has_every_segment(park: Park, network: graph.Network) -> Bool {
  network.graph.node_count == park.posts.size and every index, segment in park.segments {
    network.has_numbered_edge(Int(segment.start), Int(segment.end), index)
      and network.has_numbered_edge(Int(segment.end), Int(segment.start), index)
  }
}

pub fn Survey.new(park: Park, network: graph.Network, destination: PostId) -> Survey {
  proved require has_every_segment(park, network), has_only_segments(park, network)
  claim result.destination == destination, has_no_shortcut(park, destination, result.distances)
  claim result.lists_only_shortest_ways(park), result.has_a_way_on(park)
  claim result.lists_every_shortest_way(park)

  costs = park.segments.map(segment => u32(segment.measured.units))

  // allow(slow-guard): it only looks at the one start.
  paths = network.shortest_paths([Int(destination)], costs)
  var distances = Distances()
  for post in 0..park.posts.size {
    invariant distances.items.size == post
    invariant every done, distance in distances.items { distance == paths.cost(done) }

    distances.push(paths.cost(post))
  }

  prove every post: PostId {
    if distances.get(post) is some(some(_)) and post != destination {
      any way, _ in park.segments { leads_closer(park, distances, post, way) }
    }
  }

  var shortest_ways = SideTable<PostId, List<Size>>.filled(park.posts, [])
  for index, segment in park.segments {
    invariant every post: PostId {
      every way in 0..index {
        if leads_closer(park, distances, post, way) { shortest_ways[post].has(way) }
      }
    }

    from_ends = (distances[segment.start], distances[segment.end])
    if from_ends is (none, none) { continue }
    (some(from_start), some(from_end)) =
      from_ends else panic("a route to one end reaches the other")
    if from_start - from_end == segment.measured.units { shortest_ways[segment.start].push(index) }
    if from_end - from_start == segment.measured.units { shortest_ways[segment.end].push(index) }
  }

  Survey { destination, distances, shortest_ways }
}

fn Survey.choices(self, park: Park, signs: [Sign], farther: Set<PostId>, ranks: [Rank]) -> Choices {
  proved require @lists_only_shortest_ways(park)
  claim result.survey == self, result.farther == farther
  claim all_lead_closer(park, @distances, result.ranked)
  claim all_lead_closer(park, @distances, result.chosen)
  claim if @has_a_way_on(park) { strand_nobody(@destination, @distances, result.chosen) }

  ranked = @choose_ways(park, ranks)
  var arrows = Ways.filled(park.posts, none), chosen = ranked
  for _, sign in reverse signs {
    way = @way_of_arrow(park, sign) else continue
    arrows[sign.post] = way
    chosen[sign.post] = way
  }

  Choices {
    survey: self,
    farther,
    ranked,
    arrows,
    chosen,
    changes: SideTable.filled(park.posts, 0),
  }
}

// The segment that a sign points along, if that's a shortest way to this destination.
pub fn Survey.way_of_arrow(self, park: Park, sign: Sign) -> Size? {
  if sign.destination != @destination { return none }
  @shortest_ways[sign.post].first_where(way => sign.via == park.segments[way].other_end(sign.post))
}

// A lower rank is better. It's the negated number of existing arrows that choose the segment over
// an equally short way, and then the segment's position in the file.
type Rank = (Int, Int)

// A sign that isn't among the nearest has no say, since it may be about to come down.
fn rank_segments(
  park: Park,
  signs: [Sign],
  surveys: [Survey],
  farther: [Set<PostId>],
) -> List<Rank> {
  var arrows = List.filled(park.segments.size, 0)
  for index, survey in surveys {
    for sign in signs {
      way = survey.way_of_arrow(park, sign) else continue
      if farther[index].has(sign.post) { continue }
      if survey.shortest_ways[sign.post].size > 1 { arrows[way] += 1 }
    }
  }

  List.filled_by(arrows.size, segment => (-arrows[segment], segment))
}

fn Survey.choose_ways(self, park: Park, ranks: [Rank]) -> Ways {
  claim if @lists_only_shortest_ways(park) { all_lead_closer(park, @distances, result) }
  claim if @has_a_way_on(park) { strand_nobody(@destination, @distances, result) }

  var ways = Ways.filled(park.posts, none)
  nearest_first = @nearest_first(park)
  for at, post in nearest_first {
    invariant every done in nearest_first[..at] {
      @shortest_ways[done].is_empty() or ways[done] is not none
    }

    for way in @shortest_ways[post] {
      if ways[post] is some(rival) and @wins_tie(park, ranks, ways, post, rival, way) { continue }
      ways[post] = way
    }
  }

  ways
}

// The posts that have a route, beginning with the destination.
pub fn Survey.nearest_first(self, park: Park) -> List<PostId> {
  posts = List.filled_by(park.posts.size, index => PostId(index))
  posts.filter(post => @distances[post] is not none).sorted_by(post => @distance(post))
}

pub fn Survey.distance(self, post: PostId) -> Int {
  @distances[post] else panic("the post has a route")
}

// The posts on any shortest route from `start`, beginning with the nearest to the destination.
pub fn Survey.posts_ahead(self, park: Park, start: PostId) -> List<PostId> {
  var found = Set.of([start]), waiting: List<PostId> = [start]
  while waiting.pop() is some(post) {
    for way in @shortest_ways[post] {
      next = park.segments[way].other_end(post)
      if found.add(next) { waiting.push(next) }
    }
  }

  found.keys().sorted_by(post => @distance(post))
}

// Follows two equally short ways from a post until they meet, and says whether the first has the
// better-ranked segment. Every nearer post has to have its way already.
fn Survey.wins_tie(
  self,
  park: Park,
  ranks: [Rank],
  ways: Ways,
  post: PostId,
  first: Size,
  second: Size,
) -> Bool {
  var reached = [park.segments[first].other_end(post), park.segments[second].other_end(post)]
  var best = [ranks[first], ranks[second]]
  while reached[0] != reached[1] {
    behind = if @distance(reached[0]) > @distance(reached[1]) { 0 } else { 1 }
    way = ways[reached[behind]] else panic("nearer posts are settled first")
    best[behind] = min(best[behind], ranks[way])
    reached[behind] = park.segments[way].other_end(reached[behind])
  }

  best[0] < best[1]
}
