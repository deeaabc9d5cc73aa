// Finds how far each post is from a destination, and every shortest way to set out.
import graph
import ./park { Park, PostId, Segment }

part proofs/survey

// The segment to take from each post. It's none at the destination, and where there's no route.
pub type Ways = SideTable<PostId, Size?>

// How far each post is from a destination, in a Length's units. It's none where there's no route.
pub type Distances = SideTable<PostId, Int?>

// No segment is a shortcut, so no walk to the destination is shorter than its start's distance.
pub spec fn has_no_shortcut(park: Park, destination: PostId, distances: Distances) -> Bool {
  distances.get(destination) is some(some(0))
    and every segment in park.segments { is_no_shortcut(distances, segment) }
}

pub spec fn is_no_shortcut(distances: Distances, segment: Segment) -> Bool {
  match (distances.get(segment.start), distances.get(segment.end)) {
    (some(some(from_start)), some(some(from_end))) =>
      (from_start - from_end).abs() <= segment.measured.units
    (some(none), some(none)) => true
    else => false
  }
}

// The segment leaves from this post, and all of its length is progress.
pub spec fn leads_closer(park: Park, distances: Distances, post: PostId, way: Size) -> Bool {
  segment = park.segments.get(way) else return false
  segment.touches(post)
    and distances.get(post) is some(some(here))
    and distances.get(segment.other_end(post)) is some(some(there))
    and here == there + segment.measured.units
}

pub spec fn all_lead_closer(park: Park, distances: Distances, ways: Ways) -> Bool {
  every post: PostId {
    if ways.get(post) is some(some(way)) { leads_closer(park, distances, post, way) }
  }
}

// Every post that has a route has a way on, until the destination.
pub spec fn strand_nobody(destination: PostId, distances: Distances, ways: Ways) -> Bool {
  every post: PostId {
    if distances.get(post) is some(some(_)) {
      post == destination or ways.get(post) is some(some(_))
    }
  }
}

pub spec fn are_surveys_for(park: Park, surveys: [Survey]) -> Bool {
  surveys.size == park.destinations.size and every index, survey in surveys {
    survey.destination == park.destinations[index].post and survey.is_exact(park)
  }
}

pub fn survey_destinations(park: Park) -> List<Survey> {
  claim are_surveys_for(park, result)

  network = network_of(park)
  park.destinations.map(destination => Survey(park, network, destination.post))
}

pub fn network_of(park: Park) -> graph.Network {
  ends = park.segments.map(segment => (Int(segment.start), Int(segment.end)))
  graph.Network.undirected(park.posts.size, ends) else panic("segments end at posts")
}

// How far each post is from a destination, and the segments on which a shortest route begins.
pub data Survey {
  destination: PostId,
  distances: Distances,
  shortest_ways: SideTable<PostId, List<Size>>,
}

pub spec fn Survey.lists_only_shortest_ways(self, park: Park) -> Bool {
  every post: PostId {
    if @shortest_ways.get(post) is some(ways) {
      every way in ways { leads_closer(park, @distances, post, way) }
    }
  }
}

pub spec fn Survey.has_a_way_on(self, park: Park) -> Bool {
  @distances.items.size == park.posts.size and every post: PostId {
    if @distances.get(post) is some(some(_)) {
      post == @destination or (@shortest_ways.get(post) is some(ways) and ways.size > 0)
    }
  }
}

spec fn Survey.lists_every_shortest_way(self, park: Park) -> Bool {
  every post: PostId {
    every way, _ in park.segments {
      if leads_closer(park, @distances, post, way) {
        @shortest_ways.get(post) is some(ways) and ways.has(way)
      }
    }
  }
}

pub spec fn Survey.is_exact(self, park: Park) -> Bool {
  has_no_shortcut(park, @destination, @distances)
    and @lists_only_shortest_ways(park)
    and @lists_every_shortest_way(park)
    and @has_a_way_on(park)
}

spec fn has_only_segments(park: Park, network: graph.Network) -> Bool {
  network.has_only_edges(park.segments.map(segment => (Int(segment.start), Int(segment.end))), true)
}

spec fn has_every_segment(park: Park, network: graph.Network) -> Bool {
  network.graph.node_count == park.posts.size and every index, segment in park.segments {
    network.has_numbered_edge(Int(segment.start), Int(segment.end), index)
      and network.has_numbered_edge(Int(segment.end), Int(segment.start), index)
  }
}

pub fn Survey.new(park: Park, network: graph.Network, destination: PostId) -> Survey {
  proved require has_every_segment(park, network), has_only_segments(park, network)
  claim result.destination == destination, has_no_shortcut(park, destination, result.distances)
  claim result.lists_only_shortest_ways(park), result.has_a_way_on(park)
  claim result.lists_every_shortest_way(park)

  costs = park.segments.map(segment => u32(segment.measured.units))

  // allow(slow-guard): it only looks at the one start.
  paths = network.shortest_paths([Int(destination)], costs)
  var distances = Distances()
  for post in 0..park.posts.size {
    invariant distances.items.size == post
    invariant every done, distance in distances.items { distance == paths.cost(done) }

    distances.push(paths.cost(post))
  }

  prove every post: PostId {
    if distances.get(post) is some(some(_)) and post != destination {
      any way, _ in park.segments { leads_closer(park, distances, post, way) }
    }
  }

  var shortest_ways = SideTable<PostId, List<Size>>.filled(park.posts, [])
  for index, segment in park.segments {
    invariant every post: PostId {
      every way in 0..index {
        if leads_closer(park, distances, post, way) { shortest_ways[post].has(way) }
      }
    }

    from_ends = (distances[segment.start], distances[segment.end])
    if from_ends is (none, none) { continue }
    (some(from_start), some(from_end)) =
      from_ends else panic("a route to one end reaches the other")
    if from_start - from_end == segment.measured.units { shortest_ways[segment.start].push(index) }
    if from_end - from_start == segment.measured.units { shortest_ways[segment.end].push(index) }
  }

  Survey { destination, distances, shortest_ways }
}

// Shortest routes leave the post by two or more segments.
pub fn Survey.is_tie(self, post: PostId) -> Bool { @shortest_ways[post].size > 1 }

// The posts that have a route, beginning with the destination.
pub fn Survey.nearest_first(self, park: Park) -> List<PostId> {
  posts = List.filled_by(park.posts.size, index => PostId(index))
  posts.filter(post => @distances[post] is not none).sorted_by(post => @distance(post))
}

pub fn Survey.distance(self, post: PostId) -> Int {
  @distances[post] else panic("the post has a route")
}

// Where walks from two posts toward the destination first meet. The walker who is further from it
// always moves next. `step` is given that walker, as 0 or 1, and their post, and returns their
// next.
pub fn Survey.meeting_post(self, starts: [PostId; 2], step: fn(Size, PostId) -> PostId) -> PostId {
  var reached = starts
  while reached[0] != reached[1] {
    behind = if @distance(reached[0]) > @distance(reached[1]) { 0 } else { 1 }
    reached[behind] = step(behind, reached[behind])
  }

  reached[0]
}

// The posts on any shortest route from `start`, beginning with the nearest to the destination.
pub fn Survey.posts_ahead(self, park: Park, start: PostId) -> List<PostId> {
  var found = Set.of([start]), waiting: List<PostId> = [start]
  while waiting.pop() is some(post) {
    for way in @shortest_ways[post] {
      next = park.segments[way].other_end(post)
      if found.add(next) { waiting.push(next) }
    }
  }

  found.keys().sorted_by(post => @distance(post))
}
