// What a survey's distances say about the walks that a hiker could take.
part of survey

// This falls with each way that leads closer, so a walk along those ways comes to an end.
pub spec fn posts_nearer(distances: Distances, post: PostId) -> Int {
  some(some(distance)) = distances.get(post) else return 0
  count_below(distances.items, distance)
}

spec fn count_below(distances: [Int?], limit: Int) -> Int {
  claim 0 <= result <= distances.size

  last = distances.last() else return 0
  count_below(distances[..distances.size - 1], limit)
    + Int(last is some(distance) and distance < limit)
}

pub proof fn fewer_are_nearer(park: Park, distances: Distances, post: PostId, way: Size) {
  require leads_closer(park, distances, post, way)
  claim posts_nearer(distances, park.segments[way].other_end(post)) < posts_nearer(distances, post)
}

pub proof fn no_walk_is_shorter(
  park: Park,
  destination: PostId,
  distances: Distances,
  start: PostId,
) {
  require has_no_shortcut(park, destination, distances)
  claim if distances.get(start) is some(some(distance)) {
    park.has_no_shorter_walk(start, destination, distance)
  }

  if distances.get(start) is some(some(distance)) {
    prove every walk: List<Size> {
      if park.leads(start, walk, destination) { distance <= park.measure(walk) }
    } by {
      walk_is_no_shorter(park, destination, distances, start, walk)
    }
  }
}

pub proof fn no_walk_arrives(park: Park, destination: PostId, distances: Distances, start: PostId) {
  require has_no_shortcut(park, destination, distances)
  claim distances.get(start) is some(some(_)) or park.has_no_trail(start, destination)

  if distances.get(start) is not some(some(_)) {
    prove every walk: List<Size> { not park.leads(start, walk, destination) } by {
      if park.leads(start, walk, destination) {
        walk_is_no_shorter(park, destination, distances, start, walk)
      }
    }
  }
}

proof fn walk_is_no_shorter(
  park: Park,
  destination: PostId,
  distances: Distances,
  start: PostId,
  walk: [Size],
) {
  require has_no_shortcut(park, destination, distances), park.leads(start, walk, destination)
  claim distances.get(start) is some(some(distance)) and distance <= park.measure(walk)

  if walk.first() is some(first) {
    walk_is_no_shorter(
      park,
      destination,
      distances,
      park.segments[first].other_end(start),
      walk[1..],
    )
  }
}

// The walk that takes the first shortest way from each post, for at most `limit` segments.
spec fn Survey.first_walk(self, park: Park, post: PostId, limit: Size) -> [Size] {
  claim result.size <= limit
  decreases limit

  if post == @destination or limit == 0 { return [] }
  ways = @shortest_ways.get(post) else return []
  way = ways.first() else return []
  segment = park.segments.get(way) else return []
  [way] + @first_walk(park, segment.other_end(post), limit - 1)
}

proof fn Survey.first_walk_arrives(self, park: Park, post: PostId, limit: Size) {
  require @is_exact(park), @distances.get(post) is some(some(_))
  require posts_nearer(@distances, post) <= limit
  claim park.leads(post, @first_walk(park, post, limit), @destination)
  claim @distances[post] is some(distance)
    and distance == park.measure(@first_walk(park, post, limit))
  decreases limit

  if post != @destination {
    way = @shortest_ways[post][0]
    fewer_are_nearer(park, @distances, post, way)
    @first_walk_arrives(park, park.segments[way].other_end(post), limit - 1)
  }
}

proof fn Survey.lists_first_segment(self, park: Park, post: PostId, walk: [Size]) {
  require @is_exact(park)
  claim if park.is_shortest(post, walk, @destination) and walk.first() is some(first) {
    @shortest_ways.get(post) is some(ways) and ways.has(first)
  }

  if park.is_shortest(post, walk, @destination) and walk.first() is some(first) {
    walk_is_no_shorter(
      park,
      @destination,
      @distances,
      park.segments[first].other_end(post),
      walk[1..],
    )
    @first_walk_arrives(park, post, park.posts.size)
  }
}

pub proof fn Survey.one_way_is_no_tie(self, park: Park, post: PostId) {
  require @is_exact(park), @shortest_ways.get(post) is some(ways) and ways.size <= 1
  claim park.has_no_tie(post, @destination)

  prove every walk: List<Size> {
    if park.is_shortest(post, walk, @destination) and walk.first() is some(first) {
      @shortest_ways[post].first() == first
    }
  } by {
    @lists_first_segment(park, post, walk)
  }
}

// A survey's distance is the length of a walk, and no other is shorter.
pub proof fn Survey.has_the_shortest_walk(self, park: Park, post: PostId) {
  require @is_exact(park)
  claim (@distances.get(post) is some(some(_))) == not park.has_no_trail(post, @destination)
  claim if @distances.get(post) is some(some(distance)) {
    park.has_no_shorter_walk(post, @destination, distance) and any walk: List<Size> {
      park.leads(post, walk, @destination) and park.measure(walk) == distance
    }
  }

  no_walk_arrives(park, @destination, @distances, post)
  if @distances.get(post) is some(some(_)) { @first_walk_arrives(park, post, park.posts.size) }
}
