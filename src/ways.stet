// Finds which way to walk from each post to each destination, and settles ties.
import graph
import ./park { Park, PostId, Sign }

// The segment to take from each post. It's none at the destination, and where there's no route.
pub type Ways = SideTable<PostId, Size?>

// Two sets of shortest ways to a destination, which differ only in how they settle ties.
pub data Choices {
  // Of two routes, the one wins that has the best-ranked segment that the other lacks. That doesn't
  // depend on direction, so the way back is always the way there.
  ranked: Ways,
  // The same, except that each existing arrow along a shortest way is followed.
  by_arrows: Ways,
}

// Returns the choices for each destination.
pub fn find_ways(park: Park) -> List<Choices> {
  ends = park.segments.map(segment => (Int(segment.start), Int(segment.end)))
  network = graph.Network.undirected(park.posts.size, ends) else panic("segments end at posts")
  surveys = park.destinations.map(destination => Survey(park, network, destination.post))
  ranks = rank_segments(park, surveys)
  surveys.map(survey => {
    ranked = survey.choose_ways(park, ranks)
    var by_arrows = ranked
    for _, sign in reverse park.signs {
      if survey.way_of_arrow(park, sign) is some(way) { by_arrows[sign.post] = way }
    }

    Choices { ranked, by_arrows }
  })
}

// How far each post is from a destination, and the segments on which a shortest route begins.
type Survey {
  destination: PostId,
  distances: SideTable<PostId, Int?>,
  shortest_ways: SideTable<PostId, List<Size>>,
}

fn Survey.new(park: Park, network: graph.Network, destination: PostId) -> Survey {
  costs = park.segments.map(segment => u32(segment.measured.units))

  // allow(slow-guard): it only looks at the one start.
  paths = network.shortest_paths([Int(destination)], costs)
  var distances = SideTable<PostId, Int?>()
  for post in 0..park.posts.size { distances.push(paths.cost(post)) }

  var shortest_ways = SideTable<PostId, List<Size>>.filled(park.posts, [])
  for index, segment in park.segments {
    (some(from_start), some(from_end)) =
      (distances[segment.start], distances[segment.end]) else continue
    if from_start - from_end == segment.measured.units { shortest_ways[segment.start].push(index) }
    if from_end - from_start == segment.measured.units { shortest_ways[segment.end].push(index) }
  }

  Survey { destination, distances, shortest_ways }
}

// The segment that a sign points along, if that's a shortest way to this destination.
fn Survey.way_of_arrow(self, park: Park, sign: Sign) -> Size? {
  if sign.destination != @destination { return none }
  @shortest_ways[sign.post].first_where(way => sign.via == park.segments[way].other_end(sign.post))
}

// A lower rank is better. It's the negated number of existing arrows that choose the segment over
// an equally short way, and then the segment's position in the file.
type Rank = (Int, Int)

fn rank_segments(park: Park, surveys: [Survey]) -> List<Rank> {
  var arrows = List.filled(park.segments.size, 0)
  for survey in surveys {
    for sign in park.signs {
      way = survey.way_of_arrow(park, sign) else continue
      if survey.shortest_ways[sign.post].size > 1 { arrows[way] += 1 }
    }
  }

  List.filled_by(arrows.size, segment => (-arrows[segment], segment))
}

fn Survey.choose_ways(self, park: Park, ranks: [Rank]) -> Ways {
  var ways = Ways.filled(park.posts, none)
  posts = List.filled_by(park.posts.size, index => PostId(index))
  for post in posts
      .filter(post => @distances[post] is not none)
      .sorted_by(post => @distance(post)) {
    for way in @shortest_ways[post] {
      if ways[post] is some(rival) and @wins_tie(park, ranks, ways, post, rival, way) { continue }
      ways[post] = way
    }
  }

  ways
}

fn Survey.distance(self, post: PostId) -> Int {
  @distances[post] else panic("the post has a route")
}

// Follows two equally short ways from a post until they meet, and says whether the first has the
// better-ranked segment. Every nearer post has to have its way already.
fn Survey.wins_tie(
  self,
  park: Park,
  ranks: [Rank],
  ways: Ways,
  post: PostId,
  first: Size,
  second: Size,
) -> Bool {
  var reached = [park.segments[first].other_end(post), park.segments[second].other_end(post)]
  var best = [ranks[first], ranks[second]]
  while reached[0] != reached[1] {
    behind = if @distance(reached[0]) > @distance(reached[1]) { 0 } else { 1 }
    way = ways[reached[behind]] else panic("nearer posts are settled first")
    best[behind] = min(best[behind], ranks[way])
    reached[behind] = park.segments[way].other_end(reached[behind])
  }

  best[0] < best[1]
}
