// What a ranger knows about a park.
import ./lengths { Given, Positive, Tolerance }
import ./money { Prices }

pub data Park {
  unit: Text,
  step: Positive,
  tolerance: Tolerance,
  posts: List<Post>,
  segments: List<Segment>,
  destinations: List<Destination>,
  signs: List<Sign>,
  prices: Prices?,
  nearest: NearestCount?,
}

// How many of the destinations with no `from` each post shows.
pub type NearestCount = Int where 1 <= it <= 1_000_000

pub type PostId = index of Park.posts

// There's a post at each end of every segment. They're in the order that the file's segments first
// name them, and `line` is where.
pub data Post { name: Text, line: Int }

// No two segments join the same pair of posts, so the next post says which way an arrow points.
pub data Segment { start: PostId, end: PostId, measured: Positive }

// A destination is signed along the routes from `starts`, or if that's none, from every post that
// has it among its nearest.
pub data Destination { post: PostId, starts: List<PostId>? }

// One line on a post as it stands today. If the ranger didn't say which way it points, `via` is
// none, and it's taken to point along the route. A park file can't leave it out at a tie.
pub data Sign { post: PostId, destination: PostId, distance: Given, via: PostId? }

pub fn Park.name(self, post: PostId) -> Str { @posts[post].name }

// Each of these is a misspelling or a dead end. Its one mention is in a segment, so they're in the
// file's order.
pub fn Park.posts_named_once(self) -> List<Post> {
  var mentions = SideTable<PostId, Int>.filled(@posts, 0)
  for segment in @segments {
    mentions[segment.start] += 1
    mentions[segment.end] += 1
  }

  for destination in @destinations {
    mentions[destination.post] += 1
    for start in destination.starts else [] { mentions[start] += 1 }
  }

  for sign in @signs {
    mentions[sign.post] += 1
    mentions[sign.destination] += 1
    if sign.via is some(via) { mentions[via] += 1 }
  }

  var posts = List<Post>()
  for id: PostId, post in @posts {
    if mentions[id] == 1 { posts.push(post) }
  }

  posts
}

pub spec fn Park.has_destination(self, post: PostId) -> Bool {
  any destination in @destinations { destination.post == post }
}

pub spec fn Segment.touches(self, post: PostId) -> Bool { post == @start or post == @end }

pub spec fn Segment.joins(self, a: PostId, b: PostId) -> Bool {
  (@start == a and @end == b) or (@start == b and @end == a)
}

pub fn Segment.other_end(self, post: PostId) -> PostId {
  claim if @touches(post) { @joins(post, result) }

  if post == @start { @end } else { @start }
}

// Whether these segments, walked in order, go from `start` to `end`.
pub spec fn Park.leads(self, start: PostId, walk: [Size], end: PostId) -> Bool {
  first = walk.first() else return start == end
  segment = @segments.get(first) else return false
  segment.touches(start) and @leads(segment.other_end(start), walk[1..], end)
}

// The measured length of a walk, in a Length's units.
pub spec fn Park.measure(self, walk: [Size]) -> Int {
  walk.sum(index => if @segments.get(index) is some(segment) { segment.measured.units } else { 0 })
}

pub spec fn Park.has_no_shorter_walk(self, start: PostId, end: PostId, length: Int) -> Bool {
  opaque
  every walk: List<Size> {
    if @leads(start, walk, end) { length <= @measure(walk) }
  }
}

pub spec fn Park.is_shortest(self, start: PostId, walk: [Size], end: PostId) -> Bool {
  @leads(start, walk, end) and @has_no_shorter_walk(start, end, @measure(walk))
}

// All the shortest walks leave `start` by the same segment.
pub spec fn Park.has_no_tie(self, start: PostId, end: PostId) -> Bool {
  opaque
  every one: List<Size> {
    every other: List<Size> {
      if @is_shortest(start, one, end)
          and @is_shortest(start, other, end)
          and one.size > 0
          and other.size > 0 {
        one[0] == other[0]
      }
    }
  }
}

pub spec fn Park.has_every_via_at_a_tie(self) -> Bool {
  every sign in @signs {
    sign.via is not none or @has_no_tie(sign.post, sign.destination)
  }
}

pub spec fn Park.has_no_trail(self, start: PostId, end: PostId) -> Bool {
  opaque
  every walk: List<Size> { not @leads(start, walk, end) }
}

// The ranger asked for a route from this post, or it has a sign for the destination today.
pub spec fn Park.should_start(self, post: PostId, destination: Destination) -> Bool {
  is_asked_for = match destination.starts {
    some(starts) => starts.has(post)
    none => Int(post) < @posts.size
  }

  is_asked_for or any sign in @signs { sign.post == post and sign.destination == destination.post }
}

// The destination at this position in the list can be one of the post's nearest.
pub spec fn Park.counts(self, post: PostId, index: Int) -> Bool {
  @destinations.get(index) is some(destination)
    and destination.starts is none
    and destination.post != post
    and not @has_no_trail(post, destination.post)
}

// Some walk to the first destination is shorter than any to the second, or as short if the first's
// line is earlier.
pub spec fn Park.comes_before(self, post: PostId, first: Int, second: Int) -> Bool {
  opaque
  (some(one), some(other)) = (@destinations.get(first), @destinations.get(second)) else return false
  margin = if first < second { 0 } else { 1 }
  any walk: List<Size> {
    @leads(post, walk, one.post) and @has_no_shorter_walk(post, other.post, @measure(walk) + margin)
  }
}

// At least `nearest` of the destinations that the post counts come before this one.
pub spec fn Park.is_beyond_the_nearest(self, post: PostId, index: Int) -> Bool {
  nearer = range_list(0, @destinations.size)
    .count(rival => @counts(post, rival) and @comes_before(post, rival, index))
  @counts(post, index) and @nearest is some(count) and nearer >= count
}

pub spec fn Park.is_farther(self, post: PostId, destination: PostId) -> Bool {
  any index, place in @destinations {
    place.post == destination and @is_beyond_the_nearest(post, index)
  }
}

// A key for a pair of posts that's the same in both directions.
pub fn either_way(a: PostId, b: PostId) -> (PostId, PostId) {
  if a < b { (a, b) } else { (b, a) }
}
