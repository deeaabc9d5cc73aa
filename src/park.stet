// What a ranger knows about a park.
import ./lengths { Given, Positive, Tolerance }

pub data Park {
  unit: Text,
  step: Positive,
  tolerance: Tolerance,
  posts: List<Post>,
  segments: List<Segment>,
  destinations: List<Destination>,
  signs: List<Sign>,
}

pub type PostId = index of Park.posts

// There's a post at each end of every segment.
pub data Post { name: Text }

// No two segments join the same pair of posts, so the next post says which way an arrow points.
pub data Segment { start: PostId, end: PostId, measured: Positive }

// A destination is signed along the routes from `starts`, or from every post if that's none.
pub data Destination { post: PostId, starts: List<PostId>? }

// One line on a post as it stands today. If the ranger didn't say which way it points, `via` is
// none, and it's taken to point along the route.
pub data Sign { post: PostId, destination: PostId, distance: Given, via: PostId? }

pub fn Park.name(self, post: PostId) -> Str { @posts[post].name }

pub spec fn Segment.touches(self, post: PostId) -> Bool { post == @start or post == @end }

pub spec fn Segment.joins(self, a: PostId, b: PostId) -> Bool {
  (@start == a and @end == b) or (@start == b and @end == a)
}

pub fn Segment.other_end(self, post: PostId) -> PostId {
  if post == @start { @end } else { @start }
}

// A key for a pair of posts that's the same in both directions.
pub fn either_way(a: PostId, b: PostId) -> (PostId, PostId) {
  if a < b { (a, b) } else { (b, a) }
}
