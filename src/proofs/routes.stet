// Why no start is left out. Its way is followed to the destination, and working back from there
// gives a journey to every post that was passed.
part of routes

// If the post has a way on, that's listed at the next post.
spec fn is_followed(park: Park, ways: Ways, arriving: Arrivals, post: PostId) -> Bool {
  some(some(way)) = ways.get(post) else return true
  park.segments.get(way) is some(segment)
    and arriving.get(segment.other_end(post)) is some(listed)
    and listed.has(way)
}

// Each route goes on from every post that it reaches, apart from `unfinished`.
spec fn go_all_the_way(park: Park, ways: Ways, arriving: Arrivals, unfinished: PostId?) -> Bool {
  every post: PostId {
    if arriving.get(post) is some(listed) and listed.size > 0 and unfinished != post {
      is_followed(park, ways, arriving, post)
    }
  }
}

// The post is the destination, or has gained its journey there since `before`.
spec fn Routes.newly_reach(self, before: Routes, post: PostId, destination: PostId) -> Bool {
  post == destination or (@reach(post, destination) and not before.reach(post, destination))
}

// Each segment that arrives at a newly reached post has its journey too, unless it's waiting.
spec fn Routes.work_back(
  self,
  before: Routes,
  park: Park,
  destination: PostId,
  arriving: Arrivals,
  waiting: [(Size, PostId)],
) -> Bool {
  every post: PostId {
    if @newly_reach(before, post, destination) and arriving.get(post) is some(listed) {
      every way in listed {
        waiting.has((way, post))
          or (park.segments.get(way) is some(segment)
            and @newly_reach(before, segment.other_end(post), destination))
      }
    }
  }
}

proof fn Routes.followed_post_is_reached(
  self,
  before: Routes,
  park: Park,
  destination: PostId,
  distances: Distances,
  ways: Ways,
  arriving: Arrivals,
  post: PostId,
) {
  require all_lead_closer(park, distances, ways), strand_nobody(destination, distances, ways)
  require go_all_the_way(park, ways, arriving, none)
  require @work_back(before, park, destination, arriving, [])
  require distances.get(post) is some(some(_)), is_followed(park, ways, arriving, post)
  claim @newly_reach(before, post, destination)
  decreases posts_nearer(distances, post)

  if ways.get(post) is some(some(way)) {
    // The next post is nearer, so it's reached by induction.
    fewer_are_nearer(park, distances, post, way)
    next = park.segments[way].other_end(post)
    @followed_post_is_reached(before, park, destination, distances, ways, arriving, next)
  }
}
