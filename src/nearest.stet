// Works out which destinations the `nearest` line leaves off each post.
import ./park { Park, PostId }
import ./ways { Survey }

// For each destination, the posts that have enough nearer ones to show. There's a survey for each.
pub fn farther_posts(park: Park, surveys: [Survey]) -> List<Set<PostId>> {
  var farther = List.filled(surveys.size, Set<PostId>())
  count = park.nearest else return farther
  for post: PostId, _ in park.posts {
    for index in beyond_the_nearest(park, surveys, post, count) { farther[index].add(post) }
  }

  farther
}

// The destinations that come after a post's `count` nearest, as positions in the park's list.
fn beyond_the_nearest(park: Park, surveys: [Survey], post: PostId, count: Size) -> List<Size> {
  var ranking = List<(Int, Size)>()
  for index, destination in park.destinations {
    distance = surveys[index].distances[post] else continue
    if destination.starts is none and destination.post != post { ranking.push((distance, index)) }
  }

  ranking.sort()
  ranking[min(count, ranking.size)..].map(((_, index)) => index)
}
