// Works out which destinations the `nearest` line leaves off each post.
import ./park { Park, PostId }
import ./survey { Survey, are_surveys_for }

part proofs/nearest

// A destination's distance from a post, and its position in the park's list. Lower comes first.
type Nearness = (Int, Size)

// For each destination, the posts that have enough nearer ones to show.
pub fn farther_posts(park: Park, surveys: [Survey]) -> List<Set<PostId>> {
  proved require are_surveys_for(park, surveys)
  claim result.size == park.destinations.size
  claim every index, posts in result {
    every post: PostId { posts.has(post) == park.is_beyond_the_nearest(post, index) }
  }

  var farther = List.filled(surveys.size, Set<PostId>())
  count = park.nearest else return farther
  for post: PostId, _ in park.posts {
    invariant every index, posts in farther {
      every other: PostId {
        posts.has(other) == (Int(other) < Int(post) and park.is_beyond_the_nearest(other, index))
      }
    }

    spec before = farther
    beyond = beyond_the_nearest(park, surveys, post, count)
    for at, index in beyond {
      invariant every place, posts in farther {
        every other: PostId {
          posts.has(other)
            == (before[place].has(other) or (other == post and beyond[..at].has(place)))
        }
      }

      farther[index].add(post)
    }
  }

  prove every index, _ in farther {
    every post: PostId {
      if park.counts(post, index) { Int(post) < park.posts.size }
    }
  }

  farther
}

// The destinations that come after a post's `count` nearest, as positions in the park's list.
fn beyond_the_nearest(park: Park, surveys: [Survey], post: PostId, count: Size) -> List<Size> {
  proved require are_surveys_for(park, surveys), park.nearest == count
  claim every index: Size { result.has(index) == park.is_beyond_the_nearest(post, index) }

  ranking = rank_destinations(park, surveys, post)
  prove every place, item in ranking {
    park.is_beyond_the_nearest(post, item.1) == (place >= count)
  } by {
    place_is_a_count(ranking, place)
    surveys_count_the_nearer(park, surveys, post, item.1)
  }

  prove every index: Size {
    if park.counts(post, index) {
      any item in ranking { item.1 == index }
    }
  } by {
    surveys_say_which_count(park, surveys, post, index)
  }

  ranking[min(count, ranking.size)..].map(((_, index)) => index)
}

// The destinations that a post counts, beginning with the nearest.
fn rank_destinations(park: Park, surveys: [Survey], post: PostId) -> List<Nearness> {
  proved require surveys.size == park.destinations.size
  claim is_rising(result)
  claim lists_the_first(park, surveys, post, result, surveys.size)

  var ranking = List<Nearness>()
  for index, destination in park.destinations {
    invariant lists_the_first(park, surveys, post, ranking, index)

    distance = surveys[index].distances[post] else continue
    if destination.starts is none and destination.post != post { ranking.push((distance, index)) }
  }

  ranking.sort()
  proof sorted_once_each_is_rising(ranking)
  ranking
}
