// Why sorting a post's destinations by their surveys finds its nearest.
part of nearest

// It's none for a destination that the post doesn't count.
spec fn nearness(park: Park, surveys: [Survey], post: PostId, index: Int) -> Nearness? {
  (some(destination), some(survey)) =
    (park.destinations.get(index), surveys.get(index)) else return none
  some(some(distance)) = survey.distances.get(post) else return none
  if destination.starts is none and destination.post != post {
    (distance, Size(index))
  } else {
    none
  }
}

proof fn surveys_say_which_count(park: Park, surveys: [Survey], post: PostId, index: Int) {
  require are_surveys_for(park, surveys)
  claim park.counts(post, index) == (nearness(park, surveys, post, index) is not none)

  if surveys.get(index) is some(survey) { survey.has_the_shortest_walk(park, post) }
}

proof fn surveys_say_which_is_first(
  park: Park,
  surveys: [Survey],
  post: PostId,
  first: Int,
  second: Int,
) {
  require are_surveys_for(park, surveys)
  claim if nearness(park, surveys, post, first) is some(one)
      and nearness(park, surveys, post, second) is some(other) {
    park.comes_before(post, first, second) == (one < other)
  }

  if surveys.get(first) is some(survey) { survey.has_the_shortest_walk(park, post) }
  if surveys.get(second) is some(survey) { survey.has_the_shortest_walk(park, post) }
}

// How many of the first `count` destinations come before `limit`.
spec fn count_nearer(
  park: Park,
  surveys: [Survey],
  post: PostId,
  count: Int,
  limit: Nearness,
) -> Int {
  range_list(0, count)
    .count(index => nearness(park, surveys, post, index) is some(item) and item < limit)
}

// The ranking has each of the first `count` destinations that the post counts, once.
spec fn lists_the_first(
  park: Park,
  surveys: [Survey],
  post: PostId,
  ranking: [Nearness],
  count: Int,
) -> Bool {
  (every item in ranking {
    item.1 < count and nearness(park, surveys, post, item.1) == item and ranking.count_of(item) == 1
  })
    and (every index in 0..count {
      if nearness(park, surveys, post, index) is some(item) { ranking.has(item) }
    })
    and every limit: Nearness {
      ranking.count(item => item < limit) == count_nearer(park, surveys, post, count, limit)
    }
}

proof fn surveys_count_the_nearer(park: Park, surveys: [Survey], post: PostId, index: Int) {
  require are_surveys_for(park, surveys)
  claim if nearness(park, surveys, post, index) is some(item) {
    park.is_beyond_the_nearest(post, index)
      == (park.nearest is some(count)
        and count_nearer(park, surveys, post, surveys.size, item) >= count)
  }

  surveys_say_which_count(park, surveys, post, index)
  if nearness(park, surveys, post, index) is some(limit) {
    prove every rival in range_list(0, surveys.size) {
      (park.counts(post, rival) and park.comes_before(post, rival, index))
        == (nearness(park, surveys, post, rival) is some(item) and item < limit)
    } by {
      surveys_say_which_is_first(park, surveys, post, rival, index)
    }
  }
}

spec fn is_rising(ranking: [Nearness]) -> Bool {
  every later in 0..ranking.size {
    every earlier in 0..later { ranking[earlier] < ranking[later] }
  }
}

proof fn sorted_once_each_is_rising(ranking: [Nearness]) {
  require ranking.is_sorted(), every item in ranking { ranking.count_of(item) == 1 }
  claim is_rising(ranking)

  prove every later in 0..ranking.size {
    every earlier in 0..later { ranking[earlier] != ranking[later] }
  }
}

proof fn place_is_a_count(ranking: [Nearness], place: Size) {
  require place < ranking.size
  require is_rising(ranking)
  claim ranking.count(item => item < ranking[place]) == place
}
