// Settles ties by one ranking of the park's segments. Of two routes, the one wins that has the
// best-ranked segment that the other lacks. That doesn't depend on direction, so the way back is
// always the way there.
import /src/park { Park, PostId, Sign }
import /src/survey { Survey, Ways, all_lead_closer, strand_nobody }

// A lower rank is better. It's the negated number of existing arrows that choose the segment over
// an equally short way, and then the segment's position in the file.
pub type Rank = (Int, Int)

// A sign that isn't among the nearest has no say, since it may be about to come down.
pub fn rank_segments(
  park: Park,
  signs: [Sign],
  surveys: [Survey],
  farther: [Set<PostId>],
) -> List<Rank> {
  var arrows = List.filled(park.segments.size, 0)
  for index, survey in surveys {
    for sign in signs {
      way = survey.way_of_arrow(park, sign) else continue
      if farther[index].has(sign.post) { continue }
      if survey.shortest_ways[sign.post].size > 1 { arrows[way] += 1 }
    }
  }

  List.filled_by(arrows.size, segment => (-arrows[segment], segment))
}

pub fn ranked_ways(park: Park, survey: Survey, ranks: [Rank]) -> Ways {
  claim if survey.lists_only_shortest_ways(park) { all_lead_closer(park, survey.distances, result) }
  claim if survey.has_a_way_on(park) { strand_nobody(survey.destination, survey.distances, result) }

  var ways = Ways.filled(park.posts, none)
  nearest_first = survey.nearest_first(park)
  for at, post in nearest_first {
    invariant every done in nearest_first[..at] {
      survey.shortest_ways[done].is_empty() or ways[done] is not none
    }

    for way in survey.shortest_ways[post] {
      if ways[post] is some(rival) and wins_tie(park, survey, ranks, ways, post, rival, way) {
        continue
      }

      ways[post] = way
    }
  }

  ways
}

// Follows two equally short ways from a post until they meet, and says whether the first has the
// better-ranked segment. Every nearer post has to have its way already.
fn wins_tie(
  park: Park,
  survey: Survey,
  ranks: [Rank],
  ways: Ways,
  post: PostId,
  first: Size,
  second: Size,
) -> Bool {
  var reached = [park.segments[first].other_end(post), park.segments[second].other_end(post)]
  var best = [ranks[first], ranks[second]]
  while reached[0] != reached[1] {
    behind = if survey.distance(reached[0]) > survey.distance(reached[1]) { 0 } else { 1 }
    way = ways[reached[behind]] else panic("nearer posts are settled first")
    best[behind] = min(best[behind], ranks[way])
    reached[behind] = park.segments[way].other_end(reached[behind])
  }

  best[0] < best[1]
}
