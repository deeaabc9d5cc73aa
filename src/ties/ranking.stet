// Settles ties by one ranking of the park's segments. Of two routes, the one wins that has the
// best-ranked segment that the other lacks. That doesn't depend on direction, so the way back is
// always the way there.
import /src/arrows { Arrows }
import /src/park { Park, PostId }
import /src/survey { Survey, Ways, all_lead_closer, strand_nobody }

// A lower rank is better. It's the negated number of existing signs that choose the segment over
// an equally short way, and then the segment's position in the file.
pub type SegmentRank = (Int, Int)

// A sign that isn't among the nearest has no say, since it may be about to come down.
pub fn rank_segments(
  park: Park,
  surveys: [Survey],
  arrows: [Arrows],
  farther: [Set<PostId>],
) -> List<SegmentRank> {
  var votes = List.filled(park.segments.size, 0)
  for index, survey in surveys {
    for post, its_arrows in arrows[index].by_post {
      if farther[index].has(post) or not survey.is_tie(post) { continue }
      for arrow in its_arrows { votes[arrow.way] += arrow.signs }
    }
  }

  List.filled_by(votes.size, segment => (-votes[segment], segment))
}

pub fn ranked_ways(park: Park, survey: Survey, ranks: [SegmentRank]) -> Ways {
  claim if survey.lists_only_shortest_ways(park) { all_lead_closer(park, survey.distances, result) }
  claim if survey.has_a_way_on(park) { strand_nobody(survey.destination, survey.distances, result) }

  var ways = Ways.filled(park.posts, none)
  nearest_first = survey.nearest_first(park)
  for at, post in nearest_first {
    invariant every done in nearest_first[..at] {
      survey.shortest_ways[done].is_empty() or ways[done] is not none
    }

    for way in survey.shortest_ways[post] {
      if ways[post] is some(rival) and wins_tie(park, survey, ranks, ways, post, rival, way) {
        continue
      }

      ways[post] = way
    }
  }

  ways
}

// Follows two equally short ways from a post until they meet, and says whether the first has the
// better-ranked segment. Every nearer post has to have its way already.
fn wins_tie(
  park: Park,
  survey: Survey,
  ranks: [SegmentRank],
  ways: Ways,
  post: PostId,
  first: Size,
  second: Size,
) -> Bool {
  starts = [park.segments[first].other_end(post), park.segments[second].other_end(post)]
  var best = [ranks[first], ranks[second]]
  _ = survey.meeting_post(starts, (walker, reached) => {
    way = ways[reached] else panic("nearer posts are settled first")
    best[walker] = min(best[walker], ranks[way])
    park.segments[way].other_end(reached)
  })

  best[0] < best[1]
}
