// Finds a sign that needs a `via`, since equally short routes leave its post.
import /src/park { Park, PostId }
import /src/survey { Survey, network_of }

// A sign with no `via`, though a shortest route goes from its post to each of `next_posts`.
pub data UnknownArrow { sign: Size, next_posts: List<PostId> }

pub fn first_unknown_arrow(park: Park) -> UnknownArrow? {
  claim if result is none { park.has_every_via_at_a_tie() }

  network = network_of(park)
  var surveys = Map<PostId, Survey>()
  for index, sign in park.signs {
    invariant every destination, survey in surveys {
      survey.destination == destination and survey.is_exact(park)
    }

    if sign.via is not none { continue }
    survey =
      surveys.get_or_insert_by(sign.destination, () => Survey(park, network, sign.destination))
    ways = survey.shortest_ways[sign.post]
    if ways.size > 1 {
      next_posts = ways.map(way => park.segments[way].other_end(sign.post))
      return UnknownArrow { sign: index, next_posts }
    }

    proof survey.one_way_is_no_tie(park, sign.post)
  }

  none
}
