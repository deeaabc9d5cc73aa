// Gathers the existing arrows that point along shortest ways. No plan can follow any other.
import ./park { Park, PostId, Sign }
import ./survey { Survey }

// The arrows for one destination. The posts, and each post's arrows, are in the file's order.
pub type Arrows { pub readonly destination: PostId, pub readonly by_post: Map<PostId, List<Arrow>> }

// A way that some of a post's signs point. If none of them has a `via`, it's only assumed, and it's
// the post's one shortest way, since a park file can't leave the `via` out at a tie.
pub data Arrow { way: Size, signs: Int, is_assumed: Bool }

pub spec fn Arrows.are_shortest(self, survey: Survey) -> Bool {
  every post, arrows in @by_post {
    every arrow in arrows {
      survey.shortest_ways.get(post) is some(ways) and ways.has(arrow.way)
    }
  }
}

pub spec fn are_arrows_for(surveys: [Survey], all: [Arrows]) -> Bool {
  all.size == surveys.size and every index, arrows in all { arrows.are_shortest(surveys[index]) }
}

// The arrows of these signs, for each survey's destination.
pub fn find_arrows(park: Park, surveys: [Survey], signs: [Sign]) -> List<Arrows> {
  claim are_arrows_for(surveys, result)

  by_destination = signs.group_by(sign => sign.destination)
  surveys.map(survey => Arrows(park, survey, by_destination.get(survey.destination) else []))
}

// The signs all have to be for the survey's destination.
pub fn Arrows.new(park: Park, survey: Survey, signs: [Sign]) -> Arrows {
  claim result.are_shortest(survey)

  var by_post = Map<PostId, List<Arrow>>()
  for sign in signs {
    way = survey.shortest_ways[sign.post].first_where(way => points_along(park, sign, way))
      else continue
    edit arrows = by_post.get_or_insert(sign.post, [])
    if edit arrows.first_where(arrow => arrow.way == way) is some(twin) {
      twin.signs += 1
      if sign.via is not none { twin.is_assumed = false }
    } else {
      arrows.push(Arrow { way, signs: 1, is_assumed: sign.via is none })
    }
  }

  Arrows { destination: survey.destination, by_post }
}

fn points_along(park: Park, sign: Sign, way: Size) -> Bool {
  sign.via is none or sign.via == park.segments[way].other_end(sign.post)
}

// Of a post's arrows, a route tries to follow the earliest.
pub fn Arrows.first(self, post: PostId) -> Arrow? { (try @by_post.get(post)).first() }

// The arrow that's followed if the post's route leaves by `way`, which is none if no route passes.
pub fn Arrows.followed(self, post: PostId, way: Size?) -> Arrow? {
  (try @by_post.get(post)).first_where(arrow => arrow.way == way)
}

// A route passes the post, and follows none of its arrows. If it follows one, any twin that points
// another way is only removed.
pub fn Arrows.are_turned(self, post: PostId, way: Size?) -> Bool {
  way is not none and @by_post.has(post) and @followed(post, way) is none
}
