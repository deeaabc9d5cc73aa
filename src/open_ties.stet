// Finds the ties where the existing arrows don't hold a hiker to the planned route.
import ./arrows { Arrows }
import ./park { Park, PostId }
import ./routes { Routes }
import ./survey { Survey, network_of }

// For a post and a destination, the first post where all the ways that a hiker may take meet again.
pub type OpenTies = Map<(PostId, PostId), PostId>

// Only covers the destinations that have signs.
pub fn find_open_ties(park: Park, routes: Routes) -> OpenTies {
  signs = park.signs.filter(sign => not routes.drops_as_farther(sign))
  network = network_of(park)
  var ties = OpenTies()
  for destination, its_signs in signs.group_by(sign => sign.destination) {
    survey = Survey(park, network, destination)
    if survey.shortest_ways.items.all(ways => ways.size <= 1) { continue }

    arrows = Arrows(park, survey, its_signs)

    // From each post, the first other that a hiker is sure to pass.
    var sure_next = Map<PostId, PostId>()
    for post in survey.nearest_first(park) {
      ways = signed_ways(routes, arrows, post) else survey.shortest_ways[post]
      first = ways.first() else continue
      var met = park.segments[first].other_end(post)
      for way in ways[1..] {
        next = park.segments[way].other_end(post)
        met = survey.meeting_post([met, next], (_, reached) => sure_next[reached])
      }

      sure_next[post] = met
      if ways.size > 1 { ties[(post, destination)] = met }
    }
  }

  ties
}

// The ways that a post's signs send a hiker, or none if it has no arrow. An arrow that's to be
// turned leaves both its own way and the plan's.
fn signed_ways(routes: Routes, arrows: Arrows, post: PostId) -> List<Size>? {
  var ways = (try arrows.by_post.get(post)).map(arrow => arrow.way)
  ways.push_unique(
    routes.way_from(post, arrows.destination) else panic("a sign that stays starts a route")
  )
  ways
}
