// Finds the ties where the existing arrows don't hold a hiker to the planned route.
import ./park { Park, PostId }
import ./routes { Routes }
import ./survey { Survey, network_of }

// For a post and a destination, the first post where all the ways that a hiker may take meet again.
pub type OpenTies = Map<(PostId, PostId), PostId>

// Only covers the destinations that have signs.
pub fn find_open_ties(park: Park, routes: Routes) -> OpenTies {
  signs = park.signs.filter(sign => not routes.drops_as_farther(sign))
  network = network_of(park)
  var ties = OpenTies()
  for destination, its_signs in signs.group_by(sign => sign.destination) {
    survey = Survey(park, network, destination)
    if survey.shortest_ways.items.all(ways => ways.size <= 1) { continue }

    // An arrow that's to be turned leaves both its own way and the plan's.
    var signed_ways = SideTable<PostId, List<Size>>.filled(park.posts, [])
    for sign in its_signs {
      way = survey.way_of_arrow(park, sign) else continue
      journey = routes.find(sign.post, destination) else panic("a sign that stays starts a route")
      signed_ways[sign.post].push_unique(way)
      signed_ways[sign.post].push_unique(routes.journeys[journey].segment)
    }

    var sure_next = SureNext()
    for post in survey.nearest_first(park) {
      signed = signed_ways[post]
      ways = if signed.is_empty() { survey.shortest_ways[post] } else { signed }
      first = ways.first() else continue
      var met = park.segments[first].other_end(post)
      for way in ways[1..] {
        met = meeting_post(survey, sure_next, met, park.segments[way].other_end(post))
      }

      sure_next[post] = met
      if ways.size > 1 { ties[(post, destination)] = met }
    }
  }

  ties
}

// From each post, the first other that a hiker is sure to pass.
type SureNext = Map<PostId, PostId>

// The first post that hikers from both of these are sure to pass.
fn meeting_post(survey: Survey, sure_next: SureNext, first: PostId, second: PostId) -> PostId {
  var reached = [first, second]
  while reached[0] != reached[1] {
    behind = if survey.distance(reached[0]) > survey.distance(reached[1]) { 0 } else { 1 }
    reached[behind] = sure_next[reached[behind]]
  }

  reached[0]
}
