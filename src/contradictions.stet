// Finds where the existing signs contradict each other, or the trails.
import ./lengths { Length }
import ./park { Park, PostId, Sign, either_way }
import ./routes { Routes }

// What a hiker learns about a stretch of trail from a sign at its start, and either a later sign
// for the same destination or the arrival there.
pub data Reading { sign: Sign, later: Sign? }

pub fn Reading.end(self) -> PostId { @later?.post else @sign.destination }

pub fn Reading.length(self) -> Length { @sign.distance - (@later?.distance else 0) }

pub type Contradiction =
  | leads_nowhere(Sign)
  | points_off_route(Sign, route_via: PostId)
  | does_not_fall(Reading)
  | unequal_lengths(List<Reading>)  // One reading for each length that a stretch is given.

pub fn find_contradictions(park: Park, routes: Routes) -> List<Contradiction> {
  var found = List<Contradiction>()
  var signs_by_journey = List.filled(routes.journeys.size, List<Sign>())
  for sign in park.signs {
    match routes.find(sign.post, sign.destination) {
      none if routes.drops_as_farther(sign) => {}
      none => found.push(:leads_nowhere(sign))
      some(index) if routes.journeys[index].matches_arrow(sign) =>
        signs_by_journey[index].push(sign)
      some(index) => found.push(:points_off_route(sign, routes.journeys[index].via))
    }
  }

  signage = Signage { routes, by_journey: signs_by_journey }
  var by_ends = Map<(PostId, PostId), List<Reading>>()
  for reading in signage.readings(park) {
    if reading.length() <= 0 {
      found.push(:does_not_fall(reading))
    } else {
      by_ends.get_or_insert(either_way(reading.sign.post, reading.end()), []).push(reading)
    }
  }

  for _, readings in by_ends { found.append(compare_lengths(routes, readings)) }

  found
}

// Compares readings between the same two posts. Where routes tie, they may be about different
// trails, which needn't round alike.
fn compare_lengths(routes: Routes, readings: [Reading]) -> List<Contradiction> {
  if readings.all(reading => reading.length() == readings[0].length()) { return [] }

  var by_trail = Map<List<Size>, List<Reading>>()
  for reading in readings {
    edit distinct = by_trail.get_or_insert(reading.segments(routes).sorted(), [])
    if distinct.all(other => other.length() != reading.length()) { distinct.push(reading) }
  }

  by_trail.values().filter(group => group.size > 1).map(group => :unequal_lengths(group))
}

fn Reading.segments(self, routes: Routes) -> List<Size> {
  var segments = List<Size>(), post = @sign.post
  while post != @end() {
    index = routes.find(post, @sign.destination) else panic("a reading follows a route")
    segments.push(routes.journeys[index].segment)
    post = routes.journeys[index].via
  }

  segments
}

// The existing signs that point along each journey.
type Signage { routes: read Routes, by_journey: [List<Sign>] }

// Reads each sign alone, and against the next post that shows its destination. It's also read
// against the next post that it shares with each other route, so that the two can be compared.
fn Signage.readings(self, park: Park) -> List<Reading> {
  var all = List<Reading>()
  for index, signs in @by_journey {
    if signs.is_empty() { continue }
    shared = Set.of(park.destinations.filter_map(other => @next_shared(index, other.post)))
    next_signed = @next_shared(index, @routes.journeys[index].destination)
    for sign in signs {
      all.push(Reading { sign, later: none })
      for next in shared {
        for later in @by_journey[next] {
          // A distance that doesn't fall is only named between neighbors.
          if next == next_signed or later.distance < sign.distance {
            all.push(Reading { sign, later })
          }
        }
      }
    }
  }

  all
}

// If a journey's post shows `other`, the rest of the journey from the next post that shows both
// destinations. The route to `other` has to take the trail between them, in either direction.
fn Signage.next_shared(self, index: Size, other: PostId) -> Size? {
  var journey = @routes.journeys[index]
  if not @shows(journey.post, other) { return none }

  is_same_way = @leaves_by(journey.post, other, journey.segment)
  while journey.onward is some(next) {
    start = if is_same_way { journey.post } else { journey.via }
    if not @leaves_by(start, other, journey.segment) { return none }
    if @shows(journey.via, journey.destination) and @shows(journey.via, other) { return next }
    journey = @routes.journeys[next]
  }

  none
}

// Arriving counts as a sign that says 0.
fn Signage.shows(self, post: PostId, destination: PostId) -> Bool {
  index = @routes.find(post, destination) else return post == destination
  not @by_journey[index].is_empty()
}

fn Signage.leaves_by(self, post: PostId, destination: PostId, segment: Size) -> Bool {
  @routes.find(post, destination) is some(index) and @routes.journeys[index].segment == segment
}
