// Finds where the existing signs contradict each other, or the trails.
import ./lengths { Length }
import ./park { Park, PostId, Sign, either_way }
import ./routes { Routes }

// What a hiker learns about a stretch of trail from a sign at its start, and either a later sign
// for the same destination or the arrival there.
pub data Reading { sign: Sign, later: Sign? }

pub fn Reading.end(self) -> PostId { @later?.post else @sign.destination }

pub fn Reading.length(self) -> Length { @sign.distance - (@later?.distance else 0) }

pub type Contradiction =
  | leads_nowhere(Sign)
  | points_off_route(Sign, route_via: PostId)
  | does_not_fall(Reading)
  | unequal_lengths(List<Reading>)  // One reading for each length that a stretch is given.

pub fn find_contradictions(park: Park, routes: Routes) -> List<Contradiction> {
  var found = List<Contradiction>()
  var signs_by_journey = List.filled(routes.journeys.size, List<Sign>())
  for sign in park.signs {
    match routes.find(sign.post, sign.destination) {
      none => found.push(:leads_nowhere(sign))
      some(index) if routes.journeys[index].matches_arrow(sign) =>
        signs_by_journey[index].push(sign)
      some(index) => found.push(:points_off_route(sign, routes.journeys[index].via))
    }
  }

  var by_ends = Map<(PostId, PostId), List<Reading>>()
  for reading in take_readings(routes, signs_by_journey) {
    if reading.length() <= 0 {
      found.push(:does_not_fall(reading))
    } else {
      by_ends.get_or_insert(either_way(reading.sign.post, reading.end()), []).push(reading)
    }
  }

  for _, readings in by_ends { found.append(compare_lengths(routes, readings)) }

  found
}

// Compares readings between the same two posts. Where routes tie, they may be about different
// trails, which needn't round alike.
fn compare_lengths(routes: Routes, readings: [Reading]) -> List<Contradiction> {
  if readings.all(reading => reading.length() == readings[0].length()) { return [] }

  var by_trail = Map<List<Size>, List<Reading>>()
  for reading in readings {
    edit distinct = by_trail.get_or_insert(reading.segments(routes).sorted(), [])
    if distinct.all(other => other.length() != reading.length()) { distinct.push(reading) }
  }

  by_trail.values().filter(group => group.size > 1).map(group => :unequal_lengths(group))
}

fn Reading.segments(self, routes: Routes) -> List<Size> {
  var segments = List<Size>(), post = @sign.post
  while post != @end() {
    index = routes.find(post, @sign.destination) else panic("a reading follows a route")
    segments.push(routes.journeys[index].segment)
    post = routes.journeys[index].via
  }

  segments
}

// Reads each sign alone, and against the next post on its route that shows the destination.
fn take_readings(routes: Routes, signs_by_journey: [List<Sign>]) -> List<Reading> {
  var all = List<Reading>()
  for index, signs in signs_by_journey {
    for sign in signs {
      all.push(Reading { sign, later: none })
      var onward = routes.journeys[index].onward
      while onward is some(next) and signs_by_journey[next].is_empty() {
        onward = routes.journeys[next].onward
      }

      next_signed = onward else continue
      for later in signs_by_journey[next_signed] { all.push(Reading { sign, later }) }
    }
  }

  all
}
