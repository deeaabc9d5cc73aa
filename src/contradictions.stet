// Finds where the existing signs contradict each other, or the trails. Distances only contradict
// each other if they do so whichever way a hiker goes at an open tie.
import ./lengths { Length }
import ./open_ties { OpenTies, find_open_ties }
import ./park { Park, PostId, Sign, either_way }
import ./routes { Journey, Routes }

// What a hiker learns about a stretch of trail from a sign at its start, and either a later sign
// for the same destination or the arrival there.
pub data Reading { sign: Sign, later: Sign? }

pub fn Reading.end(self) -> PostId { @later?.post else @sign.destination }

pub fn Reading.length(self) -> Length { @sign.distance - (@later?.distance else 0) }

pub type Contradiction =
  | leads_nowhere(Sign)
  | points_off_route(Sign, route_via: PostId)
  | does_not_fall(Reading)
  | unequal_lengths(List<Reading>)  // One reading for each length that a stretch is given.

pub fn find_contradictions(park: Park, routes: Routes) -> List<Contradiction> {
  var found = List<Contradiction>()
  var signs_by_journey = List.filled(routes.journeys.size, List<Sign>())
  for sign in park.signs {
    match routes.find(sign.post, sign.destination) {
      none if routes.drops_as_farther(sign) => {}
      none => found.push(:leads_nowhere(sign))
      some(index) if routes.journeys[index].matches_arrow(sign) =>
        signs_by_journey[index].push(sign)
      some(index) => found.push(:points_off_route(sign, routes.journeys[index].via))
    }
  }

  signage = Signage {
    routes,
    by_journey: signs_by_journey,
    open_ties: find_open_ties(park, routes),
  }

  var by_ends = Map<(PostId, PostId), List<Reading>>()
  for reading in signage.readings(park) {
    if reading.length() <= 0 {
      found.push(:does_not_fall(reading))
    } else {
      by_ends.get_or_insert(either_way(reading.sign.post, reading.end()), []).push(reading)
    }
  }

  for _, readings in by_ends { found.append(signage.compare_lengths(readings)) }

  found
}

// The existing signs that point along each journey.
type Signage { routes: read Routes, by_journey: [List<Sign>], open_ties: OpenTies }

// Compares readings between the same two posts. Where routes tie, they may be about different
// trails, which needn't round alike.
fn Signage.compare_lengths(self, readings: [Reading]) -> List<Contradiction> {
  if readings.all(reading => reading.length() == readings[0].length()) { return [] }

  // The way back between two destinations is the way there, whichever that is.
  var trails = readings.map(reading => @trail(reading))
  whole = List.filled_by(readings.size, index => index).filter(at => readings[at].later is none)
  if whole.map(at => trails[at]).min_by(trail => trail.chosen_for is not none) is some(shared) {
    for at in whole { trails[at] = shared }
  }

  var by_trail = Map<Trail, List<Reading>>()
  for at, reading in readings {
    edit distinct = by_trail.get_or_insert(trails[at], [])
    if distinct.all(other => other.length() != reading.length()) { distinct.push(reading) }
  }

  by_trail.values().filter(group => group.size > 1).map(group => :unequal_lengths(group))
}

// The planned segments between two posts. If they pass an open tie, they're only one choice for a
// destination, and a hiker to any other may choose differently.
type Trail { segments: List<Size>, chosen_for: PostId? }

fn Signage.trail(self, reading: Reading) -> Trail {
  destination = reading.sign.destination
  var trail = Trail { segments: [], chosen_for: none }, post = reading.sign.post
  while post != reading.end() {
    if post != reading.sign.post and @is_open(post, destination) { trail.chosen_for = destination }
    index = @routes.find(post, destination) else panic("a reading follows a route")
    trail.segments.push(@routes.journeys[index].segment)
    post = @routes.journeys[index].via
  }

  trail.segments.sort()
  trail
}

// Reads each sign alone, and against the next post that a hiker is sure to pass and that shows its
// destination. It's also read against the next post that it shares with each other route, so that
// the two can be compared.
fn Signage.readings(self, park: Park) -> List<Reading> {
  var all = List<Reading>()
  for index, signs in @by_journey {
    if signs.is_empty() { continue }
    shared = Set.of(park.destinations.filter_map(other => @next_shared(index, other.post)))
    next_signed = @next_showing(index, @routes.journeys[index].destination)
    for sign in signs {
      all.push(Reading { sign, later: none })
      for next in shared {
        for later in @by_journey[next] {
          // A distance that doesn't fall is only named between neighbors.
          if next == next_signed or later.distance < sign.distance {
            all.push(Reading { sign, later })
          }
        }
      }
    }
  }

  all
}

// If a journey's post shows `other`, the rest of the journey from the next post that shows both
// destinations. The route to `other` has to take the trail between them, in either direction.
fn Signage.next_shared(self, index: Size, other: PostId) -> Size? {
  journey = @routes.journeys[index]
  if not @shows(journey.post, other) { return none }

  direction = try Direction.all.first_where(direction => @is_shared(journey, other, direction))
  next = try @next_showing(index, other)
  stretch = @routes.stretch(index, @routes.journeys[next].post)
  if stretch.all(passed => @is_shared(passed, other, direction)) { next } else { none }
}

// Which way another route runs along a journey's segments.
type Direction = same | opposite

// Whether the route to `other` takes a journey's first segment, in this direction.
fn Signage.is_shared(self, journey: Journey, other: PostId, direction: Direction) -> Bool {
  start = match direction {
    :same => journey.post
    :opposite => journey.via
  }

  @routes.way_from(start, other) == journey.segment
}

// The rest of a journey from the next post that shows both its destination and `other`, of those
// that a hiker who follows its first arrow is sure to pass.
fn Signage.next_showing(self, index: Size, other: PostId) -> Size? {
  var next = try @routes.journeys[index].onward
  while @by_journey[next].is_empty() or not @shows(@routes.journeys[next].post, other) {
    next = try @sure_onward(next)
  }

  next
}

// The rest of a journey from the next post that a hiker is sure to pass, unless that's its end.
fn Signage.sure_onward(self, index: Size) -> Size? {
  journey = @routes.journeys[index]
  met = @open_ties.get((journey.post, journey.destination)) else return journey.onward
  @routes.find(met, journey.destination)
}

fn Signage.is_open(self, post: PostId, destination: PostId) -> Bool {
  @open_ties.has((post, destination))
}

// Arriving counts as a sign that says 0.
fn Signage.shows(self, post: PostId, destination: PostId) -> Bool {
  index = @routes.find(post, destination) else return post == destination
  not @by_journey[index].is_empty()
}
