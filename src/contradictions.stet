// Finds where the existing signs contradict each other, or the trails. Distances only contradict
// each other if they do so whichever way a hiker goes at an open tie.
import ./lengths { Length }
import ./open_ties { OpenTies, find_open_ties }
import ./park { Park, PostId, Sign, either_way }
import ./routes { Journey, Routes, Stretch }

// What a hiker learns about a stretch of trail from a sign at its start, and either a later sign
// for the same destination or the arrival there.
pub data Reading { sign: Sign, later: Sign? }

pub fn Reading.end(self) -> PostId { @later?.post else @sign.destination }

pub fn Reading.length(self) -> Length { @sign.distance - (@later?.distance else 0) }

// It's about the whole journey from the sign to its destination.
fn Reading.is_whole(self) -> Bool { @later is none }

pub type Contradiction =
  | leads_nowhere(Sign)
  | points_off_route(Sign, route_via: PostId)
  | does_not_fall(Reading)
  | unequal_lengths(List<Reading>)  // One reading for each length that a stretch is given.

pub fn find_contradictions(park: Park, routes: Routes) -> List<Contradiction> {
  var found = List<Contradiction>()
  var signs_by_journey = List.filled(routes.journeys.size, List<Sign>())
  for sign in park.signs {
    match routes.find(sign.post, sign.destination) {
      none if routes.drops_as_farther(sign) => {}
      none => found.push(:leads_nowhere(sign))
      some(index) if routes.journeys[index].matches_arrow(sign) =>
        signs_by_journey[index].push(sign)
      some(index) => found.push(:points_off_route(sign, routes.journeys[index].via))
    }
  }

  signage = Signage {
    routes,
    by_journey: signs_by_journey,
    open_ties: find_open_ties(park, routes),
  }

  var by_ends = Map<(PostId, PostId), List<Reading>>()
  for reading in signage.readings(park) {
    if reading.length() <= 0 {
      found.push(:does_not_fall(reading))
    } else {
      by_ends.get_or_insert(either_way(reading.sign.post, reading.end()), []).push(reading)
    }
  }

  for _, readings in by_ends { found.append(signage.compare_lengths(readings)) }

  found
}

// The existing signs that point along each journey.
type Signage { routes: read Routes, by_journey: [List<Sign>], open_ties: OpenTies }

// Compares readings between the same two posts. Where routes tie, they may be about different
// trails, which needn't round alike.
fn Signage.compare_lengths(self, readings: [Reading]) -> List<Contradiction> {
  if readings.all(reading => reading.length() == readings[0].length()) { return [] }

  whole_chooser = @whole_journey_chooser(readings.filter(reading => reading.is_whole()))
  var by_trail = Map<Trail, List<Reading>>()
  for reading in readings {
    segments = @stretch(reading).map(journey => journey.segment).sorted()
    chooser = if reading.is_whole() { whole_chooser } else { @chooser(reading) }
    edit distinct = by_trail.get_or_insert(Trail { segments, chooser }, [])
    if distinct.all(other => other.length() != reading.length()) { distinct.push(reading) }
  }

  by_trail.values().filter(group => group.size > 1).map(group => :unequal_lengths(group))
}

// The planned segments between two posts, and who may choose others at an open tie. Hikers who
// choose separately may not walk the same trail.
type Trail { segments: List<Size>, chooser: Chooser }

type Chooser = nobody | hikers_to(PostId) | hikers_there_and_back

fn Signage.chooser(self, reading: Reading) -> Chooser {
  if @passes_open_tie(reading) { :hikers_to(reading.sign.destination) } else { :nobody }
}

// The way back between two destinations is the way there. So the readings of that whole journey
// share one choice, and have none if the signs leave no tie open in one of its directions.
fn Signage.whole_journey_chooser(self, readings: [Reading]) -> Chooser {
  if readings.all(reading => @passes_open_tie(reading)) { :hikers_there_and_back } else { :nobody }
}

// A tie at the first post doesn't count, since the hiker follows the sign that's being read.
fn Signage.passes_open_tie(self, reading: Reading) -> Bool {
  @stretch(reading).any(journey => {
    journey.post != reading.sign.post and @open_ties.has((journey.post, journey.destination))
  })
}

fn Signage.stretch(self, reading: Reading) -> Stretch {
  index = @routes.find(reading.sign.post, reading.sign.destination)
    else panic("a reading follows a route")
  @routes.stretch(index, reading.end())
}

// Reads each sign alone, and against the next post that a hiker is sure to pass and that shows its
// destination. It's also read against the next post that it shares with each other route, so that
// the two can be compared.
fn Signage.readings(self, park: Park) -> List<Reading> {
  var all = List<Reading>()
  for index, signs in @by_journey {
    if signs.is_empty() { continue }
    shared = Set.of(park.destinations.filter_map(other => @next_shared(index, other.post)))
    next_signed = @next_showing(index, @routes.journeys[index].destination)
    for sign in signs {
      all.push(Reading { sign, later: none })
      for next in shared {
        for later in @by_journey[next] {
          // A distance that doesn't fall is only named between neighbors.
          if next == next_signed or later.distance < sign.distance {
            all.push(Reading { sign, later })
          }
        }
      }
    }
  }

  all
}

// If a journey's post shows `other`, the rest of the journey from the next post that shows both
// destinations. The route to `other` has to take the trail between them, in either direction.
fn Signage.next_shared(self, index: Size, other: PostId) -> Size? {
  journey = @routes.journeys[index]
  if not @shows(journey.post, other) { return none }

  // The first segment gives the direction, and the others have to keep to it.
  direction = try Direction.all.first_where(direction => @is_shared(journey, other, direction))
  next = try @next_showing(index, other)
  rest = @routes.stretch(try journey.onward, @routes.journeys[next].post)
  if rest.all(passed => @is_shared(passed, other, direction)) { next } else { none }
}

// Which way another route runs along a journey's segments.
type Direction = same | opposite

// Whether the route to `other` takes a journey's first segment, in this direction.
fn Signage.is_shared(self, journey: Journey, other: PostId, direction: Direction) -> Bool {
  start = match direction {
    :same => journey.post
    :opposite => journey.via
  }

  @routes.way_from(start, other) == journey.segment
}

// The rest of a journey from the next post that shows both its destination and `other`, of those
// that a hiker who follows its first arrow is sure to pass.
fn Signage.next_showing(self, index: Size, other: PostId) -> Size? {
  var next = try @routes.journeys[index].onward
  while @by_journey[next].is_empty() or not @shows(@routes.journeys[next].post, other) {
    next = try @sure_onward(next)
  }

  next
}

// The rest of a journey from the next post that a hiker is sure to pass, unless that's its end.
fn Signage.sure_onward(self, index: Size) -> Size? {
  journey = @routes.journeys[index]
  met = @open_ties.get((journey.post, journey.destination)) else return journey.onward
  @routes.find(met, journey.destination)
}

// Arriving counts as a sign that says 0.
fn Signage.shows(self, post: PostId, destination: PostId) -> Bool {
  index = @routes.find(post, destination) else return post == destination
  not @by_journey[index].is_empty()
}
