// What the signs should say, once each segment has a rounded length. The rules here hold for any
// rounding, so they don't depend on the search being right.
import ./lengths { Length, Steps, Tolerance, is_too_far_off }
import ./park { Park }
import ./routes { Journey, Routes }

pub type Plan {
  pub readonly lengths: List<Length>,  // One for each segment, which serves both directions.
  pub readonly distances: List<Length>,  // One for each journey, as its sign shows it.
  pub readonly outside: List<Size>,  // The journeys whose signs are outside the permitted error.
}

// The sign at a journey's first post shows one segment more than the sign at the next.
spec fn falls_by_the_length_walked(
  journeys: [Journey],
  lengths: [Length],
  distances: [Length],
) -> Bool {
  every index in 0..distances.size {
    journey = journeys[index]
    match journey.onward {
      some(next) => next < index and distances[index] == distances[next] + lengths[journey.segment]
      none => distances[index] == lengths[journey.segment]
    }
  }
}

// The rounded length of a walk, in a Length's units.
spec fn rounded_length(lengths: [Length], walk: [Size]) -> Int {
  walk.sum(segment => if lengths.get(segment) is some(length) { length.units } else { 0 })
}

pub fn Plan.new(park: Park, routes: Routes, rounding: [Steps]) -> Plan {
  require rounding.size == park.segments.size
  proved require routes.follow_the_trails(park), routes.retrace_their_steps()
  claim result.lengths.size == park.segments.size, result.distances.size == routes.journeys.size
  claim every segment, steps in rounding { result.lengths[segment] == park.step * steps }
  claim falls_by_the_length_walked(routes.journeys, result.lengths, result.distances)

  // A hiker who follows the arrows arrives, having walked just the rounded length that was shown.
  claim every index, journey in routes.journeys {
    park.leads(journey.post, routes.walk(index), journey.destination)
      and result.distances[index].units == rounded_length(result.lengths, routes.walk(index))
  }

  // A journey between two destinations is as long going back as it was coming.
  claim every there, journey in routes.journeys {
    every back, other in routes.journeys {
      if other.is_between(journey.destination, journey.post) {
        result.distances[there] == result.distances[back]
      }
    }
  }

  // A hiker never sees the same distance twice, or a zero before arriving.
  claim every index, journey in routes.journeys {
    if journey.onward is some(next) { result.distances[next] < result.distances[index] }
  }

  claim every distance in result.distances { distance > 0 }

  // A sign is listed if it's outside the permitted error, and only then.
  claim every index, journey in routes.journeys {
    result.outside.has(index)
      == is_too_far_off(result.distances[index], journey.measured, park.tolerance)
  }

  // What it's compared with is the sum of the segments that the hiker walks.
  claim every index, journey in routes.journeys {
    journey.measured.units == park.measure(routes.walk(index))
  }

  lengths = rounding.map(steps => park.step * steps)
  distances = add_up(routes.journeys, lengths)
  prove every index, journey in routes.journeys {
    park.leads(journey.post, routes.walk(index), journey.destination)
      and journey.measured.units == park.measure(routes.walk(index))
      and distances[index].units == rounded_length(lengths, routes.walk(index))
  } by {
    routes.walk_is_measured(park, index)
    shows_the_whole_walk(routes, lengths, distances, index)
  }

  Plan { lengths, distances, outside: find_outside(routes.journeys, distances, park.tolerance) }
}

fn add_up(journeys: [Journey], lengths: [Length]) -> List<Length> {
  var distances = List<Length>()
  for journey in journeys {
    rest = if journey.onward is some(next) { distances[next] } else { Length(0) }
    distances.push(lengths[journey.segment] + rest)
  }

  distances
}

fn find_outside(journeys: [Journey], distances: [Length], tolerance: Tolerance) -> List<Size> {
  var outside = List<Size>()
  for index, journey in journeys {
    if not tolerance.permits(distances[index], journey.measured) { outside.push(index) }
  }

  outside
}

proof fn shows_the_whole_walk(routes: Routes, lengths: [Length], distances: [Length], index: Size) {
  require index < distances.size, distances.size == routes.journeys.size
  require every journey in routes.journeys { journey.segment < lengths.size }
  require falls_by_the_length_walked(routes.journeys, lengths, distances)
  claim distances[index].units == rounded_length(lengths, routes.walk(index))
  decreases index

  if routes.journeys[index].onward is some(next) {
    shows_the_whole_walk(routes, lengths, distances, next)
  }
}
