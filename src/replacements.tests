import ./lengths { Length, nearest_steps }
import ./park { PostId }
import ./sample_parks { park_of, random_park }

fn nearest_plan(park: Park, routes: Routes) -> Plan {
  Plan(park, routes, park.segments.map(segment => nearest_steps(segment.measured, park.step)))
}

// The journeys are B to C, which is 1 mile, and A to C, which is 2.
fn work_for(signs: Str) -> Replacements {
  park = park_of(
    "step 0.5; segment A, B, 1; segment B, C, 1; segment A, C, 5; segment Y, Z, 1;"
      + "destination C, from A; {signs}"
  )
  routes = Routes(park)
  Replacements(park, routes, nearest_plan(park, routes))
}

test "a right sign is kept, and a missing one is added" {
  expect work_for("sign A, C, 2") == Replacements { verdicts: [:keep], additions: [0] }
  expect work_for("sign A, C, 2, via B").verdicts == [:keep]
}

test "a wrong sign is replaced, with the reason" {
  expect work_for("sign A, C, 2, via C").verdicts == [:replace(1, :wrong_way)]
  expect work_for("sign A, C, 3").verdicts == [:replace(1, :too_far_off)]
  expect work_for("sign A, C, 2.1").verdicts == [:replace(1, :off_step)]
  expect work_for("sign A, C, 2.5").verdicts == [:replace(1, :disagrees)]
}

test "a sign is removed if it leads nowhere, or is a wrong twin" {
  expect work_for("sign Y, C, 2").verdicts == [:remove(:no_route)]
  expect work_for("sign A, C, 3; sign A, C, 2").verdicts == [:remove(:repeated), :keep]
  expect work_for("sign A, C, 3; sign A, C, 4").verdicts
    == [:replace(1, :too_far_off), :remove(:repeated)]
  expect work_for("sign A, C, 2; sign A, C, 2").verdicts == [:keep, :keep]
}

test "after the work, the posts say what the plan says, and no sign was made twice" (seed: u32) {
  park = random_park(seed, 8)
  routes = Routes(park)
  plan = nearest_plan(park, routes)
  work = Replacements(park, routes, plan)
  wanted = List.filled_by(routes.journeys.size, index => {
    (routes.journeys[index].post, routes.journeys[index].destination, plan.distances[index])
  })

  var standing = Set<(PostId, PostId, Length)>(), made = work.additions
  for index, sign in park.signs {
    match work.verdicts[index] {
      :keep => standing.add((sign.post, sign.destination, sign.distance))
      :replace(journey, _) => made.push(journey)
      :remove(_) => {}
    }
  }

  for journey in made { expect standing.add(wanted[journey]) }
  expect standing == Set.of(wanted)
}
