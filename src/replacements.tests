import ./sample_parks { park_of, plan_rounded_alone, planned_signs, random_park }
import ./ties/ties { find_routes }

// The journeys are B to C, which is 1 mile, and A to C, which is 2.
fn work_for(signs: Str) -> Replacements {
  park = park_of(
    "step 0.5; segment A, B, 1; segment B, C, 1; segment A, C, 5; segment Y, Z, 1;"
      + "destination C, from A; {signs}"
  )
  routes = find_routes(park)
  Replacements(park, routes, plan_rounded_alone(park, routes))
}

test "a right sign is kept, and a missing one is added" {
  expect work_for("sign A, C, 2") == Replacements { verdicts: [:keep], additions: [0] }
  expect work_for("sign A, C, 2, via B").verdicts == [:keep]
}

test "a wrong sign is replaced, with the reason" {
  expect work_for("sign A, C, 2, via C").verdicts == [:replace(1, :wrong_way)]
  expect work_for("sign A, C, 3").verdicts == [:replace(1, :too_far_off)]
  expect work_for("sign A, C, 2.1").verdicts == [:replace(1, :off_step)]
  expect work_for("sign A, C, 2.5").verdicts == [:replace(1, :disagrees)]
}

test "a sign is removed if it leads nowhere, or is a wrong twin" {
  expect work_for("sign Y, C, 2").verdicts == [:remove(:no_route)]
  expect work_for("sign A, C, 3; sign A, C, 2").verdicts == [:remove(:repeated), :keep]
  expect work_for("sign A, C, 3; sign A, C, 4").verdicts
    == [:replace(1, :too_far_off), :remove(:repeated)]
  expect work_for("sign A, C, 2; sign A, C, 2").verdicts == [:keep, :keep]
}

fn is_twin(a: Sign, b: Sign) -> Bool { a.post == b.post and a.destination == b.destination }

test "after the work, the posts say what the plan says, and no sign was made twice" (seed: u32) {
  park = random_park(seed, 8)
  routes = find_routes(park)
  plan = plan_rounded_alone(park, routes)
  work = Replacements(park, routes, plan)
  wanted = planned_signs(routes, plan)

  var standing = Set<Sign>(), made = copy work.additions
  for index, sign in park.signs {
    planned = wanted.first_where(other => is_twin(sign, other))
    as_seen = Sign { ..sign, via: sign.via else planned?.via }
    match work.verdicts[index] {
      :keep => standing.add(as_seen)
      :replace(journey, _) => {
        expect planned == wanted[journey] and planned != as_seen
        expect not park.signs[..index].any(earlier => is_twin(sign, earlier))
        made.push(journey)
      }
      :remove(_) => { expect planned != as_seen }
    }
  }

  for journey in work.additions {
    expect not park.signs.any(sign => is_twin(sign, wanted[journey]))
  }

  for journey in made { expect standing.add(wanted[journey]) }
  expect standing == Set.of(wanted)
}
