import ./lengths { nearest_steps }
import ./plan { Plan }
import ./sample_parks { park_of, planned_signs, random_park }

const trail = "step 0.5; segment A, B, 1; segment B, C, 1; segment C, D, 1; destination D;"

test "a distance that rises is found past a post with no sign" {
  park = park_of(trail + "sign A, D, 2; sign C, D, 2.5")
  expect find_contradictions(park, Routes(park))
    == [:does_not_fall(Reading { sign: park.signs[0], later: park.signs[1] })]
}

test "two signs on one post contradict each other only if they differ" {
  park = park_of(trail + "sign A, D, 3; sign A, D, 3; sign A, D, 3.5")
  alone = park.signs.map(sign => Reading { sign, later: none })
  expect find_contradictions(park, Routes(park)) == [:unequal_lengths([alone[0], alone[2]])]
}

test "two equally short trails between the same posts may be given different lengths" {
  park = park_of("""
    step 0.5; segment A, B, 1; segment B, D, 2; segment A, C, 1.7; segment C, D, 1.3
    segment D, E, 1; destination D; destination E
    sign A, D, 3, via B; sign A, E, 4.5, via C; sign D, E, 1
    """)
  expect find_contradictions(park, Routes(park)) == []
}

test "the signs of a plan never contradict each other" (seed: u32) {
  var park = random_park(seed, 12)
  routes = Routes(park)
  plan =
    Plan(park, routes, park.segments.map(segment => nearest_steps(segment.measured, park.step)))
  park.signs = planned_signs(routes, plan)

  expect find_contradictions(park, Routes(park)) == []
}
