import ./park { PostId }
import ./sample_parks { park_of }
import ./ties/ties { find_routes }

test "short segments still count down, and the signs that this puts too far off are listed" {
  park = park_of("step 1; segment A, B, 0.4; segment B, C, 0.4; segment C, D, 2.6; destination D")
  routes = find_routes(park)
  plan = Plan(park, routes, [1, 1, 3])
  expect routes.journeys.map(journey => journey.post) == [PostId(2), PostId(1), PostId(0)]
  expect plan.distances == [3, 4, 5]
  expect plan.outside == [2]
}
