const target = Target { step: 0.5, measured: 2.1, permitted: 0.5, posted: [5, 6, 6] }

test "a cost counts the error, the part that isn't permitted, and the signs lost" {
  expect target.cost(4) == Cost { lost: 3, error: 1000 }
  expect target.cost(5) == Cost { lost: 2, error: 4000 }
  expect target.cost(6) == Cost { outside: 1, lost: 1, error: 9000 }
  expect target.cost(7) == Cost { outside: 1, excess: 1, lost: 3, error: 14000 }
}

test "keeping a sign is worth any permitted error, but no more" {
  expect target.least_cost(1, 9) == target.cost(5)
  expect target.least_cost(1, 4) == target.cost(4)
  expect target.least_cost(7, 9) == target.cost(7)
}
