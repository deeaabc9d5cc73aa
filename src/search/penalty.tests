const target = Target { step: 0.5, measured: 2.1, permitted: 0.5, posted: [5, 6, 6] }

test "a penalty counts the error, the part that isn't permitted, and the signs lost" {
  expect target.penalty(4) == Penalty { lost: 3, error: 1000 }
  expect target.penalty(5) == Penalty { lost: 2, error: 4000 }
  expect target.penalty(6) == Penalty { outside: 1, lost: 1, error: 9000 }
  expect target.penalty(7) == Penalty { outside: 1, excess: 1, lost: 3, error: 14000 }
}

test "keeping a sign is worth any permitted error, but no more" {
  expect target.least_penalty(1, 9) == target.penalty(5)
  expect target.least_penalty(1, 4) == target.penalty(4)
  expect target.least_penalty(7, 9) == target.penalty(7)
}
