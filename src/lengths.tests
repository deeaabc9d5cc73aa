test "the permitted error is the fixed length or the percentage, whichever is more" {
  tolerance = Tolerance { fixed: 0.25, percent: 5 }
  expect tolerance.permitted_error(1) == 0.25
  expect tolerance.permitted_error(10) == 0.5
}

test "an error of exactly the permitted size is permitted, on either side" {
  tolerance = Tolerance { percent: 10 }
  expect tolerance.permits(11, 10) and tolerance.permits(9, 10)
  expect not tolerance.permits(11.0001, 10) and not tolerance.permits(8.9999, 10)
}

test "a segment rounds to the nearest step, but never to nothing" {
  expect nearest_steps(1.2499, 0.5) == 2
  expect nearest_steps(1.25, 0.5) == 3
  expect nearest_steps(0.0001, 0.5) == 1
}

test "lengths are written to the step's decimal places, and never cut short" {
  expect like_step(3, 0.5) == "3.0"
  expect like_step(2.5, 0.25) == "2.50"
  expect like_step(300, 100) == "300"
  expect like_step(0, 1) == "0"
  expect like_step(2.125, 0.5) == "2.125"
  expect like_step(-0.5, 1) == "-0.5"
}
