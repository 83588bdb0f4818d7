test "at 25 °C, capacity is the share of the rated time" {
  expect corrected(180m, 180, 25) == 100
  expect corrected(198m, 180, 25) == 110
  expect corrected(0s, 180, 25) == 0
  expect delivered(90m, 180) == 50
}

test "a cold string is credited, and a warm one is discounted" {
  expect corrected(94m, 100, 15) == 100
  expect corrected(106m, 100, 35) == 100
  expect corrected(61m, 100, -40) == 100
  expect corrected(121m, 100, 60) == 100
}

test "capacity is rounded down" {
  expect corrected(2m, 3, 25) == 66.6
  expect corrected(90m - 1us, 100, 25) == 89.9
  expect corrected(90m, 100, 25.000001) == 89.9
}

test "capacity is corrected before it's rounded" {
  // 84.79 / 0.94 is 90.202. Rounding to 84.7 first would give 90.1.
  expect corrected(8_479m, 10_000, 15) == 90.2
}

test "the grades change at 80% and 90%" {
  expect grade(0) == :replace and grade(79.9) == :replace
  expect grade(80) == :watch and grade(89.9) == :watch
  expect grade(90) == :pass and grade(130) == :pass
}
