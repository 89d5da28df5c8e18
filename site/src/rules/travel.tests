import ./motion

test "a crank has its whole half turn, with no stop at either end" {
  lengths = Lengths(100, 40, 110, 80)
  expect inner_limit(lengths) == Limit { degrees: 0.0, stop: none }
  expect outer_limit(lengths) == Limit { degrees: 180.0, stop: none }
}

test "a parallelogram has a change point at each end" {
  lengths = Lengths(100, 40, 100, 40)
  expect inner_limit(lengths) == Limit { degrees: 0.0, stop: :change_point }
  expect outer_limit(lengths) == Limit { degrees: 180.0, stop: :change_point }
}

test "the input stops where the coupler and the output complete a right triangle" {
  limit = outer_limit(Lengths(80, 60, 55, 45))
  expect limit.stop == :dead_point and limit.degrees.is_near(90.0, 1e-9)
}

test "the input has a dead point just when it can't spin" (lengths: Lengths) {
  if lengths.slack() <= 0 { return }
  stops = [inner_limit(lengths).stop, outer_limit(lengths).stop]
  expect stops.has(:dead_point) == (motion.fate(lengths, :input) == :rocks)
  expect stops.has(:change_point) == motion.classify(lengths).is_borderline
}
