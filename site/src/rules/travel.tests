import ./lengths { max_length, min_length }

test "a crank has its whole half turn, with no stop at either end" {
  lengths = Lengths(100, 40, 110, 80)
  expect inner_limit(lengths) == Limit { degrees: 0.0, stop: none }
  expect outer_limit(lengths) == Limit { degrees: 180.0, stop: none }
}

test "a parallelogram has a change point at each end" {
  lengths = Lengths(100, 40, 100, 40)
  expect inner_limit(lengths) == Limit { degrees: 0.0, stop: :change_point }
  expect outer_limit(lengths) == Limit { degrees: 180.0, stop: :change_point }
}

test "the input stops where the coupler and the output complete a right triangle" {
  limit = outer_limit(Lengths(80, 60, 55, 45))
  expect limit.stop == :dead_point and limit.degrees.is_near(90.0, 1e-9)
}

test "the input has a dead point just when it can't spin" (lengths: Lengths) {
  if lengths.slack() <= 0 { return }
  stops = [inner_limit(lengths).stop, outer_limit(lengths).stop]
  expect stops.has(:dead_point) == (motion.fate(lengths, :input) == :rocks)
  expect stops.has(:change_point) == motion.classify(lengths).is_borderline
}

// A stop's angle depends only on the ground, the input and a whole diagonal, so these are all the
// stops that there can be. The cosine's form of the law is not the one that the code uses.
test "every possible stop is where the law of cosines puts it, and they come in order" {
  set_time_limit(2m)
  for ground in min_length..=max_length {
    for input in min_length..=max_length {
      lengths = Lengths(ground, input, max_length, max_length)
      var last = -1.0
      for diagonal in (ground - input).abs()..=ground + input {
        degrees = angle_at(lengths, F64(diagonal))
        cosine =
          F64(ground * ground + input * input - diagonal * diagonal) / F64(2 * ground * input)
        expect degrees > last and degrees.to_radians().cos().is_near(cosine, 1e-12)
        expect diagonal_at(lengths, degrees).is_near(F64(diagonal), 1e-12)
        last = degrees
      }

      expect angle_at(lengths, F64((ground - input).abs())) == 0.0 and last == 180.0
    }
  }
}
