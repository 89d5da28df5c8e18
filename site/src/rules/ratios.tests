import ./mechanism { Coarse, Direction, coarse_lengths }
import ./pose { Assembly }
import ./strokes { assembled, drawn_at }
import ./vector { turn_between }

// This nudges the input a little each way, and watches the output.
fn expect_speed_as_seen(lengths: Lengths, whole: u16, assembly: Assembly) {
  if lengths.slack() <= 0 { return }
  degrees = F64(whole % 360)
  mechanism = assembled(lengths, degrees, assembly)
  for limit in [inner_limit(lengths), outer_limit(lengths)] {
    if limit.stop is not none and limit.degrees.is_near(mechanism.opening(), 0.1) { return }
  }

  before = drawn_at(lengths, degrees - 0.005, assembly).direction(:output).degrees()
  after = drawn_at(lengths, degrees + 0.005, assembly).direction(:output).degrees()
  seen = turn_between(before, after) / 0.01
  expect speed_ratio(mechanism).is_near(seen, 1e-6 + 1e-3 * seen.abs())
}

test "the speed ratio is how fast the output is seen to turn" (
  lengths: Lengths,
  whole: u16,
  assembly: Assembly,
) {
  expect_speed_as_seen(lengths, whole, assembly)
}

test "that holds in borderline cases too" (
  sizes: (Coarse, Coarse, Coarse, Coarse),
  whole: u16,
  assembly: Assembly,
) {
  expect_speed_as_seen(coarse_lengths(sizes), whole, assembly)
}

test "every stop has its own ratios, in either assembly" (
  sizes: (Coarse, Coarse, Coarse, Coarse),
  direction: Direction,
  assembly: Assembly,
) {
  if coarse_lengths(sizes).slack() <= 0 { return }
  var mechanism = assembled(coarse_lengths(sizes), 70.0, assembly)
  for _ in 0..2 { mechanism.turn(direction, 180.0) }
  (stop, _) = mechanism.blockage() else return
  expect find(mechanism) == match stop {
    :dead_point => Ratios { speed: :over_100, torque: :hundredths(0) }
    :change_point => Ratios { speed: :undecided, torque: :undecided }
  }
}

test "a parallelogram reads 1.00 until it's within rounding of a change point" {
  lengths = Lengths(100, 40, 100, 40)
  for degrees in [1e-8, 1e-5, 180.0 - 1e-5, 180.0 - 1e-8] {
    expect find(Mechanism(lengths, degrees))?.speed == :hundredths(100)
  }

  expect find(Mechanism(lengths, 180.0 - 1e-13))?.speed == :undecided
}

test "a kite's output can stand still while its input turns" {
  expect find(Mechanism(Lengths(100, 50, 50, 100), 250.0))
    == Ratios { speed: :hundredths(0), torque: :over_100 }
}

// With the input at 0 degrees, the speed ratio is input / (input - ground).
test "a ratio is over 100 by its size, and exactly 100 isn't" {
  expect find(Mechanism(Lengths(101, 100, 150, 150), 0.0))
    == Ratios { speed: :hundredths(-10000), torque: :hundredths(1) }
  expect find(Mechanism(Lengths(102, 101, 150, 150), 0.0))
    == Ratios { speed: :over_100, torque: :hundredths(1) }
}
