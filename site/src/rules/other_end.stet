// A linkage as it's seen from behind, where its output is the input and its tip is the elbow.
import ./lengths { Length, Lengths }
import ./motion
import ./pose { Assembly, Half, Pose }
import ./travel { Opening, inner_limit, outer_limit, rounding }
import ./vector { turn_between }

// In millimeters. Rounding never puts a pin this far off a line that it should be on.
const off_line = 1e-4

// In millimeters. This is well over `off_line`, so a kite that counts as flat counts as folded too.
const off_pivot = 1e-3

// All that fixes where a linkage's pins are.
pub data Stance { lengths: Lengths, angle: Opening, half: Half, assembly: Assembly }

// With the elbow there, the input and the coupler can swing round together while the output stands
// still. So the output's angle doesn't fix the shape.
pub fn has_elbow_on_pivot(pose: Pose) -> Bool {
  claim if result { motion.classify(pose.lengths) is :kite | :rhombus }

  if pose.elbow.x.abs() > off_pivot or pose.elbow.y.abs() > off_pivot { return false }
  proof close_squares_are_equal(pose.lengths.ground, pose.lengths.output)
  proof close_squares_are_equal(pose.lengths.input, pose.lengths.coupler)
  true
}

proof fn close_squares_are_equal(first: Length, second: Length) {
  require (F64(first) * F64(first) - F64(second) * F64(second)).abs() <= 2.0
  claim first == second

  // Floats hold both squares exactly.
  prove F64(first) * F64(first) == F64(first * first)
  prove F64(second) * F64(second) == F64(second * second)
  prove (first * first - second * second).abs() <= 2
}

// The stance that draws this pose mirrored left to right. At a stop, either assembly would do that,
// and at a change point so would either half. The ones that are given are then kept.
pub fn find(pose: Pose, half: Half, assembly: Assembly) -> Stance {
  proved require not has_elbow_on_pivot(pose)
  claim result.lengths == pose.lengths.swapped()

  lengths = pose.lengths.swapped()
  is_flat = pose.tip.y.abs() <= off_line and pose.elbow.y.abs() <= off_line
  new_half = if is_flat { half } else if pose.elbow.y < 0.0 { Half.below } else { :above }

  // The new diagonal runs from the input's pivot to the elbow. This is how far to its left the tip
  // is.
  bend = pose.elbow.perpendicular().dot(pose.tip) / pose.elbow.length()

  // With the input and the coupler in line, the new input has to rest exactly against its stop.
  if is_flat or bend.abs() <= off_line {
    is_stretched = pose.direction(:input).dot(pose.direction(:coupler)) > 0.0
    limit = if is_stretched { outer_limit(lengths) } else { inner_limit(lengths) }
    return Stance { lengths, angle: limit.degrees, half: new_half, assembly }
  }

  angle = travel.up_to_half_turn(tidy(turn_between(pose.output_degrees(), 180.0).abs()))
  Stance { lengths, angle, half: new_half, assembly: if bend > 0.0 { :right } else { :left } }
}

// A parallelogram's whole degrees stay whole, so that whole steps still land on its change points.
fn tidy(degrees: F64) -> F64 {
  if degrees.is_near(degrees.round(), rounding) { degrees.round() } else { degrees }
}
