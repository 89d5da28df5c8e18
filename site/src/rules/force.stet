// How well force passes from the coupler to the output. That depends on the angle between them,
// which is called the transmission angle. It's best at 90 degrees, and useless at 0 and 180.
import ./lengths { Lengths }
import ./pose { Pose, longest_diagonal, shortest_diagonal }
import ./travel { angle_at, inner_limit, outer_limit, rounding }
import ./vector { Vector, heading }

// Designers keep the coupler and the output at least this far from being in line.
pub const least_good_angle = 40.0

pub fn transmission_angle(pose: Pose) -> F64 {
  corner_angle(pose.lengths.coupler, pose.lengths.output, (pose.output_pivot() - pose.tip).length())
}

// The angle between two sides of a triangle, by the law of cosines.
pub fn corner_angle(first: Int, second: Int, opposite: F64) -> F64 {
  claim 0.0 <= result <= 180.0

  cosine = (F64(first * first + second * second) - opposite * opposite) / F64(2 * first * second)
  travel.up_to_half_turn(cosine.clamp(-1.0, 1.0).acos().to_degrees())
}

// The least and the greatest transmission angle that a linkage meets.
pub fn angle_range(lengths: Lengths) -> (F64, F64) {
  (
    corner_angle(lengths.coupler, lengths.output, F64(shortest_diagonal(lengths))),
    corner_angle(lengths.coupler, lengths.output, F64(longest_diagonal(lengths))),
  )
}

// An angle of 150 degrees is as bad as one of 30.
pub fn from_in_line(degrees: F64) -> F64 { min(degrees, 180.0 - degrees) }

// A parallelogram can be at exactly 40 or 140 degrees, which is good whichever way it's rounded.
pub fn is_poor_angle(degrees: F64) -> Bool { from_in_line(degrees) < least_good_angle - rounding }

pub fn is_poor(pose: Pose) -> Bool { is_poor_angle(transmission_angle(pose)) }

// A transmission angle in the tenths of a degree that the page shows. A poor one is never rounded
// into the good range.
pub fn shown_tenths(degrees: F64) -> Int {
  require 0.0 <= degrees <= 180.0
  claim is_poor_angle(degrees) == not (400 <= result <= 1400)
  claim (F64(result) - 10.0 * degrees).abs() <= 1.0

  nearest = (10.0 * degrees).round().to_int_clamped(0, 1800)
  if not is_poor_angle(degrees) { return nearest }
  if degrees < 90.0 { min(nearest, 399) } else { max(nearest, 1401) }
}

// The nearest that the coupler and the output ever come to being in line.
pub fn worst_angle(lengths: Lengths) -> F64 {
  claim -1.0 <= result <= 181.0

  (narrowest, widest) = angle_range(lengths)
  min(from_in_line(narrowest), from_in_line(widest))
}

// The runs of poses in which force passes poorly.
pub fn poor_stretches(poses: [Pose]) -> List<List<Pose>> {
  var stretches = List<List<Pose>>(), stretch = List<Pose>()
  for pose in poses {
    if is_poor(pose) {
      stretch.push(pose)
    } else if not stretch.is_empty() {
      stretches.push(replace(edit stretch, []))
    }
  }

  if not stretch.is_empty() { stretches.push(stretch) }
  stretches
}

pub type Passage = good | poor | unreachable

// A range of the input's angles.
pub data Band { from: F64, to: F64, passage: Passage }

// The bands that make up the input's circle, in order from 0 to 360 degrees.
pub fn bands(lengths: Lengths) -> List<Band> {
  (low, high) = (inner_limit(lengths).degrees, outer_limit(lengths).degrees)
  first_good = min(max(input_angle_for(lengths, least_good_angle), low), high)
  last_good = min(max(input_angle_for(lengths, 180.0 - least_good_angle), low), high)
  upper = [
    Band { from: 0.0, to: low, passage: :unreachable },
    Band { from: low, to: first_good, passage: :poor },
    Band { from: first_good, to: last_good, passage: :good },
    Band { from: last_good, to: high, passage: :poor },
    Band { from: high, to: 180.0, passage: :unreachable },
  ].filter(band => band.from < band.to)
  upper
    + upper.reversed().map(band => Band { ..band, from: 360.0 - band.to, to: 360.0 - band.from })
}

fn input_angle_for(lengths: Lengths, transmission: F64) -> F64 {
  diagonal = heading(transmission) * F64(lengths.coupler) - Vector(F64(lengths.output), 0.0)
  angle_at(lengths, diagonal.length())
}
