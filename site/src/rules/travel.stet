// How far the input can turn. Its travel is the same on both sides of the ground line, so angles
// here run from 0 degrees, pointing at the output's pivot, to 180, pointing away from it.
import ./lengths { Lengths }
import ./pose { longest_diagonal, shortest_diagonal }

// The two assemblies meet only where the coupler and the output are in line. At a dead point, that
// stops the input. At a change point, all four links are in line, and there are two ways on.
pub type Stop = dead_point | change_point

// One end of the input's travel. With no stop there, the input carries on across the ground line.
pub data Limit { degrees: F64, stop: Stop? }

// The end at which the diagonal is shortest.
pub fn inner_limit(lengths: Lengths) -> Limit {
  room = (lengths.ground - lengths.input).abs() - (lengths.coupler - lengths.output).abs()
  Limit { degrees: angle_at(lengths, F64(shortest_diagonal(lengths))), stop: stop_for(room) }
}

// The end at which the diagonal is longest.
pub fn outer_limit(lengths: Lengths) -> Limit {
  room = (lengths.coupler + lengths.output) - (lengths.ground + lengths.input)
  Limit { degrees: angle_at(lengths, F64(longest_diagonal(lengths))), stop: stop_for(room) }
}

fn stop_for(room: Int) -> Stop? {
  if room > 0 { none } else if room == 0 { :change_point } else { :dead_point }
}

// This is the law of cosines, in the half-angle form that stays accurate near zero.
pub fn diagonal_at(lengths: Lengths, degrees: F64) -> F64 {
  chord = 2.0 * F64(lengths.ground * lengths.input).sqrt() * (degrees / 2.0).to_radians().sin()
  chord.hypot(F64(lengths.ground - lengths.input))
}

// The inverse of `diagonal_at`. A diagonal that's out of the input's reach gives 0 or 180.
pub fn angle_at(lengths: Lengths, diagonal: F64) -> F64 {
  (least, most) = (F64(lengths.ground - lengths.input), F64(lengths.ground + lengths.input))
  opened = max(diagonal * diagonal - least * least, 0.0)
  left = max(most * most - diagonal * diagonal, 0.0)
  2.0 * opened.sqrt().atan2(left.sqrt()).to_degrees()
}
