// How far the input can turn. Its travel is the same on both sides of the ground line, so angles
// here run from 0 degrees, pointing at the output's pivot, to 180, pointing away from it.
//
// The prover can't follow trigonometry, so the code itself keeps the limits in range and in order.
// A test of every possible stop shows that this never moves one.
import ./lengths { Lengths }
import ./motion
import ./pose { longest_diagonal, shortest_diagonal }

must only panic explicitly

// The two assemblies meet only where the coupler and the output are in line. At a dead point, that
// stops the input. At a change point, all four links are in line, and there are two ways on.
pub type Stop = dead_point | change_point

// The input's angle from the ground line.
pub type Opening = F64 where 0.0 <= it <= 180.0

// One end of the input's travel. With no stop there, the input carries on across the ground line.
pub data Limit { degrees: Opening, stop: Stop? }

// What the input meets on its way to lying along the ground line, with this gap to be bridged.
spec fn stop_before(lengths: Lengths, gap: Int) -> Stop? {
  if not motion.others_bridge(lengths, :input, gap) { return :dead_point }
  (coupler, output) = (lengths.coupler, lengths.output)
  if gap == coupler + output or gap == (coupler - output).abs() { :change_point } else { none }
}

// The end at which the diagonal is shortest.
pub fn inner_limit(lengths: Lengths) -> Limit {
  spec gap = (lengths.ground - lengths.input).abs()
  spec folded = F64((lengths.coupler - lengths.output).abs())
  claim if lengths.slack() > 0 { result.stop == stop_before(lengths, gap) }
  claim result.degrees == if result.stop == :dead_point { angle_at(lengths, folded) } else { 0.0 }

  room = (lengths.ground - lengths.input).abs() - (lengths.coupler - lengths.output).abs()
  degrees = if room < 0 { angle_at(lengths, F64(shortest_diagonal(lengths))) } else { 0.0 }
  Limit { degrees, stop: stop_for(room) }
}

// The end at which the diagonal is longest.
pub fn outer_limit(lengths: Lengths) -> Limit {
  spec gap = lengths.ground + lengths.input
  spec taut = F64(lengths.coupler + lengths.output)
  spec inner = inner_limit(lengths).degrees
  claim if lengths.slack() > 0 { result.stop == stop_before(lengths, gap) }
  claim result.degrees
    == if result.stop == :dead_point { max(angle_at(lengths, taut), inner) } else { 180.0 }

  room = (lengths.coupler + lengths.output) - (lengths.ground + lengths.input)
  degrees = if room < 0 { angle_at(lengths, F64(longest_diagonal(lengths))) } else { 180.0 }
  Limit { degrees: max(degrees, inner_limit(lengths).degrees), stop: stop_for(room) }
}

// The stops that the reader meets agree with the motion that the page names.
pub proof fn stops_match_motions(lengths: Lengths) {
  require lengths.slack() > 0

  spec (inner, outer) = (inner_limit(lengths).stop, outer_limit(lengths).stop)
  claim (inner == :dead_point or outer == :dead_point) == (motion.fate(lengths, :input) == :rocks)
  claim (inner == :change_point or outer == :change_point) == motion.classify(lengths).is_borderline
}

fn stop_for(room: Int) -> Stop? {
  if room > 0 { none } else if room == 0 { :change_point } else { :dead_point }
}

// This is the law of cosines, in the half-angle form that stays accurate near zero.
pub fn diagonal_at(lengths: Lengths, degrees: F64) -> F64 {
  chord = 2.0 * F64(lengths.ground * lengths.input).sqrt() * (degrees / 2.0).to_radians().sin()
  chord.hypot(F64(lengths.ground - lengths.input))
}

// The inverse of `diagonal_at`. A diagonal that's out of the input's reach gives 0 or 180.
pub fn angle_at(lengths: Lengths, diagonal: F64) -> Opening {
  (least, most) = (F64(lengths.ground - lengths.input), F64(lengths.ground + lengths.input))
  opened = max(diagonal * diagonal - least * least, 0.0)
  left = max(most * most - diagonal * diagonal, 0.0)
  up_to_half_turn(2.0 * opened.sqrt().atan2(left.sqrt()).to_degrees())
}

// Gives the prover the range of an angle that trigonometry has already put in that range.
pub fn up_to_half_turn(degrees: F64) -> Opening {
  degrees.max_ignoring_nan(0.0).min_ignoring_nan(180.0)
}

// The claims about turning allow this many degrees for rounding.
pub const rounding = 1e-9

// How far it is to the first stop, which may be across the ground line. With none, it's a full
// turn.
pub spec fn room(inner: Limit, outer: Limit, from: Opening, is_outward: Bool) -> F64 {
  if is_outward {
    if outer.stop is not none { return outer.degrees - from }
    if inner.stop is not none { 360.0 - from - inner.degrees } else { 360.0 }
  } else {
    if inner.stop is not none { return from - inner.degrees }
    if outer.stop is not none { from + outer.degrees } else { 360.0 }
  }
}

// The turn that leads from one angle to another, which is negative if it goes the wrong way.
pub spec fn arc(from: Opening, to: Opening, is_outward: Bool, has_crossed: Bool) -> F64 {
  if is_outward {
    if has_crossed { 360.0 - from - to } else { to - from }
  } else {
    if has_crossed { from + to } else { from - to }
  }
}

// Where a turn ends, and whether that's across the ground line.
pub data Arrival { opening: Opening, has_crossed: Bool }

pub fn advance(
  inner: Limit,
  outer: Limit,
  from: Opening,
  is_outward: Bool,
  degrees: Opening,
) -> Arrival {
  proved require inner.degrees <= from <= outer.degrees
  proved require inner.stop is not none or inner.degrees == 0.0
  proved require outer.stop is not none or outer.degrees == 180.0

  spec free = room(inner, outer, from, is_outward)
  spec ahead = if is_outward { outer } else { inner }
  claim inner.degrees <= result.opening <= outer.degrees
  claim (arc(from, result.opening, is_outward, result.has_crossed) - min(degrees, free)).abs()
    <= rounding
  claim if degrees > free + rounding {
    rests_against(if is_outward != result.has_crossed { outer } else { inner }, result.opening)
  }

  claim if ahead.stop is not none { not result.has_crossed }
  claim if rests_against(ahead, from) { rests_against(ahead, result.opening) }

  limit = if is_outward { outer } else { inner }
  wanted = if is_outward { from + degrees } else { from - degrees }
  has_crossed = limit.stop is none and not (0.0 <= wanted <= 180.0)
  reflected = if has_crossed { 2.0 * limit.degrees - wanted } else { wanted }
  Arrival { opening: min(max(reflected, inner.degrees), outer.degrees), has_crossed }
}

spec fn rests_against(limit: Limit, opening: Opening) -> Bool {
  limit.stop is not none and limit.degrees == opening
}

pub proof fn stops_leave_no_room(inner: Limit, outer: Limit, from: Opening, is_outward: Bool) {
  claim if rests_against(if is_outward { outer } else { inner }, from) {
    room(inner, outer, from, is_outward).abs() <= rounding
  }
}
