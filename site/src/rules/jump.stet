// Whether a stretch has moved a pin so far that the reader has to be told.
//
// A stretch keeps the assembly, but that doesn't keep the pins near where they were. If the tip
// passes close to the output's pivot, the diagonal turns round and takes the elbow with it. And a
// dead point can move a long way in one millimeter, pushing the input ahead of it.
import ./lengths { Lengths, Link }
import ./pose { Pose }
import ./vector { Vector }

pub type Pin = tip | elbow

pub data Jump { pin: Pin, millimeters: Int }

spec fn apart(first: Vector, second: Vector) -> F64 { (second - first).length() }

spec fn total_change(from: Lengths, to: Lengths) -> Int {
  (to.ground - from.ground).abs()
    + (to.input - from.input).abs()
    + (to.coupler - from.coupler).abs()
    + (to.output - from.output).abs()
}

// No pin has moved more than twice as far as the lengths have, plus a quarter of its own arm.
pub spec fn stays_near(before: Pose, after: Pose) -> Bool {
  stretch = 2.0 * F64(total_change(before.lengths, after.lengths))
  apart(before.tip, after.tip) <= stretch + F64(after.lengths.input) / 4.0
    and apart(before.elbow, after.elbow) <= stretch + F64(after.lengths.output) / 4.0
}

// However long the stretch was, the elbow hasn't clearly gone to the further of its two places.
pub spec fn keeps_its_side(before: Pose, after: Pose, twin: Pose) -> Bool {
  apart(before.elbow, after.elbow)
    <= apart(before.elbow, twin.elbow) + F64(after.lengths.output) / 4.0
}

// `twin` is the other assembly's pose at the new lengths. If both pins jump, this names the one
// that goes further.
pub fn find(before: Pose, after: Pose, twin: Pose) -> Jump? {
  claim (result is none) == (stays_near(before, after) and keeps_its_side(before, after, twin))

  change = Link.all.sum(link => (after.lengths.get(link) - before.lengths.get(link)).abs())
  stretch = 2.0 * F64(change)
  (tip_play, elbow_play) = (F64(after.lengths.input) / 4.0, F64(after.lengths.output) / 4.0)
  tip_move = (after.tip - before.tip).length()
  elbow_move = (after.elbow - before.elbow).length()
  twin_move = (twin.elbow - before.elbow).length()
  is_tip_near = tip_move <= stretch + tip_play
  is_elbow_near = elbow_move <= stretch + elbow_play and elbow_move <= twin_move + elbow_play

  if is_tip_near and is_elbow_near { return none }
  names_tip = is_elbow_near or (not is_tip_near and tip_move > elbow_move)
  (pin, move) = if names_tip { (Pin.tip, tip_move) } else { (Pin.elbow, elbow_move) }
  Jump { pin, millimeters: move.round().to_int_clamped() }
}
