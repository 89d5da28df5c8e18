// A mechanism that's driven by a hand or a motor, with a record of where it has been.
import ./lengths { Lengths }
import ./mechanism { Direction, Mechanism }
import ./pose { Pose }
import ./swings { Swings }
import ./travel { Limit, Opening, inner_limit, outer_limit, rounding }
import ./vector { turn_between }

const motor_degrees_per_second = 75.0
const braking_degrees = 25.0

// No link can make half a turn while the input moves this far, so the swings stay right.
const longest_step = 0.5

// After a choice at a stop, the input moves on by this much to show what was chosen.
const follow_through = 12.0

const trail_size = 500
const trail_spacing = 1.5

pub type Rig {
  pub readonly mechanism: Mechanism,
  pub readonly swings: Swings = Swings(),
  // The latest poses, oldest first.
  pub readonly trail: List<Pose> = [],
  // The way that has been chosen at a change point, while the input waits to be turned.
  pub readonly way_on: Direction? = none,
  direction: Direction = :counterclockwise,
  // If this is set, a choice at a change point has no follow-through.
  waits_at_change_points: Bool,
}

// If the assembly has changed, so has the count that the page announces.
spec fn is_accounted_for(before: Mechanism, after: Mechanism) -> Bool {
  after.switch_count
    == before.switch_count + (if after.assembly == before.assembly { 0 } else { 1 })
}

// What a mechanism's own claims say of a turn or a push, they say of a rig's too.
spec fn turned(before: Mechanism, direction: Direction, degrees: F64) -> Mechanism {
  var after = before
  after.turn(direction, degrees)
  after
}

spec fn pushed(before: Mechanism) -> Mechanism {
  var after = before
  after.push_through()
  after
}

pub fn Rig.new(mechanism: Mechanism, waits_at_change_points: Bool = false) -> Rig {
  claim identical(result.mechanism, mechanism)

  var rig = Rig { mechanism, waits_at_change_points }
  rig.record(mechanism)
  rig
}

pub fn Rig.resize(edit self, lengths: Lengths) {
  claim @mechanism.lengths == lengths
  claim @mechanism.assembly == old @mechanism.assembly
  claim if lengths == old @mechanism.lengths {
    identical(self, old self)
  } else {
    @mechanism.is_stretch_of(old @mechanism)
  }

  if lengths == @mechanism.lengths { return }
  @mechanism.resize(lengths)
  @forget()
}

pub fn Rig.set_up(edit self, lengths: Lengths, degrees: F64) {
  claim @mechanism.lengths == lengths
  claim if @mechanism.assembly != old @mechanism.assembly { @mechanism.last_switch == :set_up }

  @mechanism.set_up(lengths, degrees)
  @forget()
}

pub fn Rig.reassemble(edit self) {
  claim @mechanism.lengths == old @mechanism.lengths and @mechanism.has_stayed(old @mechanism)
  claim @mechanism.switch_count == old @mechanism.switch_count + 1

  @mechanism.reassemble()
  @forget()
}

pub fn Rig.swap_ends(edit self) {
  claim identical(@mechanism, (old @mechanism).swapped())

  @mechanism.swap_ends()
  @forget()
}

pub fn Rig.turn(edit self, direction: Direction, degrees: F64) {
  require 0.0 <= degrees <= 180.0
  claim identical(@mechanism, turned(old @mechanism, direction, degrees))
  claim @mechanism.lengths == old @mechanism.lengths
  claim @mechanism.assembly == old @mechanism.assembly

  @direction = direction
  @way_on = none

  // A copy takes the small steps, so that their rounding doesn't add up in the input's angle.
  var passing = copy @mechanism, left = degrees
  while left > longest_step {
    passing.turn(direction, longest_step)
    @record(passing)
    left -= longest_step
  }

  @mechanism.turn(direction, degrees)
  @record(copy @mechanism)
}

// Turns the input counterclockwise to this angle, however far that is, or until it meets a stop.
pub fn Rig.turn_to(edit self, degrees: F64) {
  require 0.0 <= degrees <= 360.0

  spec step = turn_ahead(old @mechanism.degrees(), degrees) / 2.0
  spec halfway = turned(old @mechanism, :counterclockwise, step)
  claim identical(@mechanism, turned(halfway, :counterclockwise, step))
  claim @mechanism.lengths == old @mechanism.lengths
  claim @mechanism.assembly == old @mechanism.assembly

  // One turn can't be more than 180 degrees.
  half = turn_ahead(@mechanism.degrees(), degrees) / 2.0
  @turn(:counterclockwise, half)
  @turn(:counterclockwise, half)
}

// The counterclockwise turn between two angles. Rounding alone never sends the input right round.
fn turn_ahead(from: F64, to: F64) -> F64 {
  proved require 0.0 <= from <= 360.0, 0.0 <= to <= 360.0
  claim 0.0 <= result < 360.0
  claim any laps in [-360.0, 0.0, 360.0] { (from + result - to - laps).abs() <= 2.0 * rounding }
  claim if (to - from).abs() <= rounding / 2.0 { result == 0.0 }

  ahead = if to < from { to - from + 360.0 } else { to - from }
  if rounding < ahead < 360.0 - rounding { ahead } else { 0.0 }
}

// Turns the input after a hand that has moved from one angle to another. A hand can slip on past a
// stop, and the input then waits there until the hand comes back over it.
pub fn Rig.steer(edit self, from: F64, to: F64) {
  spec needed = turn_between(old @mechanism.degrees(), to)
  spec toward = if needed < 0.0 { Direction.clockwise } else { :counterclockwise }
  spec has_slipped =
    old @mechanism.blockage() is not none and not is_part_of(needed, turn_between(from, to))
  claim if has_slipped {
    identical(self, old self)
  } else {
    identical(@mechanism, turned(old @mechanism, toward, needed.abs()))
  }

  claim @mechanism.lengths == old @mechanism.lengths
  claim @mechanism.assembly == old @mechanism.assembly

  turn = turn_between(@mechanism.degrees(), to)
  if @mechanism.blockage() is not none and not is_part_of(turn, turn_between(from, to)) { return }
  @turn(if turn < 0.0 { :clockwise } else { :counterclockwise }, turn.abs())
}

// Whether a turn goes the same way as a hand's stroke, and no further. The hand starts at the drawn
// tip, which rounding puts a little off the input's angle.
fn is_part_of(turn: F64, stroke: F64) -> Bool {
  min(stroke, 0.0) - 0.01 <= turn <= max(stroke, 0.0) + 0.01
}

pub fn Rig.push_through(edit self) {
  claim @mechanism.lengths == old @mechanism.lengths
  claim is_accounted_for(old @mechanism, @mechanism)
  claim (@mechanism.assembly == old @mechanism.assembly) == (old @mechanism.blockage() is none)
  claim @mechanism.last_jump == old @mechanism.last_jump

  @mechanism.push_through()
  @leave_stop()
}

pub fn Rig.rebound(edit self) {
  claim @mechanism.lengths == old @mechanism.lengths
  claim @mechanism.assembly == old @mechanism.assembly
  claim @mechanism.last_jump == old @mechanism.last_jump

  if not @mechanism.can_rebound() { return }
  @mechanism.rebound()
  @leave_stop()
}

// A motor with no flywheel backs away from a stop that it's started at.
pub fn Rig.start(edit self, has_flywheel: Bool) {
  claim identical(@mechanism, old @mechanism)

  if not has_flywheel and @mechanism.is_blocked(@direction) { @direction = @direction.reversed() }
}

// Runs the motor, and returns false if it has stalled.
pub fn Rig.run(edit self, seconds: F64, has_flywheel: Bool) -> Bool {
  require 0.0 <= seconds <= 1.0

  spec coasts = has_flywheel and old @mechanism.is_blocked(old @direction)
  spec start = if coasts { pushed(old @mechanism) } else { old @mechanism }
  claim @direction
    == if coasts and start.is_blocked(old @direction) {
      (old @direction).reversed()
    } else {
      old @direction
    }

  claim identical(@mechanism, turned(start, @direction, motor_step(start, seconds)))
  claim result
    == (@mechanism.can_move() and (has_flywheel or not @mechanism.is_blocked(@direction)))
  claim @mechanism.lengths == old @mechanism.lengths
  claim is_accounted_for(old @mechanism, @mechanism)
  claim (@mechanism.assembly != old @mechanism.assembly) == coasts
  claim @mechanism.last_jump == old @mechanism.last_jump

  // However it came to be against a stop, only a flywheel takes it on without asking.
  claim if not has_flywheel and old @mechanism.is_blocked(old @direction) {
    not result and @mechanism.is_blocked(old @direction)
  }

  if has_flywheel and @mechanism.is_blocked(@direction) {
    @mechanism.push_through()
    if @mechanism.is_blocked(@direction) { @direction = @direction.reversed() }
  }

  @turn(@direction, motor_step(@mechanism, seconds))
  @mechanism.can_move() and (has_flywheel or not @mechanism.is_blocked(@direction))
}

// A steady input would fling the elbow at a dead point, so the motor slows there, as a pendulum
// does.
fn motor_step(mechanism: Mechanism, seconds: F64) -> F64 {
  proved require 0.0 <= seconds <= 1.0

  // It never slows to a halt, so it does reach the stop.
  claim 2.9 * seconds - rounding <= result <= 75.1 * seconds + rounding

  gap = min(
    to_dead_point(inner_limit(mechanism.lengths), mechanism.opening()),
    to_dead_point(outer_limit(mechanism.lengths), mechanism.opening()),
  )
  seconds * motor_degrees_per_second * max((gap / braking_degrees).sqrt(), 0.04)
}

fn to_dead_point(limit: Limit, opening: Opening) -> F64 {
  if limit.stop != :dead_point { return braking_degrees }
  min((limit.degrees - opening).abs(), braking_degrees)
}

fn Rig.leave_stop(edit self) {
  (stop, blocked) = @mechanism.blockage() else return
  if stop == :change_point and @waits_at_change_points {
    @direction = blocked.reversed()
    @way_on = @direction
    return
  }

  span = outer_limit(@mechanism.lengths).degrees - inner_limit(@mechanism.lengths).degrees
  @turn(blocked.reversed(), min(follow_through, span / 2.0))
}

fn Rig.forget(edit self) {
  @way_on = none
  @swings = Swings()
  @trail.clear()
  @record(copy @mechanism)
}

fn Rig.record(edit self, mechanism: Mechanism) {
  pose = mechanism.pose() else return
  @swings.watch(pose)
  if @trail.last() is some(last) and pose.distance_to(last) < trail_spacing { return }
  if @trail.size == trail_size { _ = @trail.remove(0) }
  @trail.push(pose)
}
