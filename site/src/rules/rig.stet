// A mechanism that's driven by a hand or a motor, with a record of where it has been.
import ./lengths { Lengths }
import ./mechanism { Direction, Mechanism }
import ./pose { Pose }
import ./swings { Swings }
import ./travel { inner_limit, outer_limit }
import ./vector { turn_between }

const motor_degrees_per_second = 75.0

// No link can make half a turn while the input moves this far, so the swings stay right.
const longest_step = 0.5

// After a choice at a stop, the input moves on by this much to show what was chosen.
const follow_through = 12.0

const trail_size = 500
const trail_spacing = 1.5

pub type Rig {
  pub readonly mechanism: Mechanism,
  pub readonly swings: Swings = Swings(),
  // The latest poses, oldest first.
  pub readonly trail: List<Pose> = [],
  direction: Direction = :counterclockwise,
}

// If the assembly has changed, so has the count that the page announces.
spec fn is_accounted_for(before: Mechanism, after: Mechanism) -> Bool {
  after.switch_count
    == before.switch_count + (if after.assembly == before.assembly { 0 } else { 1 })
}

pub fn Rig.new(mechanism: Mechanism) -> Rig {
  var rig = Rig { mechanism }
  rig.record()
  rig
}

pub fn Rig.resize(edit self, lengths: Lengths) {
  claim @mechanism.assembly == old @mechanism.assembly

  if lengths == @mechanism.lengths { return }
  @mechanism.resize(lengths)
  @forget()
}

pub fn Rig.set_up(edit self, lengths: Lengths, degrees: F64) {
  claim if @mechanism.assembly != old @mechanism.assembly { @mechanism.last_switch == :set_up }

  @mechanism.set_up(lengths, degrees)
  @forget()
}

pub fn Rig.reassemble(edit self) {
  claim @mechanism.switch_count == old @mechanism.switch_count + 1

  @mechanism.reassemble()
  @forget()
}

pub fn Rig.turn(edit self, direction: Direction, degrees: F64) {
  require 0.0 <= degrees <= 180.0
  claim @mechanism.lengths == old @mechanism.lengths
  claim @mechanism.assembly == old @mechanism.assembly

  @direction = direction
  var left = degrees
  while left > 0.0 {
    @mechanism.turn(direction, min(left, longest_step))
    @record()
    left -= longest_step
  }
}

// Turns the input toward a hand that's at this angle.
pub fn Rig.steer(edit self, degrees: F64) {
  claim @mechanism.lengths == old @mechanism.lengths
  claim @mechanism.assembly == old @mechanism.assembly

  turn = turn_between(@mechanism.degrees(), degrees)

  // A hand that has slipped far past a stop mustn't whip the input round the other way.
  if turn.abs() > 90.0 and @mechanism.blockage() is not none { return }
  @turn(if turn < 0.0 { :clockwise } else { :counterclockwise }, turn.abs())
}

pub fn Rig.push_through(edit self) {
  claim is_accounted_for(old @mechanism, @mechanism)

  @mechanism.push_through()
  @leave_stop()
}

pub fn Rig.rebound(edit self) {
  claim @mechanism.assembly == old @mechanism.assembly

  if not @mechanism.can_rebound() { return }
  @mechanism.rebound()
  @leave_stop()
}

// Runs the motor, and returns false if it has stalled. It backs away from a stop that it starts at.
pub fn Rig.run(edit self, seconds: F64, has_flywheel: Bool) -> Bool {
  require 0.0 <= seconds <= 1.0
  claim @mechanism.lengths == old @mechanism.lengths
  claim is_accounted_for(old @mechanism, @mechanism)
  claim if not has_flywheel { @mechanism.assembly == old @mechanism.assembly }

  if has_flywheel and @mechanism.is_blocked(@direction) { @mechanism.push_through() }
  if @mechanism.is_blocked(@direction) { @direction = @direction.reversed() }
  @turn(@direction, seconds * motor_degrees_per_second * @pace())
  @mechanism.can_move() and (has_flywheel or not @mechanism.is_blocked(@direction))
}

// A steady input would fling the elbow at a dead point, so the motor slows there, as a pendulum
// does.
fn Rig.pace(self) -> F64 {
  var gap = 25.0
  for limit in [inner_limit(@mechanism.lengths), outer_limit(@mechanism.lengths)] {
    if limit.stop == :dead_point { gap = min(gap, (limit.degrees - @mechanism.opening()).abs()) }
  }

  max((gap / 25.0).sqrt(), 0.04)
}

fn Rig.leave_stop(edit self) {
  (_, blocked) = @mechanism.blockage() else return
  span = outer_limit(@mechanism.lengths).degrees - inner_limit(@mechanism.lengths).degrees
  @turn(blocked.reversed(), min(follow_through, span / 2.0))
}

fn Rig.forget(edit self) {
  @swings = Swings()
  @trail.clear()
  @record()
}

fn Rig.record(edit self) {
  pose = @mechanism.pose() else return
  @swings.watch(pose)
  if @trail.last() is some(last) and pose.distance_to(last) < trail_spacing { return }
  if @trail.size == trail_size { _ = @trail.remove(0) }
  @trail.push(pose)
}
