// A linkage in one position, and every way that it can leave that position.
import ./lengths { Lengths }
import ./motion
import ./pose { Assembly, Half, Pose }
import ./travel { Limit, Stop, inner_limit, outer_limit }
import ./vector { turn_between }

pub type Direction = counterclockwise | clockwise

pub type SwitchCause = dead_point | change_point | reassembled | set_up

pub type Mechanism {
  pub readonly lengths: Lengths,
  pub readonly half: Half = :above,
  pub readonly assembly: Assembly = :right,
  pub readonly switch_count: Int = 0,
  pub readonly last_switch: SwitchCause? = none,
  // The input's angle from the ground line. It's kept while a change of length puts it out of
  // reach, so that undoing the change restores the position.
  wanted_angle: F64,
}
  // It starts out right-handed, so its assembly has to agree with the switches that the page shows.
  claim @switch_count >= 0 and (@assembly == :right) == (@switch_count % 2 == 0)
  claim (@last_switch is none) == (@switch_count == 0)

pub fn Mechanism.new(lengths: Lengths, degrees: F64) -> Mechanism {
  signed = turn_between(0.0, degrees)
  Mechanism {
    lengths,
    half: if signed < 0.0 { :below } else { :above },
    wanted_angle: signed.abs(),
  }
}

pub fn Mechanism.can_move(self) -> Bool { @lengths.slack() > 0 }

// The input's angle from the ground line, on whichever side it is.
pub fn Mechanism.opening(self) -> F64 {
  min(max(@wanted_angle, inner_limit(@lengths).degrees), outer_limit(@lengths).degrees)
}

// The input's angle counterclockwise from the ground line, from 0 to 360.
pub fn Mechanism.degrees(self) -> F64 {
  if @half == :above { @opening() } else { 360.0 - @opening() }
}

pub fn Mechanism.pose(self) -> Pose? {
  claim (result is none) == (motion.classify(@lengths) == :no_loop)
  claim if result is some(pose) { pose.lengths == @lengths and pose.is_in(@assembly) }

  if @lengths.slack() < 0 { return none }
  Pose(@lengths, travel.diagonal_at(@lengths, @opening()), @half, @assembly)
}

// The direction that takes the input toward its outer limit.
pub fn Mechanism.outward(self) -> Direction {
  if @half == :above { :counterclockwise } else { :clockwise }
}

pub fn Direction.reversed(self) -> Direction {
  if self == :clockwise { :counterclockwise } else { :clockwise }
}

pub fn Mechanism.limit_ahead(self, direction: Direction) -> Limit {
  if direction == @outward() { outer_limit(@lengths) } else { inner_limit(@lengths) }
}

// The stop that the input is resting against, and the direction that it blocks.
pub fn Mechanism.blockage(self) -> (Stop, Direction)? {
  if not @can_move() { return none }
  for direction in Direction.all {
    limit = @limit_ahead(direction)
    if limit.stop is some(stop) and limit.degrees == @opening() { return (stop, direction) }
  }

  none
}

pub fn Mechanism.is_blocked(self, direction: Direction) -> Bool {
  @blockage() is some((_, blocked)) and blocked == direction
}

// Turns the input by up to half a turn, or until it meets a stop.
pub fn Mechanism.turn(edit self, direction: Direction, degrees: F64) {
  require 0.0 <= degrees <= 180.0
  claim @lengths == old @lengths
  claim @assembly == old @assembly and @switch_count == old @switch_count

  if not @can_move() { return }
  limit = @limit_ahead(direction)
  @wanted_angle = @opening() + (if direction == @outward() { degrees } else { -degrees })
  if limit.stop is none and not (0.0 <= @wanted_angle <= 180.0) {
    @half = @half.other()
    @wanted_angle = 2.0 * limit.degrees - @wanted_angle
  }

  @wanted_angle = @opening()
}

pub fn Mechanism.resize(edit self, lengths: Lengths) {
  claim @lengths == lengths
  claim @assembly == old @assembly and @switch_count == old @switch_count

  @lengths = lengths
}

// Moves to one of the essay's examples. They're all right-handed, so this may be a switch too.
pub fn Mechanism.set_up(edit self, lengths: Lengths, degrees: F64) {
  claim @lengths == lengths and @assembly == :right
  claim @last_switch == if old @assembly == :right { none } else { some(SwitchCause.set_up) }

  example = Mechanism(lengths, degrees)
  if @assembly == :right {
    self = example
  } else {
    self = Mechanism { ..example, switch_count: @switch_count + 1, last_switch: :set_up }
  }
}

// Takes the elbow apart, and pins it again on the other side of the diagonal.
pub fn Mechanism.reassemble(edit self) {
  claim @lengths == old @lengths and @assembly != old @assembly
  claim @switch_count == old @switch_count + 1 and @last_switch == :reassembled

  @switch(:reassembled)
}

// Lets the elbow carry on through the diagonal, as its momentum would take it.
pub fn Mechanism.push_through(edit self) {
  claim @lengths == old @lengths
  claim @switch_count == old @switch_count + (if old @blockage() is none { 0 } else { 1 })

  (stop, _) = @blockage() else return
  @wanted_angle = @opening()
  match stop {
    :dead_point => @switch(:dead_point)
    :change_point => {
      @half = @half.other()
      @switch(:change_point)
    }
  }
}

// At a change point, the elbow can also rebound while the input carries on. But where a kite's tip
// passes over the output's pivot, the diagonal turns round, and so the elbow would have to jump.
pub fn Mechanism.can_rebound(self) -> Bool {
  is_tip_on_pivot = @lengths.ground == @lengths.input and @opening() == 0.0
  @blockage() is some((:change_point, _)) and not is_tip_on_pivot
}

pub fn Mechanism.rebound(edit self) {
  claim @lengths == old @lengths
  claim @assembly == old @assembly and @switch_count == old @switch_count

  if @can_rebound() { @half = @half.other() }
}

fn Mechanism.switch(edit self, cause: SwitchCause) {
  @assembly = @assembly.other()
  @switch_count += 1
  @last_switch = cause
}
