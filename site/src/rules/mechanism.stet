// A linkage in one position, and every way that it can leave that position.
import ./jump { Jump }
import ./lengths { Lengths }
import ./motion
import ./other_end { Stance }
import ./pose { Assembly, Half, Pose }
import ./travel { Limit, Opening, Stop, inner_limit, outer_limit, rounding }
import ./vector { turn_between }

pub type Direction = counterclockwise | clockwise

pub type SwitchCause = dead_point | change_point | reassembled | set_up | swapped_ends

data Swap { from: Stance, to: Stance } where to.lengths == from.lengths.swapped()

pub type Mechanism {
  pub readonly lengths: Lengths,
  pub readonly half: Half = :above,
  pub readonly assembly: Assembly = :right,
  pub readonly switch_count: Int = 0,
  pub readonly last_switch: SwitchCause? = none,
  pub readonly jump_count: Int = 0,
  pub readonly last_jump: Jump? = none,
  // The input's angle from the ground line. It's kept while a change of length puts it out of
  // reach, so that undoing the change restores the position.
  wanted_angle: Opening,
  // Both assemblies have the same mirror image at a stop, so swapping back has to remember which.
  last_swap: Swap? = none,
}
  // It starts out right-handed, so its assembly has to agree with the switches that the page shows.
  claim @switch_count >= 0 and (@assembly == :right) == (@switch_count % 2 == 0)
  claim (@last_switch is none) == (@switch_count == 0)
  claim @jump_count >= 0 and (@last_jump is none) == (@jump_count == 0)

pub fn Mechanism.new(lengths: Lengths, degrees: F64) -> Mechanism {
  signed = turn_between(0.0, degrees)
  Mechanism {
    lengths,
    half: if signed < 0.0 { :below } else { :above },
    wanted_angle: signed.abs(),
  }
}

pub fn Mechanism.can_move(self) -> Bool {
  claim result == (motion.fate(@lengths, :input) != :jams)

  @lengths.slack() > 0
}

// The input's angle from the ground line, on whichever side it is.
pub fn Mechanism.opening(self) -> Opening {
  spec low = inner_limit(@lengths).degrees
  spec high = outer_limit(@lengths).degrees
  claim low <= result <= high
  claim result
    == if @wanted_angle < low { low } else if @wanted_angle > high { high } else { @wanted_angle }

  min(max(@wanted_angle, inner_limit(@lengths).degrees), outer_limit(@lengths).degrees)
}

// The input's angle counterclockwise from the ground line, from 0 to 360.
pub fn Mechanism.degrees(self) -> F64 {
  if @half == :above { @opening() } else { 360.0 - @opening() }
}

pub fn Mechanism.pose(self) -> Pose? {
  claim (result is none) == (motion.classify(@lengths) == :no_loop)
  claim if result is some(pose) { pose.lengths == @lengths and pose.is_in(@assembly) }

  @pose_in(@assembly)
}

// The other assembly's pose, with the input where it is.
pub fn Mechanism.twin(self) -> Pose? {
  claim (result is none) == (@pose() is none)
  claim if result is some(twin) { twin.lengths == @lengths and twin.is_in(@assembly.other()) }

  @pose_in(@assembly.other())
}

// This assembly's pose, with the input at another angle.
pub fn Mechanism.pose_at(self, degrees: F64) -> Pose? {
  claim if result is some(pose) { pose.lengths == @lengths and pose.is_in(@assembly) }

  Mechanism(@lengths, degrees).pose_in(@assembly)
}

fn Mechanism.pose_in(self, assembly: Assembly) -> Pose? {
  if @lengths.slack() < 0 { return none }
  Pose(@lengths, travel.diagonal_at(@lengths, @opening()), @half, assembly)
}

// The direction that takes the input toward its outer limit.
pub fn Mechanism.outward(self) -> Direction {
  if @half == :above { :counterclockwise } else { :clockwise }
}

pub fn Direction.reversed(self) -> Direction {
  if self == :clockwise { :counterclockwise } else { :clockwise }
}

pub fn Mechanism.limit_ahead(self, direction: Direction) -> Limit {
  if direction == @outward() { outer_limit(@lengths) } else { inner_limit(@lengths) }
}

// Whether the input is resting against a stop that's in this direction.
pub fn Mechanism.is_blocked(self, direction: Direction) -> Bool {
  claim if result { @room_to_turn(direction).abs() <= rounding }

  proof travel.stops_leave_no_room(
    inner_limit(@lengths),
    outer_limit(@lengths),
    @opening(),
    direction == @outward(),
  )
  limit = @limit_ahead(direction)
  @can_move() and limit.stop is not none and limit.degrees == @opening()
}

// The stop that the input is resting against, and the direction that it blocks.
pub fn Mechanism.blockage(self) -> (Stop, Direction)? {
  claim (result is none) == not (@is_blocked(:clockwise) or @is_blocked(:counterclockwise))
  claim if result is some((stop, direction)) {
    @is_blocked(direction) and @limit_ahead(direction).stop == stop
  }

  direction = if @is_blocked(:clockwise) { Direction.clockwise } else { :counterclockwise }
  if not @is_blocked(direction) { return none }
  (try @limit_ahead(direction).stop, direction)
}

// How far the input can go in this direction before it meets a stop.
pub spec fn Mechanism.room_to_turn(self, direction: Direction) -> F64 {
  travel.room(inner_limit(@lengths), outer_limit(@lengths), @opening(), direction == @outward())
}

// How far the input has come, if it has gone in this direction.
pub spec fn Mechanism.turned_since(self, before: Mechanism, direction: Direction) -> F64 {
  travel.arc(before.opening(), @opening(), direction == before.outward(), @half != before.half)
}

// The input has gone as far as it was asked to, or else it's held at the first stop on the way.
pub spec fn Mechanism.has_turned(
  self,
  before: Mechanism,
  direction: Direction,
  degrees: F64,
) -> Bool {
  room = before.room_to_turn(direction)
  (@turned_since(before, direction) - min(degrees, room)).abs() <= rounding
    and (degrees <= room + rounding or @is_blocked(direction))
}

// Turns the input by up to half a turn, or until it meets a stop.
pub fn Mechanism.turn(edit self, direction: Direction, degrees: F64) {
  require 0.0 <= degrees <= 180.0
  claim @lengths == old @lengths
  claim @assembly == old @assembly and @switch_count == old @switch_count
  claim @last_jump == old @last_jump
  claim if @can_move() {
    @has_turned(old self, direction, degrees)
  } else {
    identical(self, old self)
  }

  // The part of a turn that a stop holds back isn't saved up, for a later stretch to let loose.
  claim if @can_move() { @wanted_angle == @opening() }

  // No turn, however small or large, slips past a stop.
  claim if old @limit_ahead(direction).stop is not none { @half == old @half }
  claim if old @is_blocked(direction) { @is_blocked(direction) }

  if not @can_move() { return }
  (inner, outer) = (inner_limit(@lengths), outer_limit(@lengths))
  arrival = travel.advance(inner, outer, @opening(), direction == @outward(), degrees)
  @wanted_angle = arrival.opening
  if arrival.has_crossed { @half = @half.other() }
}

// The input hasn't moved, and no jump has been forgotten. On the ground line, the input may have
// come to count as being on the other side.
pub spec fn Mechanism.has_stayed(self, before: Mechanism) -> Bool {
  is_on_ground_line = @opening() == 0.0 or @opening() == 180.0
  @opening() == before.opening()
    and (@half == before.half or is_on_ground_line)
    and (@wanted_angle == before.wanted_angle or @wanted_angle == @opening())
    and @last_jump == before.last_jump
}

// The input is as near its old angle as it can be, and a jump is recorded just when there's one.
pub spec fn Mechanism.is_stretch_of(self, before: Mechanism) -> Bool {
  is_smooth = if before.pose() is some(from) and @pose() is some(to) and @twin() is some(twin) {
    jump.stays_near(from, to) and jump.keeps_its_side(from, to, twin)
  } else {
    true
  }

  @half == before.half
    and @wanted_angle == before.wanted_angle
    and @jump_count == before.jump_count + (if is_smooth { 0 } else { 1 })
}

// Stretches the links, and records any jump that this causes.
pub fn Mechanism.resize(edit self, lengths: Lengths) {
  claim @lengths == lengths
  claim @assembly == old @assembly and @switch_count == old @switch_count
  claim @is_stretch_of(old self)

  before = @pose()
  @lengths = lengths
  if before is some(from)
      and @pose() is some(to)
      and @twin() is some(twin)
      and jump.find(from, to, twin) is some(found) {
    @jump_count += 1
    @last_jump = found
  }
}

// Moves to one of the essay's examples. They're all right-handed, so this may be a switch too.
// One that can't form a loop has no assembly, and leaves the switch to the next example.
pub fn Mechanism.set_up(edit self, lengths: Lengths, degrees: F64) {
  claim @lengths == lengths
  claim @assembly == if @pose() is none { old @assembly } else { Assembly.right }
  claim if old @assembly == :right { @last_switch is none }
  claim if @assembly != old @assembly {
    @switch_count == old @switch_count + 1 and @last_switch == :set_up
  }

  example = Mechanism(lengths, degrees)
  if @assembly == :right {
    self = example
    return
  }

  self = Mechanism {
    ..example,
    assembly: @assembly,
    switch_count: @switch_count,
    last_switch: @last_switch,
  }

  if @pose() is not none { @switch(:set_up) }
}

// Takes the elbow apart, and pins it again on the other side of the diagonal.
pub fn Mechanism.reassemble(edit self) {
  claim @lengths == old @lengths and @assembly != old @assembly
  claim @switch_count == old @switch_count + 1 and @last_switch == :reassembled
  claim @has_stayed(old self)

  @switch(:reassembled)
}

// Lets the elbow carry on through the diagonal, as its momentum would take it.
pub fn Mechanism.push_through(edit self) {
  claim @lengths == old @lengths
  claim @switch_count == old @switch_count + (if old @blockage() is none { 0 } else { 1 })
  claim @has_stayed(old self)
    and (@half != old @half) == (old @blockage() is some((:change_point, _)))
  claim if old @blockage() is some((stop, _)) {
    @last_switch == if stop == :dead_point { SwitchCause.dead_point } else { :change_point }
  }

  (stop, _) = @blockage() else return
  @wanted_angle = @opening()
  match stop {
    :dead_point => @switch(:dead_point)
    :change_point => {
      @half = @half.other()
      @switch(:change_point)
    }
  }
}

// At a change point, the elbow can also rebound while the input carries on. But where a kite's tip
// passes over the output's pivot, the diagonal turns round, and so the elbow would have to jump.
pub fn Mechanism.can_rebound(self) -> Bool {
  spec is_kite = motion.classify(@lengths) is :kite | :rhombus
  claim if @blockage() is some((:change_point, _)) {
    result == not (is_kite and @lengths.ground == @lengths.input and @opening() == 0.0)
  } else {
    not result
  }

  is_tip_on_pivot = @lengths.ground == @lengths.input and @opening() == 0.0
  @blockage() is some((:change_point, _)) and not is_tip_on_pivot
}

pub fn Mechanism.rebound(edit self) {
  claim @lengths == old @lengths
  claim @assembly == old @assembly and @switch_count == old @switch_count
  claim @has_stayed(old self) and (@half != old @half) == old @can_rebound()

  if @can_rebound() { @half = @half.other() }
}

fn Mechanism.stance(self) -> Stance {
  Stance { lengths: @lengths, angle: @wanted_angle, half: @half, assembly: @assembly }
}

pub fn Mechanism.can_swap_ends(self) -> Bool {
  claim if result { motion.fate(@lengths, :input) != :jams }
  claim if @can_move() and motion.classify(@lengths) is not :kite | :rhombus { result }

  @can_move() and @pose() is some(pose) and not other_end.has_elbow_on_pivot(pose)
}

// Shows the same linkage from behind, so that its output is the input. The elbow is then another
// pin, and the loop may turn the other way there, which is a switch.
pub fn Mechanism.swap_ends(edit self) {
  claim if old @can_swap_ends() {
    @lengths == (old @lengths).swapped()
  } else {
    identical(self, old self)
  }

  claim @jump_count == old @jump_count and @last_jump == old @last_jump
  claim if @assembly == old @assembly {
    @switch_count == old @switch_count and @last_switch == old @last_switch
  } else {
    @switch_count == old @switch_count + 1 and @last_switch == :swapped_ends
  }

  claim if old @can_swap_ends() {
    @last_swap is some(swap) and swap.from == old @stance() and swap.to == @stance()
  }

  claim if old @can_swap_ends() and old @last_swap is some(last) and last.to == old @stance() {
    @stance() == last.from
  }

  if not @can_swap_ends() { return }
  from = @stance()
  to = if @last_swap is some(last) and last.to == from {
    last.from
  } else {
    other_end.find(@pose() else panic("the loop can move"), @half, @assembly)
  }

  @lengths = to.lengths
  @wanted_angle = to.angle
  @half = to.half
  @last_swap = Swap { from, to }
  if to.assembly != @assembly { @switch(:swapped_ends) }
}

// A swap as a value, for claims to use.
pub fn Mechanism.swapped(self) -> Mechanism {
  var after = self
  after.swap_ends()
  after
}

// Nothing is lost by swapping twice, not even to rounding. Only a kite or a rhombus can refuse to
// swap back.
pub proof fn swaps_undo_each_other(before: Mechanism) {
  spec is_kite = motion.classify(before.lengths) is :kite | :rhombus
  claim if before.swapped() returns once {
    if once.swapped() returns twice {
      twice.stance() == before.stance() or (is_kite and not once.can_swap_ends())
    }
  }
}

// A switch is announced with the drawing, so none may be made while there isn't one.
fn Mechanism.switch(edit self, cause: SwitchCause) {
  require @pose() is not none

  @assembly = @assembly.other()
  @switch_count += 1
  @last_switch = cause
}

// A turn is the change in the angle that the page shows, give or take the full turn at zero.
pub proof fn turns_are_shown(before: Mechanism, after: Mechanism, direction: Direction) {
  claim is_change(
    before.degrees(),
    after.degrees(),
    direction,
    after.turned_since(before, direction),
  )

  arcs_are_changes(before.opening(), before.half, after.opening(), after.half, direction)
}

spec fn is_change(from: F64, to: F64, direction: Direction, turned: F64) -> Bool {
  change = if direction == :counterclockwise { to - from } else { from - to }
  (change - turned).abs() <= rounding or (change + 360.0 - turned).abs() <= rounding
}

proof fn arcs_are_changes(
  from: Opening,
  from_half: Half,
  to: Opening,
  to_half: Half,
  direction: Direction,
) {
  claim is_change(
    if from_half == :above { from } else { 360.0 - from },
    if to_half == :above { to } else { 360.0 - to },
    direction,
    travel.arc(
      from,
      to,
      (direction == :counterclockwise) == (from_half == :above),
      to_half != from_half,
    ),
  )
}
