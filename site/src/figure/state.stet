// The state of one figure's mechanism, and its motor.
import ../rules/circuit { Circuit }
import ../rules/lengths { Length, Lengths, Link }
import ../rules/mechanism { Direction, Mechanism }
import ../rules/rig { Rig }

// One motor runs at a time, so that figures which have scrolled away don't keep the page busy.
var running_bench: Text? = none

pub helper bench(
  name: Literal,
  start: Mechanism,
  starts_with_flywheel: Bool = false,
  waits_at_change_points: Bool = false,
) {
  pub var rig = Rig(start, waits_at_change_points)
  pub var has_flywheel = starts_with_flywheel

  pub live mechanism = @rig.mechanism
  pub live lengths = @mechanism.lengths
  pub live pose = @mechanism.pose()
  pub live is_running = @running_bench == name and @mechanism.can_move()

  pub live circuit = Circuit(@mechanism)
  pub live circuit_poses = @circuit.poses()

  pub fn resize(lengths: Lengths) { @rig.resize(lengths) }
  pub fn stretch(link: Link, length: Length) { resize(@lengths.changed(link, length)) }
  pub fn set_up(lengths: Lengths, degrees: F64) { @rig.set_up(lengths, degrees) }
  pub fn reassemble() { @rig.reassemble() }
  pub fn push_through() { @rig.push_through() }
  pub fn rebound() { @rig.rebound() }
  pub fn steer(from: F64, to: F64) { @rig.steer(from, to) }
  pub fn set_flywheel(is_on: Bool) { @has_flywheel = is_on }

  pub fn turn(direction: Direction, degrees: F64) {
    stop_motor()
    @rig.turn(direction, degrees)
  }

  pub fn turn_to(degrees: F64) {
    stop_motor()
    @rig.turn_to(degrees)
  }

  pub fn swap_ends() {
    stop_motor()
    @rig.swap_ends()
  }

  pub fn start_motor() {
    @rig.start(@has_flywheel)
    @running_bench = name
  }

  pub fn stop_motor() {
    if @running_bench == name { @running_bench = none }
  }

  task motor {
    run while @is_running

    var last_frame = await Window.next_frame()
    loop {
      if not @rig.run(await next_seconds(edit last_frame), @has_flywheel) { break }
    }

    stop_motor()
  }
}

// Waits for a frame. A hidden tab gets none, so a long gap counts as a short one.
pub fn next_seconds(edit last_frame: F64) -> F64 {
  now = await Window.next_frame()
  (now - replace(edit last_frame, now)).clamp(0.0, 50.0) / 1000.0
}
