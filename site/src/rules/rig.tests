import ./lengths { moving_links }
import ./mechanism { Coarse, coarse_lengths }
import ./motion
import ./pose { Assembly }
import ./ratios { Ratios }
import ./strokes { LimitPosition, assembled, with_shortest_input }
import ./vector { heading }

const rocker = Lengths(80, 60, 55, 45)

// Returns false if the motor stalls.
fn Rig.run_for(edit self, seconds: Int, has_flywheel: Bool) -> Bool {
  @start(has_flywheel)
  for _ in 0..seconds * 20 {
    if not @run(0.05, has_flywheel) { return false }
  }

  true
}

test "with no flywheel, the motor stalls at a dead point, and backs away when it's started again" {
  var rig = Rig(Mechanism(rocker, 0.0))
  expect not rig.run_for(10, false)
  expect rig.mechanism.degrees().is_near(90.0, 1e-9)
  expect not rig.run_for(10, false)
  expect rig.mechanism.degrees().is_near(270.0, 1e-9) and rig.mechanism.switch_count == 0
}

test "a hand that goes on past a stop leaves the input there, until it comes back" {
  var rig = Rig(Mechanism(rocker, 0.0))
  hands = [0.0, 60.0, 120.0, 200.0, 280.0, 330.0, 40.0, 100.0]
  for i in 1..hands.size {
    rig.steer(hands[i - 1], hands[i])
    expect rig.mechanism.degrees().is_near(if i == 1 { 60.0 } else { 90.0 }, 1e-9)
  }

  rig.steer(100.0, 40.0)
  expect rig.mechanism.degrees().is_near(40.0, 1e-9)
}

test "pushing through moves off the stop, and does nothing anywhere else" {
  var rig = Rig(Mechanism(rocker, 0.0))
  rig.turn(:counterclockwise, 100.0)
  rig.push_through()
  rig.push_through()
  expect rig.mechanism.degrees().is_near(78.0, 1e-9) and rig.mechanism.switch_count == 1
}

fn expect_motor_shows_fates(lengths: Lengths) {
  var rig = Rig(Mechanism(lengths, 45.0))
  expect rig.run_for(16, true)
  for link in moving_links {
    expect rig.swings.has_spun(link) == (motion.fate(lengths, link) == :spins)
  }
}

test "with a flywheel, the motor shows which links spin" (lengths: Lengths) {
  if lengths.slack() > 0 and lengths.extremes() != lengths.middles() {
    expect_motor_shows_fates(lengths)
  }
}

test "in a borderline case, it shows them once the other way on has been taken too" (
  sizes: (Coarse, Coarse, Coarse, Coarse),
) {
  lengths = coarse_lengths(sizes)
  if lengths.slack() <= 0 or lengths.extremes() != lengths.middles() { return }
  var rig = Rig(Mechanism(lengths, 65.0))
  expect rig.run_for(16, true)

  // The first stop may be one with no other way on.
  for _ in 0..2 {
    expect not rig.run_for(16, false)
    if rig.mechanism.can_rebound() { break }
    rig.push_through()
  }

  rig.rebound()
  expect rig.run_for(16, true)
  for link in moving_links {
    expect rig.swings.has_spun(link) == (motion.fate(lengths, link) == :spins)
  }
}

test "the swings keep up where the tip all but hits the output's pivot" {
  expect_motor_shows_fates(Lengths(199, 200, 200, 200))
  expect_motor_shows_fates(Lengths(200, 199, 200, 200))
  expect_motor_shows_fates(Lengths(200, 200, 199, 200))
  expect_motor_shows_fates(Lengths(200, 200, 10, 10))
}

test "a hand leads the input to its own angle, unless a stop is in the way" (
  lengths: Lengths,
  hands: List<u16>,
) {
  if lengths.slack() <= 0 { return }
  var rig = Rig(Mechanism(lengths, 45.0))
  for hand in hands[..min(hands.size, 4)] {
    rig.steer(rig.mechanism.degrees(), F64(hand % 360) - 180.0)
    gap = heading(rig.mechanism.degrees()) - heading(F64(hand % 360) - 180.0)
    expect gap.length() < 1e-9 or rig.mechanism.blockage() is not none
  }
}

type Stroke = Int where -179 <= it <= 179

test "the input goes only where a hand carries it, and leaves a stop as the hand passes" (
  sizes: (Coarse, Coarse, Coarse, Coarse),
  strokes: List<Stroke>,
) {
  var rig = Rig(Mechanism(coarse_lengths(sizes), 45.3))
  pose = rig.mechanism.pose() else return
  var hand = pose.tip.degrees()
  for stroke in strokes[..min(strokes.size, 12)] {
    before = copy rig.mechanism
    rig.steer(hand, hand + F64(stroke))
    turned = turn_between(before.degrees(), rig.mechanism.degrees())
    expect F64(min(stroke, 0)) - 0.02 <= turned <= F64(max(stroke, 0)) + 0.02

    // This is how far along the stroke the hand meets the input.
    meeting = turn_between(hand, before.degrees()) * (if stroke < 0 { -1.0 } else { 1.0 })
    direction = if stroke < 0 { Direction.clockwise } else { :counterclockwise }
    hand += F64(stroke)
    if before.can_move() and -0.001 < meeting < F64(stroke.abs()) - 0.001 {
      expect turn_between(hand, rig.mechanism.degrees()).abs() < 1e-9
        or rig.mechanism.is_blocked(direction)
    }
  }
}

test "either choice at a stop leaves the input free to turn" (
  sizes: (Coarse, Coarse, Coarse, Coarse),
  direction: Direction,
  rebounds: Bool,
) {
  var rig = Rig(Mechanism(coarse_lengths(sizes), 45.0))
  rig.turn(direction, 180.0)
  if rebounds and rig.mechanism.can_rebound() { rig.rebound() } else { rig.push_through() }
  expect rig.mechanism.blockage() is none
}

test "from anywhere, the input turns counterclockwise to a limit position, and then stays" (
  anything: Lengths,
  tenths: u16,
  assembly: Assembly,
  position: LimitPosition,
) {
  (lengths, from) = (with_shortest_input(anything), F64(tenths % 3600) / 10.0)
  to = strokes.find(lengths, assembly)?.input_at(position) else return
  var rig = Rig(assembled(lengths, from, assembly))
  rig.turn_to(to)
  expect rig.mechanism.degrees().is_near(to, 1e-11)
  expect ratios.find(rig.mechanism) == Ratios { speed: :hundredths(0), torque: :over_100 }

  arrived = copy rig.mechanism
  rig.turn_to(to)
  expect rig.mechanism == arrived and not rig.swings.has_spun(:input)
  expect turn_between(from + rig.swings.degrees(:input), to).abs() < 1e-4
}
