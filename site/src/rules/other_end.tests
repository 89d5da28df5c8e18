import ./mechanism { Coarse, Direction, Mechanism, coarse_lengths }
import ./strokes { LimitPosition, assembled, with_shortest_input }
import ./travel { Stop }
import ./vector { Vector }

// Each pin is where the other was, mirrored in the middle of the ground.
pub fn is_mirror_of(after: Pose, before: Pose, within: F64) -> Bool {
  ground = F64(before.lengths.ground)
  (after.tip - Vector(ground - before.elbow.x, before.elbow.y)).length() < within
    and (after.elbow - Vector(ground - before.tip.x, before.tip.y)).length() < within
}

// Checks the picture, and returns the stance at the other end if there is one.
fn mirrored(mechanism: Mechanism, within: F64 = 1e-3) -> Stance? {
  before = try mechanism.pose()
  if not mechanism.can_move() or has_elbow_on_pivot(before) { return none }
  stance = find(before, mechanism.half, mechanism.assembly)
  Stance { lengths, angle, half, assembly } = stance
  after = Pose(lengths, travel.diagonal_at(lengths, angle), half, assembly)
  expect is_mirror_of(after, before, within)
  stance
}

fn Stance.stop(self) -> Stop? {
  [inner_limit(@lengths), outer_limit(@lengths)].first_where(limit => limit.degrees == @angle)?.stop
}

test "the other end draws the mirror image" (lengths: Lengths, tenths: u16, assembly: Assembly) {
  if lengths.slack() > 0 {
    _ = mirrored(assembled(lengths, F64(tenths) / 10.0, assembly))
  }
}

// Each of these is a change point of some kind, or else is a millimeter from being one.
const awkward = [
  Lengths(100, 40, 100, 40), Lengths(100, 100, 100, 100), Lengths(110, 70, 70, 110),
  Lengths(70, 110, 110, 70), Lengths(50, 50, 100, 100), Lengths(200, 200, 10, 10),
  Lengths(110, 45, 70, 85), Lengths(200, 199, 200, 199), Lengths(199, 200, 199, 200),
  Lengths(200, 199, 200, 200), Lengths(199, 200, 200, 200), Lengths(10, 200, 200, 10),
  Lengths(10, 199, 200, 11), Lengths(11, 200, 199, 10), Lengths(200, 10, 11, 180),
]

test "it does so however near the input is to a stop or to the ground line" {
  for lengths in awkward {
    for limit in [inner_limit(lengths), outer_limit(lengths)] {
      for power in -14..=1 {
        for step in [-(10.0.powi(power)), 10.0.powi(power)] {
          for assembly in Assembly.all {
            _ = mirrored(assembled(lengths, limit.degrees + step, assembly), within: 0.01)
          }
        }
      }
    }
  }
}

test "a limit position becomes a dead point" (
  anything: Lengths,
  assembly: Assembly,
  position: LimitPosition,
) {
  lengths = with_shortest_input(anything)
  degrees = strokes.find(lengths, assembly)?.input_at(position) else return
  expect mirrored(assembled(lengths, degrees, assembly))?.stop() == :dead_point
}

test "a change point stays one, and a dead point leaves the new input free" (
  sizes: (Coarse, Coarse, Coarse, Coarse),
  direction: Direction,
  assembly: Assembly,
) {
  if coarse_lengths(sizes).slack() <= 0 { return }
  var mechanism = assembled(coarse_lengths(sizes), 70.0, assembly)
  for _ in 0..2 { mechanism.turn(direction, 180.0) }
  (stop, _) = mechanism.blockage() else return
  after = mirrored(mechanism) else return
  expect after.stop() == if stop == :change_point { some(Stop.change_point) } else { none }
}

test "a parallelogram's new input is at a whole degree if its old one was" {
  for degrees in 1..180 {
    expect mirrored(Mechanism(Lengths(100, 40, 100, 40), F64(degrees)))?.angle == F64(180 - degrees)
  }
}

test "a kite's elbow is on the pivot in one assembly, and in both at a change point" {
  lengths = each(Lengths(110, 70, 70, 110), Lengths(10, 200, 200, 10), Lengths(199, 200, 200, 199))
  for degrees in 0..360 {
    is_flat = degrees % 180 == 0
    for assembly in Assembly.all {
      expect has_elbow_on_pivot(strokes.drawn_at(lengths, F64(degrees), assembly))
        == (is_flat or (degrees < 180) == (assembly == :left))
    }
  }
}
