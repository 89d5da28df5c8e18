import ./circuit { Circuit }
import ./mechanism { Mechanism }
import ./vector { turn_between }

// This measures the angle between the two links as they're placed, and not from the diagonal.
fn measured_angle(pose: Pose) -> F64 {
  turn_between(pose.direction(:coupler).degrees(), pose.direction(:output).degrees()).abs()
}

test "every angle of the input is shaded as the linkage there measures" (
  lengths: Lengths,
  whole: u16,
) {
  if lengths.slack() <= 0 { return }
  degrees = F64(whole % 360) + 0.37
  mechanism = Mechanism(lengths, degrees)
  pose = mechanism.pose() else panic("the loop closes")
  expected = if not mechanism.degrees().is_near(degrees, 1e-9) {
    Passage.unreachable
  } else if 40.0 <= measured_angle(pose) <= 140.0 {
    Passage.good
  } else {
    Passage.poor
  }

  found = bands(lengths).filter(band => band.from <= degrees < band.to)
  expect found.map(band => band.passage) == [expected]
  expect transmission_angle(pose).is_near(measured_angle(pose), 1e-4)
}

test "the worst angle is the worst that's met on the way round" (lengths: Lengths) {
  poses = Circuit(Mechanism(lengths, 90.0)).poses()
  least = poses.map(pose => from_in_line(measured_angle(pose))).min() else return
  expect worst_angle(lengths).is_near(least, 1e-3)
  expect poor_stretches(poses).sum(stretch => stretch.size) == poses.count(is_poor)
}
