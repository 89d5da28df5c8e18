fn is_at(point: Vector, x: F64, y: F64) -> Bool { (point - Vector(x, y)).length() < 1e-9 }

test "a rectangle's diagonal gives the rectangle, or its elbow mirrored in that diagonal" {
  lengths = Lengths(40, 30, 40, 30)
  open = Pose(lengths, 50.0, :above, :right)
  expect is_at(open.tip, 0.0, 30.0) and is_at(open.elbow, 40.0, 30.0)
  crossed = Pose(lengths, 50.0, :above, :left)
  expect is_at(crossed.tip, 0.0, 30.0) and is_at(crossed.elbow, 11.2, -8.4)
  hanging = Pose(lengths, 50.0, :below, :left)
  expect is_at(hanging.tip, 0.0, -30.0) and is_at(hanging.elbow, 40.0, -30.0)
}

test "a kite folds until its tip is on the output's pivot" {
  pose = Pose(Lengths(50, 50, 80, 80), 0.0, :above, :right)
  expect is_at(pose.tip, 50.0, 0.0) and is_at(pose.elbow, 130.0, 0.0)
}

test "a locked loop lies along the ground line" {
  pose = Pose(Lengths(150, 40, 60, 50), 7.0, :above, :right)
  expect is_at(pose.tip, 40.0, 0.0) and is_at(pose.elbow, 100.0, 0.0)
}

test "the links measure true, far more closely than is proved" (
  lengths: Lengths,
  wanted: u16,
  half: Half,
  assembly: Assembly,
) {
  if lengths.slack() < 0 { return }
  pose = Pose(lengths, F64(wanted % 4000) / 10.0, half, assembly)
  for link in Link.all {
    (start, end) = pose.ends(link)
    expect ((end - start).length() - F64(lengths.get(link))).abs() < 1e-9
  }
}
