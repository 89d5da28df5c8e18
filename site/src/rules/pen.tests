import ./lengths { Lengths }
import ./pose { Assembly, Half }

test "a pen that's put down where it is doesn't move" (
  lengths: Lengths,
  half: Half,
  assembly: Assembly,
  along: u8,
  across: u8,
) {
  if lengths.slack() < 0 { return }
  pose = Pose(lengths, 90.0, half, assembly)
  pen = Pen(Int(along) - 100, Int(across) % 241 - 120)
  expect Pen.nearest(pose, pen.point(pose)) == pen
}

test "a pen that's dragged too far stays in range" {
  pose = Pose(Lengths(40, 30, 40, 30), 50.0, :above, :right)
  expect Pen.nearest(pose, Vector(900.0, -900.0)) == Pen(200, -120)
}
