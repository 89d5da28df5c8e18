import ../rules/circuit { Circuit }
import ../rules/lengths { Lengths }
import ../rules/pose { Assembly }
import ../rules/strokes { assembled }

// The pose, and the view that a stage settles on for it.
fn staged(lengths: Lengths, degrees: F64, assembly: Assembly) -> (Pose, Camera) {
  mechanism = assembled(lengths, degrees, assembly)
  pins = Circuit(mechanism)
    .poses()
    .flat_map(pose => [Vector {}, pose.output_pivot(), pose.tip, pose.elbow])
  (mechanism.pose() else panic("the loop closes"), Camera.fitting(pins))
}

test "tags that are apart stay beside the middles of their links" {
  (pose, view_from) = staged(Lengths(100, 40, 110, 80), 70.0, :right)
  expect place(pose, view_from).map(tag => tag.at)
    == Link.all.map(link => beside(pose, link, view_from, 0.5, 1.0))
}

fn expect_apart(lengths: Lengths, degrees: F64, assembly: Assembly) {
  (pose, view_from) = staged(lengths, degrees, assembly)
  tags = place(pose, view_from)
  expect tags.map(tag => tag.link) == Link.all
  for i, tag in tags { expect is_clear(tag.at, tags[..i]) }
}

test "in chapter 7's examples the tags stay apart all the way round, from either end" {
  example = each(
    Lengths(100, 40, 110, 80),
    Lengths(110, 30, 90, 70),
    Lengths(60, 130, 110, 110),
    Lengths(100, 85, 70, 80),
  )
  lengths = each(example, example.swapped())
  assembly = each(Assembly.right, Assembly.left)
  for degrees in 0..360 by 2 { expect_apart(lengths, F64(degrees), assembly) }
}

test "so do any linkage's" (lengths: Lengths, degrees: u16, assembly: Assembly) {
  if lengths.slack() >= 0 { expect_apart(lengths, F64(degrees), assembly) }
}
