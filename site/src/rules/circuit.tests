import ./lengths { Link, moving_links }
import ./mechanism { Coarse, coarse_lengths }
import ./motion
import ./swings { Swings }

// This turns the linkage through all that it can do, and knows nothing of Grashof's rule.
fn is_seen_to_spin(lengths: Lengths, link: Link) -> Bool {
  Assembly.all.any(assembly => {
    Swings.over(Circuit { lengths, half: :above, assembly }.poses()).has_spun(link)
  })
}

fn expect_spins_as_predicted(lengths: Lengths) {
  for link in moving_links {
    expect is_seen_to_spin(lengths, link) == (motion.fate(lengths, link) == :spins)
  }
}

test "the links that go round are those that the rule predicts" (lengths: Lengths) {
  expect_spins_as_predicted(lengths)
}

test "that holds in borderline cases too" (sizes: (Coarse, Coarse, Coarse, Coarse)) {
  expect_spins_as_predicted(coarse_lengths(sizes))
}

test "a circuit is one unbroken loop" (
  sizes: (Coarse, Coarse, Coarse, Coarse),
  half: Half,
  assembly: Assembly,
) {
  poses = Circuit { lengths: coarse_lengths(sizes), half, assembly }.poses()
  for i, pose in poses {
    expect (pose.elbow - poses[(i + 1) % poses.size].elbow).length() < 40.0
  }
}

test "a mechanism that's pushed through its stops stays on one circuit" (
  sizes: (Coarse, Coarse, Coarse, Coarse),
) {
  var mechanism = Mechanism(coarse_lengths(sizes), -45.0)
  circuit = Circuit(mechanism)
  for _ in 0..4 {
    mechanism.turn(mechanism.blockage()?.1.reversed() else :clockwise, 170.0)
    mechanism.push_through()
    expect Circuit(mechanism) == circuit
  }
}
