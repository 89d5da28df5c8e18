import ./lengths { moving_links }

fn fates(lengths: Lengths) -> List<Fate> { moving_links.map(link => fate(lengths, link)) }

test "holding each link of one chain still gives the four Grashof types" {
  expect classify(Lengths(100, 40, 110, 80)) == :crank_rocker
  expect classify(Lengths(40, 110, 80, 100)) == :double_crank
  expect classify(Lengths(110, 80, 100, 40)) == :rocker_crank
  expect classify(Lengths(80, 100, 40, 110)) == :double_rocker
}

test "one millimeter either side of a change point is another type" {
  expect classify(Lengths(100, 49, 90, 60)) == :crank_rocker
  expect classify(Lengths(100, 50, 90, 60)) == :change_point
  expect classify(Lengths(100, 51, 90, 60)) == :triple_rocker
}

test "one millimeter either side of a flat loop is another type" {
  expect classify(Lengths(149, 40, 60, 50)) == :triple_rocker
  expect classify(Lengths(150, 40, 60, 50)) == :locked_flat
  expect classify(Lengths(151, 40, 60, 50)) == :no_loop
  expect fates(Lengths(150, 40, 60, 50)) == [:jams, :jams, :jams]
}

test "where two links tie for shortest, both can spin" {
  expect classify(Lengths(100, 40, 100, 40)) == :parallelogram
  expect fates(Lengths(100, 40, 100, 40)) == [:spins, :rocks, :spins]
  expect classify(Lengths(100, 40, 40, 100)) == :kite
  expect fates(Lengths(100, 40, 40, 100)) == [:spins, :spins, :rocks]
  expect classify(Lengths(70, 70, 70, 70)) == :rhombus
  expect fates(Lengths(70, 70, 70, 70)) == [:spins, :spins, :spins]
}
