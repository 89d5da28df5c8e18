test "a linkage is inside the one region of its kind, or else on a border" (lengths: Lengths) {
  point = Vector(F64(lengths.input), F64(lengths.output))
  kind = motion.classify(lengths)
  map = regions(lengths.ground, lengths.coupler)
  if kind.is_borderline {
    expect map.all(region => region.depth(point) < 1e-9)
  } else {
    expect map.filter(region => region.depth(point) > -1e-9).map(region => region.kind) == [kind]
  }
}

test "the regions cover the map, and each holds its own label" (ground: Length, coupler: Length) {
  map = regions(ground, coupler)
  expect map.sum(region => region.area()).is_near(190.0 * 190.0, 1e-6)
  expect map.all(region => region.depth(region.center()) > 0.0)
}
