// What a linkage can do, decided exactly from its whole-millimeter lengths.
//
// The code follows Grashof's rule. Its claims come from the geometry instead: as a link swings, the
// other two have to bridge the gap between its free end and the far end of the ground.
import ./lengths { Lengths, Link }

must only panic explicitly

pub table Fate | title: Str {
  spins        | "Spins"
  rocks        | "Rocks"
  jams         | "Jams"
}

pub table Kind  | title: Str      | is_borderline: Bool {
  crank_rocker  | "Crank-rocker"  | false
  rocker_crank  | "Rocker-crank"  | false
  double_crank  | "Double-crank"  | false
  double_rocker | "Double-rocker" | false
  triple_rocker | "Triple-rocker" | false
  no_loop       | "No loop"       | false
  change_point  | "Change-point"  | true
  parallelogram | "Parallelogram" | true
  kite          | "Kite"          | true
  rhombus       | "Rhombus"       | true
  locked_flat   | "Locked flat"   | true
}

// Two hinged bars can put their free ends this far apart.
spec fn can_bridge(first: Int, second: Int, gap: Int) -> Bool {
  gap <= first + second and first <= second + gap and second <= first + gap
}

spec fn link_bridges(lengths: Lengths, link: Link, gap: Int) -> Bool {
  can_bridge(lengths.ground, lengths.get(link), gap)
}

pub spec fn others_bridge(lengths: Lengths, link: Link, gap: Int) -> Bool {
  match link {
    :input => can_bridge(lengths.coupler, lengths.output, gap)
    :coupler => can_bridge(lengths.input, lengths.output, gap)
    :output => can_bridge(lengths.input, lengths.coupler, gap)
    :ground => false
  }
}

// The loop closes at every angle of the link.
spec fn turns_fully(lengths: Lengths, link: Link) -> Bool {
  (ground, length) = (lengths.ground, lengths.get(link))
  every gap in (ground - length).abs()..=ground + length { others_bridge(lengths, link, gap) }
}

// The loop closes with this gap between the input's tip and the output's pivot.
spec fn closes(lengths: Lengths, gap: Int) -> Bool {
  link_bridges(lengths, :input, gap) and others_bridge(lengths, :input, gap)
}

// The narrowest gap that both sides of the loop allow. The proofs use it as their example.
spec fn narrowest_gap(lengths: Lengths) -> Int {
  max((lengths.ground - lengths.input).abs(), (lengths.coupler - lengths.output).abs())
}

spec fn can_move(lengths: Lengths) -> Bool {
  any gap: Int { closes(lengths, gap) and closes(lengths, gap + 1) }
}

// Two links add up to the other two, so all four can fold into one line.
spec fn can_fold(lengths: Lengths) -> Bool {
  any link: Link {
    link != :ground and 2 * (lengths.ground + lengths.get(link)) == lengths.total()
  }
}

pub fn fate(lengths: Lengths, link: Link) -> Fate {
  require link != :ground
  claim (result == :spins) == turns_fully(lengths, link)
  claim (result == :jams) == not can_move(lengths)

  if lengths.slack() <= 0 { return :jams }
  prove closes(lengths, narrowest_gap(lengths)) and closes(lengths, narrowest_gap(lengths) + 1)
  has_shortest = min(lengths.get(link), lengths.ground) == lengths.shortest()
  if has_shortest and lengths.extremes() <= lengths.middles() { :spins } else { :rocks }
}

pub fn classify(lengths: Lengths) -> Kind {
  claim (result == :no_loop) == not any gap: Int { closes(lengths, gap) }
  claim (result is :no_loop | :locked_flat) == not can_move(lengths)
  claim (result is :change_point | :parallelogram | :kite | :rhombus) == can_fold(lengths)

  if lengths.slack() < 0 { return :no_loop }
  prove closes(lengths, narrowest_gap(lengths))
  if lengths.slack() == 0 { return :locked_flat }
  if lengths.extremes() > lengths.middles() { return :triple_rocker }
  if lengths.extremes() == lengths.middles() { return name_change_point(lengths) }

  shortest = lengths.shortest()
  if lengths.ground == shortest { return :double_crank }
  if lengths.input == shortest { return :crank_rocker }
  if lengths.output == shortest { :rocker_crank } else { :double_rocker }
}

fn name_change_point(lengths: Lengths) -> Kind {
  Lengths { ground, input, coupler, output } = lengths
  if lengths.shortest() == lengths.longest() { return :rhombus }
  if ground == coupler and input == output { return :parallelogram }
  if input == ground and coupler == output { return :kite }
  if input == coupler and output == ground { :kite } else { :change_point }
}

// Each name tells the truth about which links spin.
pub proof fn names_match_motions(lengths: Lengths) {
  spec kind = classify(lengths)
  spec fates = (fate(lengths, :input), fate(lengths, :coupler), fate(lengths, :output))
  claim if kind == :crank_rocker { fates is (:spins, :rocks, :rocks) }
  claim if kind == :rocker_crank { fates is (:rocks, :rocks, :spins) }
  claim if kind == :double_crank { fates is (:spins, :spins, :spins) }
  claim if kind == :double_rocker { fates is (:rocks, :spins, :rocks) }
  claim if kind == :triple_rocker { fates is (:rocks, :rocks, :rocks) }
}

// A borderline linkage gets its special name just when it has that shape.
pub proof fn names_match_shapes(lengths: Lengths) {
  spec kind = classify(lengths)
  spec (a, b, c, d) = (lengths.ground, lengths.input, lengths.coupler, lengths.output)
  spec has_equal_opposites = a == c and b == d
  spec has_equal_neighbors = (a == b and c == d) or (b == c and d == a)
  claim (kind == :rhombus) == (has_equal_opposites and has_equal_neighbors)
  claim (kind == :parallelogram) == (has_equal_opposites and not has_equal_neighbors)
  claim (kind == :kite) == (has_equal_neighbors and not has_equal_opposites)
}
