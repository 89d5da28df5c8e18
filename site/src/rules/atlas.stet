// The map of motion types. It fixes the ground and the coupler, and has the input's length along x
// and the output's along y. Every border on it is straight, since each compares two sums of
// lengths.
import ./lengths { Length, Lengths, max_length, min_length }
import ./motion { Kind }
import ./vector { Vector }

// A sum of the four lengths, each of which is added or taken away. It's zero along a border.
pub data Border { ground: Int, input: Int, coupler: Int, output: Int }

fn Border.new(ground: Int, input: Int, coupler: Int, output: Int) -> Border {
  Border { ground, input, coupler, output }
}

fn Border.opposite(self) -> Border { Border(-@ground, -@input, -@coupler, -@output) }

fn Border.at(self, lengths: Lengths, point: Vector) -> F64 {
  F64(@ground * lengths.ground + @coupler * lengths.coupler)
    + F64(@input) * point.x
    + F64(@output) * point.y
}

// There are three ways to split four links into two pairs. Each has the input's pair taken away.
const pairings = [Border(-1, -1, 1, 1), Border(1, -1, -1, 1), Border(1, -1, 1, -1)]

// Each of these is above zero while one link is shorter than the other three together.
const closures = [
  Border(-1, 1, 1, 1), Border(1, -1, 1, 1), Border(1, 1, -1, 1), Border(1, 1, 1, -1),
]

// Whether the input's pair is the shorter one, when it's paired with each of the other links.
table kind_where(with_ground: Bool, with_coupler: Bool, with_output: Bool) -> Kind {
  true  | true  | true  => :crank_rocker
  true  | false | false => :double_crank
  false | true  | false => :double_rocker
  false | false | true  => :rocker_crank
  _     | _     | _     => :triple_rocker
}

// Off the borders, that table always agrees with Grashof's rule.
pub proof fn regions_have_their_kinds(lengths: Lengths) {
  spec half = lengths.total()
  spec kind = motion.classify(lengths)
  claim if not kind.is_borderline and kind != :no_loop {
    kind == kind_where(
      2 * (lengths.input + lengths.ground) < half,
      2 * (lengths.input + lengths.coupler) < half,
      2 * (lengths.input + lengths.output) < half,
    )
  }
}

// A convex piece of the map. Its corners go counterclockwise.
pub data Region { kind: Kind, corners: List<Vector> }

pub fn regions(ground: Length, coupler: Length) -> List<Region> {
  lengths = Lengths(ground, min_length, coupler, min_length)
  (low, high) = (F64(min_length), F64(max_length))
  var closed: List<Vector> = [
    Vector(low, low),
    Vector(high, low),
    Vector(high, high),
    Vector(low, high),
  ]
  var found = List<Region>()
  for border in closures {
    found.push(Region { kind: :no_loop, corners: clip(closed, border.opposite(), lengths) })
    closed = clip(closed, border, lengths)
  }

  for bits in 0..8 {
    sides = [bits & 1 != 0, bits & 2 != 0, bits & 4 != 0]
    var corners = closed
    for i, border in pairings {
      corners = clip(corners, if sides[i] { border } else { border.opposite() }, lengths)
    }

    found.push(Region { kind: kind_where(sides[0], sides[1], sides[2]), corners })
  }

  found.filter(region => region.area() > 0.0)
}

// The part of a convex polygon in which a border's sum isn't negative.
fn clip(corners: [Vector], border: Border, lengths: Lengths) -> List<Vector> {
  var kept = List<Vector>()
  for i, corner in corners {
    next = corners[(i + 1) % corners.size]
    (here, there) = (border.at(lengths, corner), border.at(lengths, next))
    if here >= 0.0 { kept.push(corner) }
    if here * there < 0.0 { kept.push(corner + (next - corner) * here / (here - there)) }
  }

  kept
}

pub fn Region.area(self) -> F64 {
  var doubled = 0.0
  for i, corner in @corners {
    doubled += corner.perpendicular().dot(@corners[(i + 1) % @corners.size])
  }

  doubled / 2.0
}

// The region's center of area.
pub fn Region.center(self) -> Vector {
  var moment = Vector {}
  for i, corner in @corners {
    next = @corners[(i + 1) % @corners.size]
    moment = moment + (corner + next) * corner.perpendicular().dot(next)
  }

  moment / (6.0 * @area())
}

// How far a point is inside the region's nearest edge. It's negative outside.
pub fn Region.depth(self, point: Vector) -> F64 {
  var depth = F64.infinity()
  for i, corner in @corners {
    edge = @corners[(i + 1) % @corners.size] - corner
    depth = min(depth, edge.perpendicular().dot(point - corner) / edge.length())
  }

  depth
}
