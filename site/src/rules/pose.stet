// Where the four pins are.
//
// The input's pivot is at the origin, and the output's is along the x axis. The diagonal from the
// input's tip to the output's pivot cuts the loop into two triangles. A pose is built from that
// diagonal's length with no trigonometry, so the prover can follow every rounding.
import ./lengths { Lengths, Link }
import ./triangle { is_side, is_triangle, is_unit }
import ./vector { Vector }

// The way that the loop turns at the elbow, going from the input's tip to the output's pivot.
pub table Assembly | title: Str {
  right            | "right-hand"
  left             | "left-hand"
}

pub fn Assembly.other(self) -> Assembly {
  if self == :right { :left } else { :right }
}

// The side of the ground line that the input's tip is on.
pub type Half = above | below

pub fn Half.other(self) -> Half {
  if self == :above { :below } else { :above }
}

// The tip joins the input to the coupler, and the elbow joins the coupler to the output.
pub type Pose {
  pub readonly lengths: Lengths,
  pub readonly tip: Vector,
  pub readonly elbow: Vector,
}
  claim has_length(@tip.x, @tip.y, F64(@lengths.input))
  claim has_length(@elbow.x - @tip.x, @elbow.y - @tip.y, F64(@lengths.coupler))
  claim has_length(@elbow.x - F64(@lengths.ground), @elbow.y, F64(@lengths.output))

// This compares squares. For the shortest link, it allows a thousandth of a millimeter of error.
spec fn has_length(x: F64, y: F64, length: F64) -> Bool {
  (x * x + y * y - length * length).abs() <= 0.0199
}

// The elbow is on that assembly's side of the diagonal, or else on the diagonal itself.
pub spec fn Pose.is_in(self, assembly: Assembly) -> Bool {
  area = rightward_area(F64(@lengths.ground), @tip, @elbow)
  if assembly == :right { area >= -0.01 } else { area <= 0.01 }
}

// Twice the area between the coupler, the output and the diagonal. A left turn makes it negative.
spec fn rightward_area(ground: F64, tip: Vector, elbow: Vector) -> F64 {
  tip.y * (elbow.x - ground) - (tip.x - ground) * elbow.y
}

pub fn shortest_diagonal(lengths: Lengths) -> Int {
  max((lengths.ground - lengths.input).abs(), (lengths.coupler - lengths.output).abs())
}

pub fn longest_diagonal(lengths: Lengths) -> Int {
  min(lengths.ground + lengths.input, lengths.coupler + lengths.output)
}

// The pose whose diagonal is as near to `wanted` as the links allow.
pub fn Pose.new(lengths: Lengths, wanted: F64, half: Half, assembly: Assembly) -> Pose {
  require lengths.slack() >= 0, wanted.is_finite()
  claim result.lengths == lengths
  claim result.is_in(assembly)

  diagonal = wanted.clamp(F64(shortest_diagonal(lengths)), F64(longest_diagonal(lengths)))
  (ground, input) = (F64(lengths.ground), F64(lengths.input))
  (coupler, output) = (F64(lengths.coupler), F64(lengths.output))
  axis = triangle.diagonal_axis(ground, input, diagonal, half == :above)
  corner = triangle.corner(output, coupler, diagonal, assembly == :right)

  proof tip_fits(ground, input, diagonal, axis)
  proof elbow_fits(ground, coupler, output, diagonal, axis, corner.x, corner.y)
  Pose {
    lengths,
    tip: place(ground, axis, diagonal, 0.0),
    elbow: place(ground, axis, corner.x, corner.y),
  }
}

// Goes from the output's pivot along the diagonal, and then to the right of it.
fn place(ground: F64, axis: Vector, along: F64, across: F64) -> Vector {
  Vector { x: ground + along * axis.x + across * axis.y, y: along * axis.y - across * axis.x }
}

pub fn Pose.output_pivot(self) -> Vector { Vector { x: F64(@lengths.ground) } }

// A link's two pins. The input and the output start at their pivots, and the coupler at the tip.
pub fn Pose.ends(self, link: Link) -> (Vector, Vector) {
  match link {
    :ground => (Vector {}, @output_pivot())
    :input => (Vector {}, @tip)
    :coupler => (@tip, @elbow)
    :output => (@output_pivot(), @elbow)
  }
}

// The unit vector from a link's first pin to its second.
pub fn Pose.direction(self, link: Link) -> Vector {
  (start, end) = @ends(link)
  (end - start) / F64(@lengths.get(link))
}

// The output's angle counterclockwise from pointing right, from 0 up to 360.
pub fn Pose.output_degrees(self) -> F64 { @direction(:output).degrees().floor_mod(360.0) }

// How far the pin that moves most has to go.
pub fn Pose.distance_to(self, other: Pose) -> F64 {
  max((@tip - other.tip).length(), (@elbow - other.elbow).length())
}

proof fn tip_fits(ground: F64, input: F64, diagonal: F64, axis: Vector) {
  require is_triangle(ground, input, diagonal), is_unit(axis)
  require triangle.aims_at_tip(ground, input, diagonal, axis)

  spec tip = place(ground, axis, diagonal, 0.0)
  claim has_length(tip.x, tip.y, input)
}

proof fn elbow_fits(
  ground: F64,
  coupler: F64,
  output: F64,
  diagonal: F64,
  axis: Vector,
  x: F64,
  y: F64,
) {
  require is_side(ground), is_side(coupler), is_side(output), 0.0 <= diagonal <= 400.0
  require is_unit(axis), triangle.is_corner(output, coupler, diagonal, x, y)

  spec tip = place(ground, axis, diagonal, 0.0)
  spec elbow = place(ground, axis, x, y)
  claim has_length(elbow.x - ground, elbow.y, output)
  claim has_length(elbow.x - tip.x, elbow.y - tip.y, coupler)
  claim if y >= 0.0 { rightward_area(ground, tip, elbow) >= -0.01 }
  claim if y <= 0.0 { rightward_area(ground, tip, elbow) <= 0.01 }
}
