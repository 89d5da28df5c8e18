// A pen that's fixed to the coupler.
import ./pose { Pose }
import ./vector { Vector }

pub const along_range = (-100, 200)
pub const across_range = (-120, 120)

// Both are percentages of the coupler's length, so the pen keeps its place as that's stretched.
// `along` runs from the input's tip toward the elbow, and `across` goes to the left of that.
pub data Pen { along: Int, across: Int }

pub fn Pen.new(along: Int, across: Int) -> Pen { Pen { along, across } }

pub fn Pen.point(self, pose: Pose) -> Vector {
  coupler = pose.elbow - pose.tip
  pose.tip + (coupler * F64(@along) + coupler.perpendicular() * F64(@across)) / 100.0
}

pub fn Pen.curve(self, poses: [Pose]) -> List<Vector> { poses.map(pose => @point(pose)) }

// The pen within range that's nearest to a point.
pub fn Pen.nearest(pose: Pose, point: Vector) -> Pen {
  offset = (point - pose.tip) * (100.0 / F64(pose.lengths.coupler))
  direction = pose.direction(:coupler)
  Pen {
    along: offset.dot(direction).round().to_int_clamped(along_range.0, along_range.1),
    across: offset.dot(direction.perpendicular())
      .round()
      .to_int_clamped(across_range.0, across_range.1),
  }
}
