// A point or a direction in the plane. In the mechanism, it's in millimeters with y pointing up.
pub data Vector { x: F64 = 0.0, y: F64 = 0.0 }
pub Vector is vector

pub fn Vector.new(x: F64, y: F64) -> Vector { Vector { x, y } }

// The unit vector at this angle, counterclockwise from the x axis.
pub fn heading(degrees: F64) -> Vector {
  Vector { x: degrees.to_radians().cos(), y: degrees.to_radians().sin() }
}

pub fn Vector.length(self) -> F64 { @x.hypot(@y) }
pub fn Vector.degrees(self) -> F64 { @y.atan2(@x).to_degrees() }
pub fn Vector.dot(self, other: Vector) -> F64 { @x * other.x + @y * other.y }

// The same vector after a quarter turn counterclockwise.
pub fn Vector.perpendicular(self) -> Vector { Vector { x: -@y, y: @x } }

// The turn from one angle to another by the shorter way, from -180 to 180 degrees.
pub fn turn_between(from: F64, to: F64) -> F64 { (to - from + 180.0).floor_mod(360.0) - 180.0 }

expect turn_between(350.0, 10.0) == 20.0
expect turn_between(-170.0, 170.0) == -20.0

// Points along an arc, at most two degrees apart.
pub fn arc(center: Vector, radius: F64, from: F64, to: F64) -> List<Vector> {
  steps = ((to - from).abs() / 2.0).ceil().to_int_clamped(1, 180)
  List.filled_by(
    steps + 1,
    i => center + heading(from + (to - from) * F64(i) / F64(steps)) * radius,
  )
}
