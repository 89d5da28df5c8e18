// The triangles that the diagonal cuts the loop into, with bounds on their rounding.
//
// The diagonal runs from the output's pivot to the input's tip. Each triangle has a `near` side
// that starts at that pivot, and a `far` side that ends at that tip.
import ./vector { Vector }

pub spec fn is_side(length: F64) -> Bool { 10.0 <= length <= 200.0 }

pub spec fn is_triangle(near: F64, far: F64, diagonal: F64) -> Bool {
  is_side(near)
    and is_side(far)
    and 0.0 <= diagonal <= 400.0
    and near - far <= diagonal
    and far - near <= diagonal
    and diagonal <= near + far
    and (near == far or diagonal >= 1.0)
}

// The point (x, y) is `near` from one end of the diagonal, and `far` from the other.
pub spec fn is_corner(near: F64, far: F64, diagonal: F64, x: F64, y: F64) -> Bool {
  -201.0 <= x <= 201.0
    and -201.0 <= y <= 201.0
    and (x * x + y * y - near * near).abs() <= 3e-6
    and (x * x + y * y - 2.0 * x * diagonal + diagonal * diagonal - far * far).abs() <= 5e-6
}

pub spec fn is_unit(axis: Vector) -> Bool {
  axis.x.abs() <= 1.001
    and axis.y.abs() <= 1.001
    and (axis.x * axis.x + axis.y * axis.y - 1.0).abs() <= 3e-8
}

// The law of cosines holds at the output's pivot.
pub spec fn aims_at_tip(ground: F64, input: F64, diagonal: F64, axis: Vector) -> Bool {
  (ground * ground + 2.0 * ground * axis.x * diagonal + diagonal * diagonal - input * input).abs()
    <= 1e-7
}

// The third corner, with x measured along the diagonal and y to the right of it.
pub fn corner(near: F64, far: F64, diagonal: F64, is_right: Bool) -> Vector {
  proved require is_triangle(near, far, diagonal)
  claim is_corner(near, far, diagonal, result.x, result.y)
  claim if is_right { result.y >= 0.0 } else { result.y <= 0.0 }

  along = foot(near, far, diagonal)
  across = height(near, along)
  Vector { x: along, y: if is_right { across } else { -across } }
}

// The diagonal's direction, with the input's tip above the ground line or below it.
pub fn diagonal_axis(ground: F64, input: F64, diagonal: F64, is_above: Bool) -> Vector {
  proved require is_triangle(ground, input, diagonal)
  claim is_unit(result)
  claim aims_at_tip(ground, input, diagonal, result)

  along = foot(ground, input, diagonal)
  rise = height(ground, along) / ground
  Vector { x: -along / ground, y: if is_above { rise } else { -rise } }
}

fn foot(near: F64, far: F64, diagonal: F64) -> F64 {
  proved require is_triangle(near, far, diagonal)
  claim result.abs() <= near + 5e-9
  claim (near * near - 2.0 * result * diagonal + diagonal * diagonal - far * far).abs() <= 1e-8

  // A kite can fold until its diagonal is zero, so equal sides mustn't divide by it.
  if near == far { return diagonal / 2.0 }
  proof squares_keep_order((near - diagonal).abs(), far)
  (near * near - far * far + diagonal * diagonal) / (2.0 * diagonal)
}

fn height(near: F64, along: F64) -> F64 {
  proved require is_side(near), along.abs() <= near + 5e-9
  claim 0.0 <= result <= 201.0
  claim (along * along + result * result - near * near).abs() <= 2.5e-6

  // Where the triangle is flat, rounding can leave this just below zero.
  max(near * near - along * along, 0.0).sqrt()
}

proof fn squares_keep_order(small: F64, large: F64) {
  require 0.0 <= small <= 600.0, 0.0 <= large <= 600.0, small <= large + 1e-12
  claim small * small <= large * large + 2e-9
}
