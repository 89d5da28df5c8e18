// Maps the mechanism's millimeters, with y up, to the picture's units, with y down.
import ../rules/vector { Vector }

pub const width = 640.0
pub const height = 440.0

// This margin leaves room for the links' labels.
pub const label_room = 52.0

pub data Camera { center: Vector, zoom: F64 }

// The closest view that has all of these points.
pub fn Camera.fitting(points: [Vector], closest: F64 = 3.4, margin: F64 = label_room) -> Camera {
  var low = points.first() else Vector {}
  var high = low
  for point in points {
    low = Vector(min(low.x, point.x), min(low.y, point.y))
    high = Vector(max(high.x, point.x), max(high.y, point.y))
  }

  across = (width - 2.0 * margin) / max(high.x - low.x, 1.0)
  down = (height - 2.0 * margin) / max(high.y - low.y, 1.0)
  Camera { center: (low + high) / 2.0, zoom: min(min(across, down), closest) }
}

pub fn Camera.place(self, point: Vector) -> Vector {
  offset = (point - @center) * @zoom
  Vector(width / 2.0 + offset.x, height / 2.0 - offset.y)
}

// Eases toward another view, and arrives once the rest of the way is too short to see.
pub fn Camera.toward(self, goal: Camera, seconds: F64) -> Camera {
  pan = goal.center - @center
  if pan.length() * @zoom < 0.5 and (goal.zoom / @zoom - 1.0).abs() < 0.002 { return goal }
  share = 1.0 - (-seconds / 0.1).exp()
  Camera { center: @center + pan * share, zoom: @zoom + (goal.zoom - @zoom) * share }
}

// How far a pointer has just moved, in millimeters. The event has to be the whole picture's.
pub fn Camera.motion(self, event: PointerEvent) -> Vector {
  Vector(event.dx, -event.dy) * (width / event.width / @zoom)
}

// An SVG path through the points.
pub fn Camera.path(self, points: [Vector]) -> Text {
  if points.is_empty() { "" } else { "M" + points.map(point => pair(@place(point))).join("L") }
}

pub fn pair(point: Vector) -> Text { "{point.x.to_fixed(2)} {point.y.to_fixed(2)}" }

test "a tall shape fills the picture's height, the right way up" {
  camera = Camera.fitting([Vector(0.0, -68.0), Vector(50.0, 100.0)])
  expect camera.path([Vector(25.0, 100.0), Vector(0.0, -68.0)]) == "M320.00 52.00L270.00 388.00"
}
