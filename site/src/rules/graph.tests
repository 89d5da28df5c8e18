import ./mechanism { Coarse, Direction, coarse_lengths }
import ./strokes { assembled }
import ./vector { heading }

// How far a point is from the nearest part of any of the lines.
pub fn distance_from(lines: [List<Vector>], point: Vector) -> F64 {
  var least = F64.infinity()
  for line in lines {
    for i in 1..line.size {
      (step, offset) = (line[i] - line[i - 1], point - line[i - 1])
      share = (offset.dot(step) / max(step.dot(step), 1e-30)).clamp(0.0, 1.0)
      least = min(least, (offset - step * share).length())
    }
  }

  least
}

// Every point's two angles close the loop in this assembly, and no line leaps across the chart.
fn expect_only_real_positions(graph: Graph) {
  Lengths { ground, input, coupler, output } = graph.lengths
  pivot = Vector(F64(ground), 0.0)
  for line in graph.lines() {
    for i, point in line {
      (tip, elbow) = (heading(point.x) * F64(input), pivot + heading(point.y) * F64(output))
      leftward = (elbow - tip).perpendicular().dot(pivot - elbow)
      expect (elbow - tip).length().is_near(F64(coupler), 0.2)
      expect if graph.assembly == :left { leftward > -20.0 } else { leftward < 20.0 }
      expect 0.0 <= point.x <= 360.0 and 0.0 <= point.y <= 360.0
      if i == 0 { continue }
      expect -same_point < point.x - line[i - 1].x < 2.0 and (point.y - line[i - 1].y).abs() < 45.0
    }
  }
}

// Wherever the input is turned, at its stops too, the marker is on the curve.
fn expect_curve_follows(lengths: Lengths, start: u16, assembly: Assembly) {
  if lengths.slack() <= 0 { return }
  var mechanism = assembled(lengths, F64(start % 360), assembly)
  graph = Graph(mechanism)
  expect_only_real_positions(graph)
  lines = graph.lines()
  for direction in Direction.all {
    for _ in 0..10 {
      mechanism.turn(direction, 37.0)
      here = marker(mechanism, lines) else panic("the loop closes")
      expect Graph(mechanism) == graph and distance_from(lines, here) < 0.1
    }
  }
}

test "the curve is where the linkage goes" (lengths: Lengths, start: u16, assembly: Assembly) {
  expect_curve_follows(lengths, start, assembly)
}

test "that holds in borderline cases too" (
  sizes: (Coarse, Coarse, Coarse, Coarse),
  start: u16,
  assembly: Assembly,
) {
  expect_curve_follows(coarse_lengths(sizes), start, assembly)
}

test "it holds where the tip only just misses the output's pivot, and the output whips round" {
  expect_curve_follows(
    each(Lengths(200, 199, 200, 200), Lengths(199, 200, 10, 11), Lengths(200, 200, 200, 199)),
    0,
    each(Assembly.right, Assembly.left),
  )
}

test "a parallelogram's curves reach the corners, and leave no dot in the opposite ones" {
  graph = Graph(Mechanism(Lengths(100, 40, 100, 40), 70.0))
  expect graph.lines().size == 1 and graph.twin().lines().size == 1
}

test "an input that rocks on one side of the ground line has no curve on the other" {
  (start, least, most) = each((60.0, 47.15, 73.74), (300.0, 286.26, 312.85))
  graph = Graph(Mechanism(Lengths(100, 100, 100, 20), start))
  inputs = (graph.lines() + graph.twin().lines()).flat_map(line => line.map(point => point.x))
  expect (inputs.min() else 0.0).is_near(least, 0.01)
    and (inputs.max() else 0.0).is_near(most, 0.01)
}
