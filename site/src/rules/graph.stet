// The output's angle against the input's. A point's x is the input's angle and its y is the
// output's, both in degrees from 0 to 360.
import ./circuit { Leg }
import ./lengths { Lengths }
import ./mechanism { Mechanism }
import ./pose { Assembly, Half }
import ./travel { inner_limit, outer_limit }
import ./vector { Vector, turn_between }

// Points that are within this many degrees of each other differ only by rounding.
const same_point = 1e-4

// Names one assembly's curve. It stays the same as the input turns, so a view can keep its lines.
// An input between two dead points on one side of the ground line can't reach the other side.
pub data Graph { lengths: Lengths, assembly: Assembly, out_of_reach: Half? }

pub fn Graph.new(mechanism: Mechanism) -> Graph {
  lengths = mechanism.lengths
  is_confined =
    inner_limit(lengths).stop == :dead_point and outer_limit(lengths).stop == :dead_point
  out_of_reach = if is_confined { some(mechanism.half.other()) } else { none }
  Graph { lengths, assembly: mechanism.assembly, out_of_reach }
}

pub fn Graph.twin(self) -> Graph { Graph { ..self, assembly: @assembly.other() } }

// The unbroken pieces of the curve, from left to right. A linkage that can't move has none.
pub fn Graph.lines(self) -> List<List<Vector>> {
  if @lengths.slack() <= 0 { return [] }
  (above, below) = (@outward_points(:above), @outward_points(:below).reversed())
  if outer_limit(@lengths).stop == :dead_point {
    cut_at_edges(above) + cut_at_edges(below)
  } else {
    cut_at_edges(above + below)
  }
}

fn Graph.outward_points(self, half: Half) -> List<Vector> {
  if @out_of_reach == half { return [] }
  circuit.outward_poses(@lengths, Leg { half, assembly: @assembly }).map(pose => {
    opening = pose.tip.degrees().abs()
    Vector(if half == :above { opening } else { 360.0 - opening }, pose.output_degrees())
  })
}

// Where the output passes 360 degrees, one line runs on to that edge, and the next starts from the
// opposite edge.
fn cut_at_edges(points: [Vector]) -> List<List<Vector>> {
  var lines = List<List<Vector>>(), line = List<Vector>()
  for point in points {
    if line.last() is some(last) and (point.y - last.y).abs() > 180.0 {
      (leaving, entering) = if last.y > point.y { (360.0, 0.0) } else { (0.0, 360.0) }
      (before, after) = (leaving - last.y, point.y - entering)
      x = last.x + (point.x - last.x) * before / (before + after)
      line.push(Vector(x, leaving))
      lines.push(replace(edit line, [Vector(x, entering)]))
    }

    line.push(point)
  }

  lines.push(line)

  // A curve that starts or ends on an edge would leave a dot on the opposite one.
  lines.filter(each => each.any(point => (point - each[0]).length() > same_point))
}

// The mechanism's place on its curve. An output that points right is at both 0 and 360 degrees, so
// there it's at whichever one the curve reaches.
pub fn marker(mechanism: Mechanism, lines: [List<Vector>]) -> Vector? {
  here = Vector(mechanism.degrees(), (try mechanism.pose()).output_degrees())
  for line in lines {
    for end in [line[0], line[line.size - 1]] {
      if (end.x - here.x).hypot(turn_between(end.y, here.y)) < same_point { return end }
    }
  }

  here
}
