import test_tabs { css }
import ../reader { Reader, is_at, open_chapter }
import ../rules/graph { distance_from }
import ../rules/lengths { Lengths }

with test_tabs

// Where the two axes have this label.
fn Reader.tick(self, label: Str) -> Vector {
  x = @tab.attribute(css("{@scope} .chart .across", text: label), "x")?.to_float()
  y = @tab.attribute(css("{@scope} .chart .up", text: label), "y")?.to_float()
  Vector(x else panic("no input is labeled {label}"), y else panic("no output is labeled {label}"))
}

// The angles at some points of the chart, with its own labels as the rulers.
fn Reader.read_off(self, points: [Vector]) -> List<Vector> {
  (zero, span) = (@tick("0°"), @tick("360°") - @tick("0°"))
  points.map(point => Vector((point.x - zero.x) / span.x, (point.y - zero.y) / span.y) * 360.0)
}

fn Reader.dot(self, selector: Str) -> Vector {
  @read_off([Vector(@number(".chart {selector}", "cx"), @number(".chart {selector}", "cy"))])[0]
}

// The unbroken pieces of a curve.
fn Reader.lines(self, selector: Str) -> List<List<Vector>> {
  points = @read_off(@points(selector))
  var lines = List<List<Vector>>(), start = 0
  for piece in @attribute(selector, "d")[1..].split('M') {
    end = start + piece.split('L').list().size
    lines.push(points[start..end])
    start = end
  }

  lines
}

test "the marker and the limit positions are on the bold curve" {
  reader = open_chapter("timing")
  expect reader.texts(".chart .axis") == ["Angle of the input", "Angle of the output"]
  for (selector, input, output) in [
    (".now", 70.0, 78.6), (".stretched circle", 29.5, 67.6), (".folded circle", 232.6, 136.0),
  ] {
    expect is_at(reader.dot(selector), input, output)
    expect distance_from(reader.lines(".bold"), Vector(input, output)) < 0.1
  }

  expect distance_from(reader.lines(".pale"), Vector(70.0, 234.3)) < 0.1
  reader.turn("clockwise", 6)
  expect is_at(reader.dot(".now"), 340.0, 93.3)
}

test "repinning the elbow swaps the curves, and moves the marks to the new bold one" {
  reader = open_chapter("timing")
  (bold, pale) = (reader.lines(".bold"), reader.lines(".pale"))
  reader.click("Pin the elbow on the other side")
  expect reader.lines(".bold") == pale and reader.lines(".pale") == bold
  expect is_at(reader.dot(".now"), 70.0, 234.3)
  expect is_at(reader.dot(".stretched circle"), 330.5, 292.4)
  expect is_at(reader.dot(".folded circle"), 127.4, 224.0)
}

test "a double-crank's curves leave the top and come in at the bottom, with no line between" {
  reader = open_chapter("timing")
  reader.set_all(Lengths(60, 130, 110, 110))
  for selector in [".bold", ".pale"] {
    [first, second] = reader.lines(selector) else panic("the curve isn't in two pieces")
    expect is_at(first[first.size - 1], second[0].x, 360.0) and second[0].y == 0.0
    expect is_at(second[second.size - 1] - first[0], 360.0, 0.0)
  }
}

test "the chart is empty where the input can't reach" {
  reader = open_chapter("timing")
  reader.set_all(Lengths(100, 85, 70, 80))
  for selector in [".bold", ".pale"] {
    [first, second] = reader.lines(selector) else panic("the curve isn't in two pieces")
    expect is_at(first[first.size - 1], 108.1, 147.4) and is_at(second[0], 251.9, 212.6)
    expect not (first + second).any(point => 108.1 < point.x < 251.9)
  }
}

test "there's no chart of a jammed linkage, or of one with no loop" {
  reader = open_chapter("timing")
  reader.set_all(Lengths(each(150, 151), 40, 60, 50))
  expect reader.count(".chart svg") == 0
  expect reader.text(".chart") == "Nothing can move, so there's nothing to chart."
}
