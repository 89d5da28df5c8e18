import test_tabs
import ../reader { Reader, is_at, open_chapter }

with test_tabs

// The angles of the input that a shaded wedge starts and ends at.
fn Reader.wedge(self, number: Int, ground: Int) -> (Text, Text) {
  edge = @measure(".band:nth-child({number} of .poor)", ground)[1..].map(point => point.degrees())
  (edge[0].abs().to_fixed(0), edge[edge.size - 1].abs().to_fixed(0))
}

// The diagonal is 64.8 mm when the elbow is at 40 degrees, and 173.9 mm at 140. The input makes it
// that long at 13.0 and 153.7 degrees.
test "the shading covers the angles of the input at which the elbow is outside 40 to 140 degrees" {
  reader = open_chapter("pushing")
  expect reader.count(".band.poor") == 4
  expect reader.wedge(1, 120) == ("0", "13") and reader.wedge(2, 120) == ("154", "180")
  expect reader.wedge(3, 120) == ("180", "154") and reader.wedge(4, 120) == ("13", "0")
  reader.click("Smooth")
  expect reader.count(".band.poor") == 0 and reader.count(".band.good") == 2
}

test "the reading, the arrow and the chart agree on the angle at the elbow" {
  reader = open_chapter("pushing")
  reader.set_all(Lengths(80, 60, 80, 60))
  reader.tab.press_in(reader.labeled("Input angle"), "shift+up")
  expect reader.texts(".reading header > *") == ["90.0° at the elbow", "Good"]
  expect reader.text(".reading p") == "The turning force is 100% of the push."

  // In a parallelogram, the elbow's angle is the input's.
  reader.turn("counterclockwise", 4)
  expect reader.texts(".reading header > *") == ["150.0° at the elbow", "Poor"]
  expect reader.text(".reading p") == "The turning force is 50% of the push."
  expect is_at(reader.points(".link-output .shaft")[1], 32.0, 0.0)
    and reader.count(".corner.poor") == 1

  // The output points at 150 degrees, so it's turned toward 60. SVG's angles go clockwise.
  expect reader.attribute(".link-output .arrow", "transform").contains("rotate(-60.0)")
  expect reader.number(".now", "cx").is_near(105.0, 0.01)
  expect reader.number(".now", "cy").is_near(18.0, 0.01)
  for point in reader.points(".chart .line") {
    input = point.x * 360.0 / 252.0
    expect (180.0 - point.y * 180.0 / 108.0).is_near(min(input, 360.0 - input), 0.05)
  }
}

test "no force passes at a dead point, and there's no reading without a loop" {
  reader = open_chapter("pushing")
  reader.click("Stalling")
  reader.turn("counterclockwise", 4)
  expect reader.text(".reading p") == "The turning force is 0% of the push."
  reader.set_all(Lengths(200, 20, 20, 20))
  expect reader.count(".reading") == 0 and reader.count(".chart") == 0
}

test "the reading never disagrees with its badge, at the limits or just beyond them" {
  reader = open_chapter("pushing")

  // By the law of cosines, this elbow is at 39.96 degrees.
  reader.set_all(Lengths(120, 58, 167, 190))
  expect reader.texts(".reading header > *") == ["39.9° at the elbow", "Poor"]

  reader.set_all(Lengths(80, 60, 80, 60))
  reader.turn("counterclockwise", 4)
  expect reader.texts(".reading header > *") == ["140.0° at the elbow", "Good"]
}
