import test_tabs
import ../reader { Reader, open_chapter }
import ../rules/vector { Vector }

with test_tabs

// The map has two units to a millimeter, and its corner, at 10 mm each way, is at (44, 396).
fn units(input: Int, output: Int) -> Vector { Vector(F64(24 + 2 * input), F64(416 - 2 * output)) }

fn Reader.point_on_map(self, input: Int, output: Int) {
  point = units(input, output)
  @tab.point_at(@find(".map"), point.x, point.y)
}

test "the map starts with one region filled in, whose corners are where the sums say" {
  reader = open_chapter("mapping")
  expect reader.text(".legend h4") == "Found 1 of 11" and reader.count(".territory.found") == 1
  corners = reader.points(".territory.found path")
  expect corners.size == 3
  expect [units(10, 50), units(70, 110), units(10, 170)].all(corner => corners.has(corner))
  marker = Vector(reader.number(".marker", "cx"), reader.number(".marker", "cy"))
  expect marker == units(30, 85)
}

test "dragging the marker changes the linkage, and fills in what it finds" {
  reader = open_chapter("mapping")
  reader.grab(".marker")
  reader.point_on_map(150, 140)
  reader.tab.pointer_up()
  reader.point_on_map(100, 20)
  reader.expect_lengths(Lengths(110, 150, 70, 140))
  expect reader.text(".verdict h3") == "Double-rocker"
    and reader.texts(".sum b") == ["220 mm", "250 mm"]
  expect reader.texts(".legend .found") == ["Crank-rocker", "Double-rocker"]
  expect reader.count(".territory.found.kind-double_rocker") == 1
}

test "the arrow keys cross a border a millimeter at a time, and the border is named" {
  reader = open_chapter("mapping")
  reader.set(:input, 44)
  var names = List<Text>()
  for key in ["right", "right", "up", "up"] {
    reader.tab.press_in(reader.find(".map"), key)
    names.push(reader.text(".verdict header > *"))
  }

  expect names
    == ["Change-point Borderline", "Triple-rocker", "Change-point Borderline", "Crank-rocker"]
}

test "each name in the list leads to a linkage of that type" {
  reader = open_chapter("mapping")
  for kind in Kind.all {
    reader.click(kind.title)
    expect reader.text(".verdict h3") == kind.title
  }

  expect reader.text(".legend h4") == "Found 11 of 11"
    and reader.count(".territory:not(.found)") == 0
  expect reader.texts(".sum > span") == ["Longest", "The other three"]
  expect reader.texts(".sum b") == ["110 mm", "110 mm"]
  reader.click("Kite")
  expect reader.text(".verdict p").ends_with("The input and coupler can spin.")
}
