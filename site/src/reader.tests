// Helpers with which page tests use one chapter, and read its drawing back.
import test_tabs { BrowserTab, css, open_tab }
import ./figure/camera
import ./rules/lengths { Lengths, Link }
import ./rules/vector { Vector }

pub data Reader { tab: BrowserTab, scope: Text }

pub fn open_chapter(name: Str) -> Reader { Reader { tab: open_tab("/"), scope: "#chapter-{name}" } }

pub fn Reader.find(self, selector: Str) -> Text { css("{@scope} {selector}") }
pub fn Reader.texts(self, selector: Str) -> List<Text> { @tab.texts(@find(selector)) }
pub fn Reader.text(self, selector: Str) -> Text { @texts(selector).join(" ") }
pub fn Reader.count(self, selector: Str) -> Int { @tab.count(@find(selector)) }
pub fn Reader.labeled(self, label: Str) -> Text { @find("[aria-label='{label}']") }

pub fn Reader.button(self, text: Str) -> Text { css("{@scope} button", text: text) }
pub fn Reader.click(self, text: Str) { @tab.click(@button(text)) }

// Each press turns the input by 15 degrees.
pub fn Reader.turn(self, direction: Str, presses: Int) {
  for _ in 0..presses { @tab.click(@labeled("Turn {direction}")) }
}

pub fn Reader.attribute(self, selector: Str, name: Str) -> Text {
  @tab.attribute(@find(selector), name) else panic("{selector} has no {name}")
}

pub fn Reader.number(self, selector: Str, name: Str) -> F64 {
  @attribute(selector, name).to_float() else panic("{selector}'s {name} isn't a number")
}

pub fn Reader.set(self, link: Link, length: Int) {
  @tab.type(@labeled("{link.title} length"), "{length}")
}

pub fn Reader.set_all(self, lengths: Lengths) {
  for link in Link.all { @set(link, lengths.get(link)) }
}

// The points of a path of straight lines, in the picture's units.
pub fn Reader.points(self, selector: Str) -> List<Vector> {
  numbers = @attribute(selector, "d")
    .replace("M", " ")
    .replace("L", " ")
    .replace("Z", " ")
    .words()
    .list()
    .map(word => word.to_float() else panic("{selector} isn't made of straight lines"))
  List.filled_by(numbers.size / 2, i => Vector(numbers[2 * i], numbers[2 * i + 1]))
}

// A path's points in millimeters from the input's pivot, with the drawn ground as the ruler.
pub fn Reader.measure(self, selector: Str, ground: Int) -> List<Vector> {
  ruler = @points(".linkage .link-ground .bar")
  scale = F64(ground) / (ruler[1].x - ruler[0].x)
  @points(selector).map(point => Vector(point.x - ruler[0].x, ruler[0].y - point.y) * scale)
}

pub fn Reader.bar(self, link: Link, ground: Int) -> List<Vector> {
  @measure(".linkage .link-{link.name} .bar", ground)
}

// Where a point of the mechanism is on the stage, in pixels.
pub fn Reader.pixels(self, point: Vector, ground: Int) -> Vector {
  ruler = @points(".linkage .link-ground .bar")
  units = ruler[0] + Vector(point.x, -point.y) * ((ruler[1].x - ruler[0].x) / F64(ground))
  units * (@tab.bounding_box(@find(".stage")).width / camera.width)
}

// The middle of a handle, in the stage's pixels.
pub fn Reader.middle_of(self, selector: Str) -> Vector {
  (box, stage) = (@tab.bounding_box(@find(selector)), @tab.bounding_box(@find(".stage")))
  Vector(box.x + box.width / 2.0 - stage.x, box.y + box.height / 2.0 - stage.y)
}

// This first scrolls the whole picture into the window, so that a drag can go anywhere in it.
pub fn Reader.grab(self, selector: Str) {
  @tab.hover(@find(".controls"))
  @tab.hover(@find(selector))
  @tab.pointer_down()
}

pub fn Reader.move_to(self, point: Vector, ground: Int) {
  pixels = @pixels(point, ground)
  @tab.point_at(@find(".stage"), pixels.x, pixels.y)
}

pub fn is_at(point: Vector, x: F64, y: F64) -> Bool { (point - Vector(x, y)).length() < 0.1 }

// The drawn bars have these lengths, and meet end to end.
pub fn Reader.expect_lengths(self, lengths: Lengths) {
  bars = Link.all.map(link => @bar(link, lengths.ground))
  for i, link in Link.all {
    expect (bars[i][1] - bars[i][0]).length().is_near(F64(lengths.get(link)), 0.1)
  }

  [ground, input, coupler, output] = bars else panic("there are four links")
  expect input[0] == ground[0] and coupler[0] == input[1]
  expect output[0] == ground[1] and output[1] == coupler[1]
}
