import test_tabs { wait }
import ../reader { Reader, is_at, open_chapter }
import ../rules/vector { Vector }

with test_tabs

// A rectangle of 80 by 60 mm. Its elbow's mirror image in the diagonal is at (22.4, -16.8).
fn open_rectangle() -> Reader {
  reader = open_chapter("assemblies")
  reader.set_all(Lengths(80, 60, 80, 60))
  for _ in 0..2 {
    reader.tab.press_in(reader.labeled("Input angle"), "shift+up")
  }

  reader
}

test "pinning the elbow on the other side swaps the linkage with its pale twin, and says so" {
  reader = open_rectangle()
  expect is_at(reader.bar(:coupler, 80)[1], 80.0, 60.0)
  expect is_at(reader.measure(".twin.link-coupler", 80)[1], 22.4, -16.8)
  reader.click("Pin the elbow on the other side")
  expect is_at(reader.bar(:coupler, 80)[1], 22.4, -16.8)
  expect is_at(reader.measure(".twin.link-output", 80)[1], 80.0, 60.0)
  expect reader.texts(".switched > *")
    == ["In its left-hand assembly", "Switch 1: the elbow was pinned on the other side"]
}

test "the assembly survives being pulled apart, and an example that changes it says so" {
  reader = open_rectangle()
  reader.click("Pin the elbow on the other side")
  reader.set_all(Lengths(200, 10, 10, 10))
  expect reader.tab.is_disabled(reader.button("Pin the elbow on the other side"))
  reader.set_all(Lengths(80, 60, 80, 60))
  expect is_at(reader.bar(:coupler, 80)[1], 22.4, -16.8)
  reader.click("Dead points")
  expect reader.texts(".switched > *")
    == ["In its right-hand assembly", "Switch 2: a new example was set up"]
}

test "each example meets the stop that it's named for" {
  reader = open_chapter("assemblies")
  for (title, stop) in [
    ("They never meet", ""), ("Dead points", "Dead point."), ("Change points", "Change point."),
  ] {
    reader.click(title)
    reader.turn("counterclockwise", 24)
    expect reader.text(".situation b") == stop
  }
}

test "starting this motor stops the one in another chapter" {
  bars = open_chapter("bars")
  assemblies = Reader { ..bars, scope: "#chapter-assemblies" }
  bars.click("Run")
  assemblies.click("Run")
  expect (bars.text(".run"), assemblies.text(".run")) == ("Run", "Pause")
  bars.turn("clockwise", 1)
  expect assemblies.text(".run") == "Pause"
}

test "both circles pass through both elbows" {
  reader = open_chapter("assemblies")
  for link in ["coupler", "output"] {
    circle = ".reach.link-{link}"
    center = Vector(reader.number(circle, "cx"), reader.number(circle, "cy"))
    for bar in [".link-coupler .bar", ".twin.link-coupler"] {
      expect (reader.points(bar)[1] - center).length().is_near(reader.number(circle, "r"), 0.02)
    }
  }
}

test "a switch is announced even if an example with no loop comes in between" {
  reader = open_chapter("bars")
  reader.click("A long input")
  reader.turn("counterclockwise", 6)
  reader.click("Push through to left-hand")
  reader.click("Pulled apart")
  reader.click("A short input")
  expect reader.texts(".assembly p > *")
    == ["In its right-hand assembly", "Switch 2: a new example was set up"]
}

fn Reader.expect_twin_in_view(self) {
  elbow = @points(".twin.link-output")[1]
  expect 0.0 < elbow.x < camera.width and 0.0 < elbow.y < camera.height
}

test "a folded rhombus keeps its open twin in view" {
  reader = open_chapter("assemblies")
  reader.set_all(Lengths(120, 120, 120, 120))
  reader.click("Pin the elbow on the other side")
  reader.turn("clockwise", 4)
  wait(2s)
  reader.expect_twin_in_view()
}

test "the twin stays in view all the way round, whichever stops the linkage has" {
  set_time_limit(2m)
  lengths = each(
    Lengths(120, 35, 100, 65),
    Lengths(110, 85, 70, 30),
    Lengths(60, 130, 60, 130),
    Lengths(160, 120, 120, 160),
    Lengths(120, 120, 160, 160),
  )
  reader = open_chapter("assemblies")
  reader.tab.set_frame_rate(20)
  reader.click("Dead points")
  reader.tab.click(reader.find("[role=switch]"))
  reader.set_all(lengths)
  if each(false, true) { reader.click("Pin the elbow on the other side") }
  reader.click("Run")
  wait(1s)
  for _ in 0..12 {
    reader.expect_twin_in_view()
    wait(400ms)
  }
}

// These are the longest notices, of a switch and of a jump.
fn Reader.raise_notices(self) {
  @set(:ground, 10)
  @set_all(Lengths(100, 80, 110, 90))
  for _ in 0..2 { @click("Pin the elbow on the other side") }
  expect @count(".switched") == 1 and @count(".jumped") == 1
}

fn Reader.is_below(self, lower: Str, upper: Str) -> Bool {
  box = @tab.bounding_box(@find(upper))
  @tab.bounding_box(@find(lower)).y >= box.y + box.height
}

test "on a phone, a link's label doesn't hide the notice of a switch" {
  reader = open_chapter("assemblies")
  reader.tab.resize(360, 740)
  reader.raise_notices()
  expect reader.is_below(".switched", ".tag.link-coupler")
}

test "at any width, the notices are clear of the picture and don't move the controls" {
  set_time_limit(2m)
  reader = open_chapter("assemblies")
  reader.raise_notices()
  plain = Reader { ..reader, scope: "#chapter-bars" }
  for width in [320, 360, 600, 700, 870, 1000, 1280] {
    reader.tab.resize(width, 740)
    expect reader.is_below(".switched", ".stage") and reader.is_below(".jumped", ".stage")
    expect reader.controls_depth().is_near(plain.controls_depth(), 0.1)
  }
}

// How far the controls are below the top of their figure.
fn Reader.controls_depth(self) -> F64 {
  @tab.bounding_box(@find(".controls")).y - @tab.bounding_box(@find(".figure")).y
}
