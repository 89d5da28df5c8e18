import test_tabs { wait }
import ../reader { Reader, is_at, open_chapter }
import ../rules/lengths { Lengths }
import ../rules/vector { heading }

with test_tabs

// Its input stops at exactly 90 degrees each way, with its tip 100 mm from the output's pivot.
const rocker = Lengths(80, 60, 55, 45)

test "the buttons and the arrow keys turn the input, and the links keep their lengths" {
  reader = open_chapter("bars")
  reader.turn("counterclockwise", 1)
  for _ in 0..5 { reader.tab.press_in(reader.labeled("Input angle"), "up") }
  expect reader.text(".angle") == "Input at 90°" and is_at(reader.bar(:input, 100)[1], 0.0, 40.0)
  for _ in 0..12 {
    reader.turn("clockwise", 1)
    reader.expect_lengths(Lengths(100, 40, 110, 80))
  }

  expect reader.text(".angle") == "Input at 270°" and is_at(reader.bar(:input, 100)[1], 0.0, -40.0)
}

test "a dead point stops the input, and only pushing through changes the assembly" {
  reader = open_chapter("bars")
  reader.set_all(rocker)
  reader.turn("counterclockwise", 5)
  expect reader.text(".angle") == "Input at 90°" and reader.text(".situation b") == "Dead point."
  expect is_at(reader.bar(:output, 80)[1], 44.0, 27.0)
  reader.turn("clockwise", 6)
  expect reader.texts(".assembly p > *") == ["In its right-hand assembly"]
  expect reader.bar(:output, 80)[1].y > 0.0 and reader.count(".situation b") == 0

  reader.turn("counterclockwise", 6)
  reader.click("Push through to left-hand")
  expect reader.texts(".assembly p > *")
    == ["In its left-hand assembly", "Switch 1: went through a dead point"]
  reader.expect_lengths(rocker)
}

test "a change point asks which way to go on" {
  reader = open_chapter("bars")
  reader.set_all(Lengths(100, 40, 100, 40))
  reader.turn("counterclockwise", 9)
  expect reader.text(".angle") == "Input at 180°" and reader.text(".situation b") == "Change point."
  expect reader.texts(".choices button") == ["Push through to left-hand", "Go on right-hand"]
  reader.click("Go on right-hand")
  expect reader.text(".angle") == "Input at 192°" and reader.count(".switched") == 0
  expect reader.bar(:output, 100)[1].y > 0.0
}

test "the motor stalls at a stop unless it has a flywheel, and then it announces each switch" {
  reader = open_chapter("bars")
  reader.set_all(rocker)
  reader.click("Run")
  wait(3s)
  expect reader.text(".run") == "Run" and reader.text(".situation b") == "Dead point."
  expect reader.count(".switched") == 0

  reader.tab.click(reader.find("[role=switch]"))
  reader.click("Run")
  wait(1s)
  expect reader.text(".switched span") == "Switch 1: went through a dead point"
  wait(4s)
  expect reader.texts(".switched > *")
    == ["In its right-hand assembly", "Switch 2: went through a dead point"]
}

test "Pause holds the input still" {
  reader = open_chapter("bars")
  reader.click("Run")
  wait(1s)
  reader.click("Pause")
  angle = reader.text(".angle")
  wait(1s)
  expect angle != "Input at 70°" and reader.text(".angle") == angle
}

test "a loop that's pulled flat while it runs jams, and one that's pulled apart can't be turned" {
  reader = open_chapter("bars")
  reader.click("Run")
  reader.set_all(Lengths(150, 40, 60, 50))
  wait(1s)
  expect reader.text(".situation b") == "Jammed." and reader.tab.is_disabled(reader.find(".run"))
  reader.set(:ground, 151)
  expect reader.count(".angle") == 0 and reader.tab.is_disabled(reader.labeled("Turn clockwise"))
}

// After a second the input is at 145 degrees, so the new dead point at 110 pushes it back.
test "the motor stalls at a stop that a stretch brings up against it, and can then back away" {
  reader = open_chapter("bars")
  reader.click("Run")
  wait(1s)
  reader.set(:coupler, 40)
  wait(1s)
  expect reader.text(".angle") == "Input at 110°" and reader.text(".situation b") == "Dead point."
  reader.click("Run")
  wait(1s)
  expect reader.text(".angle") != "Input at 110°" and reader.text(".run") == "Pause"
}

test "an arrow key turns the input by a degree, and by ten with Shift" {
  reader = open_chapter("bars")
  for _ in 0..2 { reader.tab.press_in(reader.labeled("Input angle"), "right") }
  expect reader.text(".angle") == "Input at 72°"
  reader.tab.press("shift+left")
  expect reader.text(".angle") == "Input at 62°"
}

test "a dead point holds the arrow keys, and lets them back" {
  reader = open_chapter("bars")
  reader.click("A long input")
  for _ in 0..4 {
    reader.tab.press_in(reader.labeled("Input angle"), "shift+right")
  }

  expect reader.text(".angle") == "Input at 100°" and reader.count(".choices") == 0
  reader.tab.press("shift+right")
  expect reader.text(".angle") == "Input at 108°" and reader.text(".situation b") == "Dead point."
  expect reader.texts(".choices button") == ["Push through to left-hand"]

  (words, coupler) = (reader.text(".figure"), reader.bar(:coupler, 100))
  reader.tab.press("shift+right")
  expect reader.text(".figure") == words
    and is_at(reader.bar(:coupler, 100)[1] - coupler[1], 0.0, 0.0)
  reader.tab.press("left")
  expect reader.text(".angle") == "Input at 107°" and reader.count(".choices") == 0
  expect reader.texts(".assembly p") == ["In its right-hand assembly"]
}

// The page names this angle, and draws the input at it.
fn Reader.expect_input_at(self, degrees: F64, lengths: Lengths) {
  expect @text(".angle") == "Input at {degrees.round().to_int_clamped().floor_mod(360)}°"
  tip = heading(degrees) * F64(lengths.input)
  expect is_at(@bar(:input, lengths.ground)[1], tip.x, tip.y)
}

test "the keyboard reaches every whole degree" {
  set_time_limit(2m)
  reader = open_chapter("bars")
  reader.tab.focus(reader.labeled("Input angle"))
  for degrees in 71..=430 {
    reader.tab.press("right")
    expect reader.text(".angle") == "Input at {degrees % 360}°"
  }
}

// Each of these linkages starts at 70 degrees, between the two stops that are given. They're dead
// points on each side of the ground line, dead points on one side, and change points.
test "each key and button turns the input by its own step, never past a stop or into a switch" {
  set_time_limit(2m)
  (lengths, least, most) = each(
    (Lengths(100, 85, 70, 80), -108.077, 108.077),
    (Lengths(100, 100, 100, 20), 47.156, 73.740),
    (Lengths(100, 40, 100, 40), 0.0, 180.0),
  )
  reader = open_chapter("bars")
  reader.set_all(lengths)
  var degrees = 70.0
  for (direction, sign, first, second) in [
    ("counterclockwise", 1.0, "up", "right"), ("clockwise", -1.0, "down", "left"),
  ] {
    // Seven rounds are enough to reach the stop, and then to try each step against it.
    for _ in 0..7 {
      for (key, step) in [(first, 1), (second, 1), (first, 10), (second, 10), ("", 15)] {
        match step {
          1 => reader.tab.press_in(reader.labeled("Input angle"), key)
          10 => reader.tab.press_in(reader.labeled("Input angle"), "shift+{key}")
          else => reader.turn(direction, 1)
        }

        degrees = (degrees + sign * F64(step)).clamp(least, most)
        reader.expect_input_at(degrees, lengths)
        expect reader.text(".assembly b") == "In its right-hand assembly"
      }
    }

    expect reader.count(".choices") == 1
  }
}

const swing_remark = "A real one could also swing its coupler and output round together while the "
  + "input stands still, but this page drives only the input."

test "a kite or rhombus with its tip on the output's pivot says why it has one way on" {
  reader = open_chapter("bars")
  reader.set_all(each(Lengths(50, 50, 100, 100), Lengths(100, 100, 100, 100)))
  reader.turn("clockwise", 4)
  expect reader.count(".aside") == 0
  reader.turn("clockwise", 1)
  expect reader.text(".angle") == "Input at 0°" and reader.text(".situation b") == "Change point."
  expect reader.texts(".choices button") == ["Push through to left-hand"]
  expect reader.texts(".aside") == [swing_remark]
  reader.click("Push through to left-hand")
  expect reader.count(".aside") == 0
}

test "no other stop says so" {
  (lengths, direction, angle, choices) = each(
    (Lengths(100, 100, 100, 100), "counterclockwise", 180, 2),
    (Lengths(100, 50, 50, 100), "clockwise", 0, 2),
    (Lengths(100, 100, 100, 20), "clockwise", 47, 1),
  )
  reader = open_chapter("bars")
  reader.set_all(lengths)
  reader.turn(direction, 8)
  expect reader.text(".angle") == "Input at {angle}°"
  expect reader.count(".choices button") == choices
  expect not reader.text(".situation").contains(swing_remark)
}
