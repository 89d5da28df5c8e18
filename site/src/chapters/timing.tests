import test_tabs { css, wait }
import ../reader { Reader, is_at, open_chapter }
import ../rules/lengths { Link }

with test_tabs

fn Reader.readings(self) -> List<Text> { @texts(".readings dd") }
fn Reader.repin(self) { @click("Pin the elbow on the other side") }

test "the readings follow the input" {
  reader = open_chapter("timing")
  reader.expect_lengths(Lengths(100, 40, 110, 80))
  expect reader.texts(".assembly p") == ["In its right-hand assembly"]
  expect reader.texts(".readings dt")
    == ["Input angle", "Output angle", "Speed ratio", "Torque ratio"]
  expect reader.readings() == ["70.0°", "78.6°", "0.45", "2.24"]
  reader.turn("clockwise", 6)
  expect reader.readings() == ["340.0°", "93.3°", "−0.85", "1.17"]
}

test "repinning the elbow is announced, and gives the other assembly's readings" {
  reader = open_chapter("timing")
  reader.repin()
  expect reader.texts(".switched > *")
    == ["In its left-hand assembly", "Switch 1: the elbow was pinned on the other side"]
  expect reader.readings() == ["70.0°", "234.3°", "−0.39", "2.54"]
}

test "a double-crank's output can outrun its input" {
  reader = open_chapter("timing")
  reader.set_all(Lengths(60, 130, 110, 110))
  expect reader.readings() == ["70.0°", "41.3°", "1.27", "0.79"]
}

test "at a dead point no torque gets through" {
  reader = open_chapter("timing")
  reader.set_all(Lengths(100, 85, 70, 80))
  reader.turn("counterclockwise", 3)
  expect reader.readings() == ["108.1°", "147.4°", "over 100", "0.00"]
}

test "a jammed linkage has no ratios, and one with no loop has no angles either" {
  reader = open_chapter("timing")
  reader.set_all(Lengths(150, 40, 60, 50))
  expect reader.readings() == ["0.0°", "180.0°"]
  expect reader.tab.is_disabled(reader.button("Pin the elbow on the other side"))
  reader.set(:ground, 151)
  expect reader.readings().is_empty() and reader.count(".no-loop") == 1
}

fn open_at_change_point() -> Reader {
  reader = open_chapter("timing")
  reader.set_all(Lengths(100, 40, 100, 40))
  expect reader.readings() == ["70.0°", "70.0°", "1.00", "1.00"]
  reader.turn("counterclockwise", 8)
  reader
}

test "at a change point the ratios are undecided, until the input moves off it" {
  (choice, after) = each(
    ("Push through to left-hand", "195.0° 195.0° 1.00 1.00"),
    ("Go on right-hand", "195.0° 173.5° −0.43 2.30"),
  )
  reader = open_at_change_point()
  expect reader.readings() == ["180.0°", "180.0°", "undecided", "undecided"]
  reader.click(choice)
  expect reader.readings() == ["180.0°", "180.0°", "undecided", "undecided"]
  reader.turn("counterclockwise", 1)
  expect reader.readings().join(" ") == after and reader.count(".situation b") == 0
}

test "a choice at a change point says how to go on, and turning back or repinning asks again" {
  reader = open_at_change_point()
  reader.click("Go on right-hand")
  expect reader.text(".situation")
    == "Change point. You've chosen the right-hand way on. Turn the input counterclockwise to take it."
  if each(true, false) { reader.turn("clockwise", 1) } else { reader.repin() }
  expect reader.readings()[0] == "180.0°" and reader.count(".choices button") == 2
}

test "the motor takes the way that was chosen, with or without its flywheel" {
  reader = open_at_change_point()
  if each(true, false) { reader.tab.click(reader.find("[role=switch]")) }
  reader.click("Push through to left-hand")
  reader.click("Run")
  wait(1s)
  expect reader.readings()[2] == "1.00" and reader.bar(:input, 100)[1].y < -30.0
  expect reader.text(".switched span") == "Switch 1: went through a change point"
}

test "a choice at a dead point moves the input off it, as in the other chapters" {
  reader = open_chapter("timing")
  reader.click("An input that rocks")
  reader.turn("counterclockwise", 3)
  reader.click("Push through to left-hand")
  expect reader.readings()[0] == "96.1°"
}

// The pace, the input's angle at stretched and at folded, out, back, and the time ratio.
fn Reader.strokes(self) -> List<Text> { @texts(".strokes h3") + @texts(".strokes dd") }

test "the strokes are those of the present assembly" {
  reader = open_chapter("timing")
  expect reader.texts(".strokes dt")
    == ["Stretched at", "Folded at", "Out takes", "Back takes", "Time ratio"]
  expect reader.strokes() == ["Quicker back", "29.5°", "232.6°", "203.1°", "156.9°", "1.29"]
  reader.repin()
  expect reader.strokes() == ["Quicker out", "330.5°", "127.4°", "156.9°", "203.1°", "1.29"]
}

// The elbow is 80 mm from the output's pivot, and 150 or 70 mm from the input's.
test "both limit positions are drawn, in the present assembly" {
  reader = open_chapter("timing")
  for side in [1.0, -1.0] {
    stretched = reader.measure(".limit.stretched .link-coupler", 100)
    folded = reader.measure(".limit.folded .link-coupler", 100)
    expect is_at(stretched[0], 34.8, side * 19.72) and is_at(stretched[1], 130.5, side * 73.96)
    expect is_at(folded[0], -24.29, side * -31.78) and is_at(folded[1], 42.5, side * 55.62)
    reader.repin()
  }
}

test "strokes are called even only when they're exactly equal" {
  reader = open_chapter("timing")
  reader.set_all(Lengths(110, 30, 90, 70))
  expect reader.strokes() == ["Even", "35.1°", "215.1°", "180.0°", "180.0°", "1.00"]
  reader.set_all(Lengths(120, 38, 100, 77))
  expect reader.strokes()[0] == "Quicker back"
    and reader.strokes()[3..] == ["180.3°", "179.7°", "1.00"]
}

fn Reader.expect_no_strokes(self, kind: Str) {
  expect @text(".strokes")
    == "This linkage's type is {kind}. Strokes and limit positions are shown only for a crank-rocker."
  expect @count(".stretched") + @count(".folded") == 0
}

test "any other linkage that's drawn is named, and has no strokes" {
  reader = open_chapter("timing")
  reader.set_all(Lengths(110, 44, 70, 85))
  expect reader.strokes()[5] == "1.41"
  reader.set(:input, 45)
  reader.expect_no_strokes("Change-point")
  reader.set_all(Lengths(150, 40, 60, 50))
  reader.expect_no_strokes("Locked flat")
  reader.set(:ground, 151)
  expect reader.text(".strokes") == ""
}

test "each example is what it's called" {
  reader = open_chapter("timing")
  reader.click("Even strokes")
  expect reader.strokes()[0] == "Even"
  reader.click("A double-crank")
  reader.expect_no_strokes("Double-crank")
  reader.click("An input that rocks")
  reader.expect_no_strokes("Triple-rocker")
  reader.click("A quick return")
  expect reader.strokes()[0] == "Quicker back"
}

test "the buttons stop the motor and turn to each limit position, in the same assembly" {
  reader = open_chapter("timing")
  if each(false, true) {
    reader.click("Run")
    wait(1s)
  }

  for _ in 0..2 {
    reader.click("Turn to stretched")
    expect reader.readings() == ["29.5°", "67.6°", "0.00", "over 100"]
  }

  reader.click("Turn to folded")
  expect reader.readings() == ["232.6°", "136.0°", "0.00", "over 100"]
  expect reader.texts(".assembly p") == ["In its right-hand assembly"]
  expect reader.text(".run") == "Run"

  reader.repin()
  reader.click("Turn to stretched")
  expect reader.readings() == ["330.5°", "292.4°", "0.00", "over 100"]
}

test "the readings, the strokes and the chart's labels can be read at any width" {
  set_time_limit(2m)
  reader = open_chapter("timing")
  reader.tab.click(css("#opening .run"))
  for width in [320, 390, 865, 1280] {
    reader.tab.resize(width, 800)
    expect reader.readings() == ["70.0°", "78.6°", "0.45", "2.24"]
    expect reader.strokes() == ["Quicker back", "29.5°", "232.6°", "203.1°", "156.9°", "1.29"]

    figure = reader.tab.bounding_box(reader.find(".figure"))
    parts = reader.tab.bounding_boxes(reader.find(":is(dt, dd, .chart text, .strokes button)"))
    expect parts.size == 34
    for i, part in parts {
      expect part.height >= 12.0 and not parts[..i].any(other => other.overlaps(part))
      expect figure.x < part.x and part.x + part.width < figure.x + figure.width
    }
  }
}

const swap_button = "Drive from the other end"

fn Reader.swap_ends(self) { @click(swap_button) }
fn Reader.can_swap_ends(self) -> Bool { not @tab.is_disabled(@button(swap_button)) }

// The sliders show these lengths, and the bars are drawn at them.
fn Reader.expect_sliders(self, lengths: Lengths) {
  expect @texts(".length") == Link.all.map(link => "{lengths.get(link)} mm")
  @expect_lengths(lengths)
}

test "from the other end a crank-rocker is a rocker-crank, and a second press brings it back" {
  reader = open_chapter("timing")
  expect reader.tab.count(css("button", text: swap_button)) == 1
  (words, curve) = (reader.text(".figure"), reader.attribute(".chart .bold", "d"))
  reader.swap_ends()
  reader.expect_sliders(Lengths(100, 80, 110, 40))
  expect reader.readings() == ["101.4°", "110.0°", "2.24", "0.45"]
  reader.expect_no_strokes("Rocker-crank")
  expect reader.texts(".assembly p") == ["In its right-hand assembly"]
  expect reader.attribute(".chart .bold", "d") != curve

  reader.swap_ends()
  reader.expect_sliders(Lengths(100, 40, 110, 80))
  expect reader.readings() == ["70.0°", "78.6°", "0.45", "2.24"] and reader.strokes()[5] == "1.29"
  expect reader.text(".figure") == words and reader.attribute(".chart .bold", "d") == curve
}

test "the other end turns as far as a dead point" {
  reader = open_chapter("timing")
  reader.swap_ends()
  reader.turn("clockwise", 1)
  expect reader.readings() == ["86.4°", "79.5°", "1.94", "0.52"]
  reader.turn("counterclockwise", 2)
  expect reader.readings() == ["112.4°", "150.5°", "over 100", "0.00"]
  expect reader.text(".situation b") == "Dead point."
}

test "a limit position is a dead point from the other end" {
  reader = open_chapter("timing")
  reader.click("Turn to stretched")
  reader.swap_ends()
  expect reader.text(".situation b") == "Dead point."
  expect reader.readings() == ["112.4°", "150.5°", "over 100", "0.00"]
  reader.swap_ends()
  expect reader.readings() == ["29.5°", "67.6°", "0.00", "over 100"]
}

test "a dead point doesn't stop the other end" {
  (direction, angle) = each(("clockwise", "17.6°"), ("counterclockwise", "47.6°"))
  reader = open_chapter("timing")
  reader.click("An input that rocks")
  reader.turn("counterclockwise", 3)
  reader.swap_ends()
  reader.expect_sliders(Lengths(100, 80, 70, 85))
  expect reader.readings() == ["32.6°", "71.9°", "0.00", "over 100"]
  expect reader.count(".situation b") == 0
  reader.turn(direction, 1)
  expect reader.readings()[0] == angle
}

test "driving from the other end stops the motor" {
  reader = open_chapter("timing")
  reader.click("A double-crank")
  reader.swap_ends()
  reader.expect_sliders(Lengths(60, 110, 110, 130))
  expect reader.readings() == ["138.7°", "110.0°", "0.79", "1.27"]
  reader.click("Run")
  wait(100ms)
  reader.swap_ends()
  readings = reader.readings()
  wait(1s)
  expect reader.text(".run") == "Run" and reader.readings() == readings and readings[0] != "70.0°"
  reader.expect_sliders(Lengths(60, 130, 110, 110))
}

test "a parallelogram is mirrored, though its lengths stay the same" {
  reader = open_chapter("timing")
  reader.set_all(Lengths(100, 40, 100, 40))
  reader.swap_ends()
  reader.expect_sliders(Lengths(100, 40, 100, 40))
  expect reader.readings() == ["110.0°", "110.0°", "1.00", "1.00"]
}

test "there's no other end if nothing can move, or if the elbow is on the input's pivot" {
  reader = open_chapter("timing")
  for ground in [150, 151] {
    reader.set_all(Lengths(ground, 40, 60, 50))
    expect not reader.can_swap_ends()
  }

  reader.set_all(Lengths(110, 70, 70, 110))
  expect reader.can_swap_ends()
  reader.repin()
  expect is_at(reader.bar(:output, 110)[1], 0.0, 0.0) and not reader.can_swap_ends()
}

test "a kite with its tip on the output's pivot is mirrored, and then has no way back" {
  reader = open_chapter("timing")
  reader.set_all(Lengths(50, 50, 100, 100))
  reader.turn("clockwise", 5)
  reader.swap_ends()
  reader.expect_sliders(Lengths(50, 100, 100, 50))
  expect reader.readings() == ["180.0°", "180.0°", "undecided", "undecided"]
  expect not reader.can_swap_ends()
}

test "a press draws the mirror image, and announces a switch if the assembly changes" {
  reader = open_chapter("timing")
  reader.turn("clockwise", 6)
  [tip, elbow] = reader.bar(:coupler, 100) else panic("a bar has two ends")
  reader.swap_ends()
  coupler = reader.bar(:coupler, 100)
  expect is_at(coupler[0], 100.0 - elbow.x, elbow.y) and is_at(coupler[1], 100.0 - tip.x, tip.y)
  expect reader.readings() == ["86.7°", "200.0°", "−1.17", "0.85"]
  expect reader.texts(".assembly p > *")
    == ["In its left-hand assembly", "Switch 1: it was driven from the other end"]
  expect reader.count(".jumped") == 0
}

test "a press at a change point asks again for the way on" {
  reader = open_at_change_point()
  reader.click("Go on right-hand")
  reader.swap_ends()
  expect reader.readings() == ["0.0°", "0.0°", "undecided", "undecided"]
  expect reader.count(".choices button") == 2 and reader.count(".switched") == 0
}

// No label covers another, leaves the picture, or has its middle under the input's ring.
fn Reader.expect_labels_apart(self) {
  (stage, ring) = (@tab.bounding_box(@find(".stage")), @middle_of(".crank"))
  tags = @tab.bounding_boxes(@find(".tag"))
  expect tags.size == 4
  for i, tag in tags {
    expect not tags[..i].any(other => other.overlaps(tag))
    expect stage.x <= tag.x and tag.x + tag.width <= stage.x + stage.width
    expect stage.y <= tag.y and tag.y + tag.height <= stage.y + stage.height
  }

  for link in Link.all {
    expect (@middle_of(".tag.link-{link.name}") - ring).length() > 22.0
  }
}

// At 515 pixels the labels only just show their names, and at 870 the chart is beside the picture.
test "each example's labels are apart, as it's set up and as it's repinned" {
  set_time_limit(2m)
  example = each("A quick return", "Even strokes", "A double-crank", "An input that rocks")
  reader = open_chapter("timing")
  reader.tab.click(css("#opening .run"))
  reader.tab.set_frame_rate(20)
  reader.click(example)
  for is_repinned in [false, true] {
    if is_repinned { reader.repin() }
    wait(2s)
    for width in [1280, 870, 515, 390, 320] {
      reader.tab.resize(width, 800)
      reader.expect_labels_apart()
    }
  }
}

// A pointer moves by whole pixels. Here 18 of them are 7 mm or 14, and a link grows by twice that.
test "once the opening linkage is repinned, the ground's label still stretches the ground alone" {
  set_time_limit(2m)
  reader = open_chapter("timing")
  reader.tab.click(css("#opening .run"))
  (width, ground) = each((1280, 114), (320, 128))
  reader.tab.resize(width, 800)
  reader.repin()
  wait(2s)
  reader.grab(".tag.link-ground")
  tag = reader.middle_of(".tag.link-ground")
  reader.tab.point_at(reader.find(".stage"), tag.x + 18.0, tag.y)
  reader.tab.pointer_up()
  reader.expect_sliders(Lengths(ground, 40, 110, 80))
}
