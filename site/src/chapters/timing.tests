import test_tabs { wait }
import ../reader { Reader, open_chapter }

with test_tabs

fn Reader.readings(self) -> List<Text> { @texts(".readings dd") }
fn Reader.repin(self) { @click("Pin the elbow on the other side") }

test "the readings follow the input" {
  reader = open_chapter("timing")
  reader.expect_lengths(Lengths(100, 40, 110, 80))
  expect reader.texts(".assembly p") == ["In its right-hand assembly"]
  expect reader.texts(".readings dt")
    == ["Input angle", "Output angle", "Speed ratio", "Torque ratio"]
  expect reader.readings() == ["70.0°", "78.6°", "0.45", "2.24"]
  reader.turn("clockwise", 6)
  expect reader.readings() == ["340.0°", "93.3°", "−0.85", "1.17"]
}

test "repinning the elbow is announced, and gives the other assembly's readings" {
  reader = open_chapter("timing")
  reader.repin()
  expect reader.texts(".switched > *")
    == ["In its left-hand assembly", "Switch 1: the elbow was pinned on the other side"]
  expect reader.readings() == ["70.0°", "234.3°", "−0.39", "2.54"]
}

test "a double-crank's output can outrun its input" {
  reader = open_chapter("timing")
  reader.set_all(Lengths(60, 130, 110, 110))
  expect reader.readings() == ["70.0°", "41.3°", "1.27", "0.79"]
}

test "at a dead point no torque gets through" {
  reader = open_chapter("timing")
  reader.set_all(Lengths(100, 85, 70, 80))
  reader.turn("counterclockwise", 3)
  expect reader.readings() == ["108.1°", "147.4°", "over 100", "0.00"]
}

test "a jammed linkage has no ratios, and one with no loop has no angles either" {
  reader = open_chapter("timing")
  reader.set_all(Lengths(150, 40, 60, 50))
  expect reader.readings() == ["0.0°", "180.0°"]
  expect reader.tab.is_disabled(reader.button("Pin the elbow on the other side"))
  reader.set(:ground, 151)
  expect reader.readings().is_empty() and reader.count(".no-loop") == 1
}

fn open_at_change_point() -> Reader {
  reader = open_chapter("timing")
  reader.set_all(Lengths(100, 40, 100, 40))
  expect reader.readings() == ["70.0°", "70.0°", "1.00", "1.00"]
  reader.turn("counterclockwise", 8)
  reader
}

test "at a change point the ratios are undecided, until the input moves off it" {
  (choice, after) = each(
    ("Push through to left-hand", "195.0° 195.0° 1.00 1.00"),
    ("Go on right-hand", "195.0° 173.5° −0.43 2.30"),
  )
  reader = open_at_change_point()
  expect reader.readings() == ["180.0°", "180.0°", "undecided", "undecided"]
  reader.click(choice)
  expect reader.readings() == ["180.0°", "180.0°", "undecided", "undecided"]
  reader.turn("counterclockwise", 1)
  expect reader.readings().join(" ") == after and reader.count(".situation b") == 0
}

test "a choice at a change point says how to go on, and turning back or repinning asks again" {
  reader = open_at_change_point()
  reader.click("Go on right-hand")
  expect reader.text(".situation")
    == "Change point. You've chosen the right-hand way on. Turn the input counterclockwise to take it."
  if each(true, false) { reader.turn("clockwise", 1) } else { reader.repin() }
  expect reader.readings()[0] == "180.0°" and reader.count(".choices button") == 2
}

test "the motor takes the way that was chosen, with or without its flywheel" {
  reader = open_at_change_point()
  if each(true, false) { reader.tab.click(reader.find("[role=switch]")) }
  reader.click("Push through to left-hand")
  reader.click("Run")
  wait(1s)
  expect reader.readings()[2] == "1.00" and reader.bar(:input, 100)[1].y < -30.0
  expect reader.text(".switched span") == "Switch 1: went through a change point"
}

test "a choice at a dead point moves the input off it, as in the other chapters" {
  reader = open_chapter("timing")
  reader.click("An input that rocks")
  reader.turn("counterclockwise", 3)
  reader.click("Push through to left-hand")
  expect reader.readings()[0] == "96.1°"
}
