import test_tabs
import ../reader { Reader, open_chapter }

with test_tabs

fn Reader.readings(self) -> List<Text> { @texts(".readings dd") }
fn Reader.repin(self) { @click("Pin the elbow on the other side") }

test "the readings follow the input" {
  reader = open_chapter("timing")
  reader.expect_lengths(Lengths(100, 40, 110, 80))
  expect reader.texts(".assembly p") == ["In its right-hand assembly"]
  expect reader.texts(".readings dt")
    == ["Input angle", "Output angle", "Speed ratio", "Torque ratio"]
  expect reader.readings() == ["70.0°", "78.6°", "0.45", "2.24"]
  reader.turn("clockwise", 6)
  expect reader.readings() == ["340.0°", "93.3°", "−0.85", "1.17"]
}

test "repinning the elbow is announced, and gives the other assembly's readings" {
  reader = open_chapter("timing")
  reader.repin()
  expect reader.texts(".switched > *")
    == ["In its left-hand assembly", "Switch 1: the elbow was pinned on the other side"]
  expect reader.readings() == ["70.0°", "234.3°", "−0.39", "2.54"]
}

test "a double-crank's output can outrun its input" {
  reader = open_chapter("timing")
  reader.set_all(Lengths(60, 130, 110, 110))
  expect reader.readings() == ["70.0°", "41.3°", "1.27", "0.79"]
}

test "at a dead point no torque gets through" {
  reader = open_chapter("timing")
  reader.set_all(Lengths(100, 85, 70, 80))
  reader.turn("counterclockwise", 3)
  expect reader.readings() == ["108.1°", "147.4°", "over 100", "0.00"]
}

test "a jammed linkage has no ratios, and one with no loop has no angles either" {
  reader = open_chapter("timing")
  reader.set_all(Lengths(150, 40, 60, 50))
  expect reader.readings() == ["0.0°", "180.0°"]
  expect reader.tab.is_disabled(reader.button("Pin the elbow on the other side"))
  reader.set(:ground, 151)
  expect reader.readings().is_empty() and reader.count(".no-loop") == 1
}
