import test_tabs
import ../reader { Reader, is_at, open_chapter }

with test_tabs

test "the drawing has the lengths that the sliders show" {
  reader = open_chapter("bars")
  reader.expect_lengths(Lengths(100, 40, 110, 80))
  reader.set_all(Lengths(61, 133, 97, 150))
  expect reader.texts(".length") == ["61 mm", "133 mm", "97 mm", "150 mm"]
  reader.expect_lengths(Lengths(61, 133, 97, 150))
}

test "lengths that can't form a loop get an explanation in place of the drawing" {
  reader = open_chapter("bars")
  reader.set_all(Lengths(50, 40, 167, 70))
  expect reader.count(".stage svg") == 0
  expect reader.texts(".no-loop p") == [
    "The coupler is 167 mm long. Even end to end, the other three reach only 40 + 50 + 70 = 160 mm.",
    "Shorten it, or lengthen them, by 7 mm to close the loop, and by more to let it move.",
  ]

  reader.set(:coupler, 160)
  expect reader.count(".no-loop") == 0
  reader.expect_lengths(Lengths(50, 40, 160, 70))
}

// By the law of cosines, the output is 44.0 degrees from the ground at one end of its swing and
// 112.4 at the other. The coupler's angle runs from 21.3 to 69.5.
test "the dials show how far each link has swung, and start again for new lengths" {
  reader = open_chapter("bars")
  expect reader.texts(".dials dd") == ["0°", "0°", "0°"]
  reader.turn("clockwise", 2)
  reader.turn("counterclockwise", 3)
  expect reader.texts(".dials dd")[0] == "45°"
  reader.turn("counterclockwise", 21)
  expect reader.texts(".dials dd") == ["Full turn", "48°", "68°"]
  reader.set(:input, 41)
  expect reader.texts(".dials dd") == ["0°", "0°", "0°"]
}

test "the examples do what their names say" {
  reader = open_chapter("bars")
  reader.click("Pulled taut")
  expect reader.text(".situation b") == "Jammed."
    and reader.text("[aria-pressed=true]") == "Pulled taut"
  reader.click("Pulled apart")
  expect reader.text(".no-loop h3") == "These links can't form a loop"
  reader.click("A short ground")
  reader.turn("clockwise", 24)
  expect reader.texts(".dials dd") == ["Full turn", "Full turn", "Full turn"]
}

// The tip is on the ground line, 80 mm from the input's pivot and 1 mm beyond the output's.
fn open_nearly_folded_kite() -> Reader {
  reader = open_chapter("bars")
  reader.click("A short ground")
  reader.turn("clockwise", 8)
  reader.set(:coupler, 90)
  reader.set(:ground, 79)
  expect is_at(reader.bar(:output, 79)[1], 79.5, -90.0) and reader.count(".jumped") == 0
  reader
}

test "a stretch that throws the elbow across the ground line is announced" {
  reader = open_nearly_folded_kite()
  reader.set(:ground, 81)
  expect is_at(reader.bar(:output, 81)[1], 80.5, 90.0)
  expect reader.texts("[role=status].assembly p")
    == ["In its right-hand assembly", "Jump 1: a stretch threw the elbow 180 mm"]
}

test "so is each half of that throw, and the notice stays until an example is set up" {
  reader = open_nearly_folded_kite()
  reader.set(:ground, 80)
  expect reader.text(".jumped") == "Jump 1: a stretch threw the elbow 128 mm"
  reader.set(:ground, 81)
  reader.set(:ground, 82)
  reader.turn("clockwise", 1)
  expect reader.text(".jumped") == "Jump 2: a stretch threw the elbow 127 mm"
  reader.click("A short input")
  expect reader.count(".jumped") == 0
}
