import test_tabs
import ../reader { open_chapter }

with test_tabs

test "the drawing has the lengths that the sliders show" {
  reader = open_chapter("bars")
  reader.expect_lengths(Lengths(100, 40, 110, 80))
  reader.set_all(Lengths(61, 133, 97, 150))
  expect reader.texts(".length") == ["61 mm", "133 mm", "97 mm", "150 mm"]
  reader.expect_lengths(Lengths(61, 133, 97, 150))
}

test "lengths that can't form a loop get an explanation in place of the drawing" {
  reader = open_chapter("bars")
  reader.set_all(Lengths(50, 40, 167, 70))
  expect reader.count(".stage svg") == 0
  expect reader.texts(".no-loop p") == [
    "The coupler is 167 mm long. Even end to end, the other three reach only 40 + 50 + 70 = 160 mm.",
    "Shorten it, or lengthen them, by 7 mm to close the loop, and by more to let it move.",
  ]

  reader.set(:coupler, 160)
  expect reader.count(".no-loop") == 0
  reader.expect_lengths(Lengths(50, 40, 160, 70))
}
