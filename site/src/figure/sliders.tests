import test_tabs
import ../reader { Reader, open_chapter }
import ../rules/lengths { Lengths }

with test_tabs

fn Reader.press_plus(self, label: Str) { @tab.click(@labeled("{label}: more")) }

test "in a wide window, a plus button stretches its link by a millimeter and does nothing else" {
  reader = open_chapter("bars")
  reader.tab.resize(1280, 800)
  reader.press_plus("Coupler length")
  expect reader.texts(".length") == ["100 mm", "40 mm", "111 mm", "80 mm"]
  reader.expect_lengths(Lengths(100, 40, 111, 80))
  expect reader.text(".angle") == "Input at 70°"
  expect reader.texts(".assembly p") == ["In its right-hand assembly"]
}

test "on a tablet, a plus button crosses a border of the map a millimeter at a time" {
  reader = open_chapter("mapping")
  reader.tab.resize(1024, 768)
  for (presses, length, name) in [
    (14, "44 mm", "Crank-rocker"), (1, "45 mm", "Change-point"), (1, "46 mm", "Triple-rocker"),
  ] {
    for _ in 0..presses { reader.press_plus("Input length") }
    expect reader.texts(".length")[1] == length and reader.text(".verdict h3") == name
  }
}
