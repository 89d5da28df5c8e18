import test_tabs { BoundingBox, BrowserTab, css, open_blank_tab }
import ../reader { Reader, open_chapter }
import ../rules/lengths { Lengths }

with test_tabs

fn Reader.press_plus(self, label: Str) { @tab.click(@labeled("{label}: more")) }
fn Reader.press_minus(self, label: Str) { @tab.click(@labeled("{label}: less")) }

test "in a wide window, a plus button stretches its link by a millimeter and does nothing else" {
  reader = open_chapter("bars")
  reader.tab.resize(1280, 800)
  reader.press_plus("Coupler length")
  expect reader.texts(".length") == ["100 mm", "40 mm", "111 mm", "80 mm"]
  reader.expect_lengths(Lengths(100, 40, 111, 80))
  expect reader.text(".angle") == "Input at 70°"
  expect reader.texts(".assembly p") == ["In its right-hand assembly"]
}

test "on a tablet, a plus button crosses a border of the map a millimeter at a time" {
  reader = open_chapter("mapping")
  reader.tab.resize(1024, 768)
  for (presses, length, name) in [
    (14, "44 mm", "Crank-rocker"), (1, "45 mm", "Change-point"), (1, "46 mm", "Triple-rocker"),
  ] {
    for _ in 0..presses { reader.press_plus("Input length") }
    expect reader.texts(".length")[1] == length and reader.text(".verdict h3") == name
  }
}

// Resizing is much quicker while the opening linkage isn't running.
fn open_still_page(has_touch_screen: Bool) -> BrowserTab {
  tab = open_blank_tab()
  tab.set_reduced_motion(true)
  if has_touch_screen { tab.add_touch_screen() }
  tab.visit("/")
  tab
}

// This allows for the browser's rounding.
fn is_within(inner: BoundingBox, outer: BoundingBox) -> Bool {
  inner.x > outer.x - 0.1
    and inner.y > outer.y - 0.1
    and inner.x + inner.width < outer.x + outer.width + 0.1
    and inner.y + inner.height < outer.y + outer.height + 0.1
}

// Each chapter has four sliders, but the wiper has three, and the pen adds two.
const slider_count = 33

// A window's width, and the least that a slider may measure in chapters 1 to 5, in 6 and 7, and in
// 8. The odd widths are on each side of a change in the layout.
const least_tracks = [
  (320, 134, 134, 134), (353, 167, 167, 167), (354, 110, 110, 110), (390, 146, 146, 146),
  (768, 502, 502, 502), (864, 592, 592, 592), (865, 159, 83, 156), (894, 159, 91, 167),
  (895, 159, 91, 110), (1024, 159, 127, 159), (1280, 159, 155, 197), (1920, 159, 155, 197),
]

test "at any width, every slider has both its buttons, and room for all its parts" {
  set_time_limit(2m)
  tab = open_still_page(has_touch_screen: each(false, true))
  for (width, early, mapping, tuning) in least_tracks {
    tab.resize(width, 800)
    buttons = tab.bounding_boxes(css(".slider button"))
    expect buttons.size == 2 * slider_count
    expect buttons.all(button => button.width >= 24.0 and button.height >= 24.0)

    for i, track in tab.bounding_boxes(css(".slider input")) {
      expect track.width >= F64(if i < 22 { early } else if i < 30 { mapping } else { tuning })
    }

    panels = tab.bounding_boxes(css(".panel"))
    parts = tab.bounding_boxes(css(".slider > *"))
    for i, part in parts {
      expect panels.any(panel => is_within(part, panel))
      expect not parts[..i].any(other => other.overlaps(part))
    }

    expect not tab.overflows_horizontally(css("html, .figure, .panel, .slider, .slider > *"))
  }
}

test "the buttons alone reach every amount, one at a time, and each is disabled at its end" {
  set_time_limit(2m)
  (label, row, unit, least, most) = each(
    ("Coupler length", ".slider.link-coupler", " mm", 10, 200),
    ("Pen along", ".link-pen .slider:first-of-type", "%", -100, 200),
    ("Pen across", ".link-pen .slider:last-of-type", "%", -120, 120),
  )
  reader = open_chapter("curves")
  reader.tab.resize(320, 740)
  reader.tab.type(reader.labeled(label), "{least + 1}")
  reader.press_minus(label)
  for amount in least..=most {
    if amount > least { reader.press_plus(label) }
    expect reader.text("{row} .length") == "{amount}{unit}"
    expect reader.tab.is_disabled(reader.labeled("{label}: less")) == (amount == least)
    expect reader.tab.is_disabled(reader.labeled("{label}: more")) == (amount == most)
  }
}

// At 70 mm the linkage gains a change point, and with it the flywheel's switch.
test "on a small phone, two presses in one place stretch a link by two millimeters" {
  reader = open_chapter("bars")
  reader.tab.resize(320, 740)
  reader.set(:input, 69)
  reader.tab.hover(reader.find(".stage"))
  reader.tab.hover(reader.labeled("Input length: more"))
  for _ in 0..2 {
    reader.tab.pointer_down()
    reader.tab.pointer_up()
  }

  expect reader.texts(".length") == ["100 mm", "71 mm", "110 mm", "80 mm"]
}

// With the input at 0 degrees, these bring up each thing that the controls can say.
const situations = [
  ("", Lengths(100, 40, 110, 80)),
  ("Dead point.", Lengths(100, 90, 40, 80)),
  ("Change point.", Lengths(100, 50, 100, 50)),
  ("Change point.", Lengths(50, 50, 100, 100)),
  ("Jammed.", Lengths(150, 40, 60, 50)),
  ("", Lengths(200, 40, 60, 50)),
]

test "at any width, no stretch moves the sliders up or down" {
  set_time_limit(2m)
  tab = open_still_page(has_touch_screen: each(false, true))
  reader = Reader { tab, scope: each("#chapter-bars", "#chapter-mapping", "#chapter-timing") }
  reader.set_all(Lengths(100, 50, 100, 50))
  reader.turn("clockwise", 5)
  var depths = Map<Int, F64>()
  for (heading, lengths) in situations {
    reader.set_all(lengths)
    expect reader.text(".situation b") == heading
    for width in [320, 360, 390, 481, 768, 865, 1024, 1057, 1280] {
      tab.resize(width, 800)
      boxes = tab.bounding_boxes(reader.find(":is(.figure, .slider)"))
      depth = boxes[1].y - boxes[0].y
      expect depth.is_near(depths.get_or_insert(width, depth), 0.1)
    }
  }
}
