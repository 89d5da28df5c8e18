import test_tabs
import ../reader { Reader, open_chapter }
import ../rules/vector { Vector }

with test_tabs

fn Reader.design(self, input: Int, coupler: Int, output: Int) {
  @set(:input, input)
  @set(:coupler, coupler)
  @set(:output, output)
}

fn Reader.open_job(self, number: Int) { @tab.click(@find("[role=tab]:nth-child({number})")) }

// The angles from the wiper's shaft, which is at (220, 338), to the points of a path.
fn Reader.angles(self, selector: Str) -> List<F64> {
  @points(selector).map(point => Vector(point.x - 220.0, 338.0 - point.y).degrees())
}

fn spans(angles: [F64], sweep: F64, tolerance: F64) -> Bool {
  (angles.min() else 0.0).is_near(90.0 - sweep / 2.0, tolerance)
    and (angles.max() else 0.0).is_near(90.0 + sweep / 2.0, tolerance)
}

// By the law of cosines, 40, 115 and 82 mm sweep 60.43 degrees, and the elbow's worst is 44.08.
test "the brief, the clear glass and the blade all show the design's sweep" {
  reader = open_chapter("tuning")
  reader.design(40, 115, 82)
  expect reader.texts(".brief b") == ["Crank-rocker", "60.4°", "44.0°", "1.13"]
    and reader.count(".met") == 4
  expect spans(reader.angles(".wiped"), 60.43, 0.02) and spans(reader.angles(".wanted"), 60.0, 0.02)

  var blades = List<F64>()
  for _ in 0..36 {
    reader.tab.press_in(reader.labeled("Input angle"), "shift+left")
    blades.extend(reader.angles(".blade"))
  }

  expect spans(blades, 60.43, 0.3)
}

test "each line of the brief can fail by itself" {
  reader = open_chapter("tuning")
  reader.design(36, 120, 90)
  expect reader.texts(".brief li:not(.met) b") == ["50.5°"]
  reader.design(55, 82, 110)
  expect reader.texts(".brief li:not(.met) b") == ["35.9°"]
  reader.design(34, 96, 69)
  expect reader.texts(".brief li:not(.met) b") == ["1.08"]
  reader.design(70, 100, 80)
  expect reader.texts(".brief li:not(.met) b") == ["Triple-rocker", "–", "–", "–"]
  reader.design(10, 20, 30)
  expect reader.texts(".brief b")[0] == "No loop" and reader.count(".blade") == 0
  expect reader.count(".done") == 0 and reader.count(".advice h3") == 0
}

// The design meets the other three lines, so its time ratio alone decides.
fn Reader.expect_ratio(self, shown: Str, is_accepted: Bool) {
  expect @texts(".brief b")[3] == shown
  expect @text(".brief li:not(.met) b") == if is_accepted { "" } else { shown }
  expect (@count("[aria-selected=true] .done") == 1) == is_accepted
}

test "the tractor needs a quick return, and is shown a design that has one" {
  reader = open_chapter("tuning")
  expect reader.text(".brief li:last-child").contains("Time ratio 1.13 to 1.17")
  for (input, coupler, output, shown, is_accepted) in [
    (40, 114, 82, "1.12", false), (40, 115, 82, "1.13", true), (48, 103, 100, "1.17", true),
    (48, 104, 100, "1.18", false), (38, 100, 77, "1.00", false),
  ] {
    reader.design(input, coupler, output)
    reader.expect_ratio(shown, is_accepted)
  }

  reader.click("Give me hints")
  reader.click("Show me a design")
  reader.expect_ratio("1.14", is_accepted: true)
}

test "the van and the car need strokes that are nearly even" {
  reader = open_chapter("tuning")
  for (job, input, coupler, output, shown, is_accepted) in [
    (2, 50, 129, 78, "1.02", true), (2, 50, 130, 78, "1.03", false), (3, 41, 155, 58, "1.00", true),
  ] {
    reader.open_job(job)
    expect reader.text(".brief li:last-child").contains("Time ratio 1.02 or less")
    reader.design(input, coupler, output)
    reader.expect_ratio(shown, is_accepted)
  }
}

test "each vehicle keeps its design, and is done only while that passes" {
  reader = open_chapter("tuning")
  expect reader.texts(".stretchy") == ["input 22", "coupler 100", "output 80"]
  reader.design(40, 115, 82)
  reader.click("On to the van")
  reader.design(44, 129, 69)
  reader.click("On to the car")
  expect reader.count(".done") == 2 and spans(reader.angles(".wanted"), 90.0, 0.02)
  reader.design(41, 155, 58)
  expect reader.text(".advice h3") == "Three clear windshields"

  reader.open_job(1)
  reader.expect_lengths(Lengths(120, 40, 115, 82))
  reader.set(:input, 30)
  expect reader.count(".done") == 2 and reader.count(".advice h3") == 0
}

test "hints come only when they're asked for, and a design is shown after that" {
  reader = open_chapter("tuning")
  reader.design(15, 125, 70)
  expect reader.count(".advice .hint") == 0
  reader.click("Give me hints")
  expect reader.text(".advice .hint") == "Try a longer input."

  // On the way to these lengths, it passes through a design that works.
  reader.design(33, 150, 70)
  expect reader.text(".advice .hint") == "Try a shorter coupler."
  reader.click("Show me a design")
  expect reader.count(".met") == 4 and reader.text(".advice h3") == "That's a wiper"
}

test "turning the crank wipes the drops off the glass" {
  reader = open_chapter("tuning")
  expect reader.count(".drop[r='0']") == 0
  reader.turn("counterclockwise", 6)
  expect reader.count(".drop[r='0']") > 0
}

test "the buttons beside a slider move it by a millimeter, and stop at its ends" {
  reader = open_chapter("tuning")
  reader.tab.click(reader.labeled("Output length: more"))
  reader.set(:input, 11)
  reader.tab.click(reader.labeled("Input length: less"))
  expect reader.texts(".length") == ["10 mm", "100 mm", "81 mm"]
  expect reader.tab.is_disabled(reader.labeled("Input length: less"))
}

test "the blade turns with the output" {
  reader = open_chapter("tuning")
  var offsets = List<F64>()
  for _ in 0..3 {
    output = reader.bar(:output, 120)
    offsets.push(reader.angles(".blade")[1] - (output[1] - output[0]).degrees())
    reader.turn("counterclockwise", 4)
  }

  expect offsets.all(offset => offset.is_near(offsets[0], 0.05))
}
