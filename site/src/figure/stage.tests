import test_tabs { wait }
import ../reader { open_chapter }
import ../rules/lengths { Lengths }
import ../rules/vector { heading }

with test_tabs

test "the input follows a hand all the way round, and stays where it's let go" {
  reader = open_chapter("bars")
  reader.grab(".crank")
  for degrees in [150, 240, 330, 45] {
    reader.move_to(heading(F64(degrees)) * 42.0, 100)
    expect reader.text(".angle") == "Input at {degrees}°"
  }

  reader.tab.pointer_up()
  reader.move_to(heading(120.0) * 42.0, 100)
  expect reader.text(".angle") == "Input at 45°"
}

test "taking hold of the input stops the motor" {
  reader = open_chapter("bars")
  reader.click("Run")
  reader.grab(".crank")
  expect reader.text(".run") == "Run"
}

test "a tag stretches its link, even until the loop comes apart and back again" {
  reader = open_chapter("bars")
  reader.set_all(Lengths(100, 40, 50, 30))
  wait(2s)
  start = reader.pixels(Vector(50.0, 0.0), 100)
  step = reader.pixels(Vector(55.0, 0.0), 100).x - start.x
  reader.grab(".tag.link-ground")
  y = reader.middle_of(".tag.link-ground").y
  reader.tab.point_at(reader.find(".stage"), start.x + 3.0 * step, y)
  expect reader.texts(".length")[0] == "130 mm" and reader.count(".no-loop") == 1
  reader.tab.point_at(reader.find(".stage"), start.x + step, y)
  reader.tab.pointer_up()
  expect reader.texts(".length") == ["110 mm", "40 mm", "50 mm", "30 mm"]
  reader.expect_lengths(Lengths(110, 40, 50, 30))
}

test "a second finger doesn't take the input from the first, and a canceled touch lets go" {
  reader = open_chapter("bars")
  stage = reader.find(".stage")
  (tip, goal) =
    (reader.pixels(heading(70.0) * 40.0, 100), reader.pixels(heading(135.0) * 40.0, 100))
  reader.tab.finger_down(stage, tip.x, tip.y)
  reader.tab.finger_down(stage, 500.0, 30.0, finger: 2)
  reader.tab.finger_move(stage, 503.0, 32.0, finger: 2)
  reader.tab.finger_up(finger: 2)
  expect reader.text(".angle") == "Input at 70°"
  reader.tab.finger_move(stage, goal.x, goal.y)
  expect reader.text(".angle") == "Input at 135°"
  reader.tab.cancel_touch()
  expect reader.count(".held") == 0
}

test "a tag follows its own link's direction, and ignores a drag across it" {
  reader = open_chapter("bars")
  for _ in 0..2 {
    reader.tab.press_in(reader.labeled("Input angle"), "shift+up")
  }

  step = reader.pixels(Vector(5.0, 0.0), 100).x - reader.pixels(Vector {}, 100).x
  reader.grab(".tag.link-input")
  tag = reader.middle_of(".tag.link-input")
  reader.tab.point_at(reader.find(".stage"), tag.x + 3.0 * step, tag.y - step)
  expect reader.texts(".length") == ["100 mm", "50 mm", "110 mm", "80 mm"]
}

// This input stops at exactly 90 degrees.
test "a hand that goes on round past a stop doesn't snatch the input back" {
  set_time_limit(2m)
  reader = open_chapter("bars")
  reader.set_all(Lengths(80, 60, 55, 45))
  wait(2s)
  reader.grab(".crank")
  for degrees in [120, 200, 280, 355, 5, 60, 120] {
    reader.move_to(heading(F64(degrees)) * 50.0, 80)
    expect reader.text(".angle") == "Input at 90°"
  }

  reader.move_to(heading(40.0) * 50.0, 80)
  expect reader.text(".angle") == "Input at 40°"
}
