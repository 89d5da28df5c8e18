import test_tabs { wait }
import ../reader { is_at, open_chapter }
import ../rules/vector { Vector }

with test_tabs

test "Chebyshev's pen inks a line as straight and as long as the essay says" {
  reader = open_chapter("curves")
  reader.click("Straight")
  reader.tab.press_in(reader.labeled("Input angle"), "shift+down")
  reader.turn("counterclockwise", 12)
  ink = reader.measure(".ink", 80)
  expect ink.all(point => (point.y - 160.0).abs() < 0.5)
  expect ink.any(point => point.x > 158.0) and is_at(ink[ink.size - 1], 0.0, 160.0)
}

test "a pen at either end of the coupler draws that link's circle" {
  reader = open_chapter("curves")
  reader.tab.type(reader.labeled("Pen across"), "0")
  reader.tab.type(reader.labeled("Pen along"), "0")
  expect reader.measure(".curve", 100).all(point => point.length().is_near(55.0, 0.1))
  reader.tab.type(reader.labeled("Pen along"), "100")
  expect reader.measure(".curve", 100)
    .all(point => (point - Vector(100.0, 0.0)).length().is_near(90.0, 0.1))
  expect reader.count("[aria-pressed=true]") == 0
}

test "the dotted curve follows the assembly, and ink from other lengths is wiped" {
  reader = open_chapter("curves")
  reader.click("Infinity")
  reader.tab.set_frame_rate(20)
  wait(5s)
  reader.click("Pause")

  // This is Bernoulli's lemniscate, on which the distances to the pivots multiply to 70 squared.
  for selector in [".curve", ".ink"] {
    points = reader.measure(selector, 140)
    expect points.size > 100
    expect points.all(
      point => (point.length() * (point - Vector(140.0, 0.0)).length()).is_near(4900.0, 10.0)
    )
  }

  reader.set(:input, 98)
  expect reader.points(".ink").size == 2
}

test "the pen can be dragged to another place on the coupler" {
  reader = open_chapter("curves")
  coupler = reader.bar(:coupler, 100)
  reader.grab(".nib")
  reader.move_to(coupler[1] + (coupler[1] - coupler[0]).perpendicular() * -0.25, 100)
  reader.tab.pointer_up()
  expect reader.texts(".link-pen .length") == ["100%", "-25%"]
}

// The elbow is at 40 degrees when the diagonal is 58.9 mm, and never opens as far as 140.
test "the curve is shaded where force passes poorly" {
  reader = open_chapter("curves")
  reader.tab.type(reader.labeled("Pen across"), "0")
  reader.tab.type(reader.labeled("Pen along"), "0")
  diagonals = reader.measure(".strain", 100).map(tip => (tip - Vector(100.0, 0.0)).length())
  expect diagonals.all(length => length < 58.9) and diagonals.any(length => length > 57.5)
}

test "the pen is where its sliders say, on a coupler that's level" {
  reader = open_chapter("curves")
  reader.set_all(Lengths(80, 60, 80, 60))
  reader.tab.type(reader.labeled("Pen across"), "25")
  for _ in 0..2 {
    reader.tab.press_in(reader.labeled("Input angle"), "shift+down")
  }

  expect is_at(reader.measure(".plate", 80)[1], 40.0, 80.0)
}
