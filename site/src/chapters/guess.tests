import test_tabs { css, wait }
import ../reader { Reader, open_chapter }

with test_tabs

fn Reader.pick(self, link: Str, fate: Str) {
  @tab.click(css("{@scope} .picker.link-{link} button", text: fate))
}

fn Reader.commit(self, input: Str, coupler: Str, output: Str) {
  @pick("input", input)
  @pick("coupler", coupler)
  @pick("output", output)
  @click("Lock in my guess")
}

test "the crank is locked until all three guesses are in, and the lengths are locked after that" {
  reader = open_chapter("guess")
  reader.pick("input", "Rocks")
  reader.pick("coupler", "Rocks")
  expect reader.tab.is_disabled(reader.button("Lock in my guess"))
  expect reader.tab.is_disabled(reader.find(".run")) and reader.count(".crank") == 0
  expect reader.count(".stretchy") == 4 and reader.count(".slider") == 4

  reader.commit("Spins", "Rocks", "Jams")
  expect reader.tab.is_enabled(reader.find(".run")) and reader.count(".crank") == 1
  expect reader.count(".stretchy") == 0 and reader.count(".slider") == 0
  expect reader.texts(".marks li")
    == ["You say the input spins.", "You say the coupler rocks.", "You say the output jams."]
  expect reader.count(".verdict") == 0
}

test "a guess is marked against the lengths that the reader chose, and cranking agrees" {
  reader = open_chapter("guess")
  reader.set_all(Lengths(110, 80, 100, 40))
  reader.commit("Spins", "Rocks", "Rocks")
  reader.tab.set_frame_rate(20)
  reader.click("Run")
  wait(8s)
  expect reader.texts(".dials dd").map(text => text == "Full turn") == [false, false, true]
  reader.click("Show the answer")
  expect reader.texts(".marks li")
    == ["No, the input rocks.", "Yes, the coupler rocks.", "No, the output spins."]
  expect reader.text(".verdict h3") == "Rocker-crank"
    and reader.texts(".sum b") == ["150 mm", "180 mm"]
  expect reader.text(".score span") == "0 of 1 right"

  reader.click("Next linkage")
  expect reader.text(".score b") == "Linkage 2" and reader.text(".run") == "Run"
  expect reader.count(".picker [aria-pressed=true]") == 0
}

test "there's nothing to guess about links that can't form a loop" {
  reader = open_chapter("guess")
  for link in ["input", "coupler", "output"] { reader.pick(link, "Jams") }
  reader.set_all(Lengths(200, 20, 20, 20))
  expect reader.tab.is_disabled(reader.button("Lock in my guess")) and reader.count(".no-loop") == 1
}

test "a double click doesn't give the answer away" {
  reader = open_chapter("guess")
  for link in ["input", "coupler", "output"] { reader.pick(link, "Rocks") }
  reader.tab.double_click(reader.find(".advance"))
  expect reader.text(".advance") == "Show the answer"
}

test "the right answers to the set puzzles score in full, and random puzzles follow" {
  reader = open_chapter("guess")
  answers = [
    ("Spins", "Rocks", "Rocks"),
    ("Rocks", "Rocks", "Rocks"),
    ("Spins", "Spins", "Spins"),
    ("Rocks", "Spins", "Rocks"),
    ("Rocks", "Rocks", "Spins"),
    ("Jams", "Jams", "Jams"),
    ("Rocks", "Rocks", "Rocks"),
    ("Spins", "Rocks", "Rocks"),
  ]

  for (input, coupler, output) in answers {
    reader.commit(input, coupler, output)
    reader.click("Show the answer")
    reader.click("Next linkage")
  }

  expect reader.texts(".score > *") == ["Linkage 9", "8 of 8 right"]
  reader.commit("Jams", "Jams", "Jams")
  reader.click("Show the answer")
  expect reader.text(".score span") == "8 of 9 right"
}

test "a tag that's still held when the guess is locked in no longer stretches its link" {
  reader = open_chapter("guess")
  for link in ["input", "coupler", "output"] { reader.pick(link, "Rocks") }
  reader.grab(".tag.link-ground")
  tag = reader.middle_of(".tag.link-ground")
  reader.tab.point_at(reader.find(".stage"), tag.x + 20.0, tag.y)
  held = reader.text(".tag.link-ground")
  reader.tab.press_in(reader.find(".advance"), "enter")
  reader.tab.point_at(reader.find(".stage"), tag.x + 90.0, tag.y)
  expect reader.text(".advance") == "Show the answer" and reader.count(".held") == 1
  expect held != "ground 120" and reader.text(".tag.link-ground") == held
}

test "one wrong link loses the round, whichever it is, and the score is kept" {
  reader = open_chapter("guess")
  for (input, coupler, output, score) in [
    ("Spins", "Rocks", "Rocks", "1 of 1 right"),
    ("Spins", "Rocks", "Rocks", "1 of 2 right"),
    ("Spins", "Rocks", "Spins", "1 of 3 right"),
    ("Rocks", "Spins", "Jams", "1 of 4 right"),
  ] {
    reader.commit(input, coupler, output)
    reader.click("Show the answer")
    expect reader.count(".marks .wrong") == if score == "1 of 1 right" { 0 } else { 1 }
    reader.click("Next linkage")
    expect reader.text(".score span") == score
  }
}

// This parallelogram's coupler spins only when it's crossed, and a flywheel never crosses it.
test "where the flywheel's route hides a spin, the game says how to find it" {
  reader = open_chapter("guess")
  reader.set_all(Lengths(50, 100, 50, 100))
  reader.commit("Spins", "Spins", "Spins")
  reader.tab.set_frame_rate(20)
  reader.click("Run")
  wait(6s)
  expect reader.texts(".dials dd") == ["Full turn", "0°", "Full turn"]
  expect reader.texts(".outcome p") == [
    "The crank is free. Turn it until you're sure.",
    "The flywheel always leaves a change point the same way, so switch it off and try each way on.",
  ]

  reader.tab.click(reader.find("[role=switch]"))
  wait(3s)
  reader.click("Go on right-hand")
  reader.tab.click(reader.find("[role=switch]"))
  reader.click("Run")
  wait(6s)
  expect reader.texts(".dials dd") == ["Full turn", "Full turn", "Full turn"]

  reader.click("Show the answer")
  reader.click("Next linkage")
  reader.commit("Rocks", "Rocks", "Rocks")
  expect reader.texts(".outcome p") == ["The crank is free. Turn it until you're sure."]
}
