import test_tabs { css, open_blank_tab, open_tab, wait }
import ./reader { Reader, open_chapter }
import ./rules/lengths { Lengths }

with test_tabs

test "the opening linkage turns by itself, and keeps its lengths" {
  reader = Reader { tab: open_tab("/"), scope: "#opening" }
  before = reader.bar(:input, 110)
  wait(1s)
  expect reader.bar(:input, 110) != before and reader.count(".trace") == 11
  reader.expect_lengths(Lengths(110, 55, 90, 90))
  reader.click("Pause")
  expect reader.text(".run") == "Run"
}

test "nothing moves by itself for someone who has asked for less motion" {
  tab = open_blank_tab()
  tab.set_reduced_motion(true)
  tab.visit("/")
  expect Set.of(tab.texts(css(".run"))) == Set.of(["Run"])
}

test "the contents list every chapter, and lead to it" {
  tab = open_tab("/")
  titles = tab.texts(css("nav a"))
  expect titles.size == 8 and titles[6..] == ["Slow out, quick back", "Tune a wiper"]
  for i, title in titles {
    target = tab.attribute(css("nav a", text: title), "href") else ""
    expect tab.texts(css("{target} h2")) == ["{i + 1} {title}"]
  }
}

test "the essay fits a phone" {
  tab = open_tab("/")
  tab.resize(360, 740)
  expect not tab.overflows_horizontally(css("html"))
  for i in 2..=9 {
    expect not tab.overflows_horizontally(css("main > :nth-child({i}) .figure"))
  }
}

test "on a phone, a slider stays under the finger as the loop stalls, jams and comes apart" {
  reader = open_chapter("bars")
  reader.tab.resize(360, 740)
  var heights = Set<Int>()
  for lengths in [
    Lengths(100, 40, 110, 80), Lengths(100, 90, 40, 40), Lengths(150, 40, 60, 50),
    Lengths(200, 40, 60, 50),
  ] {
    reader.set_all(lengths)
    heights.add(
      reader.tab.bounding_box(reader.find(".figure > div:first-child")).height
        .round()
        .to_int_clamped()
    )
  }

  expect heights.size == 1
}

test "random use never breaks the page" {
  set_time_limit(2m)
  tab = open_tab("/")
  tab.set_frame_rate(4)
  tab.run_random_steps(80)
}
