import test_tabs { css, open_tab, wait }
import ../testing { open_with, throw_on, throws }

with test_tabs

test "every throw is listed, with its hand" {
  tab = open_tab("/")
  expect throws(tab) == "333333441441451515125315313333"
  expect tab.texts(css(".throw small"))[..4] == ["R", "L", "R", "L"]
}

// A beat is 38 pixels wide, and its middle is 19 in.
test "an arc goes from its throw to its landing, in its ball's color" {
  tab = open_tab("/")
  tab.click("Beat 7: 4")
  path = tab.attribute(css(".arc.selected.ball-0"), "d") else ""
  expect path.starts_with("M 247 106 q 76 -") and path.ends_with(" 152 0")
  expect tab.attribute(css(".landing.selected"), "transform") == "translate(399 106)"
}

test "the timeline follows the playhead, unless it's been scrolled away" {
  tab = open_tab("/")
  tab.resize(390, 800)
  tab.set_frame_rate(20)
  wait(4s)
  expect 0.0 < tab.bounding_box(css(".playhead")).x < 390.0
  expect tab.bounding_box(throw_on(1)).x < 0.0
  tab.scroll_by(css("#timeline"), -1000.0, 0.0)
  tab.hover(css(".position"))
  wait(1s)
  expect tab.bounding_box(throw_on(1)).x > 0.0
}

// The sky's 104 pixels stand for 4.9 beats of flight. A 5 flies for 3.7, and a throw that just
// touches the ceiling for 4.089.
test "the ceiling's line is drawn to the same scale as the arcs" {
  tab = open_with("531x2")
  tab.click("Beat 1: 5")
  expect (tab.attribute(css(".arc.selected"), "d") else "").starts_with("M 19 106 q 95 -157.06")
  expect (tab.attribute(css("#arcs .ceiling"), "y1") else "").starts_with("19.2")
}

test "the playhead stands over the beat that she's on" {
  tab = open_with("3x8")
  for _ in 0..4 { tab.click("Next beat") }
  (line, number) = (tab.bounding_box(css(".playhead")), tab.bounding_box("Beat 4: 3"))
  expect (line.x + line.width / 2.0 - number.x - number.width / 2.0).abs() < 0.5
}

test "the timeline stays put while the selected throw is in sight" {
  tab = open_with("3x40")
  tab.resize(390, 800)
  tab.set_frame_rate(20)
  tab.click("Beat 1: 3")
  tab.click("Play")
  wait(4s)
  expect tab.bounding_box(throw_on(1)).x > 0.0 and tab.bounding_box(css(".playhead")).x > 390.0
}

test "the playhead stays in sight when the reports are beside the timeline" {
  tab = open_with("3x40")
  tab.resize(1366, 640)
  for _ in 0..36 {
    tab.click("Next beat")
    (line, timeline) = (tab.bounding_box(css(".playhead")), tab.bounding_box(css("#timeline")))
    expect timeline.x < line.x < timeline.x + timeline.width
  }
}
