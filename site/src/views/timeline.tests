import test_tabs { css, open_tab, wait }
import ../testing { throws }

with test_tabs

test "every throw is listed, with its hand" {
  tab = open_tab("/")
  expect throws(tab) == "333333441441451515125315313333"
  expect tab.texts(css(".throw small"))[..4] == ["R", "L", "R", "L"]
}

// A beat is 38 pixels wide, and its middle is 19 in.
test "an arc goes from its throw to its landing, in its ball's color" {
  tab = open_tab("/")
  tab.click("Beat 7: 4")
  path = tab.attribute(css(".arc.selected.ball-0"), "d") else ""
  expect path.starts_with("M 247 106 q 76 -") and path.ends_with(" 152 0")
  expect tab.attribute(css(".landing.selected"), "transform") == "translate(399 106)"
}

test "the timeline follows the playhead, unless it's been scrolled away" {
  tab = open_tab("/")
  tab.resize(390, 800)
  tab.set_frame_rate(20)
  wait(4s)
  expect 0.0 < tab.bounding_box(css(".playhead")).x < 390.0
  expect tab.bounding_box(css("#beat-0")).x < 0.0
  tab.scroll_by(css("#timeline"), -1000.0, 0.0)
  tab.hover(css(".position"))
  wait(1s)
  expect tab.bounding_box(css("#beat-0")).x > 0.0
}
