import random
import test_tabs { BrowserTab, css, open_tab }
import ../pointing { Spot, finger, mouse, on_dot }
import ../testing { clips, open_with, saved_text, throws }

with test_tabs

test "dragging a landing shows the swap, and dropping it makes it as one step" {
  tab = open_with("3x8")
  mouse.hold(tab, [on_dot(6), on_dot(7)])
  expect throws(tab) == "33423333" and clips(tab) == ["3 × 8"]
  mouse.move_to(tab, on_dot(8))
  expect throws(tab) == "33531333"
  mouse.let_go(tab)
  expect clips(tab) == ["3 × 2", "531", "3 × 3"]
  expect tab.texts(css(".throw[aria-pressed=true] b")) == ["5"]
  tab.click("Undo")
  expect clips(tab) == ["3 × 8"] and tab.is_disabled("Undo")
}

// The throw on beat 3 can land anywhere from beat 4, where the first thrown ball lands, to beat 9.
test "the beats that a landing can go to are marked, and a drop elsewhere does nothing" {
  tab = open_with("3x12")
  mouse.hold(tab, [on_dot(6), on_dot(10)])
  expect tab.count(css(".choice")) == 6
  expect tab.attribute(css(".choice:last-of-type"), "cx") == "323"
  mouse.let_go(tab)
  expect clips(tab) == ["3 × 12"] and tab.count(css(".choice")) == 0
}

test "Escape puts a landing back" {
  tab = open_with("3x8")
  mouse.hold(tab, [on_dot(6), on_dot(8)])
  tab.press("escape")
  expect throws(tab) == "33333333"
  mouse.let_go(tab)
  expect tab.is_disabled("Undo")
}

test "a drag ends if another tab changes the routine" {
  tab = open_with("3x8")
  other = open_tab("/")
  mouse.hold(tab, [on_dot(10), on_dot(11)])
  other.click("Clear the track")
  mouse.let_go(tab)
  expect throws(tab) == "" and tab.count(css(".choice")) == 0
}

test "a finger drags a landing too" {
  tab = open_with("3x8")
  finger.drag(tab, [on_dot(6), Spot { ..on_dot(7), x: 230.0 }, on_dot(7)])
  expect throws(tab) == "33423333"
}

test "of two balls that land together, the top one can be dragged to the hand that has none" {
  tab = open_with("4x1 3x5")
  mouse.drag(tab, [Spot { ..on_dot(5), y: 91.0 }, on_dot(4)])
  expect throws(tab) == "423333" and tab.count(css(".faulty")) == 0
}

// Two balls land on beat 9. The lower dot's middle is 106 pixels down, and the upper one's is 91.
test "of two balls that land together, the one whose dot she presses is the one that moves" {
  tab = open_with("3x6 51x2")
  (y, expected) = each(
    (100.0, "3x4 42x1 51x2"),
    (106.0, "3x4 42x1 51x2"),
    (112.0, "3x4 42x1 51x2"),
    (91.0, "3x4 4x1 3x1 50x1 51x1"),
  )

  each(finger, mouse).drag(tab, [Spot { ..on_dot(9), y }, on_dot(8)])
  expect saved_text(tab) == expected
}

// Where the middle of each dot is drawn, in the order of their throws.
fn dots(tab: BrowserTab) -> List<(F64, F64)> {
  sky = tab.bounding_box(css("#arcs"))
  tab.bounding_boxes(css(".landing .dot"))
    .map(dot => (dot.x + dot.width / 2.0 - sky.x, dot.y + dot.height / 2.0 - sky.y))
}

// Each countdown is a stack on beat 9, and the throws after it make others at random.
test "a press on or near any dot takes the landing whose dot is nearest, however they're stacked" {
  set_time_limit(120s)
  (seed, countdown) = each((1, "33333321"), (2, "33654321"), (3, "87654321"))
  var rng = random.new(seed)
  tab = open_with("{countdown}{List.filled_by(6, _ => "{1 + rng.below(4)}").join("")}x1")
  pointer = each(finger, mouse)
  drawn = dots(tab)
  for (dot_x, dot_y) in drawn {
    (x, y) = (dot_x + F64(rng.below(19) - 9), max(dot_y + F64(rng.below(19) - 9), 1.0))
    pointer.press(tab, Spot { target: css("#arcs"), x, y })
    distances = drawn.map(dot => (dot.0 - x).hypot(dot.1 - y))
    nearest = distances.find(distances.min() else 0.0) else panic("there are no dots")
    expect tab.attribute(css(".landing.selected"), "id") == "landing-{nearest}"
  }
}

test "the dot that lights up under the mouse is the one that a press would take" {
  tab = open_with("3x6 51x2")
  (y, id) = each((100.0, "landing-5"), (97.0, "landing-7"))
  mouse.move_to(tab, Spot { ..on_dot(9), y })
  expect tab.attribute(css(".landings:hover .nearest"), "id") == id
}
