import random
import test_tabs { BrowserTab, css }
import ../pointing { Spot, finger, mouse }
import ../testing { open_with, saved_text, throw_on, throws }

with test_tabs

test "each clip lies over its own beats" {
  tab = open_with("3x1 441x2 4_51x2")
  for (clip, beat) in [(2, 2), (3, 8)] {
    left = tab.bounding_box(css(".track li:nth-child({clip}) .clip")).x
    expect left == tab.bounding_box(throw_on(beat)).x
  }
}

test "a clip is dragged along the track, with its link" {
  tab = open_with("3x4 441x2 4_51x2")
  tab.drag(css(".clip b", text: "51"), css(".clip b", text: "3"))
  expect throws(tab) == "451513333441441"
  expect tab.texts(css(".clip.selected b")) == ["51"]
  expect tab.texts(css(".clip.faulty b")) == ["3"]
}

fn is_picked(tab: BrowserTab, beat: Int) -> Bool {
  tab.attribute(throw_on(beat), "aria-pressed") == "true"
}

test "a click or a tap on a pattern's grip picks it, and the next one moves nothing" {
  tab = open_with("3x2 4x1 2x1 3x4")
  is_finger = each(true, false)
  for (target, beat) in [
    (css("li:nth-child(2) button[aria-label^=Move]"), 3),
    (css(".clip .name"), 5),
  ] {
    if is_finger { tab.tap(target) } else { tab.click(target) }
    expect saved_text(tab) == "3x2 4x1 2x1 3x4" and tab.is_disabled("Undo")
    expect is_picked(tab, beat)
  }
}

const patterns: List<Text> = ["3x2@200", "4x1", "2x1", "4_51x1", "2_3x3"]
const first_beats: List<Int> = [1, 3, 4, 6, 9]

fn grip(index: Int) -> Text { css(".track li:nth-child({index + 1}) button") }

// Half of the presses are on a grip. Some come while the keys have lifted a pattern.
test "no run of clicks and taps on the patterns moves one, and each picks the one that it's on" {
  set_time_limit(120s)
  var rng = random.new(each(0..4))
  tab = open_with(patterns.join(" "))
  (track, cards) = (tab.bounding_box(css(".track")), tab.bounding_boxes(css(".clip")))
  for _ in 0..12 {
    if rng.below(3) == 0 { tab.press_in(grip(rng.below(patterns.size)), "space") }
    index = rng.below(patterns.size)
    card = cards[index]
    (across, down) = if rng.below(2) == 0 {
      (card.width - 12.0, 17.0)
    } else {
      (1.0 + rng.float() * (card.width - 4.0), 2.0 + rng.float() * 30.0)
    }

    (x, y) = (card.x - track.x + across, card.y - track.y + down)
    pointer = if rng.below(2) == 0 { finger } else { mouse }
    pointer.press(tab, Spot { target: css(".track"), x, y })
    expect saved_text(tab) == patterns.join(" ") and tab.is_disabled("Undo")
    expect is_picked(tab, first_beats[index])
  }
}

test "a pattern is still moved by its grip, with a mouse, a finger or the keys" {
  tab = open_with("3x2 4x1 2x1 3x4")
  start = Spot { target: grip(1), x: 6.0, y: 9.0 }
  end = Spot { target: css(".track"), x: 295.0, y: 22.0 }
  match each("mouse", "finger", "enter", "space") {
    "mouse" => mouse.drag(tab, [start, Spot { ..end, x: 150.0 }, end])
    "finger" => finger.drag(tab, [start, end])
    key => {
      tab.press_in(grip(1), key)
      for next in ["right", "right", key] { tab.press(next) }
    }
  }

  expect saved_text(tab) == "3x2 2x1 3x4 4x1" and is_picked(tab, 8)
  tab.click("Undo")
  expect saved_text(tab) == "3x2 4x1 2x1 3x4" and tab.is_disabled("Undo")
}
