import test_tabs { BoundingBox, BrowserTab, css, open_tab, wait }
import ./testing { open_with, pick, position, throw_on }

with test_tabs

test "README.md's first routine goes as it says" {
  tab = open_tab("/?balls=3&routine=3x6+51x3")
  expect tab.is_visible("Beat 8 can't be juggled")
  tab.click("Link with 4")
  expect tab.is_visible("The timing works") and tab.has_text(css(".timing"), "13 beats in 3.4 s")
  tab.type("Ceiling", "210")
  expect tab.is_visible("3 throws hit the ceiling")
  tab.click("Kneel down")
  expect tab.is_visible("It fits under the ceiling")
}

// At 230 beats a minute there are 11.5 in three seconds, and the first two are for getting ready.
test "she starts by herself, and keeps to the tempo" {
  tab = open_tab("/")
  expect position(tab) == "Ready"
  wait(3s)
  expect position(tab) == "Beat 10 of 30"
  tab.click("Pause")
  wait(1s)
  expect position(tab) == "Beat 10 of 30"
}

test "the speed slows the clock" {
  tab = open_tab("/")
  tab.type("Speed", "50")
  wait(3s)
  expect position(tab) == "Beat 4 of 30"
}

test "after the last catch she starts again" {
  tab = open_tab("/")
  wait(9s)
  expect position(tab) == "Finish"
  wait(600ms)
  expect position(tab) == "Ready"
}

test "stepping pauses, and shows each ball in the air with its number" {
  tab = open_tab("/")
  for _ in 0..8 { tab.click("Next beat") }
  wait(1s)
  expect position(tab) == "Beat 8 of 30"
  expect tab.texts(css(".stage .height")) == ["4", "4"]
  tab.click("Previous beat")
  expect position(tab) == "Beat 7 of 30"
  expect tab.texts(css(".stage .height")) == ["4", "3"]
  tab.click("Back to the start")
  expect position(tab) == "Ready"
}

test "there's no beat before she's ready" {
  tab = open_with("3x4")
  tab.click("Previous beat")
  expect position(tab) == "Ready"
}

test "she plays on with the sound turned on, and off again" {
  tab = open_tab("/")
  tab.set_frame_rate(20)
  tab.click("Sound")
  wait(3s)
  expect tab.attribute("Sound", "aria-pressed") == "true" and position(tab) == "Beat 10 of 30"
  tab.click("Sound")
  expect tab.attribute("Sound", "aria-pressed") == "false"
}

test "nothing spills over the side of a phone's screen" {
  tab = open_tab("/")
  tab.resize(360, 740)
  tab.click("Add 60")
  expect not tab.overflows_horizontally(css("html"))
}

test "no run of clicks and keys makes the page panic" {
  set_time_limit(120s)
  tab = open_with(each("3x2 4_51x1 2_441x1", "60x1 43x1"))
  tab.set_frame_rate(4)
  tab.run_random_steps(30)
}

test "a faster tempo gets through more beats" {
  tab = open_tab("/")
  tab.type("Tempo", "330")
  wait(3s)
  expect position(tab) == "Beat 15 of 30"
}

// The cascade's beats are 0.4 s each, and the half box's are 0.26 s.
test "she takes each pattern at its own tempo" {
  tab = open_with("3x6@150 441x2")
  tab.click("Next beat")
  tab.click("Play")
  wait(2.35s)
  expect position(tab) == "Beat 6 of 12"
  wait(100ms)
  expect position(tab) == "Beat 7 of 12"
  wait(1.05s)
  expect position(tab) == "Beat 11 of 12"
}

// All of each match is inside this box.
fn is_within(tab: BrowserTab, target: Str, outer: BoundingBox) -> Bool {
  tab.bounding_boxes(target).all(box => {
    outer.x <= box.x
      and box.x + box.width <= outer.x + outer.width
      and outer.y <= box.y
      and box.y + box.height <= outer.y + outer.height
  })
}

test "a small laptop shows both reports and a picked number's controls, with no scrolling" {
  tab = open_with("3x6 51x2 612x2")
  tab.resize(1366, 640)
  tab.click("Beat 7: 5")
  screen = BoundingBox { x: 0.0, y: 0.0, width: 1366.0, height: 640.0 }
  panel = tab.bounding_box(css(".reports"))
  for target in ["Link with 4", "Raise the tempo to 265", css(".report")] {
    expect is_within(tab, target, panel)
  }

  for target in [css("h1"), css(".reports"), "More repeats", "Higher throw"] {
    expect is_within(tab, target, screen)
  }
}

test "a small laptop and a phone both have room for four offers and a pattern's tempo" {
  tab = open_with("531x2 3x4@120")
  tab.resize(1366, 640)
  tab.click("Beat 7: 3")
  screen = BoundingBox { x: 0.0, y: 0.0, width: 1366.0, height: 640.0 }
  expect tab.count(css(".fixes button")) == 4 and tab.value("Pattern's tempo") == "120"
  expect is_within(tab, css(".report, .fixes button"), tab.bounding_box(css(".reports")))
  expect is_within(tab, css("h1, .reports, .inspector :is(b, button, input)"), screen)
  tab.resize(360, 740)
  expect not tab.overflows_horizontally(css("html"))
}

test "the longest offer fits a phone" {
  tab = open_with("9_4440x1")
  tab.resize(360, 740)
  expect tab.is_visible("Kneel, and speed up Fountain with a gap to 391")
  expect is_within(tab, css(".fixes button"), tab.bounding_box(css(".reports")))
}

test "the longest offer to slow down fits a laptop and a phone, and doesn't move the timeline" {
  tab = open_with("531x2@209 3x2 4440x2")
  (width, height) = each((1200, 640), (1366, 640), (1440, 800), (800, 1000), (360, 740))
  tab.resize(width, height)
  above = tab.bounding_box(css("#timeline")).y - tab.bounding_box(css("h1")).y
  tab.click("Beat 9: 4")
  expect tab.is_visible("Slow Fountain with a gap to 158")
  expect is_within(tab, css(".report, .fixes button"), tab.bounding_box(css(".reports")))
  expect tab.bounding_box(css("#timeline")).y - tab.bounding_box(css("h1")).y == above
  expect not tab.overflows_horizontally(css("html"))
  if width >= 1200 {
    screen = BoundingBox { x: 0.0, y: 0.0, width: F64(width), height: F64(height) }
    expect is_within(tab, css("h1, .reports, .inspector :is(b, button, input)"), screen)
  }
}

test "picking a number doesn't move the timeline, and the longest note on a loop fits" {
  tab = open_with("3x2@120 4_51x2 2_3x1 4440x1")
  tab.resize(each(1200, 1366), 640)
  top = tab.bounding_box(css("#timeline")).y
  tab.click("Beat 11: 4")
  expect tab.bounding_box(css("#timeline")).y == top
  tab.press_in(throw_on(7), "o")
  expect tab.has_text(css(".loop-note"), "with 2 to link back, but beat 6 hits")
  desk = tab.bounding_box(css(".desk"))
  expect desk.y + desk.height <= 640.0
}

// Between them these have each kind of report and of button in one, and each kind of note on a
// loop.
test "a laptop's window cuts nothing off, whatever the reports and the loop have to say" {
  set_time_limit(120s)
  (routine, tempo, looped) = each(
    ("3x40", 230, 1),
    ("3x6 51x2 612x2", 230, 7),
    ("3x2 6_31x1 51x2 3x2 60x2 3x2 711x2 3x30", 230, 3),
    ("3x2 6_31x1 51x2 3x2 60x2 441x2", 180, 3),
    ("3x2 53_1x1 3x3 51x2", 170, 3),
    ("3x2 5_31x1 3x3 711x2", 195, 3),
    ("3x4 711x2 f1x1", 150, 5),
    ("4_51x1 2_3x2", 150, 5),
    ("3x3 43x1 9x1", 230, 4),
    ("63_60x1 3x1@290 0_522x1 60x1 42x1 51x1@230", 200, 3),
    ("3x4 4440x1@120 0x1 9x1", 150, 5),
    ("3x2 4_51x1@120 2_3x30", 400, 3),
  )

  tab = open_with(routine)
  tab.type("Tempo", "{tempo}")
  pick(tab, looped)
  for is_looping in [false, true] {
    if is_looping { tab.click("Loop this pattern") }
    for (width, height) in [(1366, 640), (1280, 640), (1366, 768), (1536, 730), (1920, 1000)] {
      tab.resize(width, height)
      screen = BoundingBox { x: 0.0, y: 0.0, width: F64(width), height: F64(height) }
      expect is_within(tab, css("h1, .panel, .stage, .desk, .controls"), screen)
      expect is_within(tab, css(".controls > *"), tab.bounding_box(css(".desk")))
      expect is_within(tab, css(".report, .fixes button"), tab.bounding_box(css(".reports")))
      expect tab.bounding_box(css(".stage")).height >= 180.0
    }
  }
}
