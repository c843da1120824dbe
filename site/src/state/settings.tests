// Everything that the page works out has to be for the room that she chose.
import test_tabs { BrowserTab, css, wait }
import ../testing { open_with, throws }

with test_tabs

// At 247 a minute a 6 flies for 1.142 s and rises 1.598 m, from hands at 0.96 m. The top of the
// ball is at 2.603 m, which is 3 mm too high.
fn open_where_a_6_just_hits(routine: Str) -> BrowserTab {
  tab = open_with(routine, balls: 4)
  tab.type("Ceiling", "260")
  tab.type("Tempo", "247")
  tab
}

// The smallest change to any one setting lets a 6 fit, and never a 7.
fn make_room_for_a_6(tab: BrowserTab) {
  match each("Tempo", "Ceiling", "Your height", "Kneeling") {
    "Tempo" => tab.type("Tempo", "248")
    "Ceiling" => tab.type("Ceiling", "265")
    "Your height" => tab.type("Your height", "159")
    else => tab.click("Kneeling")
  }
}

test "the timing report's links are for her room" {
  tab = open_where_a_6_just_hits("4x4 71x2")
  expect tab.texts(css(".timing button"))
    == ["Speed up Shower to 248", "Raise the tempo to 248", "Kneel down"]
  make_room_for_a_6(tab)
  expect tab.texts(css(".timing button")) == ["Link with 56"]
}

test "gaps that are linked at once are linked for her room" {
  tab = open_where_a_6_just_hits("4x4 62x2 4x4 71x2")
  tab.click("Link 2 gaps at once")
  expect throws(tab) == "4444" + "56262" + "34444" + "7171"
  tab.click("Undo")
  make_room_for_a_6(tab)
  tab.click("Link 3 gaps at once")
  expect throws(tab) == "4444" + "56262" + "34444" + "567171"
}

fn links_offered(tab: BrowserTab) -> List<Text> {
  tab.texts(css(".report.ceiling button")).filter(label => label.starts_with("Link"))
}

test "the ceiling report's links are for her room" {
  tab = open_where_a_6_just_hits("4x4 74_71x2")
  expect links_offered(tab) == []
  make_room_for_a_6(tab)
  expect links_offered(tab) == ["Link with 56"]
}

test "a loop's way back is for her room" {
  tab = open_where_a_6_just_hits("56_71x1 23_4x2")
  tab.click("Beat 7: 4")
  tab.click("Loop this pattern")
  expect tab.texts(css(".loop-note"))
    == ["Looping beats 5 to 8 with a jump, since no link back fits under the ceiling"]
  make_room_for_a_6(tab)
  expect tab.texts(css(".loop-note")) == ["Looping beats 5 to 8, with 56 to link back"]
}

test "the warnings are for her room, at any speed" {
  tab = open_where_a_6_just_hits("633x1 7333x1")
  tab.type("Speed", "200")
  expect tab.texts(css(".report.ceiling h2, .limit"))
    == ["2 throws hit the ceiling", "Throws up to 5 fit"]
  expect tab.texts(css(".throw.too-high b")) == ["6", "7"] and tab.count(css(".arc.too-high")) == 2
  expect tab.texts(css(".trick:has(.warning) b")) == ["633", "71", "7531"]

  make_room_for_a_6(tab)
  tab.type("Speed", "5")
  expect tab.texts(css(".report.ceiling h2, .limit"))
    == ["1 throw hits the ceiling", "Throws up to 6 fit"]
  expect tab.texts(css(".throw.too-high b")) == ["7"] and tab.count(css(".arc.too-high")) == 1
  expect tab.texts(css(".trick:has(.warning) b")) == ["71", "7531"]
}

// The 6 peaks 2.35 beats after it's thrown, so she plays slowly through that part of the beat.
test "the figure juggles in her room" {
  tab = open_where_a_6_just_hits("633x1")
  expect strikes_the_ceiling(tab)
  make_room_for_a_6(tab)
  expect not strikes_the_ceiling(tab)
}

fn strikes_the_ceiling(tab: BrowserTab) -> Bool {
  tab.click("Back to the start")
  for _ in 0..3 { tab.click("Next beat") }
  tab.type("Speed", "20")
  tab.click("Play")
  var has_struck = false
  for _ in 0..16 {
    wait(50ms)
    if tab.count(css(".bonk")) > 0 { has_struck = true }
  }

  tab.click("Pause")
  has_struck
}
