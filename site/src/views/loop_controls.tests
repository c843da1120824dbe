import random
import test_tabs { BrowserTab, css, open_tab, wait }
import ../pointing { mouse, on_ruler }
import ../testing {
  delete_entry, entry, loop_beats, open_entry, open_shared, open_with, pick, position, throw_on,
  throws,
}

with test_tabs

fn note(tab: BrowserTab) -> Text { tab.texts(css(".loop-note")).join("") }

fn positions(tab: BrowserTab, steps: Int) -> List<Text> {
  var seen = List<Text>()
  for _ in 0..steps {
    tab.click("Next beat")
    seen.push(position(tab))
  }

  seen
}

test "the hardest part is looped with its link, and a link back" {
  tab = open_with("3x4 4_51x1 2_441x1")
  tab.click("Loop the hardest part")
  expect note(tab) == "Looping beats 5 to 7, with 2 to link back"
  expect positions(tab, 5)
    == ["Beat 6 of 11", "Beat 7 of 11", "Linking back", "Beat 5 of 11", "Beat 6 of 11"]
  tab.click("Stop looping")
  expect position(tab) == "Beat 6 of 11"
  expect positions(tab, 2) == ["Beat 7 of 11", "Beat 8 of 11"]
}

// Ten seconds are 38.3 beats, which is six laps and 2.3 beats.
test "a selected clip is looped for as long as it's left" {
  tab = open_with("3x4 441x2 3x4")
  tab.set_frame_rate(20)
  tab.click("Beat 6: 4")
  tab.click("Loop this pattern")
  wait(10s)
  expect note(tab) == "Looping beats 5 to 10" and position(tab) == "Beat 7 of 14"
}

test "a loop whose way back would hit the ceiling jumps back instead" {
  tab = open_with("4_51x1 2_3x2")
  tab.type("Tempo", "150")
  tab.click("Beat 5: 3")
  tab.click("Loop this pattern")
  expect note(tab) == "Looping beats 4 to 6 with a jump, since no link back fits under the ceiling"
  wait(1.5s)
  expect position(tab) == "Beat 4 of 6"
  tab.type("Tempo", "230")
  expect note(tab) == "Looping beats 4 to 6, with 4 to link back"
}

test "the way back has the tempo of the loop's first beat" {
  tab = open_with("3x4 4_51x2@152 2_3x4")
  loop_beats(tab, 6, 14)
  expect note(tab) == "Looping beats 6 to 14, with 4 to link back"
  slower = open_with("3x4 4_51x2@151 2_3x4")
  loop_beats(slower, 6, 14)
  expect note(slower)
    == "Looping beats 6 to 14 with a jump, since no link back fits under the ceiling"
}

test "a throw that only hits in the loop is named, and the figure throws it that high" {
  tab = open_with("3x4@120 531x2")
  loop_beats(tab, 1, 10)
  expect note(tab) == "Looping beats 1 to 10, but beat 8 hits the ceiling in this loop"
  expect tab.is_visible("It fits under the ceiling")
  expect positions(tab, 9)[8] == "Beat 10 of 10" and tab.count(css(".bonk")) == 1
  loop_beats(tab, 5, 10)
  expect note(tab) == "Looping beats 5 to 10"
  expect positions(tab, 5)[4] == "Beat 10 of 10" and tab.count(css(".bonk")) == 0
}

test "a throw that hits in the routine too is left to the ceiling report" {
  tab = open_with("3x4@120 531x2@200")
  loop_beats(tab, 1, 10)
  expect note(tab) == "Looping beats 1 to 10" and tab.is_visible("2 throws hit the ceiling")
}

// In the routine the 4 flies for 0.96 s, and in the loop for 1.13 s.
test "a throw that's still in the air as the loop begins is named too" {
  tab = open_with("3x1 4x1@130 2x1@152 3x4@400")
  loop_beats(tab, 3, 3)
  expect note(tab).ends_with(", but beat 2 hits the ceiling in this loop")
}

// A lap is two beats of 0.4 s, five of 0.15 s, and a way back of 0.4 s.
test "every lap of a loop takes its beats and its way back at their own tempos" {
  tab = open_with("3x2@150 4_51x2@400 2_3x9@120")
  loop_beats(tab, 1, 7)
  wait(2 * 1950ms + 1.9s)
  expect position(tab) == "Linking back"
  wait(100ms)
  expect position(tab) == "Beat 1 of 17"
}

test "she keeps her place in a later lap when the way back stops fitting" {
  tab = open_with("4_51x1 2_3x4 4_51x4")
  tab.click("Beat 5: 3")
  tab.click("Loop this pattern")
  expect positions(tab, 7)[6] == "Beat 5 of 17"
  tab.type("Tempo", "150")
  expect position(tab) == "Beat 5 of 17" and tab.texts(css(".stage .height")) == ["3", "5"]
}

test "stepping goes round a loop that jumps back" {
  tab = open_with("4_51x1 2_3x2 441x1")
  tab.type("Tempo", "150")
  tab.click("Beat 5: 3")
  tab.click("Loop this pattern")
  expect positions(tab, 4) == ["Beat 5 of 9", "Beat 6 of 9", "Beat 4 of 9", "Beat 5 of 9"]
}

// At these tempos the highest throws are 3, 4 and 5, so a way back may come, go or change.
test "steps go through a loop's beats in order, whatever the tempo does between them" {
  (first, last) = each((1, 3), (4, 6), (7, 10), (11, 15))
  var rng = random.new(first)
  tab = open_with("4_51x1 2_3x2 45_60x1 12_3x3")
  pick(tab, first)
  tab.click("Loop this pattern")
  for step in 0..16 {
    expected = "Beat {first + step % (last - first + 1)} of 15"
    expect position(tab) == expected
    tab.type("Tempo", "{[150, 180, 230][rng.below(3)]}")
    expect position(tab) == expected

    tab.click("Next beat")
    for _ in 0..15 {
      if position(tab) == "Linking back" { tab.click("Next beat") }
    }
  }
}

// The lower throw splits the clip, so the loop is no longer one pattern's.
test "a loop says when it has a fault in it, and ends when the beats move" {
  tab = open_with("3x4 441x2")
  tab.click("Beat 6: 4")
  tab.click("Loop this pattern")
  tab.click("Lower throw")
  expect note(tab) == "Looping beats 5 to 10, as far as the drop"
  tab.click("More repeats")
  expect note(tab) == ""
}

test "there's nothing to loop on an empty track" {
  expect open_with("").is_disabled("Loop the hardest part")
}

test "a drag along the ruler loops those beats, and a click beyond them goes there" {
  tab = open_with("3x12")
  mouse.drag(tab, [on_ruler(7), on_ruler(3)])
  expect note(tab) == "Looping beats 3 to 7"
  band = tab.bounding_box(css(".loop-band"))
  expect band.x == tab.bounding_box(throw_on(3)).x and band.width == 190.0

  mouse.press(tab, on_ruler(10))
  expect note(tab) == "" and position(tab) == "Beat 10 of 12"
}

test "Escape gives up a drag along the ruler" {
  tab = open_with("3x12")
  mouse.hold(tab, [on_ruler(2), on_ruler(5)])
  expect tab.count(css(".loop-band")) == 1
  tab.press("escape")
  mouse.let_go(tab)
  expect note(tab) == "" and tab.count(css(".loop-band")) == 0
}

test "a loop ends when another tab changes the routine" {
  tab = open_with("3x4 441x2")
  tab.click("Loop the hardest part")
  expect note(tab) == "Looping beats 5 to 10"
  open_tab("/").click("Add 3")
  expect note(tab) == ""
}

// Opens a routine, and loops the pattern that this beat is in.
fn looping(routine: Str, beat: Int) -> BrowserTab {
  tab = open_with(routine)
  pick(tab, beat)
  tab.click("Loop this pattern")
  tab
}

fn drag_half_box_to_front(tab: BrowserTab) {
  tab.drag(css(".clip b", text: "441"), css(".track li:first-child .clip b"))
}

test "a loop follows its pattern along the track, until that's removed" {
  tab = looping("3x6 441x2 3x4", 7)
  expect note(tab) == "Looping beats 7 to 12"
  drag_half_box_to_front(tab)
  expect note(tab) == "Looping beats 1 to 6"
  tab.click("Undo")
  expect note(tab) == "Looping beats 7 to 12"
  pick(tab, 7)
  tab.click("More repeats")
  expect note(tab) == "Looping beats 7 to 15"
  pick(tab, 1)
  tab.click("Remove")
  expect note(tab) == "Looping beats 1 to 9"
  pick(tab, 1)
  tab.click("Remove")
  expect note(tab) == ""
}

test "a loop takes in its pattern's new link, and she starts again there" {
  tab = looping("3x6 51x2", 7)
  expect note(tab) == "Looping beats 7 to 10, as far as the drop"
  tab.click("Link with 4")
  expect note(tab) == "Looping beats 7 to 11, with 2 to link back"
  expect position(tab) == "Beat 7 of 11"
}

test "a loop ends when another routine is opened, even one that's just as long" {
  tab = open_with("3x16")
  open_shared(tab, "3x6 441x2 3x4")
  loop_beats(tab, 5, 9)
  expect note(tab) == "Looping beats 5 to 9"
  drag_half_box_to_front(tab)
  expect note(tab) == ""

  tab.click("Undo")
  pick(tab, 7)
  tab.click("Loop this pattern")
  expect note(tab) == "Looping beats 7 to 12"
  open_entry(tab, entry("3x16"))
  expect note(tab) == ""
}

test "a loop follows past a duplicate, and stays on its beats when a landing is moved" {
  tab = looping("3x6 441x2 3x4", 7)
  pick(tab, 1)
  tab.click("Duplicate")
  expect note(tab) == "Looping beats 13 to 18"
  pick(tab, 13)
  tab.click("Swap with a later landing")
  expect throws(tab)[12..18] == "531441" and note(tab) == "Looping beats 13 to 18"
  tab.click("Undo")
  tab.click("Undo")
  expect note(tab) == "Looping beats 7 to 12"
}

test "a loop that's dragged along the ruler follows too, and she stays paused" {
  tab = open_with("3x6 441x2 3x4")
  mouse.drag(tab, [on_ruler(7), on_ruler(12)])
  expect positions(tab, 2) == ["Beat 8 of 16", "Beat 9 of 16"]
  pick(tab, 13)
  tab.click("Fewer repeats")
  expect note(tab) == "Looping beats 7 to 12" and position(tab) == "Beat 7 of 15"
  expect tab.is_visible("Play")
}

test "a loop follows its pattern past one that reads the same" {
  tab = looping("441x2", 1)
  tab.click("Duplicate")
  tab.drag(css(".track li:first-child .clip b"), css(".track li:last-child .clip .name"))
  expect note(tab) == "Looping beats 7 to 12"
  tab.click("Undo")
  expect note(tab) == "Looping beats 1 to 6" and throws(tab) == "441441"
}

test "a loop follows when several gaps are linked at once, and back" {
  tab = looping("3x2 51x2 441x1", 7)
  tab.click("Link 2 gaps at once")
  expect note(tab) == "Looping beats 8 to 11, with 4 to link back"
  tab.click("Undo")
  expect note(tab) == "Looping beats 7 to 9, as far as the drop"
}

test "a loop outlasts an edit that's refused, and another tab's deleting of an entry" {
  tab = open_with("42x1")
  open_shared(tab, "441x2 3x594")
  pick(tab, 1)
  tab.click("Loop this pattern")
  tab.click("More repeats")
  delete_entry(open_tab("/"), entry("42x1"))
  expect note(tab) == "Looping beats 1 to 6"
}
