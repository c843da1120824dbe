import test_tabs { BrowserTab, css }
import ../testing { clips, loop_beats, open_with, position, saved_text, throws }

with test_tabs

test "picking a number shows its clip, its hand and its landing" {
  tab = open_with("3x2 4_51x2")
  tab.click("Beat 4: 5")
  expect tab.texts(css(".inspector b")) == ["Shower", "Beat 4, left hand"]
  expect tab.texts(css(".stepper span")) == ["× 2", "throws 5", "lands on 9"]
  expect tab.texts(css(".clip.selected b")) == ["51"]
}

test "a clip's repeats go up, and down as far as one" {
  tab = open_with("441x2 3x2")
  tab.click("Beat 6: 1")
  tab.click("Fewer repeats")
  expect throws(tab) == "44133" and tab.is_disabled("Fewer repeats")
  tab.click("More repeats")
  tab.click("More repeats")
  expect throws(tab) == "44144144133"
}

test "a clip is duplicated, or removed with its link" {
  tab = open_with("3x2 4_51x2")
  tab.click(css(".clip b", text: "51"))
  tab.click("Duplicate")
  expect throws(tab) == "33451515151"
  tab.click("Beat 3: 4")
  tab.click("Remove")
  expect throws(tab) == "335151" and not tab.is_visible("Remove")
}

test "changing one throw leaves the other repeats alone" {
  tab = open_with("3x6")
  tab.click("Beat 3: 3")
  tab.click("Higher throw")
  expect clips(tab) == ["3 × 2", "4", "3 × 3"]
  expect tab.texts(css(".throw.faulty b")) == ["3", "3"]
  tab.click("Lower throw")
  expect clips(tab) == ["3 × 6"]
}

test "the arrows swap a landing with its neighbor, as far as they can" {
  tab = open_with("3x6")
  tab.click("Beat 1: 3")
  expect tab.is_disabled("Swap with an earlier landing")
  tab.click("Swap with a later landing")
  expect throws(tab) == "423333"
  tab.click("Swap with a later landing")
  expect throws(tab) == "522333"
  tab.click("Swap with an earlier landing")
  expect throws(tab) == "423333"
}

test "the controls go when Undo takes the selected beat away" {
  tab = open_with("3x2")
  tab.click("Add 441")
  expect tab.is_visible("Remove")
  tab.click("Undo")
  expect not tab.is_visible("Remove")
}

test "a tempo goes to every piece of its pattern, and the track shows it" {
  tab = open_with("3x8@160")
  tab.click("Beat 3: 3")
  tab.click("Swap with a later landing")
  expect saved_text(tab) == "3x2@160 42x1@160 3x4@160"
  expect tab.texts(css(".clip .own-tempo")) == ["@160", "@160", "@160"]
  tab.click("Swap with an earlier landing")
  expect saved_text(tab) == "3x8@160"
}

test "a pattern with a tempo doesn't join one without, and its duplicate has it too" {
  tab = open_with("3x2@160 42x1 3x4")
  tab.click("Beat 3: 4")
  tab.click("Swap with an earlier landing")
  expect saved_text(tab) == "3x2@160 3x6"
  tab.click("Beat 1: 3")
  tab.click("Duplicate")
  expect saved_text(tab) == "3x2@160 3x2@160 3x6" and tab.count(css(".own-tempo")) == 2
}

fn type_tempo(tab: BrowserTab, text: Str) {
  tab.type("Pattern's beats a minute", text)
  tab.press("enter")
}

test "a pattern's own tempo is saved and shared, and is one step for Undo" {
  tab = open_with("3x6 441x2")
  tab.click("Beat 1: 3")
  expect tab.is_visible("12 beats in 3.1 s, and no two balls land together.")
  if each(true, false) { tab.type("Pattern's tempo", "150") } else { type_tempo(tab, "150") }
  expect tab.is_visible("12 beats in 4.0 s, and no two balls land together.")
  tab.click("Share")
  expect (tab.copied() else "").ends_with("?balls=3&routine=3x6@150+441x2")
  tab.click("Undo")
  expect saved_text(tab) == "3x6 441x2" and tab.is_disabled("Undo")
  expect tab.value("Pattern's tempo") == "230" and tab.value("Pattern's beats a minute") == ""
  tab.click("Redo")
  expect saved_text(tab) == "3x6@150 441x2"

  tab.type("Tempo", "150")
  expect tab.is_visible("4 throws hit the ceiling")
  expect tab.has_text(css(".report.ceiling p"), "The first is on beat 7.")
  tab.type("Tempo", "300")
  tab.reload()
  expect tab.texts(css(".own-tempo")) == ["@150"]
  expect tab.is_visible("12 beats in 3.6 s, and no two balls land together.")
}

test "a pattern is put back on the room's tempo" {
  tab = open_with("3x2@150 441x2@230")
  tab.click("Beat 3: 4")
  if each(true, false) { tab.click("Use the room's tempo") } else { type_tempo(tab, "") }
  expect saved_text(tab) == "3x2@150 441x2" and tab.is_disabled("Use the room's tempo")
  tab.click("Undo")
  expect saved_text(tab) == "3x2@150 441x2@230"
}

test "a typed tempo that's not a whole number in range changes nothing" {
  tab = open_with("3x6@150")
  tab.click("Beat 1: 3")
  type_tempo(tab, each("119", "401", "160.5", "fast"))
  expect tab.is_visible("A tempo is a whole number from 120 to 400.")
  expect tab.value("Pattern's beats a minute") == "150"
  expect saved_text(tab) == "3x6@150" and tab.is_disabled("Undo")
}

test "a change of tempo leaves any loop on its beats, and her on hers" {
  tab = open_with("3x6 441x2")
  (first, last) = each((7, 12), (5, 9))
  loop_beats(tab, first, last)
  tab.click("Next beat")
  note = tab.texts(css(".loop-note"))
  tab.type("Pattern's tempo", "300")
  for button in ["Use the room's tempo", "Undo", "Undo", "Redo"] {
    tab.click(button)
    expect tab.texts(css(".loop-note")) == note and position(tab) == "Beat {first + 1} of 12"
  }

  expect note.size == 1 and saved_text(tab) == "3x6 441x2@300"
}

test "a tempo that's typed and left goes to the pattern that it was typed for" {
  tab = open_with("3x2 441x1")
  tab.click("Beat 1: 3")
  tab.type("Pattern's beats a minute", "150")
  tab.click("Beat 3: 4")
  expect saved_text(tab) == "3x2@150 441x1" and tab.value("Pattern's beats a minute") == ""
}
