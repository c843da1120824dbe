import test_tabs { css }
import ../testing { clips, open_with, saved_text, throws }

with test_tabs

test "picking a number shows its clip, its hand and its landing" {
  tab = open_with("3x2 4_51x2")
  tab.click("Beat 4: 5")
  expect tab.texts(css(".inspector b")) == ["Shower", "Beat 4, left hand"]
  expect tab.texts(css(".stepper span")) == ["× 2", "throws 5", "lands on 9"]
  expect tab.texts(css(".clip.selected b")) == ["51"]
}

test "a clip's repeats go up, and down as far as one" {
  tab = open_with("441x2 3x2")
  tab.click("Beat 6: 1")
  tab.click("Fewer repeats")
  expect throws(tab) == "44133" and tab.is_disabled("Fewer repeats")
  tab.click("More repeats")
  tab.click("More repeats")
  expect throws(tab) == "44144144133"
}

test "a clip is duplicated, or removed with its link" {
  tab = open_with("3x2 4_51x2")
  tab.click(css(".clip b", text: "51"))
  tab.click("Duplicate")
  expect throws(tab) == "33451515151"
  tab.click("Beat 3: 4")
  tab.click("Remove")
  expect throws(tab) == "335151" and not tab.is_visible("Remove")
}

test "changing one throw leaves the other repeats alone" {
  tab = open_with("3x6")
  tab.click("Beat 3: 3")
  tab.click("Higher throw")
  expect clips(tab) == ["3 × 2", "4", "3 × 3"]
  expect tab.texts(css(".throw.faulty b")) == ["3", "3"]
  tab.click("Lower throw")
  expect clips(tab) == ["3 × 6"]
}

test "the arrows swap a landing with its neighbor, as far as they can" {
  tab = open_with("3x6")
  tab.click("Beat 1: 3")
  expect tab.is_disabled("Swap with an earlier landing")
  tab.click("Swap with a later landing")
  expect throws(tab) == "423333"
  tab.click("Swap with a later landing")
  expect throws(tab) == "522333"
  tab.click("Swap with an earlier landing")
  expect throws(tab) == "423333"
}

test "the controls go when Undo takes the selected beat away" {
  tab = open_with("3x2")
  tab.click("Add 441")
  expect tab.is_visible("Remove")
  tab.click("Undo")
  expect not tab.is_visible("Remove")
}

test "a clip is dragged along the track, with its link" {
  tab = open_with("3x4 441x2 4_51x2")
  tab.drag(css(".clip b", text: "51"), css(".clip b", text: "3"))
  expect throws(tab) == "451513333441441"
  expect tab.texts(css(".clip.selected b")) == ["51"]
  expect tab.texts(css(".clip.faulty b")) == ["3"]
}

test "each clip lies over its own beats" {
  tab = open_with("3x1 441x2 4_51x2")
  for (clip, beat) in [(2, 1), (3, 7)] {
    left = tab.bounding_box(css(".track li:nth-child({clip}) .clip")).x
    expect left == tab.bounding_box(css("#beat-{beat}")).x
  }
}

test "a tempo goes to every piece of its pattern, and the track shows it" {
  tab = open_with("3x8@160")
  tab.click("Beat 3: 3")
  tab.click("Swap with a later landing")
  expect saved_text(tab) == "3x2@160 42x1@160 3x4@160"
  expect tab.texts(css(".clip .own-tempo")) == ["@160", "@160", "@160"]
  tab.click("Swap with an earlier landing")
  expect saved_text(tab) == "3x8@160"
}

test "a pattern with a tempo doesn't join one without, and its duplicate has it too" {
  tab = open_with("3x2@160 42x1 3x4")
  tab.click("Beat 3: 4")
  tab.click("Swap with an earlier landing")
  expect saved_text(tab) == "3x2@160 3x6"
  tab.click("Beat 1: 3")
  tab.click("Duplicate")
  expect saved_text(tab) == "3x2@160 3x2@160 3x6" and tab.count(css(".own-tempo")) == 2
}
