import test_tabs { css }
import ../testing { open_with, position, throw_on, throws }

with test_tabs

test "throws are typed over, a digit for each beat" {
  tab = open_with("3x6")
  tab.click("Beat 2: 3")
  for digit in ["5", "3", "1"] { tab.press(digit) }
  expect throws(tab) == "353133" and tab.is_focused("Beat 5: 3")
}

test "the arrows move along the throws, change them and swap their landings" {
  tab = open_with("3x4")
  tab.click("Beat 1: 3")
  tab.press("left")
  tab.press("right")
  tab.press("up")
  expect throws(tab) == "3433"
  tab.press("down")
  tab.press("shift+right")
  expect throws(tab) == "3423"
  tab.press("ctrl+z")
  expect throws(tab) == "3333"
  tab.press("ctrl+shift+z")
  expect throws(tab) == "3423"
}

test "Delete removes the throw's pattern, and Escape selects nothing" {
  tab = open_with("3x2 441x1")
  tab.click("Beat 1: 3")
  tab.press("delete")
  expect throws(tab) == "441"
  tab.click("Beat 2: 4")
  expect tab.count(css(".arc.selected")) == 1
  tab.press("escape")
  expect tab.count(css(".arc.selected")) == 0
}

test "keys play, step and loop" {
  tab = open_with("3x2 441x1")
  tab.press(".")
  tab.press(".")
  tab.press(",")
  expect position(tab) == "Beat 1 of 5"
  tab.press("p")
  expect tab.is_visible("Pause")
  tab.click("Beat 1: 3")
  tab.press("space")
  expect tab.is_visible("Play")
  tab.press("l")
  expect tab.is_visible("Looping beats 1 to 2")
}

test "keys loop beats that cross from one pattern into the next" {
  tab = open_with("3x4 441x2")
  tab.click("Beat 3: 3")
  tab.press("i")
  for _ in 0..4 { tab.press("right") }
  tab.press("o")
  expect tab.texts(css(".loop-note")) == ["Looping beats 3 to 7"]
}

test "any beats can be looped by keys, whichever end is marked first and whatever was looping" {
  tab = open_with("3x5")
  is_start_first = each(true, false)
  for first in 1..=5 {
    for last in first..=5 {
      marks = if is_start_first { [(first, "i"), (last, "o")] } else { [(last, "o"), (first, "i")] }
      for (beat, key) in marks { tab.press_in(throw_on(beat), key) }
      beats = if first == last { "beat {first}" } else { "beats {first} to {last}" }
      expect tab.texts(css(".loop-note")) == ["Looping {beats}"]
    }
  }
}

test "Space pauses when nothing has the focus" {
  tab = test_tabs.open_tab("/")
  tab.press("space")
  expect tab.is_visible("Play")
}

test "a field keeps its own keys" {
  tab = open_with("3x2")
  tab.click("Beat 1: 3")
  tab.press_in("Your own pattern", "5")
  tab.press_in("Your own pattern", "p")
  expect throws(tab) == "33" and tab.is_visible("Play")
}
