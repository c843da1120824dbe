// The slider is tried as a pattern's tempo, where each slide has to be one step for Undo.
import random
import test_tabs { BrowserTab, css, open_tab }
import ../pointing { finger, mouse, on_tempo }
import ../testing { open_with, pick, saved_text }

with test_tabs

test "each drag of a tempo is one step for Undo, however long, and she sees it as it goes" {
  tab = open_with("3x6 441x2")
  tab.click("Beat 1: 3")
  mouse.hold(tab, [40.0, 60.0, 20.0, 1.0].map(on_tempo))
  expect tab.texts(css(".own-tempo")) == ["@120"]
  mouse.let_go(tab)
  mouse.drag(tab, [30.0, 50.0, 95.0].map(on_tempo))
  expect saved_text(tab) == "3x6@400 441x2"
  tab.click("Undo")
  expect saved_text(tab) == "3x6@120 441x2"

  // A drag that ends where it began is no step, and doesn't cost her the Redo.
  mouse.drag(tab, [1.0, 50.0, 1.0].map(on_tempo))
  tab.click("Undo")
  expect saved_text(tab) == "3x6 441x2" and tab.is_disabled("Undo")
  for _ in 0..2 { tab.click("Redo") }
  expect saved_text(tab) == "3x6@400 441x2"
}

test "a drag of a tempo that's cut short is still a step of its own" {
  tab = open_with("3x6 441x2")
  tab.click("Beat 1: 3")
  mouse.hold(tab, [40.0, 1.0].map(on_tempo))
  tab.press("escape")
  mouse.let_go(tab)
  tab.click("Beat 7: 4")
  mouse.drag(tab, [40.0, 95.0].map(on_tempo))
  expect saved_text(tab) == "3x6@120 441x2@400"
  tab.click("Undo")
  expect saved_text(tab) == "3x6@120 441x2"
}

test "Undo can't wipe out what another tab did during a drag of a tempo" {
  tab = open_with("3x6")
  other = open_tab("/")
  tab.click("Beat 1: 3")
  mouse.hold(tab, [40.0, 1.0].map(on_tempo))
  other.click("Add 42")
  mouse.let_go(tab)
  expect saved_text(tab) == "3x6@120 42x4" and tab.is_disabled("Undo")
}

test "a first slide that learns of another tab's work isn't undone along with the next edit" {
  tab = open_with("3x6")
  tab.click("Beat 1: 3")
  three = `{"balls":3,"clips":[{"id":1,"pattern":[3],"repeats":6}]}`
  four = `{"balls":4,"clips":[]}`
  tab.store(:local, "notebook", `{"balls":3,"routines":[` + "{three},{four}]}", is_heard: false)
  tab.press_in("Pattern's tempo", "right")
  tab.click("Add 42")
  tab.click("Undo")
  expect saved_text(tab) == "3x6@231"
}

test "a tempo is changed and undone by keys" {
  tab = open_with("3x6")
  tab.click("Beat 1: 3")
  tab.press_in("Pattern's tempo", "right")
  tab.press("right")
  expect saved_text(tab) == "3x6@232"
  tab.press("ctrl+z")
  expect saved_text(tab) == "3x6@231"
}

test "holding a key on a tempo is one step for Undo, so earlier work can still be brought back" {
  set_time_limit(120s)
  tab = open_with("3x6@120 441x2 531x2")
  tab.click("Beat 13: 5")
  tab.click("Remove")
  tab.click("Beat 1: 3")
  tab.focus("Pattern's tempo")
  tab.key_down("right")
  for _ in 121..330 { tab.key_repeat("right") }
  tab.key_up("right")
  expect saved_text(tab) == "3x6@330 441x2"
  tab.click("Undo")
  expect saved_text(tab) == "3x6@120 441x2"
  tab.click("Undo")
  expect saved_text(tab) == "3x6@120 441x2 531x2"
  for _ in 0..2 { tab.click("Redo") }
  expect saved_text(tab) == "3x6@330 441x2"
}

test "a drag that starts beside the knob is one step for Undo, and two presses of a key are two" {
  tab = open_with("3x6 441x2")
  tab.click("Beat 7: 4")
  mouse.drag(tab, [60.0, 75.0, 95.0].map(on_tempo))
  expect saved_text(tab) == "3x6 441x2@400"
  tab.click("Undo")
  expect saved_text(tab) == "3x6 441x2"
  for _ in 0..2 { tab.press_in("Pattern's tempo", "right") }
  expect saved_text(tab) == "3x6 441x2@232"
  tab.click("Undo")
  expect saved_text(tab) == "3x6 441x2@231"
}

// One press on the slider, by key, mouse or finger. A key that does nothing may come partway.
fn press_tempo_at_random(tab: BrowserTab, edit rng: random.Rng) {
  places = List.filled_by(1 + rng.below(3), _ => on_tempo(2.0 + F64(rng.below(92))))
  has_stray_key = rng.below(3) == 0
  match rng.below(3) {
    0 => {
      key = ["left", "right", "up", "down", "pageup", "pagedown", "home", "end"][rng.below(8)]
      tab.focus("Pattern's tempo")
      tab.key_down(key)
      if has_stray_key { tab.press("x") }
      for _ in places[1..] { tab.key_repeat(key) }
      tab.key_up(key)
    }
    1 => {
      mouse.hold(tab, places[..1])
      if has_stray_key { tab.press("x") }
      for place in places[1..] { mouse.move_to(tab, place) }
      mouse.let_go(tab)
    }
    else => finger.drag(tab, places)
  }
}

test "each press that changes a tempo is exactly one step for Undo, wherever the focus was" {
  set_time_limit(120s)
  var rng = random.new(each(0..6))
  tab = open_with("3x6 441x2")
  tab.click("Beat 7: 4")
  var versions: List<Text> = [saved_text(tab)]
  for turn in 0..10 {
    match rng.below(5) {
      0 => pick(tab, 1 + rng.below(12))
      1 => tab.focus(["Tempo", "Pattern's beats a minute", "Duplicate"][rng.below(3)])
      // A tempo that's typed and then left is a step of its own.
      2 => {
        tab.click("Beat 7: 4")
        tab.type("Pattern's beats a minute", "{150 + turn}")
        (cascade, _) = saved_text(tab).cut(' ')
        typed = "{cascade} 441x2@{150 + turn}"
        if typed != versions.last() { versions.push(typed) }
      }
      else => {}
    }

    press_tempo_at_random(tab, edit rng)
    if saved_text(tab) != versions.last() { versions.push(saved_text(tab)) }
  }

  for version in reverse versions[..versions.size - 1] {
    tab.click("Undo")
    expect saved_text(tab) == version
  }

  expect versions.size > 5 and tab.is_disabled("Undo")
}

test "a tempo that's typed just before a drag is a step before the drag's" {
  tab = open_with("3x6")
  tab.click("Beat 1: 3")
  tab.type("Pattern's beats a minute", "150")
  each(mouse, finger).drag(tab, [60.0, 95.0].map(on_tempo))
  expect tab.value("Pattern's beats a minute") == "400"
  for version in ["3x6@150", "3x6"] {
    tab.click("Undo")
    expect saved_text(tab) == version
  }
}

test "a key that's let go once the focus has left doesn't join later presses into one step" {
  tab = open_with("3x6")
  tab.click("Beat 1: 3")
  tab.focus("Pattern's tempo")
  tab.key_down("up")
  tab.focus("Duplicate")
  tab.key_up("up")
  for _ in 0..2 { tab.press_in("Pattern's tempo", "right") }
  for version in ["3x6@232", "3x6@231", "3x6"] {
    tab.click("Undo")
    expect saved_text(tab) == version
  }
}

test "presses that overlap are one step for Undo" {
  tab = open_with("3x6 441x2")
  tab.click("Beat 7: 4")
  tab.focus("Pattern's tempo")
  tab.key_down("right")
  tab.key_down("up")
  tab.key_up("right")
  tab.key_repeat("up")
  tab.key_up("up")
  expect saved_text(tab) == "3x6 441x2@233"
  tab.click("Undo")
  expect saved_text(tab) == "3x6 441x2"
}

test "a key that's still held when she goes to other balls is a step of the routine that she left" {
  tab = open_with("3x6 441x2")
  tab.click("Beat 7: 4")
  tab.focus("Pattern's tempo")
  tab.key_down("right")
  tab.key_repeat("right")
  tab.click("4 balls")
  expect tab.is_disabled("Undo")
  tab.key_up("right")
  tab.click("3 balls")
  expect saved_text(tab) == "3x6 441x2@232"
  tab.click("Undo")
  expect saved_text(tab) == "3x6 441x2"
}
