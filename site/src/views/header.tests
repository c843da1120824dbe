import test_tabs { open_tab }
import ../testing { open_with, throws }

with test_tabs

test "changes can be undone and redone" {
  tab = open_with("3x2")
  expect tab.is_disabled("Undo") and tab.is_disabled("Redo")
  tab.click("Add 42")
  tab.click("Clear the track")
  expect throws(tab) == ""
  tab.click("Undo")
  expect throws(tab) == "3342424242"
  tab.click("Undo")
  expect throws(tab) == "33" and tab.is_disabled("Undo")
  tab.click("Redo")
  expect throws(tab) == "3342424242"
}

test "each number of balls has its own routine, and they all outlast a reload" {
  tab = open_with("3x2")
  tab.click("4 balls")
  expect throws(tab).starts_with("4444444453")
  tab.click("Clear the track")
  tab.click("Add 53")
  tab.reload()
  expect throws(tab) == "53535353"
  tab.click("3 balls")
  expect throws(tab) == "33" and tab.is_disabled("Undo")
  tab.click("4 balls")
  expect throws(tab) == "53535353"
}

test "Redo outlasts a look at another number of balls" {
  tab = open_with("3x2")
  tab.click("Add 42")
  tab.click("Undo")
  tab.click("4 balls")
  tab.click("3 balls")
  expect not tab.is_disabled("Redo")
  tab.click("Redo")
  expect throws(tab) == "3342424242"
}

test "typing a throw over itself isn't a step for Undo, and leaves Redo alone" {
  tab = open_with("3x2 441x1")
  tab.click("Beat 1: 3")
  tab.click("Remove")
  tab.click("Add 42")
  tab.click("Undo")
  tab.click("Beat 1: 4")
  tab.press("4")
  expect not tab.is_disabled("Redo")
  tab.click("Undo")
  expect throws(tab) == "33441"
}

test "Undo doesn't wipe out what another tab has done" {
  first = open_with("3x2")
  second = open_tab("/")
  first.click("Add 42")
  second.click("Add 3")
  expect throws(first) == "334242424233333333" and first.is_disabled("Undo")
}

test "a saved routine that's been damaged gives way to the starter" {
  tab = open_tab("/")
  tab.store(
    :local,
    "notebook",
    `{"balls":3,"routines":[{"balls":3,"clips":[{"id":1,"pattern":[]}]}]}`,
  )
  tab.reload()
  expect throws(tab).size == 30
}

test "editing goes on when the browser has no room to save" {
  tab = open_with("3x2")
  tab.set_storage_full(true)
  tab.click("Add 42")
  expect throws(tab) == "3342424242"
}
