import test_tabs { open_tab }
import ../testing { open_with, throws }

with test_tabs

test "each number of balls has its own routine, and they all outlast a reload" {
  tab = open_with("3x2")
  tab.click("4 balls")
  expect throws(tab).starts_with("4444444453")
  tab.click("Clear the track")
  tab.click("Add 53")
  tab.reload()
  expect throws(tab) == "53535353"
  tab.click("3 balls")
  expect throws(tab) == "33" and tab.is_disabled("Undo")
  tab.click("4 balls")
  expect throws(tab) == "53535353"
}

test "a saved routine that's been damaged gives way to the starter" {
  tab = open_tab("/")
  tab.store(
    :local,
    "notebook",
    `{"balls":3,"routines":[{"balls":3,"clips":[{"id":1,"pattern":[]}]}]}`,
  )
  tab.reload()
  expect throws(tab).size == 30
}

test "editing goes on when the browser has no room to save" {
  tab = open_with("3x2")
  tab.set_storage_full(true)
  tab.click("Add 42")
  expect throws(tab) == "3342424242"
}
