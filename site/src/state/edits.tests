import test_tabs { open_tab }
import ../testing { open_with, pick, saved_text, throws }

with test_tabs

// A case has how the routine starts and in how many beats, and a button and the beats that it adds.
test "every way of growing a routine can reach 600 beats, and none can pass it" {
  set_time_limit(120s)
  (start, beats, button, added) = each(
    ("42x1", 2, "More repeats", 2),
    ("42x1", 2, "Duplicate", 2),
    ("42x1", 2, "Add 3", 8),
    ("60x1", 2, "Link with 45", 2),
    ("51x1 3x1", 3, "Link 2 gaps at once", 2),
  )

  excess = each(0, 1)
  size = 600 - added + excess
  tab = open_with("{start} 3x{size - beats}")
  pick(tab, 1)
  tab.click(button)
  expect throws(tab).size == if excess == 0 { 600 } else { size }
  expect tab.is_visible("A routine can have up to 600 beats.") == (excess == 1)
}

test "a routine that was saved too long opens, and only takes edits that bring it within the limit" {
  tab = open_tab("/")
  clips = `[{"id":1,"pattern":[4,2],"repeats":301}]`
  tab.store(:local, "notebook", `{"balls":3,"routines":[{"balls":3,"clips":` + clips + "}]}")
  tab.reload()
  expect throws(tab).size == 602
  pick(tab, 1)
  tab.press_in("Pattern's tempo", "right")
  expect saved_text(tab) == "42x301" and tab.value("Pattern's tempo") == "230"
  expect tab.is_visible("A routine can have up to 600 beats.") and tab.is_disabled("Undo")
  tab.click("Fewer repeats")
  expect saved_text(tab) == "42x300"
  tab.click("Undo")
  expect saved_text(tab) == "42x301"
}

test "a routine can't grow past its limit" {
  tab = open_with("3x595")
  tab.click("Add 3")
  expect tab.is_visible("A routine can have up to 600 beats.")
  expect throws(tab).size == 595 and tab.is_disabled("Undo")
}
