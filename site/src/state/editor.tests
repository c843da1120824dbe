import test_tabs { css }
import ../testing { open_with, throws }

with test_tabs

// A case has how the routine starts and in how many beats, and a button and the beats that it adds.
test "every way of growing a routine can reach 600 beats, and none can pass it" {
  set_time_limit(120s)
  (start, beats, button, added) = each(
    ("42x1", 2, "More repeats", 2),
    ("42x1", 2, "Duplicate", 2),
    ("42x1", 2, "Add 3", 8),
    ("60x1", 2, "Link with 45", 2),
    ("51x1 3x1", 3, "Link 2 gaps at once", 2),
  )

  excess = each(0, 1)
  size = 600 - added + excess
  tab = open_with("{start} 3x{size - beats}")
  tab.click(css("#beat-0"))
  tab.click(button)
  expect throws(tab).size == if excess == 0 { 600 } else { size }
  expect tab.is_visible("A routine can have up to 600 beats.") == (excess == 1)
}
