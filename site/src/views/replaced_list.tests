import test_tabs { BrowserTab, css, open_tab }
import ../testing {
  delete_entry, entry, open_entry, open_shared, open_with, pick, replaced, saved_text, throws,
}

with test_tabs

// The track is 423x3, and the list is 531x4 and then 3x6 441x2.
fn after_three_shared() -> BrowserTab {
  tab = open_tab("/?balls=3&routine=3x6+441x2")
  expect not tab.is_visible("Open it") and replaced(tab).is_empty()
  for routine in ["531x4", "423x3"] {
    tab.visit("/?balls=3&routine={routine}")
    tab.click("Open it")
  }

  tab.reload()
  tab
}

test "replaced routines are listed newest first, and outlast a reload" {
  tab = after_three_shared()
  expect throws(tab) == "423423423"
  expect replaced(tab) == ["3 balls: 531 × 4", "3 balls: 3 × 6, 441 × 2"]
}

test "an entry opens as one step for Undo, and stays in the list until she deletes it" {
  tab = after_three_shared()
  three = [entry("423x3"), entry("531x4"), entry("3x6 441x2")]
  open_entry(tab, entry("3x6 441x2"))
  expect throws(tab) == "333333441441" and replaced(tab) == three
  open_entry(tab, entry("531x4"))
  expect throws(tab) == "531531531531" and replaced(tab) == three
  tab.click("Undo")
  expect throws(tab) == "333333441441" and replaced(tab) == three

  tab.visit("/?balls=3&routine=42x4")
  tab.click("Keep mine")
  expect throws(tab) == "333333441441" and replaced(tab) == three
  tab.click("4 balls")
  tab.click("Add 53")
  with_four = throws(tab)
  open_entry(tab, entry("423x3"))
  expect tab.attribute("3 balls", "aria-pressed") == "true" and throws(tab) == "423423423"
  tab.click("4 balls")
  expect throws(tab) == with_four and replaced(tab) == three

  delete_entry(tab, entry("531x4"), answer: "Keep it")
  expect replaced(tab) == three
  delete_entry(tab, entry("531x4"))
  tab.reload()
  expect replaced(tab) == [entry("423x3"), entry("3x6 441x2")]
}

test "the entry that she was asked about is deleted, though another tab has moved it down" {
  tab = after_three_shared()
  tab.click("Replaced routines")
  tab.click("Delete {entry("531x4")}")
  other = open_tab("/")
  open_shared(other, "42x4")
  tab.click("Delete it")
  expect replaced(other) == [entry("423x3"), entry("3x6 441x2")]
}

test "the list and its button fit a phone" {
  tab = open_with("3x1 45_60x1 123456789abc123456789abc123456789abc123456789abcx1 441x2 531x2")
  open_shared(tab, "3x2")
  tab.resize(360, 740)
  expect tab.bounding_box("Replaced routines").y < tab.bounding_box(css("h1")).y + 10.0
  tab.click("Replaced routines")
  expect tab.count(css(".replaced li")) == 1 and not tab.overflows_horizontally(css(".replaced"))
}

test "an entry stays as it was when the routine that was opened from it is edited" {
  tab = after_three_shared()
  open_entry(tab, entry("531x4"))
  tab.click("Add 3")
  expect replaced(tab) == [entry("423x3"), entry("531x4"), entry("3x6 441x2")]
}

test "the question says where hers will be kept, unless it's an empty track" {
  tab = open_with("441x2")
  tab.visit("/?balls=3&routine=531x1")
  expect tab.has_text(css("dialog"), "3-ball routine, which will be kept in “Replaced routines”")
  tab.click("Keep mine")
  tab.click("Clear the track")
  tab.visit("/?balls=3&routine=531x1")
  expect tab.is_visible("It replaces your empty 3-ball track.")
  tab.click("Open it")
  expect throws(tab) == "531" and replaced(tab) == [entry("441x2")]
}

test "what's kept is her latest work, even if this tab slept through it" {
  tab = after_three_shared()
  notebook = `{"balls":3,"routines":[{"balls":3,"clips":[{"id":1,"pattern":[4,2],"repeats":5}]}]}`
  tab.store(:local, "notebook", notebook, is_heard: false)
  open_entry(tab, entry("531x4"))
  expect throws(tab) == "531531531531" and replaced(tab)[0] == entry("42x5")
}

test "a routine isn't replaced until there's room to keep it" {
  tab = open_with("441x2")
  tab.set_storage_full(true)
  open_shared(tab, "3x2")
  expect tab.is_visible("That wasn't opened, since this browser has no room to keep yours.")
  expect throws(tab) == "441441" and replaced(tab).is_empty()
  tab.set_storage_full(false)
  open_shared(tab, "3x2")
  expect throws(tab) == "33" and replaced(tab) == [entry("441x2")]
}

test "a routine that was saved too long is kept, and opens again" {
  tab = open_tab("/")
  clips = `[{"id":1,"pattern":[4,2],"repeats":301}]`
  tab.store(:local, "notebook", `{"balls":3,"routines":[{"balls":3,"clips":` + clips + "}]}")
  open_shared(tab, "3x2")
  open_entry(tab, entry("42x301"))
  expect throws(tab).size == 602
}

test "the list outlasts a damaged notebook" {
  tab = after_three_shared()
  tab.store(:local, "notebook", "damaged")
  tab.reload()
  expect throws(tab).size == 30 and replaced(tab) == [entry("531x4"), entry("3x6 441x2")]
}

test "a damaged list starts empty, and its text is set aside when the list is next saved" {
  tab = open_with("3x6 441x2")
  tab.store(:local, "replaced-routines", "damaged")
  tab.reload()
  expect replaced(tab).is_empty() and throws(tab) == "333333441441"
  expect tab.stored(:local, "replaced-routines.unread") is none
  tab.click("Clear the track")
  expect replaced(tab) == [entry("3x6 441x2")]
  expect tab.stored(:local, "replaced-routines.unread") == "damaged"
}

// A browser keeps about 5 MB, so there's room for her routine but not for a copy of the text.
test "the track isn't cleared if there's no room to set a damaged list aside" {
  tab = open_with("3x6 441x2")
  tab.store(:local, "replaced-routines", "x".repeat(3_000_000))
  tab.reload()
  tab.click("Clear the track")
  expect throws(tab) == "333333441441" and replaced(tab).is_empty()
}

test "Escape closes the list" {
  tab = open_with("3x2")
  tab.click("Replaced routines")
  expect tab.is_visible(css(".replaced"))
  tab.press("escape")
  expect not tab.is_visible(css(".replaced"))
}

test "its button leaves the header one row on a phone that's on its side" {
  tab = open_tab("/")
  tab.resize(720, 360)
  expect tab.bounding_box("Help").y < tab.bounding_box(css("h1")).y
}

test "the question before a Delete names a long routine by how it begins" {
  (count, ending) = each((12, "."), (13, " and more."))
  tab = open_with("42x1 ".repeat(count))
  open_shared(tab, "3x2")
  tab.click("Replaced routines")
  tab.click("Delete {entry("42x1 ".repeat(count))}")
  expect tab.has_text(css("dialog.confirm"), "It has {"42 × 1, ".repeat(11)}42 × 1{ending}")
}

test "a cleared routine is kept once, at the top, and outlasts a reload" {
  tab = open_with("531x2")
  open_shared(tab, "3x6 441x2@180")
  both = [entry("3x6 441x2@180"), entry("531x2")]
  tab.click("Clear the track")
  expect throws(tab) == "" and replaced(tab) == both
  tab.click("Undo")
  expect saved_text(tab) == "3x6 441x2@180" and replaced(tab) == both
  tab.click("Clear the track")
  tab.reload()
  expect throws(tab) == "" and replaced(tab) == both
  open_entry(tab, entry("3x6 441x2@180"))
  expect saved_text(tab) == "3x6 441x2@180"
}

test "the track isn't cleared until there's room to keep her routine" {
  tab = open_with("3x6 441x2")
  tab.set_storage_full(true)
  tab.click("Clear the track")
  expect throws(tab) == "333333441441" and replaced(tab).is_empty() and tab.is_disabled("Undo")
  expect tab.is_visible(
    "The track wasn't cleared, since this browser has no room to keep your routine."
  )
  tab.set_storage_full(false)
  tab.click("Clear the track")
  expect throws(tab) == "" and replaced(tab) == [entry("3x6 441x2")]
}

test "clearing an unchanged starter adds no entry, and nor does removing patterns one by one" {
  tab = open_tab("/")
  tab.click("Clear the track")
  expect throws(tab) == "" and replaced(tab).is_empty()
  for pattern in ["3", "441"] { tab.click("Add {pattern}") }
  for _ in 0..2 {
    pick(tab, 1)
    tab.click("Remove")
  }

  expect throws(tab) == "" and replaced(tab).is_empty()
}

test "the empty list says that clearing adds to it" {
  tab = open_tab("/")
  tab.click("Replaced routines")
  expect tab.has_text(css(".replaced"), "When you clear the track, or open another routine")
}

test "a refused Clear leaves the edits that there was no room to save" {
  tab = open_with("3x2")
  tab.set_storage_full(true)
  tab.click("Add 42")
  tab.click("Clear the track")
  expect throws(tab) == "3342424242" and replaced(tab).is_empty()
}

test "a routine that's in the list already needs no room to be cleared" {
  tab = open_with("441x2")
  for button in ["Clear the track", "Undo"] { tab.click(button) }
  tab.set_storage_full(true)
  tab.click("Clear the track")
  expect throws(tab) == "" and replaced(tab) == [entry("441x2")]
}

test "Clear keeps her latest work, and spares other balls, if this tab slept through changes" {
  tab = open_with("441x2")
  three = `{"balls":3,"clips":[{"id":1,"pattern":[4,2],"repeats":5}]}`
  four = `{"balls":4,"clips":[{"id":1,"pattern":[5,3],"repeats":1}]}`
  tab.store(:local, "notebook", `{"balls":4,"routines":[` + "{three},{four}]}", is_heard: false)
  tab.click("Clear the track")
  expect throws(tab) == "" and replaced(tab) == [entry("42x5")]
  tab.click("4 balls")
  expect throws(tab) == "53"
}

test "a cleared routine is kept again if this tab slept through its entry's deletion" {
  tab = open_with("441x2")
  for button in ["Clear the track", "Undo"] { tab.click(button) }
  tab.store(:local, "replaced-routines", `{"routines":[]}`, is_heard: false)
  tab.click("Clear the track")
  tab.reload()
  expect replaced(tab) == [entry("441x2")]
}

test "a tab that was refused for want of room still shares the list once there's some" {
  tab = open_with("441x2")
  other = open_tab("/")
  tab.set_storage_full(true)
  tab.click("Clear the track")
  tab.set_storage_full(false)
  open_shared(other, "531x2")
  tab.click("Clear the track")
  expect throws(tab) == "" and replaced(tab) == [entry("531x2"), entry("441x2")]
  expect tab.stored_keys(:local).sorted() == ["notebook", "replaced-routines"]
}
