import test_tabs { open_tab }
import ../testing { open_entry, open_shared, open_with, replaced, saved_text, throws }

with test_tabs

test "a copied address opens the same routine in a friend's browser" {
  tab = open_with("4x2 56_71x2", balls: 4)
  tab.click("Share")
  (_, query) = (tab.copied() else "").cut('?')
  expect query == "balls=4&routine=4x2+56_71x2"

  friend = open_tab("/?{query else ""}", browser: "friend")
  expect throws(friend) == "44567171"
  friend.click("Clear the track")
  friend.reload()
  expect throws(friend) == ""
}

test "a shared routine only replaces her own if she agrees" {
  tab = open_with("441x1")
  tab.visit("/?balls=3&routine=531x1")
  tab.click("Keep mine")
  expect throws(tab) == "441"
  tab.visit("/?balls=3&routine=531x1")
  tab.click("Open it")
  expect throws(tab) == "531"
}

test "Undo brings back a replaced routine that wasn't the open one" {
  tab = open_with("53x1", balls: 4)
  tab.click("3 balls")
  tab.visit("/?balls=4&routine=534x1")
  tab.click("Open it")
  tab.click("Undo")
  expect throws(tab) == "53"
}

test "Undo brings back a replaced routine after another tab has looked at other balls" {
  first = open_with("441x2")
  second = open_tab("/?balls=3&routine=531x1")
  second.click("Open it")
  first.click("4 balls")
  second.click("3 balls")
  second.click("Undo")
  expect throws(second) == "441441"
}

test "an address that's been mangled changes nothing" {
  tab = open_tab(each("/?balls=9&routine=3x2", "/?routine=3x2", "/?balls=3&routine=3x99999"))
  expect tab.is_visible("The routine in that address couldn't be read.") and throws(tab).size == 30
}

test "her own routine can be opened again after a shared one and a reload" {
  tab = open_with("3x2 4_51x2")
  tab.visit("/?balls=3&routine=531x1")
  tab.click("Open it")
  tab.reload()
  tab.click("Replaced routines")
  tab.click("Open 3 balls: 3 × 2, link 4, 51 × 2")
  expect throws(tab) == "3345151"
}

test "routines that differ only in a tempo are both kept" {
  tab = open_tab("/")
  open_shared(tab, "3x6 441x2")
  tab.visit("/?balls=3&routine=3x6@150+441x2")
  tab.click("Open it")
  expect saved_text(tab) == "3x6@150 441x2" and replaced(tab) == ["3 balls: 3 × 6, 441 × 2"]
  open_entry(tab, "3 balls: 3 × 6, 441 × 2")
  tab.reload()
  expect replaced(tab) == ["3 balls: 3 × 6 at 150, 441 × 2", "3 balls: 3 × 6, 441 × 2"]
}

test "an address with a tempo that's not a whole number in range changes nothing" {
  tab = open_with("441x2")
  tab.visit("/?balls=3&routine={each("3x6@119", "3x6@401", "3x6@", "3x6@150.5")}")
  expect tab.is_visible("The routine in that address couldn't be read.")
  expect saved_text(tab) == "441x2" and replaced(tab).is_empty()
}

test "what was saved before patterns had tempos opens at the room's" {
  tab = open_tab("/")
  routine = `{"balls":3,"clips":[{"id":1,"link":[4],"pattern":[5,1],"repeats":2}]}`
  tab.store(:local, "notebook", `{"balls":3,"routines":[` + routine + "]}")
  tab.store(:local, "replaced-routines", `{"routines":[` + routine + "]}")
  tab.reload()
  expect throws(tab) == "45151" and saved_text(tab) == "4_51x2"
  expect replaced(tab) == ["3 balls: link 4, 51 × 2"]
}
