import test_tabs { BrowserTab, css, open_tab }
import ../testing { open_with, position, saved_text, throws }

with test_tabs

fn report(tab: BrowserTab) -> List<Text> { tab.texts(css(".timing h2, .timing p")) }
fn fixes(tab: BrowserTab) -> List<Text> { tab.texts(css(".timing button")) }

test "a routine that works is given its length" {
  tab = open_tab("/")
  expect report(tab) == ["The timing works", "30 beats in 7.8 s, and no two balls land together."]
  tab.click("Clear the track")
  expect report(tab)[0] == "Nothing to juggle yet"
}

test "the length takes each beat at its own tempo" {
  tab = open_with("3x6@150 441x2")
  expect report(tab)[1] == "12 beats in 4.0 s, and no two balls land together."
  tab.type("Tempo", "300")
  expect report(tab)[1] == "12 beats in 3.6 s, and no two balls land together."
}

test "each kind of fault is explained" {
  (routine, beat, explanation) = each(
    ("3x3 43x1", 5, "This 3 and the 4 from beat 4 would both land on beat 8."),
    ("4x4", 4, "Your left hand has no ball for this 4."),
    ("330x1", 3, "A 0 is an empty hand, but your right hand has a ball to throw."),
    ("2x1", 1, "This 2 would land on beat 3, which belongs to a ball that you start with."),
  )

  expect report(open_with(routine))[..2] == ["Beat {beat} can't be juggled", explanation]
}

test "a suggested link mends the gap" {
  tab = open_with("3x4")
  tab.click("Add 51")
  expect fixes(tab) == ["Link with 4"]
  tab.click("Link with 4")
  expect throws(tab) == "3333451515151" and report(tab)[0] == "The timing works"
}

test "there's a choice where several links are as short" {
  tab = open_with("45_60x2 3x4")
  expect fixes(tab) == ["Link with 12", "Link with 30"]
  tab.click("Link with 30")
  expect throws(tab) == "456060303333"
}

test "a link that's been left behind can be removed" {
  tab = open_with("3x2 2_441x2")
  tab.click("Remove the link")
  expect throws(tab) == "33441441"
}

test "several gaps are linked as one step" {
  tab = open_with("51x2 441x2 51x2")
  tab.click("Link 3 gaps at once")
  expect throws(tab) == "45151244144145151"
  tab.click("Undo")
  expect throws(tab) == "51514414415151"
}

test "only the links that fit at the chosen tempo are suggested" {
  tab = open_with("4x4 71x2", balls: 4)
  expect report(tab)[2]
    == "No link fits under the ceiling at this tempo. It would take a throw of 6."
  expect fixes(tab) == ["Speed up Shower to 265", "Raise the tempo to 265"]
  tab.click("Raise the tempo to 265")
  expect fixes(tab) == ["Link with 56"]
  tab.type("Tempo", "330")
  expect fixes(tab) == ["Link with 56", "Link with 74"]
}

test "a link is judged by the tempos that its throws would fly through" {
  expect fixes(open_with("3x6 60x1@270 12_3x4@270")) == ["Link with 45", "Link with 63"]
  expect fixes(open_with("3x6 60x1@270 12_3x4")) == ["Link with 45"]
}

test "a gap with no link that fits is offered the least that brings one" {
  tab = open_with("3x6 60x2@200")
  expect fixes(tab) == ["Speed up Three in one hand to 209", "Kneel down"]
  tab.click(each("Speed up Three in one hand to 209", "Kneel down"))
  expect fixes(tab) == ["Link with 45"]
}

test "a gap that needs her both to kneel and to speed up is offered both" {
  tab = open_with("5x5 91x2", balls: 5)
  tab.type("Ceiling", "210")
  expect report(tab)[2].ends_with("It would take a throw of 8.")
  expect fixes(tab) == ["Kneel, and speed up Shower to 375", "Kneel, and raise the tempo to 375"]
  tab.click("Kneel, and raise the tempo to 375")
  expect saved_text(tab) == "5x5 91x2" and fixes(tab) == ["Link with 678", "Link with 858"]
}

test "a gap that no tempo would bring a link says so" {
  tab = open_with("7x7 d1x2", balls: 7)
  expect report(tab)[3] == "No tempo is fast enough for that in this room." and fixes(tab) == []
}

test "throws that no link can mend say so" {
  tab = open_with("3x3 541x1")
  expect report(tab)[2] == "No link can mend this. Change a number, drag a landing, or undo."
  expect fixes(tab).is_empty()
}

test "the figure stops at the fault, and says why" {
  tab = open_with("3x3 43x1 3x4")
  for _ in 0..4 { tab.click("Next beat") }
  expect not tab.is_visible("Dropped on beat 5!")
  for _ in 0..3 { tab.click("Next beat") }
  expect position(tab) == "Beat 5 of 9" and tab.is_visible("Dropped on beat 5!")
}
