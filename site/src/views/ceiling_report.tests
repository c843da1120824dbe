import test_tabs { BrowserTab, css, open_tab }
import ../testing { open_with, saved_text, throws }

with test_tabs

fn report(tab: BrowserTab) -> List<Text> { tab.texts(css(".report.ceiling :is(h2, p, button)")) }

// At 230 a minute a 5 flies for 0.965 s and rises 1.142 m, from hands at 0.96 m. The top of the
// ball is 0.045 m higher, at 2.147 m.
test "a routine that fits is told how much room it has to spare" {
  tab = open_tab("/")
  expect report(tab) == ["It fits under the ceiling", "The highest throw, 5, has 25 cm to spare."]
  expect tab.texts(css(".limit")) == ["Throws up to 5 fit"]
  tab.type("Ceiling", "215")
  expect report(tab)[1] == "The highest throw, 5, has less than 1 cm to spare."
  tab.type("Your height", "161")
  expect report(tab)[0] == "5 throws hit the ceiling"
}

// At 200 a minute it flies for 1.11 s and rises 1.511 m. It has 1.395 m, which is enough at 208.1.
test "throws that hit are counted and marked, and there are three ways to make them fit" {
  tab = open_with("3x2 531x2")
  tab.type("Tempo", "200")
  expect report(tab) == [
    "2 throws hit the ceiling",
    "The first is on beat 3. A throw of 5 reaches 2.51 m.",
    "Speed up Tower to 209",
    "Raise the tempo to 209",
    "Kneel down",
  ]
  expect tab.texts(css(".throw.too-high b")) == ["5", "5"] and tab.count(css(".arc.too-high")) == 2

  tab.click(each("Speed up Tower to 209", "Raise the tempo to 209", "Kneel down"))
  expect report(tab)[0] == "It fits under the ceiling" and tab.count(css(".too-high")) == 0
}

// Kneeling leaves 1.715 m to rise in, which takes 1.1826 s. A 9 flies for 7.7 beats, so that's
// 390.7 a minute.
test "a throw that only fits if she both kneels and speeds up is offered both" {
  tab = open_with("9x1")
  expect report(tab) == [
    "1 throw hits the ceiling",
    "The first is on beat 1. A throw of 9 reaches 5.95 m.",
    "Kneel, and speed up One-off to 391",
    "Kneel, and raise the tempo to 391",
  ]
  tab.click(each("Kneel, and speed up One-off to 391", "Kneel, and raise the tempo to 391"))
  expect report(tab)[0] == "It fits under the ceiling"
}

test "a throw that can't be made to fit says so" {
  expect report(open_with("ax1")) == [
    "1 throw hits the ceiling",
    "The first is on beat 1. A throw of a reaches 7.32 m.",
    "No tempo is fast enough for that in this room.",
  ]
}

test "a link that's too high can be replaced by a lower one" {
  tab = open_with("4x4 74_71x1", balls: 4)
  tab.type("Tempo", "270")
  tab.click("Link with 56")
  expect throws(tab) == "44445671"
}

test "no link is offered for a high throw that a later clip needs" {
  tab = open_with("3x2 6_31x1 51x2")
  expect tab.is_visible("The timing works")
  expect report(tab)[2..]
    == ["Speed up One-off to 289", "Speed up 2 patterns to 265", "Raise the tempo to 265"]
}

test "the stage shows a ball striking the ceiling" {
  tab = open_with("531x1")
  for _ in 0..3 { tab.click("Next beat") }
  expect tab.count(css(".bonk")) == 0
  tab.type("Tempo", "200")
  expect tab.count(css(".bonk")) == 1
}

test "the room outlasts a reload" {
  tab = open_tab("/")
  tab.type("Tempo", "250")
  tab.type("Ceiling", "305")
  tab.click("Kneeling")
  tab.reload()
  expect tab.texts(css(".room > label span")) == ["250 a min", "3.05 m", "1.60 m"]
  expect tab.is_checked("Kneeling") and tab.is_visible("Ceiling 3.05 m")
}

test "a throw just before a slower pattern goes higher" {
  tab = open_with("3x4@120 531x2")
  expect report(tab) == ["It fits under the ceiling", "The highest throw, 5, has 25 cm to spare."]
  tab.drag(css(".clip b", text: "531"), css(".track li:first-child .clip b"))
  expect report(tab) == [
    "1 throw hits the ceiling",
    "The first is on beat 4. A throw of 5 reaches 2.57 m.",
    "Speed up Tower to 252",
    "Speed up Cascade to 148",
    "Raise the tempo to 252",
    "Kneel down",
  ]
  expect tab.count(css(".throw.too-high")) == 1 and tab.count(css("#beat-3.too-high")) == 1
  expect tab.count(css(".arc.too-high")) == 1
}

// At 120 a minute a 3 flies for 0.85 s, and at 400 a 6 only flies for 0.705 s.
test "the highest throw needn't be the largest number, and the library goes by the room's tempo" {
  tab = open_with("3x4@120 45_60x2@400")
  expect report(tab) == ["It fits under the ceiling", "The highest throw, 3, has 51 cm to spare."]
  expect tab.texts(css(".limit")) == ["Throws up to 5 fit"]
  expect tab.texts(css(".trick:has(.warning) b")) == ["612", "60", "711"]
}

test "a pattern is sped up alone, or less along with the one that its hit flies into" {
  tab = open_with("3x6 4_612x2 2_3x4")
  expect report(tab)[0] == "2 throws hit the ceiling"
  expect report(tab)[2..]
    == ["Speed up See-saw to 289", "Speed up 2 patterns to 265", "Raise the tempo to 265"]
  tab.click("Speed up See-saw to 289")
  expect saved_text(tab) == "3x6 4_612x2@289 2_3x4"
  expect report(tab)[1] == "The highest throw, 6, has less than 1 cm to spare."
  tab.click("Beat 8: 6")
  tab.type("Pattern's tempo", "288")
  expect tab.count(css(".throw.too-high")) == 1 and tab.count(css("#beat-10.too-high")) == 1

  for _ in 0..2 { tab.click("Undo") }
  tab.click("Speed up 2 patterns to 265")
  expect saved_text(tab) == "3x6 4_612x2@265 2_3x4@265" and tab.value("Tempo") == "230"
  tab.click("Undo")
  expect saved_text(tab) == "3x6 4_612x2 2_3x4" and tab.is_disabled("Undo")
}

test "an offer that wouldn't be enough is left out" {
  expect report(open_with("3x6 4_51x3 2_3x4@120")) == [
    "1 throw hits the ceiling",
    "The first is on beat 12. A throw of 5 reaches 3.31 m.",
    "Speed up Cascade to 188",
  ]
}

test "raising the tempo leaves own tempos alone, and an offer leaves a loop on its beats" {
  tab = open_with("531x2 3x4@120")
  tab.click("Loop the hardest part")
  tab.click("Raise the tempo to 252")
  expect saved_text(tab) == "531x2 3x4@120" and report(tab)[0] == "It fits under the ceiling"
  tab.type("Tempo", "230")
  tab.click("Speed up Cascade to 148")
  expect saved_text(tab) == "531x2 3x4@148" and tab.is_visible("Looping beats 1 to 6")
}

test "she isn't told that the highest throw is beyond help if it's another that is" {
  expect report(open_with("ax1@400 0x9@400 5x1@120"))[1..] == [
    "The first is on beat 1. A throw of 5 reaches 5.20 m.",
    "No tempo is fast enough for a throw of a in this room.",
  ]
}
