import test_tabs { BrowserTab, css, open_tab }
import ../testing { open_with, pick, saved_text, throws }

with test_tabs

fn report(tab: BrowserTab) -> List<Text> { tab.texts(css(".report.ceiling :is(h2, p, button)")) }
fn offers(tab: BrowserTab) -> List<Text> { tab.texts(css(".report.ceiling button")) }

// The one throw that's marked as too high.
fn only_hit(tab: BrowserTab) -> Text {
  expect tab.count(css(".throw.too-high")) == 1
  tab.name_of(css(".throw.too-high"))
}

// At 230 a minute a 5 flies for 0.965 s and rises 1.142 m, from hands at 0.96 m. The top of the
// ball is 0.045 m higher, at 2.147 m.
test "a routine that fits is told how much room it has to spare" {
  tab = open_tab("/")
  expect report(tab) == ["It fits under the ceiling", "The highest throw, 5, has 25 cm to spare."]
  expect tab.texts(css(".limit")) == ["Throws up to 5 fit"]
  tab.type("Ceiling", "215")
  expect report(tab)[1] == "The highest throw, 5, has less than 1 cm to spare."
  tab.type("Your height", "161")
  expect report(tab)[0] == "5 throws hit the ceiling"
}

// At 200 a minute it flies for 1.11 s and rises 1.511 m. It has 1.395 m, which is enough at 208.1.
test "throws that hit are counted and marked, and there are three ways to make them fit" {
  tab = open_with("3x2 531x2")
  tab.type("Tempo", "200")
  expect report(tab) == [
    "2 throws hit the ceiling",
    "The first is on beat 3. A throw of 5 reaches 2.51 m.",
    "Speed up Tower to 209",
    "Raise the tempo to 209",
    "Kneel down",
  ]
  expect tab.texts(css(".throw.too-high b")) == ["5", "5"] and tab.count(css(".arc.too-high")) == 2

  tab.click(each("Speed up Tower to 209", "Raise the tempo to 209", "Kneel down"))
  expect report(tab)[0] == "It fits under the ceiling" and tab.count(css(".too-high")) == 0
}

// Kneeling leaves 1.715 m to rise in, which takes 1.1826 s. A 9 flies for 7.7 beats, so that's
// 390.7 a minute.
test "a throw that only fits if she both kneels and speeds up is offered both" {
  tab = open_with("9x1")
  expect report(tab) == [
    "1 throw hits the ceiling",
    "The first is on beat 1. A throw of 9 reaches 5.95 m.",
    "Kneel, and speed up One-off to 391",
    "Kneel, and raise the tempo to 391",
  ]
  tab.click(each("Kneel, and speed up One-off to 391", "Kneel, and raise the tempo to 391"))
  expect report(tab)[0] == "It fits under the ceiling"
}

test "a throw that can't be made to fit says so" {
  expect report(open_with("ax1")) == [
    "1 throw hits the ceiling",
    "The first is on beat 1. A throw of a reaches 7.32 m.",
    "No tempo is fast enough for that in this room.",
  ]
}

test "a link that's too high can be replaced by a lower one" {
  tab = open_with("4x4 74_71x1", balls: 4)
  tab.type("Tempo", "270")
  tab.click("Link with 56")
  expect throws(tab) == "44445671"
}

test "no link is offered for a high throw that a later clip needs" {
  tab = open_with("3x2 6_31x1 51x2")
  expect tab.is_visible("The timing works")
  expect report(tab)[2..]
    == ["Speed up One-off to 289", "Speed up 2 patterns to 265", "Raise the tempo to 265"]
}

test "the stage shows a ball striking the ceiling" {
  tab = open_with("531x1")
  for _ in 0..3 { tab.click("Next beat") }
  expect tab.count(css(".bonk")) == 0
  tab.type("Tempo", "200")
  expect tab.count(css(".bonk")) == 1
}

test "the room outlasts a reload" {
  tab = open_tab("/")
  tab.type("Tempo", "250")
  tab.type("Ceiling", "305")
  tab.click("Kneeling")
  tab.reload()
  expect tab.texts(css(".room > label span")) == ["250 a min", "3.05 m", "1.60 m"]
  expect tab.is_checked("Kneeling") and tab.is_visible("Ceiling 3.05 m")
}

test "a throw just before a slower pattern goes higher" {
  tab = open_with("3x4@120 531x2")
  expect report(tab) == ["It fits under the ceiling", "The highest throw, 5, has 25 cm to spare."]
  tab.drag(css(".clip b", text: "531"), css(".track li:first-child .clip b"))
  expect report(tab) == [
    "1 throw hits the ceiling",
    "The first is on beat 4. A throw of 5 reaches 2.57 m.",
    "Speed up Tower to 252",
    "Speed up Cascade to 148",
    "Raise the tempo to 252",
    "Kneel down",
  ]
  expect only_hit(tab) == "Beat 4: 5"
  expect tab.count(css(".arc.too-high")) == 1
}

// At 120 a minute a 3 flies for 0.85 s, and at 400 a 6 only flies for 0.705 s.
test "the highest throw needn't be the largest number, and the library goes by the room's tempo" {
  tab = open_with("3x4@120 45_60x2@400")
  expect report(tab) == ["It fits under the ceiling", "The highest throw, 3, has 51 cm to spare."]
  expect tab.texts(css(".limit")) == ["Throws up to 5 fit"]
  expect tab.texts(css(".trick:has(.warning) b")) == ["612", "60", "711"]
}

test "a pattern is sped up alone, or less along with the one that its hit flies into" {
  tab = open_with("3x6 4_612x2 2_3x4")
  expect report(tab)[0] == "2 throws hit the ceiling"
  expect report(tab)[2..]
    == ["Speed up See-saw to 289", "Speed up 2 patterns to 265", "Raise the tempo to 265"]
  tab.click("Speed up See-saw to 289")
  expect saved_text(tab) == "3x6 4_612x2@289 2_3x4"
  expect report(tab)[1] == "The highest throw, 6, has less than 1 cm to spare."
  tab.click("Beat 8: 6")
  tab.type("Pattern's tempo", "288")
  expect only_hit(tab) == "Beat 11: 6"

  for _ in 0..2 { tab.click("Undo") }
  tab.click("Speed up 2 patterns to 265")
  expect saved_text(tab) == "3x6 4_612x2@265 2_3x4@265" and tab.value("Tempo") == "230"
  tab.click("Undo")
  expect saved_text(tab) == "3x6 4_612x2 2_3x4" and tab.is_disabled("Undo")
}

test "an offer that wouldn't be enough is left out" {
  expect report(open_with("3x6 4_51x3 2_3x4@120")) == [
    "1 throw hits the ceiling",
    "The first is on beat 12. A throw of 5 reaches 3.31 m.",
    "Speed up Cascade to 188",
  ]
}

test "raising the tempo leaves own tempos alone, and an offer leaves a loop on its beats" {
  tab = open_with("531x2 3x4@120")
  tab.click("Loop the hardest part")
  tab.click("Raise the tempo to 252")
  expect saved_text(tab) == "531x2 3x4@120" and report(tab)[0] == "It fits under the ceiling"
  tab.type("Tempo", "230")
  tab.click("Speed up Cascade to 148")
  expect saved_text(tab) == "531x2 3x4@148" and tab.is_visible("Looping beats 1 to 6")
}

test "she isn't told that the highest throw is beyond help if it's another that is" {
  expect report(open_with("ax1@400 0x9@400 5x1@120"))[1..] == [
    "The first is on beat 1. A throw of 5 reaches 5.20 m.",
    "No tempo is fast enough for a throw of a in this room.",
  ]
}

fn offers_on(routine: Str, beat: Int) -> List<Text> {
  tab = open_with(routine)
  pick(tab, beat)
  found = offers(tab)
  tab.close()
  found
}

test "a picked pattern is offered its slowest tempo, which is one step for Undo" {
  tab = open_with("3x6 441x2")
  expect offers(tab) == []
  pick(tab, 7)
  expect offers(tab) == ["Slow Half box to 158"]
  tab.click("Slow Half box to 158")
  expect saved_text(tab) == "3x6 441x2@158"
  expect tab.is_visible("12 beats in 3.8 s, and no two balls land together.")
  expect report(tab) == ["It fits under the ceiling", "The highest throw, 4, has 10 cm to spare."]
  expect tab.texts(css(".clip.selected b")) == ["441"] and tab.value("Pattern's tempo") == "158"

  tab.click("Undo")
  expect saved_text(tab) == "3x6 441x2" and tab.is_disabled("Undo")
  expect offers(tab) == ["Slow Half box to 158"]
  pick(tab, 1)
  expect offers(tab) == ["Slow Cascade to 120"]
  tab.press("escape")
  expect offers(tab) == []
}

test "the offer to slow down keeps up with the room" {
  tab = open_with("3x6 531x2")
  pick(tab, 7)
  expect offers(tab) == ["Slow Tower to 217"]
  tab.click("Kneeling")
  expect offers(tab) == ["Slow Tower to 194"]
  tab.click("Kneeling")
  tab.type("Ceiling", "300")
  expect offers(tab) == ["Slow Tower to 179"]
  tab.type("Ceiling", "240")
  tab.type("Your height", "150")
  expect offers(tab) == ["Slow Tower to 212"]
  tab.type("Your height", "160")
  tab.type("Tempo", "210")
  expect report(tab) == ["It fits under the ceiling", "The highest throw, 5, has 2 cm to spare."]
}

// The 4 may take 1.02765 s. Its last 0.7 of a beat is at 230, so its first two are at 142.005.
test "the offer to slow down keeps up with her edits" {
  tab = open_with("3x6")
  pick(tab, 1)
  tab.click("Swap with a later landing")
  expect saved_text(tab) == "42x1 3x4" and offers(tab) == ["Slow Two and hold to 143"]
  tab.click("Higher throw")
  expect offers(tab) == []
  tab.click("Clear the track")
  expect offers(tab) == []
}

test "the offer to slow down goes by every tempo that the pattern's throws fly through" {
  expect offers_on("531x1 3x4", 1) == ["Slow Tower to 214"]
  expect offers_on("531x1 3x4@300", 1) == ["Slow Tower to 203"]
}

test "a link's throws need 10 cm too, and picking one picks its pattern" {
  expect offers_on("3x6 441_3x4", each(7, 10)) == ["Slow Cascade to 158"]
}

test "slowing down is only offered if it's slower than the pattern goes now" {
  expect offers_on("3x6 441x2@159", 7) == ["Slow Half box to 158"]
  expect offers_on(each("3x6 441x2@158", "3x6 441x2@155"), 7) == []
}

test "picking changes neither report while the timing doesn't work or a throw hits" {
  tab = open_with(each("3x6 51x3", "3x6 4_612x2 2_3x4"))
  reports = tab.texts(css(".reports"))
  for beat in 1..=throws(tab).size {
    pick(tab, beat)
    expect tab.texts(css(".reports")) == reports and not reports[0].contains("Slow")
  }
}

test "slowing a pattern leaves her loop and the room as they were, and outlasts a reload" {
  tab = open_with("3x6 441x2")
  pick(tab, 7)
  tab.click("Loop this pattern")
  tab.click("Slow Half box to 158")
  expect tab.is_visible("Looping beats 7 to 12") and tab.value("Tempo") == "230"
  tab.reload()
  expect tab.texts(css(".own-tempo")) == ["@158"] and saved_text(tab) == "3x6 441x2@158"
  expect tab.value("Tempo") == "230"
}

test "slowing a pattern leaves 10 cm for the earlier throws that it sends higher" {
  (routine, beat, offer) = each(
    ("531x2 3x4", 7, "Slow Cascade to 172"),
    ("531x2@217 3x4", 7, "Slow Cascade to 212"),
    ("3x6 4_51x3 2_3x4", 15, "Slow Cascade to 202"),
  )

  tab = open_with(routine)
  pick(tab, beat)
  expect offers(tab) == [offer]
  tab.click(offer)
  expect report(tab) == ["It fits under the ceiling", "The highest throw, 5, has 10 cm to spare."]
}

test "a throw with little to spare only stops a pattern from slowing if it would go higher" {
  (routine, beat, expected): (Str, Int, List<Text>) =
    each(("531x2 3x4", 7, []), ("531x2 3x2 441x2", 9, ["Slow Half box to 158"]))
  tab = open_with(routine)
  tab.type("Tempo", "210")
  pick(tab, beat)
  expect report(tab)[1] == "The highest throw, 5, has 2 cm to spare." and offers(tab) == expected
}

test "if a slowed pattern only hits in a loop, the loop's note says so" {
  tab = open_with("531x1 3x4@300")
  pick(tab, 1)
  tab.click("Loop this pattern")
  tab.click("Slow Tower to 203")
  expect tab.has_text(css(".loop-note"), "beat 1 hits")
}

test "Undo takes back an offer's tempos, and leaves her kneeling" {
  tab = open_with("5x5 97531x1 5x5", balls: 5)
  expect report(tab)[0] == "2 throws hit the ceiling"
  expect offers(tab)
    == ["Kneel, and speed up 2 patterns to 391", "Kneel, and raise the tempo to 391"]
  tab.click("Kneel, and speed up 2 patterns to 391")
  expect saved_text(tab) == "5x5 97531x1@391 5x5@391"
  expect report(tab)[0] == "It fits under the ceiling"
  tab.click("Undo")
  expect saved_text(tab) == "5x5 97531x1 5x5" and tab.is_checked("Kneeling")
}
