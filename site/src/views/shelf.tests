import test_tabs { css, open_tab }
import ../testing { open_with, throws }

with test_tabs

test "a pattern from the library goes at the end of the track" {
  tab = open_with("3x2")
  tab.click("Add 441")
  expect throws(tab) == "33441441441"
  expect tab.attribute("Beat 3: 4", "aria-pressed") == "true"
}

test "the library marks the patterns that would hit the ceiling" {
  tab = open_tab("/")
  expect tab.texts(css(".trick:has(.warning) b")) == ["612", "60", "711"]
}

test "a typed pattern is added, and the field is cleared" {
  tab = open_with("")
  tab.type("Your own pattern", "52512")
  tab.press("enter")
  expect throws(tab) == "5251252512" and tab.value("Your own pattern") == ""
}

test "a pattern that can't work is explained, and isn't added" {
  (typed, explanation) = each(
    ("", "Type a number for each throw, with an average of 3."),
    ("4x4", "Use the digits 0 to 9, or a to f for 10 to 15."),
    ("3333333333333", "A pattern can have up to 12 throws."),
    ("443", "Those add up to 11. With 3 balls, 3 throws have to add up to 9."),
    ("534", "That averages 4, so it isn't a pattern for 3 balls."),
    ("432", "The 4 and the 3 would land on the same beat."),
  )

  tab = open_with("3x2")
  tab.type("Your own pattern", typed)
  tab.click("Add your pattern")
  expect tab.texts(css(".mistake")) == [explanation]
  expect throws(tab) == "33" and tab.value("Your own pattern") == typed
  tab.type("Your own pattern", "3")
  expect tab.count(css(".mistake")) == 0
}

test "throws that collide can be added in an order that works" {
  tab = open_with("")
  tab.type("Your own pattern", "432")
  tab.press("enter")
  tab.click("Add 423 instead")
  expect throws(tab) == "423423423" and tab.count(css(".mistake")) == 0
}
