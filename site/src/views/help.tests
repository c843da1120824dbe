import test_tabs { css }
import ../testing { open_with }

with test_tabs

test "the help opens by its button or its key" {
  tab = open_with("3x2")
  tab.click("Help")
  expect tab.is_visible("Throw higher") and tab.has_text(css(".help"), "give it its own tempo")
  expect tab.has_text(css(".help"), "slow it down as far as it can go with 10 cm to spare")
  tab.click("Close")
  expect not tab.is_visible("Throw higher")
  tab.press("?")
  expect tab.is_visible("Throw higher")
}

test "Escape closes the help" {
  tab = open_with("3x2")
  tab.click("Help")
  expect tab.is_visible("Throw higher")
  tab.press("escape")
  expect not tab.is_visible("Throw higher")
}
