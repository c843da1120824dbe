import test_tabs { BrowserTab, css }
import ../testing { open_with, saved_text }

with test_tabs

fn picked(tab: BrowserTab) -> Text? { tab.attribute(css(".throw[aria-pressed=true]"), "id") }

test "a click or a tap on a pattern's grip picks it, and the next one moves nothing" {
  tab = open_with("3x2 4x1 2x1 3x4")
  is_finger = each(true, false)
  for (target, beat) in [
    (css("li:nth-child(2) button[aria-label^=Move]"), 2),
    (css(".clip .name"), 4),
  ] {
    if is_finger { tab.tap(target) } else { tab.click(target) }
    expect saved_text(tab) == "3x2 4x1 2x1 3x4" and tab.is_disabled("Undo")
    expect tab.count(css("#beat-{beat}[aria-pressed=true]")) == 1
  }
}
