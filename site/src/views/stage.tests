import test_tabs { BrowserTab, css }
import ../testing { open_with }

with test_tabs

// In whole centimeters from the floor between her feet.
fn place(tab: BrowserTab, ball: Int) -> (Text, Text) {
  circle = css(".stage .ball-{ball} .ball")
  x = tab.attribute(circle, "cx")?.to_float() else panic("the ball has no x")
  y = tab.attribute(circle, "cy")?.to_float() else panic("the ball has no y")
  (x.to_fixed(0), (-y).to_fixed(0))
}

// Two beats are 0.5 s of a 5's 0.925 s, so it's up by 9.81 × 0.5 × 0.425 / 2 = 1.042 m. It's also
// 2 / 3.7 of the way from 11 cm on the right to 33 cm on the left.
test "a ball is drawn where gravity puts it, whether she stands or kneels" {
  tab = open_with("531x2")
  tab.type("Tempo", "240")
  for _ in 0..3 { tab.click("Next beat") }
  expect place(tab, 0) == ("-13", "200")
  tab.click("Kneeling")
  expect place(tab, 0) == ("-13", "168")
}

test "the ceiling is drawn at its height, and every ball is drawn" {
  tab = open_with("5x5", balls: 5)
  tab.type("Ceiling", "300")
  expect tab.attribute(css(".cornice"), "y1") == "-300"
  expect tab.count(css(".stage .ball")) == 5
}

// The 5 on beat 4 flies for 1.1326 s. Two beats are 0.5217 s of that, so it's up by 1.563 m.
test "a ball is thrown as high as the slower beats ahead call for, even if she'll drop first" {
  tab = open_with(each("531x2 3x4@120", "531x2 0x4@120"))
  for _ in 0..6 { tab.click("Next beat") }
  expect place(tab, 2).1 == "252" and tab.count(css(".bonk")) == 1
}
