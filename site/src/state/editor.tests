import random
import test_tabs { BrowserTab, open_tab }
import ../testing { open_with, pick, saved_text, throws }

with test_tabs

// A case has how the routine starts and in how many beats, and a button and the beats that it adds.
test "every way of growing a routine can reach 600 beats, and none can pass it" {
  set_time_limit(120s)
  (start, beats, button, added) = each(
    ("42x1", 2, "More repeats", 2),
    ("42x1", 2, "Duplicate", 2),
    ("42x1", 2, "Add 3", 8),
    ("60x1", 2, "Link with 45", 2),
    ("51x1 3x1", 3, "Link 2 gaps at once", 2),
  )

  excess = each(0, 1)
  size = 600 - added + excess
  tab = open_with("{start} 3x{size - beats}")
  pick(tab, 1)
  tab.click(button)
  expect throws(tab).size == if excess == 0 { 600 } else { size }
  expect tab.is_visible("A routine can have up to 600 beats.") == (excess == 1)
}

test "a routine that was saved too long opens, and only takes edits that bring it within the limit" {
  tab = open_tab("/")
  clips = `[{"id":1,"pattern":[4,2],"repeats":301}]`
  tab.store(:local, "notebook", `{"balls":3,"routines":[{"balls":3,"clips":` + clips + "}]}")
  tab.reload()
  expect throws(tab).size == 602
  pick(tab, 1)
  tab.press_in("Pattern's tempo", "right")
  expect saved_text(tab) == "42x301" and tab.value("Pattern's tempo") == "230"
  expect tab.is_visible("A routine can have up to 600 beats.") and tab.is_disabled("Undo")
  tab.click("Fewer repeats")
  expect saved_text(tab) == "42x300"
  tab.click("Undo")
  expect saved_text(tab) == "42x301"
}

// Half of these put a throw back just as it was.
fn try_an_edit(tab: BrowserTab, balls: Int, edit rng: random.Rng) {
  before = throws(tab)
  if before.is_empty() or rng.below(4) == 0 {
    tab.click(if before.size > 20 { "Clear the track" } else { "Add {balls}" })
    return
  }

  beat = rng.below(before.size)
  pick(tab, beat + 1)
  tab.press(if rng.below(3) == 0 { "delete" } else { before[beat..beat + 1] })
}

// What one tab can bring back of one routine, with the nearest last.
data Versions { earlier: List<Text> = [], later: List<Text> = [] }

// Two tabs take turns at random with two routines. Only a change to a routine's throws costs it its
// Redo, and only another tab's change to them costs it its Undo.
test "Undo and Redo keep every version of each routine, whatever else is done" {
  set_time_limit(120s)
  var rng = random.new(each(0..10))
  tabs = [open_with("3x2 441x1 42x1"), open_tab("/")]
  var versions = Map<(Int, Int), Versions>(), routines = Map<Int, Text>()
  var turn = 0, balls = 3
  for _ in 0..30 {
    if rng.below(4) == 0 { turn = 1 - turn }
    tab = tabs[turn]
    before = throws(tab)
    routines[balls] = before
    edit own = versions.get_or_insert((turn, balls), Versions {})
    expect tab.is_disabled("Undo") == own.earlier.is_empty()
    expect tab.is_disabled("Redo") == own.later.is_empty()

    match rng.below(5) {
      0 => {
        balls = if balls == 3 { 4 } else { 3 }
        tab.click("{balls} balls")
        if routines.get(balls) is some(left) { expect throws(tab) == left }
        continue
      }
      1 | 2 => {
        try_an_edit(tab, balls, edit rng)
        if throws(tab) == before { continue }
        own.earlier.push(before)
        own.later.clear()
      }
      3 => {
        expected = own.earlier.pop() else continue
        tab.click("Undo")
        expect throws(tab) == expected
        own.later.push(before)
      }
      else => {
        expected = own.later.pop() else continue
        tab.click("Redo")
        expect throws(tab) == expected
        own.earlier.push(before)
      }
    }

    versions[(1 - turn, balls)] = Versions {}
  }
}
