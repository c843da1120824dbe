import random
import test_tabs { BrowserTab, open_tab }
import ../testing { open_with, pick, throws }

with test_tabs

test "changes can be undone and redone" {
  tab = open_with("3x2")
  expect tab.is_disabled("Undo") and tab.is_disabled("Redo")
  tab.click("Add 42")
  tab.click("Clear the track")
  expect throws(tab) == ""
  tab.click("Undo")
  expect throws(tab) == "3342424242"
  tab.click("Undo")
  expect throws(tab) == "33" and tab.is_disabled("Undo")
  tab.click("Redo")
  expect throws(tab) == "3342424242"
}

test "Redo outlasts a look at another number of balls" {
  tab = open_with("3x2")
  tab.click("Add 42")
  tab.click("Undo")
  tab.click("4 balls")
  tab.click("3 balls")
  expect not tab.is_disabled("Redo")
  tab.click("Redo")
  expect throws(tab) == "3342424242"
}

test "typing a throw over itself isn't a step for Undo, and leaves Redo alone" {
  tab = open_with("3x2 441x1")
  tab.click("Beat 1: 3")
  tab.click("Remove")
  tab.click("Add 42")
  tab.click("Undo")
  tab.click("Beat 1: 4")
  tab.press("4")
  expect not tab.is_disabled("Redo")
  tab.click("Undo")
  expect throws(tab) == "33441"
}

test "Undo doesn't wipe out what another tab has done" {
  first = open_with("3x2")
  second = open_tab("/")
  first.click("Add 42")
  second.click("Add 3")
  expect throws(first) == "334242424233333333" and first.is_disabled("Undo")
}

// Half of these put a throw back just as it was.
fn try_an_edit(tab: BrowserTab, balls: Int, edit rng: random.Rng) {
  before = throws(tab)
  if before.is_empty() or rng.below(4) == 0 {
    tab.click(if before.size > 20 { "Clear the track" } else { "Add {balls}" })
    return
  }

  beat = rng.below(before.size)
  pick(tab, beat + 1)
  tab.press(if rng.below(3) == 0 { "delete" } else { before[beat..beat + 1] })
}

// What one tab can bring back of one routine, with the nearest last.
data Versions { earlier: List<Text> = [], later: List<Text> = [] }

// Two tabs take turns at random with two routines. Only a change to a routine's throws costs it its
// Redo, and only another tab's change to them costs it its Undo.
test "Undo and Redo keep every version of each routine, whatever else is done" {
  set_time_limit(120s)
  var rng = random.new(each(0..10))
  tabs = [open_with("3x2 441x1 42x1"), open_tab("/")]
  var versions = Map<(Int, Int), Versions>(), routines = Map<Int, Text>()
  var turn = 0, balls = 3
  for _ in 0..30 {
    if rng.below(4) == 0 { turn = 1 - turn }
    tab = tabs[turn]
    before = throws(tab)
    routines[balls] = before
    edit own = versions.get_or_insert((turn, balls), Versions {})
    expect tab.is_disabled("Undo") == own.earlier.is_empty()
    expect tab.is_disabled("Redo") == own.later.is_empty()

    match rng.below(5) {
      0 => {
        balls = if balls == 3 { 4 } else { 3 }
        tab.click("{balls} balls")
        if routines.get(balls) is some(left) { expect throws(tab) == left }
        continue
      }
      1 | 2 => {
        try_an_edit(tab, balls, edit rng)
        if throws(tab) == before { continue }
        own.earlier.push(before)
        own.later.clear()
      }
      3 => {
        expected = own.earlier.pop() else continue
        tab.click("Undo")
        expect throws(tab) == expected
        own.later.push(before)
      }
      else => {
        expected = own.later.pop() else continue
        tab.click("Redo")
        expect throws(tab) == expected
        own.earlier.push(before)
      }
    }

    versions[(1 - turn, balls)] = Versions {}
  }
}
