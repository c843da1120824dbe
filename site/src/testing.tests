// Helpers for the page's tests. Beats count from 1 here, as they do for her.
import json
import test_tabs { BrowserTab, css, open_tab }
import ./rules/notation { write_routine }
import ./rules/notebook { Notebook }
import ./rules/samples { written }
import ./rules/timing { Balls }

// Opens the page, paused at the start of a routine such as "3x2 4_51x4".
pub fn open_with(routine: Str, balls: Balls = 3) -> BrowserTab {
  tab = open_tab("/")
  tab.store(:local, "notebook", json.encode(Notebook {
    balls,
    routines: [written(routine, balls: balls)],
  }))

  tab.click("Pause")
  tab.click("Back to the start")
  tab
}

// What she'd find after closing the page.
pub fn notebook(tab: BrowserTab) -> Notebook {
  json.decode<Notebook>(tab.stored(:local, "notebook") else panic("nothing is saved"))
}

// The open routine as it's saved, written as in a shared address.
pub fn saved_text(tab: BrowserTab) -> Text {
  saved = notebook(tab)
  write_routine(saved.routine_for(saved.balls))
}

// The numbers along the timeline.
pub fn throws(tab: BrowserTab) -> Text { tab.texts(css(".throw b")).join("") }

// The target for one of those numbers.
pub fn throw_on(beat: Int) -> Text { css("#beat-{beat - 1}") }

pub fn pick(tab: BrowserTab, beat: Int) { tab.click(throw_on(beat)) }

pub fn loop_beats(tab: BrowserTab, first: Int, last: Int) {
  tab.press_in(throw_on(first), "i")
  tab.press_in(throw_on(last), "o")
}

pub fn position(tab: BrowserTab) -> Text { tab.texts(css(".position")).join("") }

// The clips on the track, such as "441 × 2".
pub fn clips(tab: BrowserTab) -> List<Text> { tab.texts(css(".clip .spelling")) }

// The list of replaced routines, with entries such as "3 balls: 3 × 2, link 4, 51 × 2".
pub fn replaced(tab: BrowserTab) -> List<Text> {
  tab.click("Replaced routines")
  var entries = List<Text>()
  for index, balls in tab.texts(css(".replaced li h3")) {
    patterns = tab.texts(css(".replaced li:nth-child({index + 1}) .patterns span"))
    entries.push("{balls}: {patterns.join(", ")}")
  }

  tab.click("Close")
  entries
}

// How that list puts a routine such as "3x2 4_51x2".
pub fn entry(routine: Str, balls: Int = 3) -> Text {
  parts = routine.words().list().map(word => if word.has('_') { "link {word}" } else { "{word}" })
  "{balls} balls: {parts.join(", ").replace("_", ", ").replace("x", " × ").replace("@", " at ")}"
}

pub fn open_entry(tab: BrowserTab, name: Str) {
  tab.click("Replaced routines")
  tab.click("Open {name}")
}

// Goes to a shared routine's address, and agrees if she's asked.
pub fn open_shared(tab: BrowserTab, routine: Str, balls: Int = 3) {
  tab.visit("/?balls={balls}&routine={routine.replace(" ", "+")}")
  if tab.is_visible("Open it") { tab.click("Open it") }
}

pub fn delete_entry(tab: BrowserTab, name: Str, answer: Str = "Delete it") {
  tab.click("Replaced routines")
  tab.click("Delete {name}")
  tab.click(answer)
  tab.click("Close")
}
