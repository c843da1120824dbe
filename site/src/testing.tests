// Helpers for the page's tests.
import json
import test_tabs { BrowserTab, css, open_tab }
import ./rules/notation { written }
import ./rules/notebook { Notebook }
import ./rules/timing { Balls }

// Opens the page, paused at the start of a routine such as "3x2 4_51x4".
pub fn open_with(routine: Str, balls: Balls = 3) -> BrowserTab {
  tab = open_tab("/")
  tab.store(:local, "notebook", json.encode(Notebook {
    balls,
    routines: [written(routine, balls: balls)],
  }))

  tab.click("Pause")
  tab.click("Back to the start")
  tab
}

// The numbers along the timeline.
pub fn throws(tab: BrowserTab) -> Text { tab.texts(css(".throw b")).join("") }

pub fn position(tab: BrowserTab) -> Text { tab.texts(css(".position")).join("") }

// The clips on the track, such as "441 × 2".
pub fn clips(tab: BrowserTab) -> List<Text> { tab.texts(css(".clip .spelling")) }
