// Helpers for the page's tests.
import test_tabs { BrowserTab, css }

// The numbers along the timeline.
pub fn throws(tab: BrowserTab) -> Text { tab.texts(css(".throw b")).join("") }

pub fn position(tab: BrowserTab) -> Text { tab.texts(css(".position")).join("") }
