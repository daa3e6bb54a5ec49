// Opens the page for a test, and reads back what it shows.
import test_tabs { BrowserTab, css, open_tab }

// With so few frames a second, a long wait is cheap.
pub fn open_page(address: Str = "/") -> BrowserTab {
  tab = open_tab(address)
  tab.set_frame_rate(10)
  tab
}

// A new page, on which Start a trial has just been pressed.
pub fn open_trial() -> BrowserTab {
  tab = open_page()
  tab.click("Start a trial")
  tab
}

pub fn tab_with_a_best() -> BrowserTab {
  tab = open_tab("/")
  tab.store(:local, "bronze-pairs-records", `{"speeds":{"braid":240}}`)
  tab
}

// Pace / clean run / gaps / left ringing. While you listen, it's just the pace.
pub fn tally(tab: BrowserTab) -> Text { tab.texts(css(".tally dd")).join(" / ") }

pub fn lit(tab: BrowserTab) -> List<Text> { tab.texts(css(".next .numeral")) }

// In a trial, this ends with the Stop button.
pub fn coach_says(tab: BrowserTab) -> Text { tab.texts(css(".coach")).join(" / ") }

// On time / early / late / missed, under one of the report's headings.
pub fn counts(tab: BrowserTab, heading: Str = "All") -> Text {
  expect tab.texts(css(".report td:first-child")) == ["on time", "early", "late", "missed"]
  column = tab.texts(css(".report th")).find(heading) else panic("there's no such column")
  tab.texts(css(".report td:nth-child({column + 1})")).join(" / ")
}
