// Helpers for tests that run trials on the page.
import test_tabs { BrowserTab, css, open_tab, wait }

// At fewer than ten frames a second, the line would fall behind the page's clock.
pub fn open_shift(title: Str) -> BrowserTab {
  tab = open_tab("/")
  tab.set_frame_rate(10)
  go_to(tab, title)
  tab
}

// It pauses there. A tab's name includes its tick and its stars, so this goes by its text.
pub fn go_to(tab: BrowserTab, title: Str) {
  tab.click(css("[role=tab]", text: title))
  tab.click("Pause")
}

// On Letters, puts up Show me a way's jet at this power.
pub fn set_power(tab: BrowserTab, power: Int) {
  tab.click("Show me a way")
  tab.press_in("Air jet 1", "enter")
  tab.type("Power", "{power}")
}

// Runs a whole trial in fast forward, and then pauses.
pub fn run_trial(tab: BrowserTab) {
  for label in ["Fast forward", "Run a trial"] { tab.click(label) }
  wait(20500ms)
  tab.click("Pause")
  expect tab.count(css(".result")) == 1
}

pub fn try_power(tab: BrowserTab, power: Int) {
  set_power(tab, power)
  run_trial(tab)
}

// The countdown, or else the notice.
pub fn trial_status(tab: BrowserTab) -> Text { tab.texts(css(".trial-status p")).join("") }
