// Helpers that open the page, and do what a visitor does there.
import test_tabs { BrowserTab, css, open_blank_tab, wait }

// A tab opens this by its address. Without the import, `stet test` lists the page as not tested.
import ../app

// Opens a tab with fewer frames than `open_tab`'s 60 a second, which makes waiting quicker. At
// fewer than ten, the line falls behind the page's clock. A GPU draws nothing until `develop`.
pub fn open_page(
  frame_rate: Int = 10,
  window: (Int, Int)? = none,
  has_touch_screen: Bool = false,
  has_gpu: Bool = false,
) -> BrowserTab {
  tab = open_blank_tab()
  tab.set_frame_rate(frame_rate)
  if window is some((width, height)) { tab.resize(width, height) }
  if has_touch_screen { tab.add_touch_screen() }
  if has_gpu {
    tab.add_gpu()
    tab.set_gpu_drawing(false)
  }

  tab.visit("/")
  tab
}

// Opens the page, and pauses on a shift.
pub fn open_shift(title: Str) -> BrowserTab {
  tab = open_page()
  go_to(tab, title)
  tab
}

// It pauses there. A tab's name includes its tick and its stars, so this goes by its text.
pub fn go_to(tab: BrowserTab, title: Str) {
  tab.click(css("[role=tab]", text: title))
  tab.click("Pause")
}

pub fn start_over(tab: BrowserTab) {
  for label in ["Start over", "Yes, start over"] { tab.click(label) }
}

// On Letters, puts up Show me a way's jet at this power.
pub fn set_power(tab: BrowserTab, power: Int) {
  tab.click("Show me a way")
  tab.press_in("Air jet 1", "enter")
  tab.type("Power", "{power}")
}

// Runs a whole trial in fast forward, and then pauses.
pub fn run_trial(tab: BrowserTab) {
  for label in ["Fast forward", "Run a trial"] { tab.click(label) }
  wait(20500ms)
  tab.click("Pause")
  expect tab.count(css(".result")) == 1
}

pub fn try_power(tab: BrowserTab, power: Int) {
  set_power(tab, power)
  run_trial(tab)
}

// The countdown, or else the notice.
pub fn trial_status(tab: BrowserTab) -> Text { tab.texts(css(".trial-status p")).join("") }

// The result's title, its sentences and its table's rows.
pub fn result_of(tab: BrowserTab) -> List<Text> { tab.texts(css(".result :is(h2, p, tr)")) }

// The text of each toast, without its OK button.
pub fn notices(tab: BrowserTab) -> List<Text> {
  tab.texts(css(".toast")).map(text => Text(text.cut_text(" OK").0))
}
