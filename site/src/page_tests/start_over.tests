// Start over, which clears the page for the next visitor.
import test_tabs { BrowserTab, becomes_true, css, wait }
import ../shifts { Shift }
import ../test_helpers/visits { open_page, start_over }

with test_tabs

// Finishes Tins, adds a jet on Letters, clears the open day and pauses.
fn use_up(tab: BrowserTab) {
  for label in ["Tins", "Show me a way"] { tab.click(label) }
  expect becomes_true(30s, () => tab.count(css(".done")) == 1)
  for label in ["Letters", "Add air jet", "Open day", "Clear", "Pause"] { tab.click(label) }
}

// It looks at each shift, and ends on the open day.
fn expect_nothing_left(tab: BrowserTab) {
  expect tab.count(css(".done")) == 0
  for shift in Shift.all.reversed() {
    tab.click(shift.title)
    expect tab.count(css(".handle")) == (if shift == :open_day { 5 } else { 0 })
    expect tab.is_disabled("Undo")
  }
}

test "Start over asks first, and cancelling changes nothing" {
  set_time_limit(480s)
  tab = open_page()
  use_up(tab)
  wait(15s)
  before = tab.screen()
  tab.click("Start over")
  expect tab.has_text(css("dialog"), "The machines, Undo, ticks and bests of every shift will go.")
  if each(true, false) { tab.click("Cancel") } else { tab.press("escape") }
  wait(1s)
  expect tab.screen() == before
  expect tab.count(css(".handle")) == 0 and tab.attribute("Pause", "aria-pressed") == "true"
  expect tab.count(css(".done")) == 1 and tab.is_enabled("Undo")
  tab.click("Letters")
  expect tab.is_visible("Air jet 1")
}

test "confirming leaves nothing of the last visitor, in another tab or after a reload" {
  set_time_limit(480s)
  (tab, other) = (open_page(), open_page())
  other.click("Pause")
  use_up(tab)
  expect other.count(css(".done")) == 1 and other.is_enabled("Undo")
  start_over(tab)
  expect tab.count(css(".handle")) == 5 and tab.attribute("Usual pace", "aria-pressed") == "true"
  expect tab.texts(css(".gauge .shipped")) == ["0 bales", "0 bales", "1 bale", "1 bale", "1 bale"]

  for each_tab in [other, tab] {
    expect_nothing_left(each_tab)
    each_tab.reload()
    expect_nothing_left(each_tab)
  }
}

test "from any shift, starting over shows just what a first visit does" {
  set_time_limit(480s)
  tab = open_page()
  first = tab.texts(css("main"))
  (shift, notice) = each(
    ("Open day", ""),
    ("Tins", "Tins is done: every bin has shipped a bale."),
    ("Rush hour", "Rush hour is done: every bin has shipped a bale."),
  )

  for label in [shift, "Show me a way", "Fast forward", "Streams"] { tab.click(label) }
  expect notice == "" or becomes_true(30s, () => tab.is_visible(notice))
  for key in ["4", "n"] { tab.press(key) }
  wait(500ms)
  expect tab.count(css(".specimen")) == 1 and tab.count(css(".settings")) == 1
  start_over(tab)
  expect tab.texts(css("main")) == first
}

test "another tab stays on its shift, and its line runs on" {
  set_time_limit(480s)
  (tab, other) = (open_page(), open_page())
  tab.click("Pause")
  for label in ["Tins", "Show me a way"] { other.click(label) }
  expect becomes_true(30s, () => other.count(css(".done")) == 1)
  readings = other.texts(css(".gauge .reading"))
  start_over(tab)
  expect other.count(css(".handle")) == 0 and other.count(css(".shipped.some")) == 2
  wait(3s)
  expect other.texts(css(".gauge .reading")) != readings and other.count(css(".done")) == 0
}

test "a reload brings nothing back, even if there was no room to save the fresh start" {
  set_time_limit(480s)
  tab = open_page()
  use_up(tab)
  tab.set_storage_full(true)
  tab.press("1")
  start_over(tab)
  expect_nothing_left(tab)
  tab.reload()
  expect_nothing_left(tab)
}

test "a tab that missed the fresh start doesn't save the old machines again" {
  set_time_limit(480s)
  tab = open_page()
  for label in ["Letters", "Add air jet", "Open day", "Clear"] { tab.click(label) }
  tab.store(:local, "shreds.plans", `{"by_shift":{},"set_aside":{}}`, is_heard: false)
  tab.click("Undo")
  tab.reload()
  expect_nothing_left(tab)
}

test "nothing starts over while the page is idle, even with the question open" {
  set_time_limit(480s)
  tab = open_page()
  tab.click("Clear")
  tab.click("Start over")
  tab.hide()
  wait(24h)
  tab.show()
  tab.click("Cancel")
  expect tab.count(css(".handle")) == 0 and tab.is_enabled("Undo")
}

test "a keyboard can start over, and the first Enter in the question is safe" {
  set_time_limit(480s)
  tab = open_page()
  tab.click("Clear")
  tab.press_in("Start over", "enter")
  expect tab.is_focused("Cancel")
  for key in ["tab", "enter"] { tab.press(key) }
  expect tab.count(css(".handle")) == 5 and tab.is_focused("Start over")
}

test "on a phone, a finger can start over, and the stream is in sight again" {
  set_time_limit(480s)
  tab = open_page(window: (390, 800), has_touch_screen: true)
  wait(100ms)
  first = tab.bounding_box("Rotor 1")
  tab.scroll_by("The hall", 300.0, 0.0)
  wait(500ms)
  expect tab.bounding_box("Rotor 1") != first
  for label in ["Clear", "Start over", "Yes, start over"] { tab.tap(label) }
  wait(100ms)
  expect tab.bounding_box("Rotor 1") == first
}

test "another tab loses what it couldn't save too, and saves again from there" {
  set_time_limit(480s)
  (tab, other) = (open_page(), open_page())
  tab.click("Pause")
  if each(true, false) { tab.press("1") }
  other.set_storage_full(true)
  use_up(other)
  other.set_storage_full(false)
  start_over(tab)
  expect_nothing_left(other)

  other.press("3")
  expect tab.count(css(".handle")) == 6 and tab.is_visible("Rotor 6")
}
