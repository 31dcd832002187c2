// Undo, which brings back what Clear, Take down and Show me a way replaced.
import test_tabs { BrowserTab, css, open_tab, wait }
import ../test_helpers/hall_view { machines_shown, settings_shown }
import ../test_helpers/visits { open_page }

with test_tabs

test "each shift keeps its machines, and clearing them can be undone" {
  set_time_limit(480s)
  tab = open_tab("/")
  tab.click("Letters")
  for _ in 0..2 { tab.click("Add air jet") }
  tab.click("Tins")
  expect tab.count(css(".handle")) == 0
  tab.click("Letters")
  tab.click("Clear")
  expect tab.count(css(".handle")) == 0
  tab.click("Undo")
  expect tab.count(css(".handle")) == 2
}

test "a visitor's machines come back after a second press of Show me a way" {
  set_time_limit(480s)
  tab = open_tab("/")
  tab.click("Letters")
  for key in ["1", "1", "4"] { tab.press(key) }
  tab.click(each("Show me a way", "Clear"))
  tab.click("Show me a way")
  tab.click("Undo")
  expect tab.count(css(".handle")) == 3
}

// Something that takes machines away, or might take away the offer to bring them back.
type Upset = clear | show | take_down | undo | linger | clear_elsewhere | reload | other_tab

fn upset(tab: BrowserTab, how: Upset) {
  match how {
    :clear => if tab.is_enabled("Clear") { tab.click("Clear") }
    :show => tab.click("Show me a way")
    :take_down => tab.press("x")
    :undo => _ = undo(tab)
    :linger => wait(15s)
    :clear_elsewhere => {
      for label in ["Tins", "Show me a way", "Clear", "Rush hour"] { tab.click(label) }
    }
    :reload => {
      tab.reload()
      tab.click("Rush hour")
    }
    :other_tab => {
      other = open_tab("/")
      for label in ["Rush hour", "Show me a way"] { other.click(label) }
      other.close()
    }
  }
}

fn undo(tab: BrowserTab) -> Bool {
  can_undo = tab.is_enabled("Undo")
  if can_undo { tab.click("Undo") }
  can_undo
}

test "whatever two upsets follow each other, Undo brings back all that was built before either" {
  set_time_limit(480s)
  (first, second) = (Upset.all[each(0..3)], each(Upset.all))
  tab = open_page(frame_rate: 1)
  tab.click("Rush hour")

  var lost = List<List<Text>>()
  for (key, how) in [("2", first), ("3", second)] {
    tab.press(key)
    lost.push(machines_shown(tab))
    upset(tab, how)
  }

  for _ in 0..6 {
    shown = machines_shown(tab)
    lost.retain(machines => machines != shown)
    if not undo(tab) { break }
  }

  expect lost == []
}

test "after a reload, Undo brings back what Show me a way replaced, and then the solution" {
  set_time_limit(480s)
  tab = open_page(frame_rate: 1)
  tab.click("Letters")
  for key in ["1", "d", "1", "w", "4", "a", "s"] { tab.press(key) }
  own = settings_shown(tab)
  tab.click("Show me a way")
  solution = settings_shown(tab)
  expect own.size == 3 and solution.size == 1

  tab.reload()
  expect tab.is_disabled("Undo")
  tab.click("Letters")
  expect settings_shown(tab) == solution
  for expected in [own, solution] {
    tab.click("Undo")
    expect settings_shown(tab) == expected
  }
}

test "Undo in one tab brings back what another cleared, in both" {
  set_time_limit(480s)
  (one, other) = (open_tab("/"), open_tab("/"))
  one.click("Clear")
  expect other.count(css(".handle")) == 0
  other.click("Undo")
  for tab in [one, other] {
    expect tab.count(css(".handle")) == 5 and tab.is_disabled("Undo")
  }
}

test "where saving fails, Undo still works, whatever another tab goes on to save" {
  set_time_limit(480s)
  (tab, other) = (open_tab("/"), open_tab("/"))
  tab.set_storage_full(true)
  tab.press("3")
  for label in ["Clear", "Tins", "Open day"] { tab.click(label) }
  if each(false, true) {
    tab.set_storage_full(false)
    other.press("1")
  }

  tab.click("Undo")
  expect tab.count(css(".handle")) == 6 and tab.is_visible("Rotor 6")
}
