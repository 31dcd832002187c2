// Beginning a shift, keeping its line, and finishing it.
import test_tabs { becomes_true, css, open_tab, wait }
import ../test_helpers/visits { open_page }

with test_tabs

test "a shift begins bare, is done when each bin has shipped, and stays done after a reload" {
  set_time_limit(480s)
  tab = open_page()
  tab.click("Tins")
  expect tab.texts(css(".gauge b")) == ["Steel", "Glass"] and tab.count(css(".handle")) == 0
  expect tab.count(css(".spare")) == 2 and tab.count(css(".done")) == 0

  tab.click("Show me a way")
  expect becomes_true(30s, () => tab.is_visible("Tins is done: every bin has shipped a bale."))
  tab.click("Next shift")
  expect tab.texts(css(".gauge b")) == ["Paper", "Glass", "Aluminum"]
  tab.reload()
  expect tab.count(css(".done")) == 1
}

test "no edit starts the plant over, and nor does another tab" {
  set_time_limit(480s)
  tab = open_page()
  tab.click("Pause")
  wait(500ms)
  gauges = tab.texts(css(".gauge"))
  expect tab.count(css(".shipped.some")) > 0

  for key in ["1", "d", "w", "x", "n", "escape"] { tab.press(key) }
  tab.press_in("Magnet 2", "down")
  for label in ["Clear", "Undo", "Show me a way", "Open day", "Help", "Close"] { tab.click(label) }
  open_tab("/").click("Add rotor")
  wait(500ms)
  expect tab.is_visible("Rotor 6") and tab.texts(css(".gauge")) == gauges
}
