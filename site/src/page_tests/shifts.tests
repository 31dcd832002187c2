// Beginning a shift, keeping its line, and finishing it.
import test_tabs { becomes_true, css, open_tab, wait }
import ../test_helpers/visits { notices, open_page, open_shift }

with test_tabs

test "a shift begins bare, is done when each bin has shipped, and stays done after a reload" {
  set_time_limit(480s)
  tab = open_page()
  tab.click("Tins")
  expect tab.texts(css(".gauge b")) == ["Steel", "Glass"] and tab.count(css(".handle")) == 0
  expect tab.count(css(".spare")) == 2 and tab.count(css(".done")) == 0

  tab.click("Show me a way")
  expect becomes_true(30s, () => tab.is_visible("Tins is done: every bin has shipped a bale."))
  tab.click("Next shift")
  expect tab.texts(css(".gauge b")) == ["Paper", "Glass", "Aluminum"]
  tab.reload()
  expect tab.count(css(".done")) == 1
}

test "no edit starts the plant over, and nor does another tab" {
  set_time_limit(480s)
  tab = open_page()
  tab.click("Pause")
  wait(500ms)
  gauges = tab.texts(css(".gauge"))
  expect tab.count(css(".shipped.some")) > 0

  for key in ["1", "d", "w", "x", "n", "escape"] { tab.press(key) }
  tab.press_in("Magnet 2", "down")
  for label in ["Clear", "Undo", "Show me a way", "Open day", "Help", "Close"] { tab.click(label) }
  open_tab("/").click("Add rotor")
  wait(500ms)
  expect tab.is_visible("Rotor 6") and tab.texts(css(".gauge")) == gauges
}

test "the open day gets no tick and no notice, though every bin has shipped a bale" {
  set_time_limit(480s)
  tab = open_page()
  expect tab.count(css(".shipped.some")) < 5
  expect becomes_true(60s, () => tab.count(css(".shipped.some")) == 5)
  wait(1s)
  expect tab.count(css(".done")) == 0 and notices(tab) == []
}

test "the last shift's notice offers no next one, shows beside Tip out's, and goes by itself" {
  set_time_limit(480s)
  tab = open_shift("Rush hour")
  for label in ["Show me a way", "Fast forward", "Run a trial"] { tab.click(label) }
  expect becomes_true(21s, () => tab.count(css(".done")) == 1)
  tab.click("Pause")
  done = "Rush hour is done: every bin has shipped a bale."
  expect notices(tab) == [done] and tab.is_visible("OK") and not tab.is_visible("Next shift")

  tab.press("t")
  wait(200ms)
  expect notices(tab) == ["No bin is dirty.", done]
  wait(5800ms)
  expect notices(tab) == []
}
