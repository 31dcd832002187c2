// Pausing the line, and running it faster.
import test_tabs { becomes_true, css, wait }
import ../test_helpers/visits { open_page }

with test_tabs

test "a pause holds the plant still, and fast forward runs it three times as fast" {
  set_time_limit(480s)
  tab = open_page()
  tab.click("Tins")
  tab.press("p")
  wait(20s)
  expect tab.texts(css(".gauge .reading"))[0] == "empty" and tab.count(css(".verdict")) == 0

  // At the usual pace, the first verdict comes after six seconds or so.
  tab.click("Fast forward")
  expect becomes_true(2500ms, () => tab.count(css(".verdict")) == 1)
}

test "P and F each choose their own pace, and go from that to the usual one" {
  set_time_limit(480s)
  tab = open_page()
  for (key, pace) in [
    ("f", "Fast forward"), ("p", "Pause"), ("p", "Usual pace"), ("f", "Fast forward"),
    ("f", "Usual pace"),
  ] {
    tab.press(key)
    expect tab.name_of(css(".segmented [aria-pressed=true]")) == pace
  }
}
