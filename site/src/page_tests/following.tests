// Picking a scrap, and the ring and the card that it gets.
import test_tabs { css, open_tab, wait }
import ../test_helpers/hall_view { click_at, colors_along, develop, open_hall }
import ../test_helpers/visits { open_shift }

with test_tabs

test "a scrap that's clicked gets a ring and a card" {
  set_time_limit(480s)
  tab = open_hall()
  tab.click("Letters")
  tab.click("Show me a way")
  wait(3s)
  tab.click("Pause")
  click_at(tab, 92.0, 60.0)
  develop(tab)
  expect tab.texts(css(".specimen b"))[0].ends_with(" g glass shard")
  ring = [58.0, 60.0, 62.0].flat_map(y => colors_along(tab, (84.0, y), (100.0, y), 60))
  expect ring.any(color => min(color.r, min(color.g, color.b)) > 220)

  click_at(tab, 160.0, 55.0)
  wait(200ms)
  expect tab.count(css(".specimen")) == 0
}

test "a scrap can be followed, and let go, without a pointer" {
  set_time_limit(480s)
  tab = open_tab("/")
  tab.press("n")
  wait(100ms)
  expect tab.count(css(".specimen")) == 1
  tab.press("escape")
  wait(500ms)
  expect tab.count(css(".specimen")) == 0
}

test "N goes from the newest scrap to older ones, and the card names each piece" {
  set_time_limit(480s)
  tab = open_shift("Clumps")
  for card in [
    "11 g steel curl stuck to 3 g plastic cap",
    "12 g steel curl stuck to 4 g paper wad",
    "3 g paper wad",
  ] {
    tab.press("n")
    wait(100ms)
    expect tab.texts(css(".specimen p")) == [card]
  }
}
