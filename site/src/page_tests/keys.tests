// The keys that add, tune and take down machines.
import test_tabs { css, open_tab }
import ../test_helpers/hall_view { are_all_apart, is_at }
import ../test_helpers/visits { open_shift }

with test_tabs

test "the keys add, turn, strengthen and take down a machine, as the help says" {
  set_time_limit(480s)
  tab = open_tab("/")
  for key in ["3", "d", "d", "a", "w"] { tab.press(key) }
  expect tab.is_visible("Rotor 6") and tab.value("Aim") == "-17" and tab.value("Power") == "53"
  tab.press("x")
  expect tab.count(css(".handle")) == 5
  tab.click("Help")
  expect tab.has_text(css("dialog"), "Take it down")
}

test "the keys hang all twelve of Rush hour's machines apart, and the first seven on the hooks" {
  set_time_limit(480s)
  tab = open_tab("/")
  tab.click("Rush hour")
  for key in ["1", "2", "3", "4"] {
    for _ in 0..3 { tab.press(key) }
  }

  expect is_at(tab, "Air jet 1", 88.0, 36.0) and is_at(tab, "Air jet 2", 104.0, 26.0)
  expect is_at(tab, "Air jet 3", 120.0, 16.0) and is_at(tab, "Magnet 4", 136.0, 26.0)
  expect is_at(tab, "Magnet 5", 120.0, 38.0) and is_at(tab, "Magnet 6", 152.0, 16.0)
  expect is_at(tab, "Rotor 7", 152.0, 38.0)
  expect tab.count(css(".handle")) == 12 and are_all_apart(tab)
}

test "neither the keys nor an undo put up more than a shift's kit holds" {
  set_time_limit(480s)
  tab = open_tab("/")
  tab.click("Letters")
  for key in ["1", "2", "3", "4", "4", "1", "1"] { tab.press(key) }
  expect tab.count(css(".handle")) == 3 and tab.texts(css(".spare small")) == ["0", "0"]
  tab.click("Clear")
  tab.click("Add divider")
  tab.click("Undo")
  expect tab.count(css(".handle")) == 3 and tab.texts(css(".spare small")) == ["0", "0"]
}

test "the keys turn a magnet on past 180, and take its power no lower than 10" {
  set_time_limit(480s)
  tab = open_shift("Tins")
  tab.press("2")
  expect tab.value("Aim") == "180"
  tab.press("d")
  expect tab.value("Aim") == "-177"
  for _ in 0..14 { tab.press("s") }
  expect tab.value("Power") == "10"
  tab.press("w")
  expect tab.value("Power") == "13"
}
