// Saving the machines, and sharing them between tabs.
import test_tabs { css, open_blank_tab, open_tab }
import ../test_helpers/hall_view { drag_to, settings_shown }
import ../test_helpers/visits { open_page }

with test_tabs

test "a visitor's machines are still there after a reload" {
  set_time_limit(480s)
  tab = open_tab("/")
  tab.click("Letters")
  for key in ["1", "4"] { tab.press(key) }
  tab.reload()
  tab.click("Letters")
  expect tab.is_visible("Air jet 1") and tab.is_visible("Divider 2")
}

test "every way of changing the machines is saved at once" {
  set_time_limit(480s)
  tab = open_page(frame_rate: 1)
  tab.click("Divider 5")
  match each(0..9) {
    0 => tab.click("Add rotor")
    1 => drag_to(tab, "Add air jet", 150.3, 12.7)
    2 => drag_to(tab, "Magnet 2", 60.3, 10.7)
    3 => drag_to(tab, css(".knob"), 80.0, 44.0)
    4 => tab.press_in("Magnet 2", "down")
    5 => tab.type("Length", "77")
    6 => tab.click("Take down")
    7 => tab.click("Clear")
    else => {
      for key in ["d", "x"] { tab.press(key) }
      tab.click("Undo")
    }
  }

  built = settings_shown(tab)
  tab.reload()
  expect settings_shown(tab) == built
}

test "two tabs build on each other's machines, and don't overwrite them" {
  set_time_limit(480s)
  (one, other) = (open_tab("/"), open_tab("/"))
  one.click("Tins")
  one.click("Add magnet")
  other.click("Letters")
  other.click("Add air jet")
  other.click("Tins")
  other.click("Add divider")
  expect one.is_visible("Magnet 1") and one.is_visible("Divider 2")

  // The first tab has chosen a machine that the second takes away.
  one.click("Divider 2")
  other.click("Take down")
  one.press("d")
  one.reload()
  for (shift, machine) in [("Tins", "Magnet 1"), ("Letters", "Air jet 1")] {
    one.click(shift)
    expect one.count(css(".handle")) == 1 and one.is_visible(machine)
  }
}

test "a tab that missed another's change loses none of it, and alters no machine by mistake" {
  set_time_limit(480s)
  tab = open_tab("/")
  tab.click("Rotor 1")

  // This is what another tab saves after taking the rotor down.
  other = open_tab("/", browser: "other")
  other.click("Rotor 1")
  other.press("x")
  tab.store(:local, "shreds.plans", other.stored(:local, "shreds.plans"), is_heard: false)

  (key, expected) = each(("x", 4), ("d", 4), ("4", 5))
  tab.press(key)
  expect tab.count(css(".handle")) == expected
  expect tab.count(css(".settings")) == (if key == "4" { 1 } else { 0 })
  tab.press_in("Magnet 1", "enter")
  expect tab.value("Aim") == "-161"
  tab.click("Undo")
  expect tab.count(css(".handle")) == 5 and tab.is_visible("Rotor 1")
}

test "machines and ticks that were saved without an Undo still open" {
  set_time_limit(480s)
  tab = open_blank_tab()
  jet = `{"kind":"jet","x":88,"y":36,"degrees":-17,"power":53}`
  tab.store(:local, "shreds.plans", `{"by_shift":{"open_day":[],"letters":[` + jet + "]}}")
  tab.store(:local, "shreds.progress", `{"finished":["tins","foil"]}`)
  tab.visit("/")
  expect tab.count(css(".done")) == 2 and tab.count(css(".handle")) == 0 and tab.is_disabled("Undo")
  tab.click("Letters")
  tab.press_in("Air jet 1", "enter")
  expect tab.value("Aim") == "-17" and tab.value("Power") == "53" and tab.is_disabled("Undo")
}

test "machines can still be put up when what's saved is unreadable, or there's no room to save" {
  set_time_limit(480s)
  tab = open_blank_tab()
  tab.store(:local, "shreds.plans", `{"by_shift": {"open_day": [{"kind": "crane"}]}}`)
  tab.set_storage_full(each(false, true))
  tab.visit("/")
  for key in ["3", "d"] { tab.press(key) }
  expect tab.is_visible("Rotor 6") and tab.value("Aim") == "-17"
}
