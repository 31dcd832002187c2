// Dragging machines that are already up. Drags from the tray are in tray.tests.
import test_tabs { css, open_tab }
import ../test_helpers/hall_view { is_at }
import ../test_helpers/visits { open_page }

with test_tabs

test "a finger on one machine doesn't drag another that a second finger has touched" {
  set_time_limit(480s)
  tab = open_tab("/")
  tab.finger_down("Rotor 1", 20.0, 20.0)
  tab.finger_down("Magnet 2", 20.0, 20.0, finger: 2)
  tab.finger_move(css("canvas"), 200.0, 300.0)
  expect is_at(tab, "Magnet 2", 100.0, 36.0)
}

test "whatever a finger is dragging, it leaves alone a machine that's chosen meanwhile" {
  set_time_limit(480s)
  tab = open_page(frame_rate: 1)
  tab.click("Rotor 1")
  tab.finger_down(each("Rotor 1", css(".knob"), "Add divider"), 16.0, 16.0)
  tab.finger_move(css("canvas"), 600.0, 100.0)
  if each(true, false) {
    tab.finger_down("Magnet 2", 20.0, 20.0, finger: 2)
  } else {
    tab.press("1")
  }

  chosen = css(".handle[aria-pressed=true]")
  before = (tab.bounding_box(chosen), tab.value("Aim"), tab.value("Power"))
  tab.finger_move(css("canvas"), 200.0, 300.0)
  expect (tab.bounding_box(chosen), tab.value("Aim"), tab.value("Power")) == before
}
