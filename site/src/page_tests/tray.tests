// Telling a click on the tray from a drag, where the hall runs on out of sight behind the tray.
import test_tabs { BrowserTab, css, wait }
import ../test_helpers/hall_view { is_at }
import ../test_helpers/visits { go_to, open_page }

with test_tabs

type Pointer = mouse | finger

// In a small window, Streams makes the hall run on out of sight behind the tray.
fn letters_with_streams(pointer: Pointer, width: Int, height: Int) -> BrowserTab {
  tab = open_page(frame_rate: 1, window: (width, height), has_touch_screen: pointer == :finger)
  go_to(tab, "Letters")
  tab.click("Streams")
  tab
}

fn scroll_hall(tab: BrowserTab, pixels: F64) {
  tab.scroll_by("The hall", pixels, 0.0)
  wait(1s)
}

// Presses a point of Air jet in the tray, and lets go at a point of `target`.
fn slide(tab: BrowserTab, pointer: Pointer, from: (F64, F64), target: Str, to: (F64, F64)) {
  match pointer {
    :mouse => {
      tab.point_at("Add air jet", from.0, from.1)
      tab.pointer_down()
      tab.point_at(target, to.0, to.1)
      tab.pointer_up()
    }
    :finger => {
      tab.finger_down("Add air jet", from.0, from.1)
      tab.finger_move(target, to.0, to.1)
      tab.finger_up()
    }
  }
}

fn has_jets_on_the_hooks(tab: BrowserTab) -> Bool {
  tab.count(css(".handle")) == 2
    and is_at(tab, "Air jet 1", 88.0, 36.0)
    and is_at(tab, "Air jet 2", 104.0, 26.0)
}

test "two clicks or taps that slip by a pixel hang their jets on the hooks" {
  set_time_limit(480s)
  (pointer, width, height) = each((Pointer.mouse, 700, 450), (Pointer.finger, 667, 375))
  tab = letters_with_streams(pointer, width, height)
  if pointer == :finger { scroll_hall(tab, -2000.0) }
  for count in 1..=2 {
    slide(tab, pointer, (50.0, 16.0), "Add air jet", (51.0, 16.0))
    expect tab.count(css(".handle")) == count
  }

  expect has_jets_on_the_hooks(tab)
}

test "a drag into the part of the hall that's in sight hangs one jet, where it's let go" {
  set_time_limit(480s)
  (pointer, width, height) = each((Pointer.mouse, 700, 450), (Pointer.finger, 667, 375))
  tab = letters_with_streams(pointer, width, height)
  scroll_hall(tab, -2000.0)
  unit = tab.bounding_box(css("canvas")).width / 192.0
  slide(tab, pointer, (50.0, 16.0), css("canvas"), (45.0 * unit, 40.0 * unit))
  expect tab.count(css(".handle")) == 1 and is_at(tab, "Air jet 1", 45.0, 40.0)
}

test "any press that stays on its button is one click, whatever the window and the hall's scroll" {
  set_time_limit(480s)
  pointer = each(Pointer.all)
  tab = letters_with_streams(pointer, 1280, 800)
  var missed = List<Text>()
  for (width, height) in [(1280, 800), (320, 568), (568, 320), (667, 375), (700, 450), (844, 390)] {
    tab.resize(width, height)
    for pixels in [-2000.0, 2000.0] {
      scroll_hall(tab, pixels)
      for slip in [1.0, 8.0, 40.0] {
        slide(tab, pointer, (10.0, 8.0), "Add air jet", (10.0 + slip, 8.0))
        has_one = tab.count(css(".handle")) == 1
        slide(tab, pointer, (10.0, 24.0), "Add air jet", (10.0 + slip, 24.0))
        if not (has_one and has_jets_on_the_hooks(tab)) {
          missed.push("{slip} px at {width} by {height}")
        }

        if tab.is_enabled("Clear") { tab.press_in("Clear", "enter") }
      }
    }
  }

  expect missed == []
}

test "a right click, or a touch that's interrupted, adds no machine" {
  set_time_limit(480s)
  tab = letters_with_streams(:finger, 667, 375)
  tab.right_click("Add air jet")
  tab.finger_down("Add air jet", 10.0, 8.0)
  tab.cancel_touch()
  expect tab.count(css(".handle")) == 0
  tab.tap("Add air jet")
  expect tab.count(css(".handle")) == 1
}
