// Adding a machine from the tray, by a click, a tap or a drag.
import test_tabs { BrowserTab, css, open_tab, wait }
import ../test_helpers/hall_view { are_all_apart, color_at, develop, drag_to, is_at, open_hall }
import ../test_helpers/visits { go_to, open_page }

with test_tabs

type Pointer = mouse | finger

// In a small window, Streams makes the hall run on out of sight behind the tray.
fn letters_with_streams(pointer: Pointer, width: Int, height: Int) -> BrowserTab {
  tab = open_page(frame_rate: 1, window: (width, height), has_touch_screen: pointer == :finger)
  go_to(tab, "Letters")
  tab.click("Streams")
  tab
}

fn scroll_hall(tab: BrowserTab, pixels: F64) {
  tab.scroll_by("The hall", pixels, 0.0)
  wait(1s)
}

// Presses a point of Air jet in the tray, and lets go at a point of `target`.
fn slide(tab: BrowserTab, pointer: Pointer, from: (F64, F64), target: Str, to: (F64, F64)) {
  match pointer {
    :mouse => {
      tab.point_at("Add air jet", from.0, from.1)
      tab.pointer_down()
      tab.point_at(target, to.0, to.1)
      tab.pointer_up()
    }
    :finger => {
      tab.finger_down("Add air jet", from.0, from.1)
      tab.finger_move(target, to.0, to.1)
      tab.finger_up()
    }
  }
}

fn has_jets_on_the_hooks(tab: BrowserTab) -> Bool {
  tab.count(css(".handle")) == 2
    and is_at(tab, "Air jet 1", 88.0, 36.0)
    and is_at(tab, "Air jet 2", 104.0, 26.0)
}

test "two clicks or taps that slip by a pixel hang their jets on the hooks" {
  set_time_limit(480s)
  (pointer, width, height) = each((Pointer.mouse, 700, 450), (Pointer.finger, 667, 375))
  tab = letters_with_streams(pointer, width, height)
  if pointer == :finger { scroll_hall(tab, -2000.0) }
  for count in 1..=2 {
    slide(tab, pointer, (50.0, 16.0), "Add air jet", (51.0, 16.0))
    expect tab.count(css(".handle")) == count
  }

  expect has_jets_on_the_hooks(tab)
}

test "a drag into the part of the hall that's in sight hangs one jet, where it's let go" {
  set_time_limit(480s)
  (pointer, width, height) = each((Pointer.mouse, 700, 450), (Pointer.finger, 667, 375))
  tab = letters_with_streams(pointer, width, height)
  scroll_hall(tab, -2000.0)
  unit = tab.bounding_box(css("canvas")).width / 192.0
  slide(tab, pointer, (50.0, 16.0), css("canvas"), (45.0 * unit, 40.0 * unit))
  expect tab.count(css(".handle")) == 1 and is_at(tab, "Air jet 1", 45.0, 40.0)
}

test "any press that stays on its button is one click, whatever the window and the hall's scroll" {
  set_time_limit(480s)
  pointer = each(Pointer.all)
  tab = letters_with_streams(pointer, 1280, 800)
  var missed = List<Text>()
  for (width, height) in [(1280, 800), (320, 568), (568, 320), (667, 375), (700, 450), (844, 390)] {
    tab.resize(width, height)
    for pixels in [-2000.0, 2000.0] {
      scroll_hall(tab, pixels)
      for slip in [1.0, 8.0, 40.0] {
        slide(tab, pointer, (10.0, 8.0), "Add air jet", (10.0 + slip, 8.0))
        has_one = tab.count(css(".handle")) == 1
        slide(tab, pointer, (10.0, 24.0), "Add air jet", (10.0 + slip, 24.0))
        if not (has_one and has_jets_on_the_hooks(tab)) {
          missed.push("{slip} px at {width} by {height}")
        }

        if tab.is_enabled("Clear") { tab.press_in("Clear", "enter") }
      }
    }
  }

  expect missed == []
}

test "a right click, or a touch that's interrupted, adds no machine" {
  set_time_limit(480s)
  tab = letters_with_streams(:finger, 667, 375)
  tab.right_click("Add air jet")
  tab.finger_down("Add air jet", 10.0, 8.0)
  tab.cancel_touch()
  expect tab.count(css(".handle")) == 0
  tab.tap("Add air jet")
  expect tab.count(css(".handle")) == 1
}

test "clicks hang all of the open day's spares apart" {
  set_time_limit(480s)
  tab = open_tab("/")
  for (kind, spares) in [("air jet", 2), ("magnet", 3), ("rotor", 3), ("divider", 3)] {
    for _ in 0..spares { tab.click("Add {kind}") }
  }

  expect tab.count(css(".handle")) == 16 and are_all_apart(tab)
}

test "however a drag from the tray ends, it adds one machine and so does the next press" {
  set_time_limit(480s)
  tab = open_page(frame_rate: 1)
  if each(true, false) {
    tab.finger_down("Add rotor", 16.0, 16.0)
    tab.finger_move(css("canvas"), 600.0, 100.0)
    if each(true, false) { tab.finger_up() } else { tab.cancel_touch() }
  } else {
    drag_to(tab, "Add rotor", 150.0, 12.0)
  }

  expect tab.count(css(".handle")) == 6
  if each(true, false) { tab.press_in("Add rotor", "enter") } else { tab.tap("Add rotor") }
  expect tab.count(css(".handle")) == 7
}

test "a machine is dragged from the tray, aimed by its knob, nudged and taken down" {
  set_time_limit(480s)
  tab = open_hall()
  drag_to(tab, "Add magnet", 150.0, 12.0)
  expect tab.count(css(".handle")) == 6 and is_at(tab, "Magnet 6", 150.0, 12.0)

  drag_to(tab, css(".knob"), 150.0, 24.0)
  expect (tab.value("Aim").to_int() else 0) is 88..=92
    and (tab.value("Power").to_int() else 0) is 48..=52
  develop(tab)
  expect color_at(tab, 150.0, 14.4).g < 80 and color_at(tab, 150.0, 14.4).r > 180

  drag_to(tab, "Magnet 6", 60.0, 10.0)
  tab.press_in("Magnet 6", "down")
  expect is_at(tab, "Magnet 6", 60.0, 11.0)
  tab.click("Take down")
  expect tab.count(css(".handle")) == 5 and tab.texts(css(".spare small")) == ["2", "3", "3", "3"]
}

test "a drag that comes back to its button adds one jet, and one that ends on Clear is a click" {
  set_time_limit(480s)
  tab = open_page(frame_rate: 1, window: (1280, 800))
  go_to(tab, "Letters")
  unit = tab.bounding_box(css("canvas")).width / 192.0
  tab.hover("Add air jet")
  tab.pointer_down()
  tab.point_at(css("canvas"), 100.0 * unit, 20.0 * unit)
  tab.point_at("Add air jet", 50.0, 16.0)
  tab.pointer_up()
  expect tab.count(css(".handle")) == 1 and is_at(tab, "Air jet 1", 22.0, 63.0)

  slide(tab, :mouse, (50.0, 16.0), "Clear", (16.0, 16.0))
  expect tab.count(css(".handle")) == 2
  expect is_at(tab, "Air jet 1", 22.0, 63.0) and is_at(tab, "Air jet 2", 88.0, 36.0)
}
