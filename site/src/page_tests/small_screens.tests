// The controls, the hall and the dialogs on a phone or in a small window. A trial's result is in
// result_layout.tests.
import test_tabs { BoundingBox, css, open_tab, wait }
import ../test_helpers/hall_view { is_within, open_hall }
import ../test_helpers/visits { open_page }

with test_tabs

test "on a phone, the controls fit and the machines are in sight" {
  set_time_limit(480s)
  tab = open_hall()
  (width, height) = each((390, 800), (844, 390))
  tab.resize(width, height)
  tab.reload()
  tab.click("Magnet 2")
  for target in [
    "Add divider", "Help", "Power", "Undo", "Show me a way", "Start over", "Rotor 1", "Air jet 3",
  ] {
    box = tab.bounding_box(target)
    expect box.x >= 0.0 and box.x + box.width <= F64(width) and box.y + box.height <= F64(height)
  }

  expect tab.bounding_box(css("canvas")).height > 280.0
}

test "on a narrow or a low screen, every button on the bench is whole" {
  set_time_limit(480s)
  tab = open_page(has_touch_screen: each(true, false))
  for label in ["Pause", "Magnet 2", "Streams"] { tab.click(label) }
  for (width, height) in [(320, 568), (360, 740), (390, 800), (740, 900), (840, 900), (844, 390)] {
    tab.resize(width, height)
    window = BoundingBox { x: 0.0, y: 0.0, width: F64(width), height: F64(height) }
    boxes = tab.bounding_boxes(css(".bench button"))
    expect boxes.size == 13 and boxes.filter(box => not is_within(box, window)) == []
    expect not tab.overflows_horizontally(css(".bench, .tray, .bench button, .stream-table"))
  }
}

test "where the hall has to scroll, the keyboard can bring either end into view" {
  set_time_limit(480s)
  tab = open_page(frame_rate: 60, window: (390, 800))
  tab.focus("Help")
  for _ in 0..2 { tab.press("tab") }
  for (key, gauge) in [("right", ".gauge.material-aluminum"), ("left", ".gauge.material-paper")] {
    for _ in 0..12 { tab.press(key) }
    wait(500ms)
    box = tab.bounding_box(css(gauge))
    expect box.x >= 0.0 and box.x + box.width <= 390.0
  }
}

test "on a small screen, each dialog opens at its top" {
  set_time_limit(480s)
  tab = open_tab("/")
  tab.resize(844, 390)
  tab.click(each("Help", "Scales"))
  expect tab.bounding_box(css("dialog h2")).y >= tab.bounding_box(css("dialog")).y
}
