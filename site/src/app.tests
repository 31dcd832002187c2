import test_tabs { BoundingBox, becomes_true, css, open_tab, wait }
import ./test_helpers/hall_view { click_at, colors_along, develop, is_within, open_hall }
import ./test_helpers/visits { open_page }

with test_tabs

test "a shift begins bare, is done when each bin has shipped, and stays done after a reload" {
  set_time_limit(480s)
  tab = open_page()
  tab.click("Tins")
  expect tab.texts(css(".gauge b")) == ["Steel", "Glass"] and tab.count(css(".handle")) == 0
  expect tab.count(css(".spare")) == 2 and tab.count(css(".done")) == 0

  tab.click("Show me a way")
  expect becomes_true(30s, () => tab.is_visible("Tins is done: every bin has shipped a bale."))
  tab.click("Next shift")
  expect tab.texts(css(".gauge b")) == ["Paper", "Glass", "Aluminum"]
  tab.reload()
  expect tab.count(css(".done")) == 1
}

test "no edit starts the plant over, and nor does another tab" {
  set_time_limit(480s)
  tab = open_page()
  tab.click("Pause")
  wait(500ms)
  gauges = tab.texts(css(".gauge"))
  expect tab.count(css(".shipped.some")) > 0

  for key in ["1", "d", "w", "x", "n", "escape"] { tab.press(key) }
  tab.press_in("Magnet 2", "down")
  for label in ["Clear", "Undo", "Show me a way", "Open day", "Help", "Close"] { tab.click(label) }
  open_tab("/").click("Add rotor")
  wait(500ms)
  expect tab.is_visible("Rotor 6") and tab.texts(css(".gauge")) == gauges
}

test "a pause holds the plant still, and fast forward runs it three times as fast" {
  set_time_limit(480s)
  tab = open_page()
  tab.click("Tins")
  tab.press("p")
  wait(20s)
  expect tab.texts(css(".gauge .reading"))[0] == "empty" and tab.count(css(".verdict")) == 0

  // At the usual pace, the first verdict comes after six seconds or so.
  tab.click("Fast forward")
  expect becomes_true(2500ms, () => tab.count(css(".verdict")) == 1)
}

test "Help explains Streams, trials and bests" {
  set_time_limit(480s)
  tab = open_tab("/")
  tab.click("Help")
  for words in [
    "last 5 seconds",
    "after 60 seconds",
    "at least 99.0%",
    "held up if 20 seconds or more",
    "Put up my best",
  ] {
    expect tab.has_text(css("dialog"), words)
  }
}

test "Help gives the rule that frees a scrap, its limit, and how Streams counts it" {
  set_time_limit(480s)
  tab = open_tab("/")
  tab.click("Help")
  for words in ["still loose 5 minutes after it left the shredder", "counts that as Round again"] {
    expect tab.has_text(css("dialog"), words)
  }
}

test "on a small screen, each dialog opens at its top" {
  set_time_limit(480s)
  tab = open_tab("/")
  tab.resize(844, 390)
  tab.click(each("Help", "Scales"))
  expect tab.bounding_box(css("dialog h2")).y >= tab.bounding_box(css("dialog")).y
}

test "a scrap that's clicked gets a ring and a card" {
  set_time_limit(480s)
  tab = open_hall()
  tab.click("Letters")
  tab.click("Show me a way")
  wait(3s)
  tab.click("Pause")
  click_at(tab, 92.0, 60.0)
  develop(tab)
  expect tab.texts(css(".specimen b"))[0].ends_with(" g glass shard")
  ring = [58.0, 60.0, 62.0].flat_map(y => colors_along(tab, (84.0, y), (100.0, y), 60))
  expect ring.any(color => min(color.r, min(color.g, color.b)) > 220)

  click_at(tab, 160.0, 55.0)
  wait(200ms)
  expect tab.count(css(".specimen")) == 0
}

test "a scrap can be followed, and let go, without a pointer" {
  set_time_limit(480s)
  tab = open_tab("/")
  tab.press("n")
  wait(100ms)
  expect tab.count(css(".specimen")) == 1
  tab.press("escape")
  wait(500ms)
  expect tab.count(css(".specimen")) == 0
}

test "where the hall has to scroll, the keyboard can bring either end into view" {
  set_time_limit(480s)
  tab = open_page(frame_rate: 60, window: (390, 800))
  tab.focus("Help")
  for _ in 0..2 { tab.press("tab") }
  for (key, gauge) in [("right", ".gauge.material-aluminum"), ("left", ".gauge.material-paper")] {
    for _ in 0..12 { tab.press(key) }
    wait(500ms)
    box = tab.bounding_box(css(gauge))
    expect box.x >= 0.0 and box.x + box.width <= 390.0
  }
}

test "on a phone, the controls fit and the machines are in sight" {
  set_time_limit(480s)
  tab = open_hall()
  (width, height) = each((390, 800), (844, 390))
  tab.resize(width, height)
  tab.reload()
  tab.click("Magnet 2")
  for target in [
    "Add divider", "Help", "Power", "Undo", "Show me a way", "Start over", "Rotor 1", "Air jet 3",
  ] {
    box = tab.bounding_box(target)
    expect box.x >= 0.0 and box.x + box.width <= F64(width) and box.y + box.height <= F64(height)
  }

  expect tab.bounding_box(css("canvas")).height > 280.0
}

test "on a narrow or a low screen, every button on the bench is whole" {
  set_time_limit(480s)
  tab = open_page(has_touch_screen: each(true, false))
  for label in ["Pause", "Magnet 2", "Streams"] { tab.click(label) }
  for (width, height) in [(320, 568), (360, 740), (390, 800), (740, 900), (840, 900), (844, 390)] {
    tab.resize(width, height)
    window = BoundingBox { x: 0.0, y: 0.0, width: F64(width), height: F64(height) }
    boxes = tab.bounding_boxes(css(".bench button"))
    expect boxes.size == 13 and boxes.filter(box => not is_within(box, window)) == []
    expect not tab.overflows_horizontally(css(".bench, .tray, .bench button, .stream-table"))
  }
}
