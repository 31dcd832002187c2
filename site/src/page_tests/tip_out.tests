// Tip out, as a visitor sees it.
import test_tabs { BrowserTab, css, open_tab, wait }
import ../test_helpers/hall_view { colors_along, develop, material_seen, open_hall }
import ../test_helpers/visits {
  notices, open_page, open_shift, result_of, run_trial, set_power, trial_status,
}

with test_tabs

const nothing_dirty = "No bin is dirty."

// The line takes it up in the next frame.
fn press_t(tab: BrowserTab) {
  tab.press("t")
  wait(200ms)
}

// The scales' six columns of figures, from Delivered to Shipped.
fn scales(tab: BrowserTab) -> List<Text> {
  tab.click("Scales")
  columns = List.filled_by(6, k => tab.texts(css(".scales td:nth-child({k + 2})")).join(" "))
  tab.click("Close")
  columns
}

// A shift opens at 4 seconds. Slow motion stops it partway through the last step, where rounding
// can't add another.
fn paused_at_ten_seconds(title: Str) -> BrowserTab {
  tab = open_shift(title)
  tab.set_frame_rate(20)
  wait(200ms)
  for (pace, time) in [("Usual pace", 5950ms), ("Slow motion", 150ms), ("Pause", 500ms)] {
    tab.click(pace)
    wait(time)
  }

  tab
}

test "on a first visit, Tip out empties just the plastic bin, and then finds nothing to tip" {
  set_time_limit(480s)
  tab = open_tab("/")
  for label in ["Pause", "Streams"] { tab.click(label) }
  (others, streams) = (css(".gauge:not(.material-plastic)"), css(".streams tr"))
  (gauges, rows) = (tab.texts(others), tab.texts(streams))
  var columns = scales(tab)
  expect tab.texts(css(".gauge.dirty .reading")) == ["5.9% other"]
  expect (columns[1], columns[3]) == ("121 26 306 96 16", "848 774 2915 1676 404")

  tab.click("Tip out")
  wait(50ms)
  expect notices(tab) == ["Tipped 808 g back into the shredder."]
  expect tab.texts(css(".material-plastic .reading")) == ["empty"]
  expect tab.texts(others) == gauges and tab.texts(streams) == rows
  expect tab.attribute("Pause", "aria-pressed") == "true" and tab.count(css("dialog")) == 0
  (columns[1], columns[3]) = ("128 786 341 102 16", "841 14 2880 1670 404")
  expect scales(tab) == columns

  shown = tab.texts(css(".panel, .bench"))
  press_t(tab)
  expect notices(tab) == [nothing_dirty]
  expect tab.texts(css(".panel, .bench")) == shown and scales(tab) == columns
  wait(6s)
  expect notices(tab) == []
}

test "a tipped bin shows no pile, and the others still show theirs" {
  set_time_limit(480s)
  tab = open_hall()
  tab.click("Pause")
  for expected in [[true; 5], [true, false, true, true, true]] {
    develop(tab)
    expect expected == List.filled_by(5, bay => {
      x = 33.6 + 31.2 * F64(bay)
      colors_along(tab, (x - 5.0, 81.6), (x + 5.0, 81.6), 10)
          .count(color => material_seen(color) is not none)
        >= 3
    })

    press_t(tab)
  }
}

test "one press tips two bins on Rush hour, and the notice gives their total" {
  set_time_limit(480s)
  tab = paused_at_ten_seconds("Rush hour")
  in_bales = scales(tab)[4]
  press_t(tab)
  expect notices(tab) == ["Tipped 1,933 g back into the shredder."]
  expect scales(tab)[1] == "293 387 560 583 201" and scales(tab)[4] == in_bales
}

test "Tip out leaves a bale's verdict, Undo, what's saved and another tab's line as they were" {
  set_time_limit(480s)
  (tab, other) = (paused_at_ten_seconds("Tins"), paused_at_ten_seconds("Tins"))
  (gauges, columns) = (other.texts(css(".gauge")), scales(other))
  saved = tab.stored(:local, "shreds.plans")
  expect scales(tab) == columns

  press_t(tab)
  expect notices(tab) == ["Tipped 3,402 g back into the shredder."]
  expect scales(tab)[1] == "0 0 2226 1521 0"
  expect tab.texts(css(".material-glass :is(.reading, .verdict)"))
    == ["empty", "Refused at 38.4%, mainly steel"]

  wait(1s)
  expect other.texts(css(".gauge")) == gauges and scales(other) == columns and notices(other) == []
  expect tab.is_disabled("Undo") and other.is_disabled("Undo")
  expect tab.stored(:local, "shreds.plans") == saved
}

test "Tip out works at every pace, and keeps it" {
  set_time_limit(480s)
  tab = open_tab("/")
  pace = each("Pause", "Slow motion", "Usual pace", "Fast forward")
  tab.click(pace)
  press_t(tab)
  expect notices(tab) == ["Tipped 808 g back into the shredder."]
  expect tab.name_of(css(".segmented [aria-pressed=true]")) == pace
}

test "neither a press nor its notice carries over to a new line" {
  set_time_limit(480s)
  tab = open_shift("Open day")
  press_t(tab)
  expect notices(tab).size == 1

  // No frame comes between this press and the new line.
  tab.press("t")
  label = each("Tins", "Run a trial", "Start over")
  tab.click(label)
  if label == "Start over" { tab.click("Yes, start over") }
  tab.click("Pause")
  wait(500ms)
  expect notices(tab) == []
  if label == "Start over" {
    expect tab.texts(css(".gauge.dirty .reading")) == ["5.9% other"]
  }
}

// Untipped, this jet has three bales refused, and gets one star.
test "tipping a pile calls a trial off, so it can't earn a star or a best" {
  set_time_limit(480s)
  tab = open_shift("Letters")
  set_power(tab, 59)
  for label in ["Fast forward", "Run a trial"] { tab.click(label) }
  while tab.count(css(".gauge.dirty")) == 0 { wait(100ms) }
  if each(true, false) { tab.click("Pause") }
  press_t(tab)
  expect notices(tab)[0].starts_with("Tipped ")
  expect trial_status(tab) == "A bin was tipped out, so the trial is off."

  tab.click("Fast forward")
  wait(21s)
  expect tab.count(css(".result, .stars")) == 0 and tab.is_disabled("Put up my best")
  expect trial_status(tab) == "A bin was tipped out, so the trial is off."

  run_trial(tab)
  expect tab.texts(css(".result h2")) == ["Trial score: 57.3%"]
  expect tab.count(css(".result .earned")) == 1
}

test "a trial outlasts a press that tips nothing and another tab's tipping, and its result any" {
  set_time_limit(480s)
  (tab, other) = (open_shift("Tins"), paused_at_ten_seconds("Tins"))
  for label in ["Fast forward", "Run a trial"] { tab.click(label) }
  for presser in [tab, other] { press_t(presser) }
  expect notices(tab) == [nothing_dirty]
  expect notices(other) == ["Tipped 3,402 g back into the shredder."]

  wait(20500ms)
  result = result_of(tab)
  expect result[..2] == ["Trial score: 0.0%", "0 bales shipped, and 15 refused."]
  press_t(tab)
  expect notices(tab)[0].starts_with("Tipped ")
  expect result_of(tab) == result and trial_status(tab) == ""
}

test "a trial that a change has called off still says so after a tipping" {
  set_time_limit(480s)
  tab = open_shift("Tins")
  tab.click("Run a trial")
  wait(10s)
  tab.click("Add divider")
  press_t(tab)
  expect notices(tab)[0].starts_with("Tipped ")
  expect trial_status(tab) == "The machines changed, so the trial is off."
}

test "the notice covers neither a button nor the news that a trial is off" {
  set_time_limit(480s)
  tab = open_page(has_touch_screen: true)
  for label in ["Tins", "Run a trial"] { tab.tap(label) }
  wait(6s)
  for label in ["Pause", "Tip out"] { tab.tap(label) }
  wait(500ms)
  expect trial_status(tab) == "A bin was tipped out, so the trial is off."
  for (width, height) in [(320, 568), (390, 800), (700, 900), (740, 900), (844, 390), (1110, 700)] {
    tab.resize(width, height)
    toast = tab.bounding_box(css(".toast"))
    expect toast.x >= 0.0 and toast.x + toast.width <= F64(width)
    expect tab.bounding_boxes(css(":is(.bench, .masthead) button, .trial-status p"))
        .filter(box => box.overlaps(toast))
      == []
  }
}
