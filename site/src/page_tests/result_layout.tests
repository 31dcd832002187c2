// Whether a trial's result can be seen, with Streams open too.
import test_tabs { BrowserTab, css, wait }
import ../test_helpers/hall_view { is_within }
import ../test_helpers/visits { open_page, run_trial }

with test_tabs

// Rush hour has the most rows, and so the tallest Streams.
fn with_rush_hour_result(width: Int, height: Int) -> BrowserTab {
  tab = open_page(window: (width, height), has_touch_screen: true)
  for label in ["Rush hour", "Show me a way", "Streams"] { tab.tap(label) }
  run_trial(tab)
  tab
}

// For each match in a readout, whether it's whole, and cut off by nothing that it lies in.
fn in_sight(tab: BrowserTab, readout: Str, parts: Str) -> List<Bool> {
  frames = [readout, ".readouts", ".panel", "main"].map(frame => tab.bounding_box(css(frame)))
  tab.bounding_boxes(css("{readout} {parts}"))
    .map(box => frames.all(frame => is_within(box, frame)))
}

fn shows_the_score(tab: BrowserTab) -> Bool {
  in_sight(tab, ".result", ":is(h2, .earned, header button)") == [true; 5]
}

// Scrolls down a little at a time, and counts the parts that come into sight on the way.
fn count_in_reach(tab: BrowserTab, parts: Str) -> Int {
  var seen = Set<Int>()
  for _ in 0..16 {
    for index, is_seen in in_sight(tab, ".result", parts) {
      if is_seen { seen.add(index) }
    }

    tab.scroll_by(css(".readouts"), 0.0, 20.0)
    wait(200ms)
  }

  seen.size
}

test "on a short phone, the score shows at once, the rest is in reach, and Streams comes back" {
  set_time_limit(480s)
  (width, height) = each((320, 568), (375, 553), (360, 640))
  tab = with_rush_hour_result(width, height)
  expect tab.texts(css(".result :is(h2, .held-up)"))
    == ["Trial score: 99.2%", "Held up in the hall: 19 g of paper."]
  expect shows_the_score(tab)
  expect count_in_reach(tab, ":is(.held-up, .recovery)") == 6

  tab.tap("Close the result")
  expect in_sight(tab, ".streams", ":is(h2, .recovery)") == [true; 6]
}

test "in a window of any size, the score is in sight and there's room to read on" {
  set_time_limit(480s)
  tab = with_rush_hour_result(1280, 800)
  var cramped = List<(Int, Int)>()
  for width in [320, 360, 390, 480, 568, 639, 667, 740, 844, 1280] {
    for height in 320..=880 by 40 {
      // No phone is both this narrow and this low.
      if width < 568 and height < 520 { continue }
      tab.resize(width, height)
      has_room = in_sight(tab, ".result", "p")[0]
      if not (shows_the_score(tab) and has_room) { cramped.push((width, height)) }
    }
  }

  expect cramped == []
}
