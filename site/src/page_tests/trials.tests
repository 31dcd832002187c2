// Running a trial on the page, and what calls one off.
import test_tabs { css, wait }
import ../test_helpers/visits {
  go_to, open_shift, result_of, run_trial, set_power, start_over, trial_status, try_power,
}

with test_tabs

const notice = "The machines changed, so the trial is off."

test "the open day's result is the same at any pace or frame rate, and after other play" {
  set_time_limit(480s)
  tab = open_shift("Open day")
  tab.click("Run a trial")
  wait(59900ms)
  expect trial_status(tab) == "Trial: 1 s left" and result_of(tab) == []
  wait(300ms)
  first = result_of(tab)
  expect first[..2] == ["Trial score: 96.5%", "10 bales shipped, and 1 refused."]
  expect first.has("Glass 11 253 14,237 108 0 129 96.5%")
  expect tab.count(css(".stars")) == 0 and trial_status(tab) == ""

  tab.set_frame_rate(13)
  run_trial(tab)
  expect result_of(tab) == first

  tab.set_frame_rate(47)
  for label in ["Run a trial", "Pause", "Slow motion", "Fast forward"] {
    tab.click(label)
    tab.press("n")
    wait(15s)
  }

  expect result_of(tab) == first

  tab.set_frame_rate(10)
  for key in ["1", "4"] { tab.press(key) }
  wait(40s)
  tab.click("Show me a way")
  run_trial(tab)
  expect result_of(tab) == first
}

test "each press starts the line, the scales and Streams again, and ends only a pause" {
  set_time_limit(480s)
  tab = open_shift("Open day")
  tab.click("Streams")
  for (before, after, seconds) in [
    ("Pause", "Usual pace", 56), ("Fast forward", "Fast forward", 48),
    ("Slow motion", "Slow motion", 59),
  ] {
    for label in [before, "Run a trial", "Scales"] { tab.click(label) }
    expect tab.texts(css(".scales td")).count(cell => cell == "0") == 30
    tab.click("Close")
    expect tab.texts(css(".recovery")).count(cell => cell == "none") == 5
    expect trial_status(tab) == "Trial: 60 s left"
      and tab.attribute(after, "aria-pressed") == "true"
    wait(4300ms)
    expect trial_status(tab) == "Trial: {seconds} s left"
  }
}

test "a result has its stars, says what the next one needs, and earns a tick as any line does" {
  set_time_limit(480s)
  tab = open_shift("Tins")
  run_trial(tab)
  expect result_of(tab)[..3] == [
    "Trial score: 0.0%",
    "0 bales shipped, and 15 refused.",
    "For a star, every bin has to ship a bale.",
  ]
  expect tab.name_of(css(".result .stars")) == "0 stars" and tab.count(css(".done")) == 0

  tab.click("Letters")
  for (power, stars, score, advice) in [
    (59, 1, "57.3%", "For a second star, no bale may be refused."),
    (65, 2, "91.4%", "For a third star, the score has to be at least 99.0%."),
    (80, 3, "100.0%", "That's all three stars."),
  ] {
    try_power(tab, power)
    expect result_of(tab)[0] == "Trial score: {score}" and result_of(tab)[2] == advice
    expect tab.count(css(".result .earned")) == stars and tab.count(css(".done")) == 1
  }
}

test "a jammed line's result says what's held up, and a working line beats it" {
  set_time_limit(480s)
  tab = open_shift("Tins")
  for label in ["Show me a way", "Add magnet", "Streams"] { tab.click(label) }
  tab.focus("Magnet 2")
  for (key, count) in [("left", 52), ("up", 10)] {
    for _ in 0..count { tab.press(key) }
  }

  tab.type("Aim", "92")
  tab.type("Power", "63")
  run_trial(tab)
  expect result_of(tab) == [
    "Trial score: 23.6%",
    "2 bales shipped, and 0 refused.",
    "For a third star, the score has to be at least 99.0%.",
    "It's your new best.",
    "Held up in the hall: 15,335 g of glass, 10,379 g of steel.",
    "Material Steel bin Glass bin Round again Recovery",
    "Glass 0 4,758 0 23.6%",
    "Steel 3,262 0 0 23.9%",
  ]
  expect tab.count(css(".result .earned")) == 2
  expect tab.texts(css(".streams .recovery")) == ["none", "none"]

  glass = ".result tr:has(b.material-glass)"
  whole = tab.bounding_box(css("{glass} .shares")).width
  expect tab.bounding_box(css("{glass} i.material-glass")).width.is_near(whole * 0.2368, 0.5)

  tab.click("Take down")
  tab.press_in("Magnet 1", "enter")
  tab.type("Power", "46")
  run_trial(tab)
  expect result_of(tab)[3] == "This beats your best of 2 stars and 23.6%. It's your new best."
  expect tab.count(css(".held-up")) == 0
}

test "a result stays while the line runs on, until it's closed or the line starts again" {
  set_time_limit(480s)
  tab = open_shift("Tins")
  run_trial(tab)
  (shown, gauges) = (result_of(tab), tab.texts(css(".gauge")))
  for label in ["Usual pace", "Add magnet", "Tins", "Streams"] { tab.click(label) }
  wait(5s)
  expect result_of(tab) == shown and tab.texts(css(".gauge")) != gauges and trial_status(tab) == ""

  label = each("Close the result", "Run a trial", "Letters", "Start over")
  tab.press_in(label, "enter")
  if label == "Start over" { tab.click("Yes, start over") }
  if label == "Close the result" { expect tab.is_focused("Run a trial") }
  expect result_of(tab) == []
  tab.click("Tins")
  expect result_of(tab) == []
}

test "choosing and following leave a trial running, but a change calls it off, even if it's undone" {
  set_time_limit(480s)
  (tab, other) = (open_shift("Letters"), open_shift("Tins"))
  set_power(tab, 77)
  for label in ["Streams", "Run a trial"] { tab.click(label) }
  wait(20500ms)
  tab.click("Air jet 1")
  tab.press("n")
  other.click("Add magnet")
  wait(10s)
  expect trial_status(tab) == "Trial: 30 s left"

  if each(true, false) {
    for key in ["s", "w"] { tab.press(key) }
    expect tab.value("Power") == "77"
  } else {
    go_to(other, "Letters")
    other.click("Clear")
    if each(true, false) { other.click("Undo") }
  }

  expect trial_status(tab) == notice
  rows = tab.texts(css(".streams tr"))
  wait(31s)
  expect result_of(tab) == [] and tab.count(css(".stars")) == 0
  expect tab.texts(css(".streams tr")) != rows and tab.count(css(".shipped.some")) == 2
  tab.click("Close the notice")
  expect trial_status(tab) == ""
}

test "every way of changing the machines calls off a paused trial, unless it changes nothing" {
  set_time_limit(480s)
  tab = open_shift("Letters")
  tab.click("Show me a way")
  for label in ["Run a trial", "Show me a way", "Letters"] { tab.click(label) }
  expect trial_status(tab) == "Trial: 60 s left"

  for (target, key) in [
    ("Air jet 1", "down"), ("Air jet 1", "d"), ("Add divider", "enter"), ("Take down", "enter"),
    ("Undo", "enter"), ("Clear", "enter"), ("Show me a way", "enter"),
  ] {
    for label in ["Run a trial", "Pause"] { tab.click(label) }
    expect trial_status(tab) == "Trial: 60 s left"
    tab.press_in(target, key)
    expect trial_status(tab) == notice
  }
}

type Ending =
  | leave
  | reload
  | start_over
  | start_over_elsewhere
  | start_over_unheard
  | change_unheard

// Start over leaves the open day's own five machines as they are.
test "leaving, reloading or Start over ends a trial with no result, as does news that was missed" {
  set_time_limit(480s)
  tab = open_shift("Open day")
  tab.click("Run a trial")
  wait(1s)
  ending = each(Ending.all)
  match ending {
    :leave => for label in ["Tins", "Open day"] { tab.click(label) }
    :reload => tab.reload()
    :start_over | :start_over_elsewhere => {
      chooser = if ending == :start_over { tab } else { open_shift("Tins") }
      start_over(chooser)
      chooser.click("Pause")
      expect trial_status(tab) == ""
    }
    :start_over_unheard => tab.store(:local, "shreds.start_overs", "1", is_heard: false)
    :change_unheard =>
      tab.store(:local, "shreds.plans", `{"by_shift":{"open_day":[]}}`, is_heard: false)
  }

  tab.click("Fast forward")
  wait(21s)
  expect result_of(tab) == []
  expect trial_status(tab) == (if ending == :change_unheard { notice } else { "" })
}

test "a bare Letters' result has no star, and gives the little paper that's held up" {
  set_time_limit(480s)
  tab = open_shift("Letters")
  run_trial(tab)
  expect result_of(tab) == [
    "Trial score: 0.0%",
    "1 bale shipped, and 12 refused.",
    "For a star, every bin has to ship a bale.",
    "Only a result with a star is kept.",
    "Held up in the hall: 3 g of paper.",
    "Material Glass bin Paper bin Round again Recovery",
    "Paper 4,265 0 19,026 0.0%",
    "Glass 49,087 0 0 100.0%",
  ]
}
