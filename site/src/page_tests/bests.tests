// Which results the page keeps as bests, and how tabs share them.
import test_tabs { BrowserTab, css, open_blank_tab, wait }
import ../test_helpers/visits {
  go_to, open_shift, result_of, run_trial, set_power, start_over, trial_status, try_power,
}

with test_tabs

// The stars on all of the shifts' tabs.
fn stars(tab: BrowserTab) -> Int { tab.count(css("[role=tab] .earned")) }

fn standing(tab: BrowserTab) -> Text { tab.texts(css(".standing"))[0] }

fn power_after(tab: BrowserTab, label: Str) -> Text {
  for target in [label, "Air jet 1"] { tab.press_in(target, "enter") }
  tab.value("Power")
}

fn reload(tab: BrowserTab) {
  tab.reload()
  go_to(tab, "Letters")
}

fn has_no_best(tab: BrowserTab) -> Bool { stars(tab) == 0 and tab.is_disabled("Put up my best") }

test "Letters keeps the visitor's own best result, with its machines" {
  set_time_limit(480s)
  tab = open_shift("Letters")
  for (power, expected_stars, expected) in [
    (59, 1, "It's your new best."),
    (65, 2, "This beats your best of 1 star and 57.3%. It's your new best."),
    (62, 2, "This falls short of your best of 2 stars and 91.4%. The earlier one stays."),
  ] {
    try_power(tab, power)
    expect stars(tab) == expected_stars and standing(tab) == expected
  }

  reload(tab)
  expect tab.is_visible("Letters done 2 stars")
  expect power_after(tab, "Put up my best") == "65" and power_after(tab, "Undo") == "62"

  for (power, expected_stars, expected) in [
    (80, 2, "It's Show me a way's arrangement, so it isn't kept."),
    (77, 3, "This beats your best of 2 stars and 91.4%. It's your new best."),
    (83, 3, "This ties with your best of 3 stars and 100.0%. The earlier one stays."),
  ] {
    try_power(tab, power)
    expect stars(tab) == expected_stars and standing(tab).ends_with(expected)
  }

  tab.click("Run a trial")
  expect power_after(tab, "Put up my best") == "77"
  expect trial_status(tab) == "The machines changed, so the trial is off."
  go_to(tab, "Tins")
  expect tab.is_disabled("Put up my best")
}

test "no result is kept without a star, or on the open day" {
  set_time_limit(480s)
  tab = open_shift("Tins")
  run_trial(tab)
  expect standing(tab) == "Only a result with a star is kept." and has_no_best(tab)
  go_to(tab, "Open day")
  tab.press_in("Rotor 1", "enter")
  tab.press("w")
  run_trial(tab)
  expect tab.count(css(".shipped.some")) == 5
  expect standing(tab) == "The open day has no stars, so this isn't kept." and has_no_best(tab)
}

test "two tabs share the better result, until one of them starts over" {
  set_time_limit(480s)
  (one, other) = (open_shift("Letters"), open_shift("Letters"))
  try_power(one, 77)
  expect stars(other) == 3
  try_power(other, 59)
  for tab in [one, other] {
    expect stars(tab) == 3
    reload(tab)
    expect stars(tab) == 3
  }

  for label in ["Start over", "Cancel"] { one.click(label) }
  expect stars(one) == 3
  start_over(one)
  go_to(one, "Letters")
  for tab in [one, other] {
    expect has_no_best(tab)
    reload(tab)
    expect has_no_best(tab)
  }
}

test "when two tabs run the same trial at once, one result is kept and the other ties" {
  set_time_limit(480s)
  tabs = [open_shift("Letters"), open_shift("Letters")]
  set_power(tabs[0], 77)
  for tab in tabs {
    for label in ["Fast forward", "Run a trial"] { tab.click(label) }
  }

  wait(21s)
  expect tabs.map(tab => standing(tab)).sorted() == [
    "It's your new best.",
    "This ties with your best of 3 stars and 100.0%. The earlier one stays.",
  ]
}

test "a tab that missed another's best doesn't lower it, or replace it in a tie" {
  set_time_limit(480s)
  tab = open_shift("Letters")
  theirs = `{"shift":"letters","stars":3,"score":1000,"placements":`
    + `[{"kind":"jet","x":64,"y":32,"degrees":-13,"power":77}]}`
  tab.store(:local, "shreds.best/letters/3/1000", theirs, is_heard: false)
  try_power(tab, each(65, 83))
  expect standing(tab).ends_with("The earlier one stays.")
  reload(tab)
  expect stars(tab) == 3 and power_after(tab, "Put up my best") == "77"
}

test "a best that couldn't be saved lasts until a reload, or a Start over in any tab" {
  set_time_limit(480s)
  (tab, other) = (open_shift("Letters"), open_shift("Tins"))
  tab.set_storage_full(true)
  try_power(tab, 77)
  expect standing(tab).starts_with("It's your new best, but couldn't be saved.")
  for title in ["Tins", "Letters"] { go_to(tab, title) }
  tab.click("Clear")
  expect stars(tab) == 3 and stars(other) == 0 and power_after(tab, "Put up my best") == "77"

  match each(0..3) {
    0 => reload(tab)
    1 => {
      start_over(tab)
      go_to(tab, "Letters")
    }
    else => {
      tab.set_storage_full(false)
      start_over(other)
    }
  }

  expect has_no_best(tab)
}

test "a tab that has failed to save still takes up another's best, and never saves over it" {
  set_time_limit(480s)
  (tab, other) = (open_shift("Letters"), open_shift("Letters"))
  tab.set_storage_full(true)
  try_power(tab, 62)
  tab.set_storage_full(false)
  try_power(other, 77)
  expect stars(tab) == 3
  try_power(tab, 65)
  reload(tab)
  expect stars(tab) == 3 and stars(other) == 3
}

test "what was saved before there were trials opens with its machines, Undo and ticks" {
  set_time_limit(480s)
  tab = open_blank_tab()
  plans = `{"by_shift":{"letters":[{"kind":"jet","x":64,"y":32,"degrees":-13,"power":80}]},`
    + `"set_aside":{"letters":[[{"kind":"jet","x":88,"y":36,"degrees":-17,"power":53}]]}}`
  tab.store(:local, "shreds.plans", plans)
  tab.store(:local, "shreds.progress", `{"finished":["letters","foil"]}`)
  tab.store(:local, "shreds.start_overs", "2")

  // Nor does a record that can't be read give it a best.
  if each(false, true) {
    tab.store(:local, "shreds.best/x", `{"shift":"letters","stars":9,"score":0,"placements":[]}`)
  }

  tab.visit("/")
  go_to(tab, "Letters")
  expect tab.count(css(".done")) == 2 and has_no_best(tab)
  expect power_after(tab, "Air jet 1") == "80" and power_after(tab, "Undo") == "53"
}

test "a best from before held-up waste counted keeps its stars, though its line now scores less" {
  set_time_limit(480s)
  tab = open_blank_tab()
  best = `{"shift":"tins","stars":3,"score":1000,"placements":[`
    + `{"kind":"magnet","x":68,"y":40,"degrees":-63,"power":45},`
    + `{"kind":"magnet","x":36,"y":26,"degrees":92,"power":63}]}`
  tab.store(:local, "shreds.best/tins/3/1000", best)
  tab.set_frame_rate(10)
  tab.visit("/")
  go_to(tab, "Tins")
  tab.click("Put up my best")
  run_trial(tab)
  expect result_of(tab)[0] == "Trial score: 23.6%"
  expect standing(tab)
    == "This falls short of your best of 3 stars and 100.0%. The earlier one stays."
  expect stars(tab) == 3
}
