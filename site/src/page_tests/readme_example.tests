// The example in README.md, step by step.
import test_tabs { css, wait }
import ../test_helpers/visits { open_page, result_of }

with test_tabs

test "a weaker jet on Letters earns two stars, and a little more power earns the third" {
  set_time_limit(480s)
  tab = open_page()
  for label in ["Letters", "Show me a way", "Air jet 1"] { tab.click(label) }
  for _ in 0..5 { tab.press("s") }
  expect tab.value("Power") == "65"
  for label in ["Run a trial", "Fast forward"] { tab.click(label) }
  wait(20500ms)
  expect result_of(tab)[..5] == [
    "Trial score: 91.4%",
    "15 bales shipped, and 0 refused.",
    "For a third star, the score has to be at least 99.0%.",
    "It's your new best.",
    "Held up in the hall: 11 g of paper.",
  ]
  expect tab.count(css(".result .earned")) == 2

  for _ in 0..4 { tab.press("w") }
  tab.click("Run a trial")
  wait(20500ms)
  expect result_of(tab)[0] == "Trial score: 100.0%" and tab.count(css(".result .earned")) == 3
}
