// What Help says.
import test_tabs { css, open_tab }

with test_tabs

test "Help explains Streams, trials and bests" {
  set_time_limit(480s)
  tab = open_tab("/")
  tab.click("Help")
  for words in [
    "last 5 seconds",
    "after 60 seconds",
    "at least 99.0%",
    "held up if 20 seconds or more",
    "Put up my best",
  ] {
    expect tab.has_text(css("dialog"), words)
  }
}

test "Help gives the rule that frees a scrap, its limit, and how Streams counts it" {
  set_time_limit(480s)
  tab = open_tab("/")
  tab.click("Help")
  for words in ["still loose 5 minutes after it left the shredder", "counts that as Round again"] {
    expect tab.has_text(css("dialog"), words)
  }
}

test "Help explains Tip out, and lists its key" {
  set_time_limit(480s)
  tab = open_tab("/")
  tab.click("Help")
  for words in ["5% or more of its weight", "or tipping out a bin, calls it off"] {
    expect tab.has_text(css("dialog"), words)
  }

  keys = tab.texts(css("dl.shortcuts :is(dt, dd)"))
  at = keys.find("Tip out every dirty bin") else panic("Help doesn't list Tip out")
  expect keys[at + 1] == "T"
}
