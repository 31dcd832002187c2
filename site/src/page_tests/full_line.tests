// The notice that the line is full.
import test_tabs { wait }
import ../test_helpers/hall_view { open_hall }

with test_tabs

test "the line is said to be full only while the shredder has to wait" {
  set_time_limit(480s)
  notice = "The line is full, so the shredder is waiting. Get some scraps into the bins."
  tab = open_hall()

  // A shift opens at 4 seconds. At 45 there are 2,047 loose scraps, and at 48 there are 2,118.
  tab.click("Letters")
  for seconds in [41s, 3s] {
    wait(seconds)
    expect not tab.is_visible(notice)
  }

  wait(12s)
  for _ in 0..150 {
    expect tab.is_visible(notice)
    wait(200ms)
  }

  tab.click("Show me a way")
  wait(10s)
  expect not tab.is_visible(notice)
}
