// A browser that has no GPU, or loses it.
import test_tabs { css, open_tab, wait }
import ../test_helpers/hall_view { color_at, develop, material_seen, open_hall }

with test_tabs

test "the plant goes on where it was when the GPU comes back" {
  set_time_limit(480s)
  tab = open_hall()
  tab.lose_gpu(missing_for: 1s)
  wait(3s)
  develop(tab)
  expect tab.texts(css(".gauge .shipped")).all(shipped => shipped == "1 bale")
  expect material_seen(color_at(tab, 96.0, 82.4)) == :glass
}

test "a browser with no GPU is told so" {
  tab = open_tab("/")
  wait(100ms)
  expect tab.is_visible("This page needs a browser with WebGPU.")
}
