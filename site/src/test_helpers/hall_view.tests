// Helpers that look at the page's picture of the hall, and point in it. Places are in the hall's
// units.
import test_tabs { BoundingBox, BrowserTab, TestColor, css, wait }
import ../materials { Material }
import ./visits { open_page }

// Opens the page with a GPU. Drawing in software is slow, so the window is small.
pub fn open_hall() -> BrowserTab {
  tab = open_page(window: (800, 600), has_gpu: true)
  wait(300ms)
  tab
}

// Draws for long enough that there's a picture to look at.
pub fn develop(tab: BrowserTab, time: Duration = 200ms) {
  tab.set_gpu_drawing(true)
  wait(time)
  tab.set_gpu_drawing(false)
}

// The colors at evenly spaced points of a line.
pub fn colors_along(
  tab: BrowserTab,
  from: (F64, F64),
  to: (F64, F64),
  count: Size,
) -> List<TestColor> {
  unit = tab.bounding_box(css("canvas")).width / 192.0
  List.filled_by(count, k => {
    share = F64(k) / F64(max(count - 1, 1))
    (x, y) = (from.0 + (to.0 - from.0) * share, from.1 + (to.1 - from.1) * share)
    tab.color_at(css("canvas"), x * unit, y * unit)
  })
}

pub fn color_at(tab: BrowserTab, x: F64, y: F64) -> TestColor {
  colors_along(tab, (x, y), (x, y), 1)[0]
}

pub fn click_at(tab: BrowserTab, x: F64, y: F64) {
  unit = tab.bounding_box(css("canvas")).width / 192.0
  tab.point_at(css("canvas"), x * unit, y * unit)
  tab.pointer_down()
  tab.pointer_up()
}

// Presses the pointer on a target, and lets go at a place in the hall.
pub fn drag_to(tab: BrowserTab, target: Str, x: F64, y: F64) {
  unit = tab.bounding_box(css("canvas")).width / 192.0
  tab.hover(target)
  tab.pointer_down()
  tab.point_at(css("canvas"), x * unit, y * unit)
  tab.pointer_up()
}

// Whether an element's center is within half a unit of a place in the hall.
pub fn is_at(tab: BrowserTab, target: Str, x: F64, y: F64) -> Bool {
  (canvas, box) = (tab.bounding_box(css("canvas")), tab.bounding_box(target))
  unit = canvas.width / 192.0
  ((box.x + box.width / 2.0 - canvas.x) / unit).is_near(x, 0.5)
    and ((box.y + box.height / 2.0 - canvas.y) / unit).is_near(y, 0.5)
}

// The material that a person would take this color for. The wall is too dark to be any of them.
pub fn material_seen(color: TestColor, brighter_than: Int = 110) -> Material? {
  (r, g, b) = (color.r, color.g, color.b)
  if max(r, max(g, b)) <= brighter_than { return none }
  if g * 10 > r * 16 and g * 10 > b * 12 { return :glass }
  if b * 10 > r * 16 and b > g { return :aluminum }
  if r * 10 > g * 16 and b > g { return :plastic }
  if r * 10 > g * 14 and g > b { return :steel }
  if r >= g and g * 10 > b * 11 and g * 10 > r * 8 { return :paper }
  none
}

// Whether all of a box is inside another.
pub fn is_within(box: BoundingBox, frame: BoundingBox) -> Bool {
  frame.x <= box.x
    and box.x + box.width <= frame.x + frame.width
    and frame.y <= box.y
    and box.y + box.height <= frame.y + frame.height
}

// Whether every two machines are shown more than 9 units apart.
pub fn are_all_apart(tab: BrowserTab) -> Bool {
  unit = tab.bounding_box(css("canvas")).width / 192.0
  boxes = tab.bounding_boxes(css(".handle"))
  boxes.all(
    one => boxes.count(other => (one.x - other.x).hypot(one.y - other.y) <= 9.0 * unit) == 1
  )
}

// Each machine's name and place.
pub fn machines_shown(tab: BrowserTab) -> List<Text> {
  List.filled_by(tab.count(css(".handle")), k => {
    handle = css(".handle:nth-of-type({k + 1})")
    "{tab.name_of(handle)} {tab.attribute(handle, "style") else ""}"
  })
}

// Each machine's name, place, aim and power.
pub fn settings_shown(tab: BrowserTab) -> List<Text> {
  var all = machines_shown(tab)
  for k in 0..all.size {
    tab.press_in(css(".handle:nth-of-type({k + 1})"), "enter")
    for slider in 1..=2 {
      all[k].add(" {tab.value(css(".settings label:nth-of-type({slider}) input"))}")
    }
  }

  all
}
