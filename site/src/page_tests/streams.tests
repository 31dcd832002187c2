// The Streams panel.
import test_tabs { BoundingBox, css, open_tab, wait }
import ../materials { Material }
import ../test_helpers/hall_view { colors_along, develop, is_at, is_within, material_seen }
import ../test_helpers/visits { open_page }

with test_tabs

test "on a first visit, Streams has each figure under its own heading" {
  set_time_limit(480s)
  tab = open_tab("/")
  expect tab.count(css(".streams")) == 0
  tab.press_in("Streams", "enter")
  expect tab.texts(css(".streams tr")) == [
    "Material Paper bin Plastic bin Glass bin Steel bin Aluminum bin Round again Recovery",
    "Paper 444 7 4 0 0 0 97.5%",
    "Plastic 8 504 0 0 0 5 97.4%",
    "Glass 0 35 1,453 0 0 0 97.6%",
    "Steel 0 6 8 1,002 0 0 98.6%",
    "Aluminum 0 0 0 0 404 0 100.0%",
  ]

  tab.press("enter")
  expect tab.count(css(".streams")) == 0
}

test "Letters opens with no recoveries, and Streams then follows the line" {
  set_time_limit(480s)
  tab = open_page()
  for label in ["Streams", "Letters"] { tab.click(label) }
  expect tab.texts(css(".streams tr"))
    == ["Material Glass bin Paper bin Round again Recovery", "Paper 0 0 0 none", "Glass 0 0 0 none"]

  tab.click("Show me a way")
  wait(15s)
  expect tab.texts(css(".recovery")) == ["100.0%", "100.0%"]
}

test "each bar is shared out as its row's grams are" {
  set_time_limit(480s)
  tab = open_page()
  for label in ["Streams", "Letters"] { tab.click(label) }
  wait(10s)
  paper = ".streams tr:has(b.material-paper)"
  [to_glass, 0, round_again] = tab.texts(css("{paper} td"))
      .filter_map(cell => cell.replace(",", "").to_int())
    else panic("no paper reaches its bin with no jet")

  whole = tab.bounding_box(css("{paper} .shares")).width
  for (part, grams) in [("i.material-glass", to_glass), ("i.round-again", round_again)] {
    width = tab.bounding_box(css("{paper} {part}")).width
    expect grams > 100 and width.is_near(whole * F64(grams) / F64(to_glass + round_again), 0.5)
  }
}

test "on a phone, a finger drags a jet while the arcs and every recovery are in sight" {
  set_time_limit(480s)
  (width, height) = each((390, 800), (844, 390))
  tab = open_page(window: (width, height), has_touch_screen: true, has_gpu: true)
  tab.tap("Streams")
  develop(tab, 2s)

  canvas = tab.bounding_box(css("canvas"))
  unit = canvas.width / 192.0
  tab.finger_down("Air jet 3", 4.5 * unit, 4.5 * unit)
  tab.finger_move(css("canvas"), 116.0 * unit, 48.0 * unit)
  develop(tab)
  expect is_at(tab, "Air jet 3", 116.0, 48.0) and tab.bounding_box(css("canvas")) == canvas

  // Every material's arc passes through this part of the hall.
  arcs = BoundingBox {
    x: canvas.x + 58.0 * unit,
    y: canvas.y + unit,
    width: 75.0 * unit,
    height: 66.0 * unit,
  }

  seen = [12.0, 34.0, 44.0]
    .flat_map(y => colors_along(tab, (58.0, y), (133.0, y), 75))
    .filter_map(color => material_seen(color, brighter_than: 70))
  expect Material.all.all(material => seen.has(material))

  panel = tab.bounding_box(css(".streams"))
  expect is_within(arcs, tab.bounding_box("The hall")) and not panel.overlaps(arcs)
  expect is_within(panel, BoundingBox { x: 0.0, y: 0.0, width: F64(width), height: F64(height) })
  expect not panel.overlaps(tab.bounding_box(css(".bench")))
  expect tab.bounding_boxes(css(".recovery")).count(box => is_within(box, panel)) == 5
}
