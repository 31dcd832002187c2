import test_tabs { BrowserTab, TestColor, css, open_tab, wait }
import ./looking { color_at, colors_along, develop, drag_to, is_at, material_seen, open_hall }
import ./machines { Kind }
import ./materials { Material }
import ./shifts

with test_tabs

test "the conveyor carries scraps of every color" {
  set_time_limit(120s)
  tab = open_hall()
  develop(tab)
  seen = colors_along(tab, (40.0, 23.0), (64.0, 23.0), 60)
    .filter_map(color => material_seen(color, brighter_than: 150))
  expect Material.all.all(material => seen.has(material))
}

test "each material flies to its own bin in an arc of its own color" {
  set_time_limit(120s)
  tab = open_hall()
  develop(tab, 1s)
  for bay, material in Material.all {
    left = 20.0 + 31.2 * F64(bay)
    seen = colors_along(tab, (left, 64.0), (left + 27.0, 64.0), 55)
      .filter_map(color => material_seen(color, brighter_than: 70))
    expect seen.count(other => other == material) >= max(3, seen.size / 2)
  }
}

test "the bins stand in their own colors, and goods fall between the shredder's rollers" {
  set_time_limit(120s)
  tab = open_hall()
  develop(tab)
  floors = colors_along(tab, (33.6, 82.4), (158.4, 82.4), 5)
  expect floors.map(color => material_seen(color)) == Material.all.map(material => some(material))
  expect color_at(tab, 32.2, 11.9).b > 130
  expect colors_along(tab, (35.0, 2.0), (35.0, 10.0), 9)
      .count(color => material_seen(color) is not none)
    >= 3
}

// The color at some distance from a machine's center, in the direction of its aim.
fn color_ahead(tab: BrowserTab, kind: Kind, distance: F32) -> TestColor {
  machine =
    shifts.open_day_machines.first_where(other => other.kind == kind) else panic("no such machine")
  at = machine.at + machine.field().aim * distance
  color_at(tab, F64(at.x), F64(at.y))
}

test "each machine is drawn where it stands, facing the way that it's aimed" {
  set_time_limit(120s)
  tab = open_hall()
  develop(tab)
  nozzle = color_ahead(tab, :jet, 3.5)
  expect nozzle.g > 100 and nozzle.r < nozzle.g / 2
  (shoe, back) = (color_ahead(tab, :magnet, 2.3), color_ahead(tab, :magnet, -2.3))
  expect shoe.r > 180 and shoe.g < 80 and back.g > 120
  poles = color_ahead(tab, :rotor, -2.3)
  expect poles.b > 110 and poles.g < poles.r < poles.b
  expect [F32(2), 2.5, 3, 3.5, 4]
    .map(distance => color_ahead(tab, :divider, distance))
    .any(color => color.r > 180 and color.b < 90)
}

test "piles grow in the bins, and shipped bales are stacked with a green stamp" {
  set_time_limit(120s)
  tab = open_hall()
  wait(30s)
  develop(tab)
  for bay, material in Material.all {
    x = 33.6 + 31.2 * F64(bay)
    seen = colors_along(tab, (x - 5.0, 81.6), (x + 5.0, 81.6), 10)
      .filter_map(color => material_seen(color))
    expect seen.count(other => other == material) >= 5
  }

  stack =
    colors_along(tab, (182.0, 93.0), (182.0, 47.5), 6).filter_map(color => material_seen(color))
  expect stack.size >= 5 and Set.of(stack).size >= 3
  stamp = color_at(tab, 187.7, 95.0)
  expect material_seen(stamp) == :glass
}

test "each gauge stands under its own bin, and reads its contamination" {
  set_time_limit(120s)
  tab = open_hall()
  expect tab.texts(css(".gauge b")) == ["Paper", "Plastic", "Glass", "Steel", "Aluminum"]
  expect tab.texts(css(".gauge .reading")).all(reading => reading.ends_with("% other"))
  canvas = tab.bounding_box(css("canvas"))
  for bay, box in tab.bounding_boxes(css(".gauge")) {
    expect ((box.x + box.width / 2.0 - canvas.x) * 192.0 / canvas.width).is_near(
      33.6 + 31.2 * F64(bay),
      0.5,
    )
  }
}

test "a machine is dragged from the tray, aimed by its knob, nudged and taken down" {
  set_time_limit(120s)
  tab = open_hall()
  drag_to(tab, "Add magnet", 150.0, 12.0)
  expect tab.count(css(".handle")) == 6 and is_at(tab, "Magnet 6", 150.0, 12.0)

  drag_to(tab, css(".knob"), 150.0, 24.0)
  expect (tab.value("Aim").to_int() else 0) is 88..=92
    and (tab.value("Power").to_int() else 0) is 48..=52
  develop(tab)
  expect color_at(tab, 150.0, 14.4).g < 80 and color_at(tab, 150.0, 14.4).r > 180

  drag_to(tab, "Magnet 6", 60.0, 10.0)
  tab.press_in("Magnet 6", "down")
  expect is_at(tab, "Magnet 6", 60.0, 11.0)
  tab.click("Take down")
  expect tab.count(css(".handle")) == 5 and tab.texts(css(".spare small")) == ["2", "3", "3", "3"]
}

test "turning the magnet away sends steel into the wrong bin" {
  set_time_limit(120s)
  tab = open_hall()
  expect tab.count(css(".gauge.dirty.material-glass")) == 0
  tab.click("Magnet 2")
  tab.type("Aim", "0")
  wait(8s)
  expect tab.count(css(".gauge.dirty.material-glass")) == 1
}

test "a browser with no GPU is told so" {
  tab = open_tab("/")
  wait(100ms)
  expect tab.is_visible("This page needs a browser with WebGPU.")
}
