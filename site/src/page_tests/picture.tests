// What the picture of the hall shows: scraps, machines, piles and bales.
import test_tabs { becomes_true, css, wait }
import ../faces { Face }
import ../machines { Kind }
import ../materials { Material }
import ../test_helpers/hall_view {
  color_at, colors_along, develop, drag_to, material_seen, open_hall,
}
import ../test_helpers/lines { line_after, new_line }

with test_tabs

test "the conveyor carries scraps of every color" {
  set_time_limit(480s)
  tab = open_hall()
  develop(tab)
  seen = colors_along(tab, (40.0, 23.0), (64.0, 23.0), 60)
    .filter_map(color => material_seen(color, brighter_than: 150))
  expect Material.all.all(material => seen.has(material))
}

test "each material flies to its own bin in an arc of its own color" {
  set_time_limit(480s)
  tab = open_hall()
  develop(tab, 2s)
  for bay, material in Material.all {
    left = 20.0 + 31.2 * F64(bay)
    seen = colors_along(tab, (left, 64.0), (left + 27.0, 64.0), 55)
      .filter_map(color => material_seen(color, brighter_than: 70))
    expect seen.count(other => other == material) >= max(3, seen.size / 2)
  }
}

test "the bins stand in their own colors, and goods fall between the shredder's rollers" {
  set_time_limit(480s)
  tab = open_hall()
  develop(tab)
  floors = colors_along(tab, (33.6, 82.4), (158.4, 82.4), 5)
  expect floors.map(color => material_seen(color)) == Material.all.map(material => some(material))
  expect color_at(tab, 32.2, 11.9).b > 130

  // A new shift's hopper is still filling, so deliveries don't pause.
  tab.click("Tins")
  develop(tab)
  goods = colors_along(tab, (35.0, 1.5), (35.0, 10.0), 18).filter_map(color => material_seen(color))
  expect goods.has(:steel) or goods.has(:glass)
}

test "the belts and the visitors' walkway are drawn" {
  set_time_limit(480s)
  tab = open_hall()
  tab.click("Tins")
  develop(tab)
  for y in [27.7, 92.5, 97.8] {
    expect colors_along(tab, (40.0, y), (60.0, y), 9).all(color => color.b > 55)
  }

  expect colors_along(tab, (112.0, 56.2), (172.0, 56.2), 90).count(color => color.r > color.b) >= 1
}

test "each machine is drawn where it stands, facing the way that it's aimed" {
  set_time_limit(480s)
  tab = open_hall()
  tab.click("Rush hour")

  // They're put in a row, away from the stream, and all point down.
  for k, kind in Kind.all {
    drag_to(tab, "Add {kind.label.lower_ascii()}", 110.0 + 18.0 * F64(k), 20.0)
    tab.type("Aim", "90")
  }

  develop(tab)
  nozzle = color_at(tab, 110.0, 23.5)
  expect nozzle.g > 100 and nozzle.r < nozzle.g / 2
  (shoe, back) = (color_at(tab, 128.0, 22.3), color_at(tab, 128.0, 17.7))
  expect shoe.r > 180 and shoe.g < 80 and back.g > 120
  poles = color_at(tab, 146.0, 17.7)
  expect poles.b > 110 and poles.g < poles.r < poles.b
  expect colors_along(tab, (164.0, 25.0), (164.0, 28.0), 7)
    .any(color => color.r > 180 and color.b < 90)

  // The jet's wind is teal, and the magnet's field is red.
  expect colors_along(tab, (106.0, 30.0), (114.0, 30.0), 17).any(color => color.g > color.r + 30)
  expect colors_along(tab, (122.0, 27.0), (134.0, 27.0), 25).any(color => color.r > color.b + 15)
}

test "machines are numbered and drawn in the order that they were put up, whichever is higher" {
  set_time_limit(480s)
  tab = open_hall()
  tab.click("Rush hour")
  for (label, y) in [("Add rotor", 20.5), ("Add magnet", 20.0)] {
    drag_to(tab, label, 128.0, y)
    tab.type("Aim", "90")
  }

  develop(tab)
  expect tab.is_visible("Rotor 1") and tab.is_visible("Magnet 2")
  shoe = color_at(tab, 128.0, 22.3)
  expect shoe.r > 180 and shoe.g < 80 and shoe.b < 100
}

test "clumps flash where they break" {
  set_time_limit(480s)
  tab = open_hall()
  tab.click("Clumps")
  tab.click("Show me a way")
  wait(1s)
  develop(tab)

  // No scrap is white, but the sparks at the divider's foot are.
  glow = colors_along(tab, (73.5, 26.0), (72.5, 30.0), 8)
  expect glow.any(color => color.r > 250 and color.g > 250 and color.b > 230)
}

test "a pile is as high as its bin is full, and the rams and the scanner make it a bale" {
  set_time_limit(480s)
  tab = open_hall()
  tab.click("Tins")
  wait(1s)
  develop(tab)

  // The glass bin is about a third full, and the steel bin beside it is empty.
  expect material_seen(color_at(tab, 90.0, 81.2), brighter_than: 70) is not none
  expect colors_along(tab, (84.0, 75.5), (89.0, 75.5), 6).all(color => material_seen(color) is none)
  expect material_seen(color_at(tab, 64.8, 81.2)) is none

  // The plant has now run for 5.2 seconds. This waits until the scanner is about halfway across.
  var twin = new_line(:tins, [])
  while twin.stock.bales.is_empty() { twin.step() }
  wait(Duration.from_ms(((twin.time - 5.2 + 1.45) * 1000.0).to_int_clamped()))
  develop(tab)
  expect colors_along(tab, (91.0, 77.0), (101.0, 77.0), 50)
    .any(color => color.r > 220 and color.b > 220)
  expect [84.0, 108.0].all(x => color_at(tab, x, 77.5).b > 140)
}

test "piles grow in the bins, and shipped bales are stacked with a green stamp" {
  set_time_limit(480s)
  tab = open_hall()
  wait(30s)
  develop(tab)
  for bay, material in Material.all {
    x = 33.6 + 31.2 * F64(bay)
    seen = colors_along(tab, (x - 5.0, 81.6), (x + 5.0, 81.6), 10)
      .filter_map(color => material_seen(color))
    expect seen.count(other => other == material) >= 5
  }

  stack =
    colors_along(tab, (182.0, 93.0), (182.0, 47.5), 6).filter_map(color => material_seen(color))
  expect stack.size >= 5 and Set.of(stack).size >= 3
  stamps = colors_along(tab, (188.6, 97.0), (188.6, 60.0), 75)
  expect stamps.count(color => color.r < 45 and color.g is 185..=191 and color.b is 94..=100) >= 4
}

test "each shipped bale in the stack shows its own mixture, tile by tile" {
  set_time_limit(480s)
  tab = open_hall()
  wait(3s)
  tab.click("Pause")
  tab.resize(1600, 1000)
  develop(tab)

  var foreign = 0
  for level, bale in line_after(:open_day, 33.3).stack {
    (face, bottom) = (Face(bale.mix), 97.5 - 9.1 * F64(level))
    for row in 0..14 {
      y = bottom - (F64(row) + 0.5) * 9.0 / 14.0
      for column, color in colors_along(tab, (177.125, y), (189.475, y), 20) {
        // The straps and the stamp hide these.
        if column is 5 | 14 or (column > 14 and row < 5) { continue }
        expected = face.material_of(faces.tile_at(u32(column), u32(row), u32(bale.trip.bay * 53)))
        expect material_seen(color, brighter_than: 40) == expected
        if expected != bale.wanted { foreign += 1 }
      }
    }
  }

  expect foreign >= 8
}

test "a mixed bale shows its mixture, is refused, and rides back to the lift" {
  set_time_limit(480s)
  tab = open_hall()

  // With no machines, the tins and the bottles all fall in the glass bin.
  tab.click("Tins")
  expect becomes_true(10s, () => tab.count(css(".verdict")) == 1)
  expect tab.texts(css(".material-glass .verdict.refused"))[0].starts_with("Refused at ")
  expect tab.texts(css(".verdict"))[0].ends_with(", mainly steel")
  develop(tab)
  face = [75.0, 77.0, 78.5]
    .flat_map(y => colors_along(tab, (90.5, y), (101.5, y), 20))
    .filter_map(color => material_seen(color))
  expect face.all(material => material is :steel | :glass)
  expect face.size / 5 < face.count(material => material == :steel) < face.size * 3 / 5
  stamp = color_at(tab, 100.8, 79.45)
  expect stamp.r > 200 and stamp.g < 110

  expect becomes_true(3s, () => tab.count(css(".verdict")) == 0)
  wait(1s)
  develop(tab)
  expect colors_along(tab, (40.0, 86.0), (75.0, 86.0), 36)
      .count(color => material_seen(color) is not none)
    >= 9
}
