// The gauge under each bin.
import test_tabs { css, open_tab, wait }
import ../materials { Material }
import ../test_helpers/hall_view { open_hall }
import ../test_helpers/lines { line_after }

with test_tabs

test "each gauge stands under its own bin" {
  set_time_limit(480s)
  tab = open_hall()
  expect tab.texts(css(".gauge b")) == ["Paper", "Plastic", "Glass", "Steel", "Aluminum"]
  canvas = tab.bounding_box(css("canvas"))
  for bay, box in tab.bounding_boxes(css(".gauge")) {
    expect ((box.x + box.width / 2.0 - canvas.x) * 192.0 / canvas.width).is_near(
      33.6 + 31.2 * F64(bay),
      0.5,
    )
  }
}

test "the gauges read what's in the bins" {
  set_time_limit(480s)
  twin = line_after(:open_day, 30.0)

  tab = open_tab("/")
  for bay, wanted in Material.all {
    bin = twin.stock.bin(wanted)
    tenths = 1000 * (bin.total() - bin.grams(wanted)) / bin.total()
    expect tab.texts(css(".gauge .reading"))[bay] == "{(F64(tenths) / 10.0).to_fixed(1)}% other"
    expect tab.texts(css(".gauge .shipped"))[bay]
      == twin.stack.count(bale => bale.wanted == wanted).with_noun("bale", "bales")
  }
}

test "each gauge names the heaviest foreign material, if there's any" {
  set_time_limit(480s)
  tab = open_tab("/")
  expect tab.texts(css(".gauge .reading"))
    == ["1.6% other", "5.9% other", "0.4% other", "0.0% other", "0.0% other"]
  expect Material.all.map(wanted => tab.texts(css(".material-{wanted.name} .foreign")).join(""))
    == ["mainly plastic", "mainly glass", "mainly steel", "", ""]
}

test "turning the magnet away sends steel into the wrong bin" {
  set_time_limit(480s)
  tab = open_hall()
  expect tab.count(css(".gauge.dirty.material-glass")) == 0
  tab.click("Magnet 2")
  tab.type("Aim", "0")
  wait(8s)
  expect tab.count(css(".gauge.dirty.material-glass")) == 1
}
