// The scales, which say where every gram is.
import test_tabs { css, open_tab }
import ../materials { Material }
import ../test_helpers/lines { line_after }

with test_tabs

test "the scales account for every gram" {
  set_time_limit(480s)
  tab = open_tab("/")
  tab.click("Scales")
  cells = tab.texts(css(".scales td"))
  expect cells.size == 35
  (frame, last) = (tab.bounding_box(css("dialog")), tab.bounding_boxes(css(".scales td"))[34])
  expect last.x + last.width < frame.x + frame.width
  for index, row in cells.chunks(7) {
    grams = row[1..].filter_map(cell => cell.replace(",", "").to_int())
    expect row[0] == Material.all[index].label and grams.size == 6
    expect grams[0] > 1000 and grams[0] == grams[1..].sum()
  }
}

test "each figure on the scales is under its own heading" {
  set_time_limit(480s)
  stock = line_after(:open_day, 30.0).stock

  tab = open_tab("/")
  tab.click("Scales")
  expect tab.texts(css(".scales th"))
    == ["Material", "Delivered", "In the shredder", "Loose", "In bins", "In bales", "Shipped"]
  rows = tab.texts(css(".scales td"))
  for index, material in Material.all {
    expect rows[index * 7 + 1..index * 7 + 7].filter_map(cell => cell.replace(",", "").to_int())
      == [
        stock.delivered.grams(material),
        stock.hopper.grams(material),
        stock.scraps.sum(scrap => scrap.mix().grams(material)),
        stock.bins.sum(bin => bin.grams(material)),
        stock.bales.sum(bale => bale.mix.grams(material)),
        stock.shipped.sum(sold => sold.grams(material)),
      ]
  }
}
