import ./plant { Order }

fn report_after(goods: List<shredder.Goods>, seconds: F64) -> (Plant, Report) {
  var plant = Plant(Order { goods, clumping: 0.0, bays: [none, none, :steel, none, :paper] }, 1)
  plant.run_for(seconds)
  (plant, Report.of(plant))
}

test "each bin has a gauge, which counts its own bales" {
  (plant, report) = report_after([:tin], 20.0)
  expect report.gauges.map(gauge => (gauge.bay, gauge.wanted, gauge.reading()))
    == [(2, :steel, "0.0% other"), (4, :paper, "empty")]
  expect report.gauges.map(gauge => gauge.bales_shipped) == [plant.stack.size, 0]
  expect report.gauges.all(gauge => not gauge.is_too_dirty) and not report.is_full
}

test "a bin of the wrong material is too dirty" {
  gauge = report_after([:glass_bottle], 6.0).1.gauges[0]
  expect gauge.is_too_dirty and gauge.reading() == "100.0% other"
  expect Gauge { ..gauge, contamination: 49 }.reading() == "4.9% other"
}
