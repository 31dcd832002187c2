import ./shifts { Shift }
import ./shredder
import ./test_helpers/lines { new_line, plain_line }

fn report_after(goods: List<shredder.Goods>, seconds: F64) -> (Plant, Report) {
  plant = plain_line(goods, [none, none, :steel, none, :paper], seconds: seconds)
  (plant, Report.of(plant))
}

test "each bin has a gauge, which counts its own bales" {
  (plant, report) = report_after([:tin], 20.0)
  expect report.gauges.map(gauge => (gauge.bay, gauge.wanted, gauge.reading()))
    == [(2, :steel, "0.0% other"), (4, :paper, "empty")]
  expect report.gauges.map(gauge => gauge.bales_shipped) == [plant.stack.size, 0]
  expect report.gauges.all(gauge => not gauge.is_too_dirty) and not report.is_full
}

test "a bin of the wrong material is too dirty" {
  gauge = report_after([:glass_bottle], 6.0).1.gauges[0]
  expect gauge.is_too_dirty and gauge.reading() == "100.0% other"
  expect Gauge { ..gauge, contamination: 49 }.reading() == "4.9% other"
}

test "a verdict is shown from when a bale is graded until it has left" {
  var (plant, _) = report_after([:tin, :glass_bottle], 1.0)
  while plant.stock.bales.is_empty() { plant.step() }
  mix = plant.stock.bales[0].mix
  plant.run_for(2.0)
  expect Report.of(plant).gauges[0].verdict is none
  plant.run_for(0.2)
  expect Report.of(plant).gauges.map(gauge => gauge.verdict) == [
    Verdict { contamination: 1000 * mix.glass / mix.total(), foreign: :glass, is_accepted: false },
    none,
  ]
  plant.run_for(2.0)
  expect Report.of(plant).gauges[0].verdict is none
}

// A shredder that's free to work cuts two scraps in a step, unless it runs out.
fn is_about_to_wait(plant: Plant) -> Bool {
  var (cutter, stock) = (plant.shredder, plant.stock)
  cutter.step(edit stock, 1.0 / 60.0)
  stock.scraps.size < plant.stock.scraps.size + 2 and stock.hopper.total() > 0
}

test "a line is full just when its shredder has had to wait in the last two seconds" {
  set_time_limit(480s)
  (shift, bare_seconds) = each((Shift.letters, 90), (:foil, 240))
  var plant = new_line(shift, []), last_wait: Int? = none, was_full = false
  for step in 0..(bare_seconds + 20) * 60 {
    // The line fills while it has no machines, and then they clear it.
    if step == bare_seconds * 60 { plant.install(shift.job().solution) }
    if is_about_to_wait(plant) { last_wait = step }
    plant.step()

    // Rounding decides the step that's at two seconds exactly.
    since = last_wait.map(waited => step - waited) else 1000
    if since != 120 and (step % 10 == 0 or since is 119 | 121) {
      expect Report.of(plant).is_full == (since < 120)
      was_full = was_full or since < 120
    }
  }

  expect was_full and not Report.of(plant).is_full
}

expect Verdict { contamination: 50, foreign: :glass, is_accepted: false }.wording()
  == "Refused at 5.0%, mainly glass"

expect Verdict { contamination: 7, foreign: :glass, is_accepted: true }.wording()
  == "Accepted at 0.7%"
