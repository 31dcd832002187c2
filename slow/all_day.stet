// Leaves Show me a way's line on for eight hours, on each shift. That's too slow for the gate, so
// run it by hand: stet build slow/all_day.stet && tmp/all_day
import parallel
import ../site/src/plant { Plant }
import ../site/src/report { Report }
import ../site/src/shifts { Shift }

table fewest_bales(shift: Shift) -> Int {
  :open_day  => 460
  :rush_hour => 530
  else       => 1
}

// `bales` were shipped in the last half hour. `loose` counts the scraps at the end of each hour.
data Day { shift: Shift, bales: Int, loose: List<Int>, was_full: Bool, adds_up: Bool }

fn day_on(shift: Shift) -> Day {
  var line = Plant(shift.job().order, shifts.page_seed), bales = 0, loose = List<Int>()
  line.install(shift.job().solution)
  for _ in 0..8 {
    line.run_for(1800.0)
    earlier = line.bales_shipped.sum()
    line.run_for(1800.0)
    bales = line.bales_shipped.sum() - earlier
    loose.push(line.stock.scraps.size)
  }

  adds_up = Report.of(line).ledger.all(
    row => row.delivered == row.in_shredder + row.loose + row.in_bins + row.in_bales + row.shipped
  )
  Day { shift, bales, loose, was_full: line.shredder_waited_at is not none, adds_up }
}

// A line that gathers scraps would fill on a longer day, even if it lasts this one.
fn Day.is_steady(self) -> Bool { @loose.all(count => count < @loose[0] + 100) }

fn main() -> u8 {
  var status: u8 = 0
  for day in parallel.map(Shift.all, shift => day_on(shift)) {
    is_good =
      not day.was_full and day.is_steady() and day.adds_up and day.bales >= fewest_bales(day.shift)
    Console.print(
      "{if is_good { "ok" } else { "FAILED" }}: {day.shift.title} shipped {day.bales} bales in its last half hour. Loose scraps, by the hour: {day.loose.map(count => "{count}").join(" ")}"
    )
    if not is_good { status = 1 }
  }

  status
}
