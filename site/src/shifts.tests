import ./plant { Plant }
import ./report { Report }

fn is_done_with(job: Job, machines: [Machine]) -> Bool {
  var plant = Plant(job.order, 1)
  plant.install(Layout(job.kit, machines).machines)
  plant.run_for(70.0)
  Report.of(plant).is_done()
}

test "each shift can be done with its kit, and none does itself" {
  set_time_limit(480s)
  for shift in Shift.all {
    expect is_done_with(shift.job(), shift.job().solution)
    expect not is_done_with(shift.job(), [])
  }
}

test "the clumps' solution fails without its divider" {
  expect not is_done_with(clumps, clumps.solution.filter(machine => machine.kind != :divider))
}
