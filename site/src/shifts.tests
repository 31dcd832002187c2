import ./plant { Plant }
import ./report { Report }

// Plays a shift with no machines for `bare_seconds`, and then for 70 with these.
fn is_done_with(job: Job, machines: [Machine], seed: Int, bare_seconds: F64 = 0.0) -> Bool {
  var plant = Plant(job.order, seed)
  plant.run_for(bare_seconds)
  plant.install(Layout(job.kit, machines).machines)
  plant.run_for(70.0)
  Report.of(plant).is_done()
}

test "each shift can be done with its kit, and none does itself" {
  set_time_limit(480s)
  seed = each(page_seed, 1)
  for shift in Shift.all {
    expect is_done_with(shift.job(), shift.job().solution, seed)
    expect not is_done_with(shift.job(), [], seed)
  }
}

// On the page, a shift has run bare for four seconds before a visitor can do anything.
test "each shift can still be done once its bins are dirty and bales have been refused" {
  set_time_limit(480s)
  bare_seconds = each(4.0, 40.0)
  for shift in Shift.all {
    expect is_done_with(shift.job(), shift.job().solution, page_seed, bare_seconds: bare_seconds)
  }
}

test "a visitor could put up each solution by hand" {
  for shift in Shift.all {
    var layout = Layout(shift.job().kit)
    for index, machine in shift.job().solution {
      expect layout.add(machine.kind)
      layout.move(index, machine.at)
      layout.tune(index, machine.degrees, machine.power)
    }

    expect layout.machines == shift.job().solution
  }
}

test "the clumps' solution fails without its divider" {
  machines = clumps.solution.filter(machine => machine.kind != :divider)
  expect not is_done_with(clumps, machines, each(page_seed, 1))
}
