import ./placings { Placings, machines_of }

test "a plan gives back just the machines that were recorded" (shift: Shift, placings: Placings) {
  var built = Layout(shift.job().kit, machines_of(placings)), plans = Plans()
  for index, machine in copy built.machines {
    built.move(index, machine.at * 1.01)
    built.tune(index, machine.degrees, machine.power)
  }

  plans.record(shift, built.machines)
  read_back = json.decode<Plans>(json.encode(plans))
  for other in Shift.all {
    expected = if other == shift { built } else { other.first_layout() }
    expect read_back.layout(other).machines == expected.machines
  }
}

test "a plan that was edited by hand can't beat the kit, the walls or full power" {
  wild = `{"kind": "divider", "x": 1e30, "y": -4, "degrees": 450, "power": 255}`
  plans = json.decode<Plans>(`{"by_shift": {"letters": [` + wild + "," + wild + "]}}")
  expect plans.layout(:letters).machines
    == [Machine { kind: :divider, at: vec2(170, 5), degrees: 90, power: 100 }]
}
