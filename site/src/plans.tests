import ./test_helpers/samples { Placings, machines_of }

test "a plan gives back just the machines that were recorded" (shift: Shift, placings: Placings) {
  var built = Layout(shift.job().kit, machines_of(placings)), plans = Plans()
  for index, machine in copy built.machines {
    built.move(index, machine.at * 1.01)
    built.tune(index, machine.degrees, machine.power)
  }

  plans.record(shift, built)
  read_back = json.decode<Plans>(json.encode(plans))
  for other in Shift.all {
    expected = if other == shift { built } else { other.first_layout() }
    expect read_back.layout(other).machines == expected.machines
  }
}

type Deed = add(Kind) | drag(u8, u8) | pull_knob(u8, u8) | take_down | clear | show | undo

fn carry_out(edit built: Layout, deed: Deed, shift: Shift) {
  is_bare = built.machines.is_empty()
  match deed {
    :add(kind) => _ = built.add(kind)
    :drag(x, y) => if not is_bare { built.move(0, vec2(F32(x), F32(y)) * 0.77) }
    :pull_knob(x, y) => if not is_bare { built.pull_knob(0, vec2(F32(x), F32(y)) * 0.77) }
    :take_down => if not is_bare { built.remove(0) }
    :clear => built.rearrange([])
    :show => built.rearrange(shift.job().solution)
    :undo => built.undo()
  }
}

test "a reload after each change makes no difference to any shift's machines or Undo" (
  deeds: List<(Shift, Deed)>,
) {
  var never_saved = Shift.all.map(shift => shift.first_layout()), plans = Plans()
  for (shift, deed) in deeds {
    carry_out(edit never_saved[Int(shift)], deed, shift)
    var built = plans.layout(shift)
    carry_out(edit built, deed, shift)
    plans.record(shift, built)
    plans = json.decode<Plans>(json.encode(plans))
  }

  expect Shift.all.map(shift => plans.layout(shift)) == never_saved
}

test "a plan that was edited by hand can't beat the kit, the walls or full power" {
  wild = `{"kind": "divider", "x": 1e30, "y": -4, "degrees": 450, "power": 255}`
  two = "[{wild}, {wild}]"
  plans = json.decode<Plans>(
    `{"by_shift": {"letters": ` + two + `}, "set_aside": {"letters": [` + two + "]}}"
  )
  tame: List<Machine> = [Machine { kind: :divider, at: vec2(170, 5), degrees: 90, power: 100 }]
  expect plans.layout(:letters).machines == tame and plans.layout(:letters).set_aside == [tame]
}
