import ./test_helpers/samples { Placings, machines_of }

test "a kit runs out, and a machine that's taken down goes back in it" {
  var layout = Layout([:jet, :jet, :magnet])
  expect layout.add(:jet) and layout.add(:jet)
  expect not layout.add(:jet) and not layout.add(:rotor)
  expect layout.machines[0].at != layout.machines[1].at
  layout.remove(0)
  expect layout.spare(:jet) == 1 and layout.spare(:magnet) == 1
}

test "whatever is up, the rest of the largest kit can be added without hiding anything" (
  placings: Placings,
) {
  var layout = Layout(Kind.all.flat_map(kind => [kind; 4]), machines_of(placings))
  for kind in Kind.all {
    while layout.add(kind) {
      last = layout.machines.size - 1
      at = layout.machines[last].at
      expect layout.machines[..last].all(other => (other.at - at).length() > 9)
      layout.move(last, at)
      expect layout.machines[last].at == at
    }
  }

  expect layout.machines.size == 16
}

test "a machine can't be dragged out of the open air" {
  var layout = Layout([:rotor])
  expect layout.add(:rotor)
  layout.move(0, vec2(-50, 500))
  expect layout.machines[0].at == vec2(22, 63)
}

test "a knob that's pulled to where it would be for a setting gives that setting" {
  var layout = Layout([:jet])
  expect layout.add(:jet)
  goal = Machine {
    ..layout.machines[0],
    degrees: each(-179, -90, 0, 37, 179),
    power: each(10, 64, 100),
  }

  layout.pull_knob(0, knob_of(goal))
  expect layout.machines[0] == goal
}

test "aim wraps round, and power stops at its ends" {
  var layout = Layout([:jet])
  expect layout.add(:jet)
  layout.tune(0, 185, 104)
  expect (layout.machines[0].degrees, layout.machines[0].power) == (-175, 100)
  layout.pull_knob(0, layout.machines[0].at)
  expect layout.machines[0].power == 10
}
