// A shift's machines, in the form that the browser keeps them.
import json { Json }
import shading { vec2 }
import ./layout { Layout }
import ./machines { Kind, Machine }
import ./shifts { Shift }

data Placement { kind: Kind, x: F32, y: F32, degrees: i16, power: u8 }
Placement is Json

// A shift that the visitor hasn't touched has no entry.
pub type Plans { by_shift: Map<Text, List<Placement>> = Map() }
pub Plans is Json

pub fn Plans.new() -> Plans { Plans {} }

pub fn Plans.record(edit self, shift: Shift, machines: [Machine]) {
  @by_shift[shift.name] = machines.map(machine => Placement {
    kind: machine.kind,
    x: machine.at.x,
    y: machine.at.y,
    degrees: i16(machine.degrees),
    power: u8(machine.power),
  })
}

// What's saved may have been edited by hand, so each machine is put up as a visitor would do it.
pub fn Plans.layout(self, shift: Shift) -> Layout {
  placements = @by_shift.get(shift.name) else return shift.first_layout()
  var built = Layout(shift.job().kit)
  for placement in placements {
    if not built.add(placement.kind) { continue }
    last = built.machines.size - 1
    built.move(last, vec2(placement.x, placement.y))
    built.tune(last, placement.degrees, placement.power)
  }

  built
}
