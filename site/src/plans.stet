// Each shift's machines, and those that Undo can bring back, in the form that the browser keeps
// them.
import json { Json }
import shading { vec2 }
import ./layout { Kit, Layout }
import ./machines { Kind, Machine }
import ./shifts { Shift }

pub data Placement { kind: Kind, x: F32, y: F32, degrees: i16, power: u8 }
pub Placement is Json

// A shift that the visitor hasn't touched has no entry.
pub type Plans {
  by_shift: Map<Text, List<Placement>> = Map(),
  set_aside: Map<Text, List<List<Placement>>> = Map(),
}

pub Plans is Json

pub fn Plans.new() -> Plans { Plans {} }

pub fn Plans.record(edit self, shift: Shift, built: Layout) {
  @by_shift[shift.name] = placements_of(built.machines)
  @set_aside[shift.name] = built.set_aside.map(machines => placements_of(machines))
}

pub fn Plans.layout(self, shift: Shift) -> Layout {
  placements = @by_shift.get(shift.name) else return shift.first_layout()
  kit = shift.job().kit
  var built = layout_of(placements, kit)
  if @set_aside.get(shift.name) is some(queue) {
    for earlier in queue { built.enqueue(layout_of(earlier, kit).machines) }
  }

  built
}

pub fn placements_of(machines: [Machine]) -> List<Placement> {
  machines.map(machine => Placement {
    kind: machine.kind,
    x: machine.at.x,
    y: machine.at.y,
    degrees: i16(machine.degrees),
    power: u8(machine.power),
  })
}

// What's saved may have been edited by hand, so each machine is put up as a visitor would do it.
pub fn layout_of(placements: [Placement], kit: Kit) -> Layout {
  var built = Layout(kit)
  for placement in placements {
    if not built.add(placement.kind) { continue }
    last = built.machines.size - 1
    built.move(last, vec2(placement.x, placement.y))
    built.tune(last, placement.degrees, placement.power)
  }

  built
}
