// The machines that a visitor has put up, out of a limited kit.
import shading { Vec2, direction, vec2 }
import ./hall
import ./hooks
import ./machines { Kind, Machine }

// Machines hang in the open air above the bins.
const top_left = vec2(hall.left_wall + 4, 5)
const bottom_right = vec2(hall.right_wall - 4, hall.bin_rim - 4)

// There's a hook to be had for each machine in a kit.
pub type Kit = List<Kind> where it.size <= hooks.most_machines

pub const least_power = 10

// A machine's knob is this far from its center, and farther by the second for each percent of
// power.
const knob_base: F32 = 5
const knob_travel: F32 = 0.14

// `kit` has an entry for each machine that may be used. `set_aside` has the arrangements that Undo
// can bring back, in the order that it does.
pub type Layout {
  kit: Kit,
  pub readonly machines: List<Machine> = [],
  pub readonly set_aside: List<List<Machine>> = [],
}
  claim fits(@machines, @kit)
  claim every earlier in @set_aside { fits(earlier, @kit) }

spec fn fits(machines: [Machine], kit: [Kind]) -> Bool {
  every kind: Kind {
    machines.count(machine => machine.kind == kind) <= kit.count(other => other == kind)
  }
}

// Whether each arrangement that `other` has, up or set aside, is still to be had here.
spec fn Layout.keeps_all_of(self, other: Layout) -> Bool {
  @kit == other.kit
    and @keeps(other.machines)
    and every earlier in other.set_aside { @keeps(earlier) }
}

// Neither kind of equality covers the other, since places are floats.
spec fn Layout.keeps(self, machines: [Machine]) -> Bool {
  machines.is_empty()
    or @machines == machines
    or identical(@machines, machines)
    or any earlier in @set_aside { identical(earlier, machines) }
}

// Where machines can be dragged, and so far right of the shredder and the conveyor that even the
// longest divider can't reach them.
spec fn is_in_the_clear(at: Vec2) -> Bool {
  hall.conveyor.to.x + hall.conveyor.radius + 17 < at.x <= bottom_right.x
    and top_left.y <= at.y <= bottom_right.y
}

pub fn Layout.new(take kit: Kit, machines: [Machine] = []) -> Layout {
  claim result.kit == old kit

  var layout = Layout { kit }
  for machine in machines { _ = layout.put_up(machine) }
  layout
}

pub fn Layout.spare(self, kind: Kind) -> Int {
  @kit.count(other => other == kind) - @machines.count(machine => machine.kind == kind)
}

// Adds a machine at the end of the list. Returns false if the kit has no more of its kind.
pub fn Layout.add(edit self, kind: Kind) -> Bool {
  claim result == (old @spare(kind) > 0) and @kit == old @kit
  claim @spare(kind) == old @spare(kind) - (if result { 1 } else { 0 })

  // It hides none of the others, and they stay as they were.
  claim if result {
    (before, added) = (old @machines, @machines[@machines.size - 1])
    identical(@machines, before + [added])
      and is_in_the_clear(added.at)
      and every other in before { not ((other.at - added.at).length() <= 9) }
  }

  if @spare(kind) == 0 { return false }
  proof counts_by_kind(@machines, @kit)
  at = hooks.first_free(@machines)
  @put_up(Machine { kind, at, degrees: if kind == :magnet { 180 } else { -20 } })
}

proof fn counts_by_kind(machines: [Machine], kit: [Kind]) {
  claim machines.size == Kind.all.sum(kind => machines.count(machine => machine.kind == kind))
  claim kit.size == Kind.all.sum(kind => kit.count(other => other == kind))
}

fn Layout.put_up(edit self, machine: Machine) -> Bool {
  if @spare(machine.kind) == 0 { return false }
  @machines.push(machine)
  true
}

pub fn Layout.remove(edit self, index: Size) {
  claim @keeps_all_of(old self)

  @set_aside.insert(0, @machines)
  _ = @machines.remove(index)
}

// Replaces all of the machines.
pub fn Layout.rearrange(edit self, machines: [Machine]) {
  claim @keeps_all_of(old self)

  next = Layout(@kit, machines).machines
  if next == @machines { return }
  if not @machines.is_empty() { @set_aside.insert(0, @machines) }
  @machines = next
}

// Brings back the last arrangement. The one that it replaces goes to the end of the queue, so going
// on comes round to that again.
pub fn Layout.undo(edit self) {
  claim @keeps_all_of(old self)
  claim if old @set_aside.size > 0 { identical(@machines, (old @set_aside)[0]) }

  if @set_aside.is_empty() { return }
  if not @machines.is_empty() { @set_aside.push(@machines) }
  @machines = @set_aside.remove(0)
}

// Puts an arrangement at the end of Undo's queue.
pub fn Layout.enqueue(edit self, machines: [Machine]) {
  claim @keeps_all_of(old self)

  @set_aside.push(Layout(@kit, machines).machines)
}

pub fn Layout.move(edit self, index: Size, to: Vec2) {
  @machines[index].at = to.max(top_left).min(bottom_right)
}

pub fn Layout.tune(edit self, index: Size, degrees: Int, power: Int) {
  @machines[index].degrees = if degrees.abs() <= 180 {
    degrees
  } else {
    (degrees + 180).floor_mod(360) - 180
  }

  @machines[index].power = power.clamp(least_power, 100)
}

// The knob's direction from a machine is its aim, and its distance is its power.
pub fn knob_of(machine: Machine) -> Vec2 {
  machine.at
    + direction(F32(machine.degrees).to_radians()) * (knob_base + knob_travel * F32(machine.power))
}

pub fn Layout.pull_knob(edit self, index: Size, to: Vec2) {
  offset = to - @machines[index].at
  degrees = offset.y.atan2(offset.x).to_degrees().round().to_int_clamped(-180, 180)
  @tune(index, degrees, ((offset.length() - knob_base) / knob_travel).round().to_int_clamped())
}
