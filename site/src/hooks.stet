// Where a new machine is hung, so that it hides no other.
import shading { Vec2, vec2 }
import ./machines { Machine }

const usual = [
  vec2(88, 36), vec2(104, 26), vec2(120, 16), vec2(136, 26), vec2(120, 38), vec2(152, 16),
  vec2(152, 38),
]

// These are too far apart for a machine to cover two, so it would take as many machines as there
// are hooks to cover them all.
const spares =
  [F32(43), 24, 5, 62].flat_map(y => [F32(166), 147, 128, 109, 90].map(x => vec2(x, y)))

pub const most_machines = spares.size

pub fn first_free(machines: [Machine]) -> Vec2 {
  proved require machines.size < most_machines
  claim never panics
  claim is_free(result, machines)

  if usual.first_where(hook => is_free(hook, machines)) is some(hook) { return hook }
  proof each_covers_one_at_most(machines)
  spares.first_where(hook => is_free(hook, machines)) else panic("one is always free")
}

fn is_free(hook: Vec2, machines: [Machine]) -> Bool {
  not machines.any(machine => covers(machine, hook))
}

fn covers(machine: Machine, hook: Vec2) -> Bool { (machine.at - hook).length() <= 9 }

proof fn each_covers_one_at_most(machines: [Machine]) {
  claim spares.count(hook => not is_free(hook, machines)) <= machines.size

  if machines.size > 0 {
    each_covers_one_at_most(machines[1..])
    covers_one_at_most(machines[0])
    covered_by_first_or_rest(spares, machines)
  }
}

proof fn covered_by_first_or_rest(hooks: [Vec2], machines: [Machine]) {
  require machines.size > 0
  claim hooks.count(hook => not is_free(hook, machines))
    <= hooks.count(hook => covers(machines[0], hook))
      + hooks.count(hook => not is_free(hook, machines[1..]))

  if hooks.size > 0 { covered_by_first_or_rest(hooks[1..], machines) }
}

proof fn covers_one_at_most(machine: Machine) {
  claim spares.count(hook => covers(machine, hook)) <= 1

  prove every hook in spares {
    if covers(machine, hook) {
      (machine.at.x - hook.x).abs() < 9.25 and (machine.at.y - hook.y).abs() < 9.25
    }
  } by {
    is_no_shorter_than_its_sides(machine.at - hook)
  }
}

// The extra quarter leaves room for rounding.
proof fn is_no_shorter_than_its_sides(offset: Vec2) {
  claim if offset.length() <= 9 { offset.x.abs() < 9.25 and offset.y.abs() < 9.25 }
}
