// The jobs that a visitor can take on.
import shading { vec2 }
import ./machines { Kind, Machine }
import ./plant { Order }

pub const open_day = Order {
  goods: [:letters, :plastic_bottle, :glass_bottle, :tin, :drink_can, :foil_tray],
  clumping: 0.08,
  bays: [:paper, :plastic, :glass, :steel, :aluminum],
}

pub const open_day_machines: List<Machine> = [
  Machine { kind: :rotor, at: vec2(81, 23), degrees: 7, power: 62 },
  Machine { kind: :magnet, at: vec2(99, 39), degrees: -161, power: 71 },
  Machine { kind: :jet, at: vec2(107, 49), degrees: -151, power: 85 },
  Machine { kind: :jet, at: vec2(86, 37), degrees: 158, power: 90 },
  Machine { kind: :divider, at: vec2(130, 52), degrees: 29, power: 100 },
]

pub const open_day_kit: List<Kind> = Kind.all.flat_map(kind => [kind; 4])
