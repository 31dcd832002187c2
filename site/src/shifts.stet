// The jobs that a visitor can take on.
import shading { vec2 }
import ./machines { Machine }
import ./plant { Order }

pub const open_day = Order {
  goods: [:letters, :plastic_bottle, :glass_bottle, :tin, :drink_can, :foil_tray],
  clumping: 0.12,
  bays: [:paper, :plastic, :glass, :steel, :aluminum],
}

pub const open_day_machines: List<Machine> = [
  Machine { kind: :rotor, at: vec2(82, 21), degrees: -28, power: 59 },
  Machine { kind: :magnet, at: vec2(103, 37), degrees: -158, power: 81 },
  Machine { kind: :jet, at: vec2(111, 43), degrees: -167, power: 99 },
  Machine { kind: :jet, at: vec2(91, 42), degrees: 169, power: 89 },
  Machine { kind: :divider, at: vec2(74, 35), degrees: 97, power: 33 },
]
