// Machines and scraps that several tests use.
import shading { Vec2, vec2 }
import ../machines { Kind, Machine }
import ../scraps { Piece, Scrap }

pub const steel_curl = Piece { material: :steel, shape: :curl, grams: 9 }
pub const paper_label = Piece { material: :paper, shape: :strip, grams: 2 }
pub const labeled_curl = Scrap { piece: steel_curl, stuck: paper_label }

// Placings are generated, for tests that have to hold whatever a visitor puts up. A machine is put
// near the stream, or in the right half of the hall if it `is_far`.
pub data Placing { kind: Kind, x: u8, y: u8, is_far: Bool, turn: u8, power: u8 }

pub type Placings = List<Placing> where it.size <= 16

pub fn machines_of(placings: [Placing]) -> List<Machine> {
  placings.map(placing => Machine {
    kind: placing.kind,
    at: vec2(F32(placing.x % 80) + (if placing.is_far { 91 } else { 22 }), F32(placing.y % 59) + 5),
    degrees: Int(placing.turn) * 3 / 2,
    power: 100 - Int(placing.power % 91),
  })
}

// The jet that Show me a way puts up on Letters, where its power is 80.
pub fn letters_jet(power: Int) -> List<Machine> {
  [Machine { kind: :jet, at: vec2(64, 32), degrees: -13, power }]
}

// The return belt's top is at 92.2. No comparison holds for a place that isn't a number.
pub fn is_in_hall(at: Vec2) -> Bool { 2 < at.x <= 174 and 1 <= at.y <= 92.2 }

// With Show me a way's magnet on Tins, this one jams the conveyor for good.
pub const jamming_magnet = Machine { kind: :magnet, at: vec2(36, 26), degrees: 92, power: 63 }
