// How the visitor's machines look.
import shading { Rgb, rgb, vec2, white }
import ../machines { Field, Kind, drum_radius }
import ./parts { Part, chrome, dark_iron, disc, iron, rod, safety_yellow }

pub table color_of(kind: Kind) -> Rgb {
  :jet     => rgb(0.1, 0.65, 0.7)
  :magnet  => rgb(0.85, 0.03, 0.04)
  :rotor   => rgb(0.42, 0.16, 1)
  :divider => safety_yellow
}

// Each machine hangs from the roof by a wire.
pub fn wire(field: Field) -> Part {
  rod(vec2(field.at.x, 0), field.at, 0.07, iron, pattern: :flat)
}

pub fn parts_of(field: Field, time: F32) -> List<Part> {
  match field.kind {
    :jet => jet(field, time)
    :magnet => magnet(field, time)
    :rotor => rotor(field, time)
    :divider => divider(field)
  }
}

// A blower, with its nozzle where the wind begins.
fn jet(field: Field, time: F32) -> List<Part> {
  (at, aim, color) = (field.at, field.aim, color_of(:jet))
  [
    Part { center: at + aim * 2.6, half: vec2(2, 1.6), aim, color: color * 0.4 },
    Part { center: at + aim * 4.5, half: vec2(0.45, 2.2), aim, color: chrome * 1.6 },
    disc(at, 3.1, color * 0.6),
    disc(at, 2.4, chrome * 1.5, pattern: :spokes, phase: time * (4 + field.strength * 16)),
    disc(at, 0.7, color),
  ]
}

// A turning drum, with a red shoe on the side that pulls.
fn magnet(field: Field, time: F32) -> List<Part> {
  (at, color) = (field.at, color_of(:magnet))
  [
    disc(at, drum_radius, chrome),
    Part { ..disc(at, drum_radius, color, pattern: :half), aim: field.aim },
    disc(at, 1.7, chrome * 1.4, pattern: :spokes, phase: time * 9 * field.turning()),
    disc(at, 0.5, dark_iron),
  ]
}

// A ring of spinning poles, with an arrow that points where it throws.
fn rotor(field: Field, time: F32) -> List<Part> {
  (at, aim, color) = (field.at, field.aim, color_of(:rotor))
  (tip, side) = (at + aim * 1.15, aim.perpendicular() * 0.75)
  tail = at + aim * 0.3
  [
    disc(at, drum_radius, chrome),
    disc(
      at,
      2.8,
      color,
      pattern: :poles,
      phase: time * (4 + field.strength * 18) * field.turning(),
    ),
    disc(at, 1.75, dark_iron),
    rod(tip, at - aim, 0.2, white, pattern: :flat),
    rod(tip, tail - side, 0.2, white, pattern: :flat),
    rod(tip, tail + side, 0.2, white, pattern: :flat),
  ]
}

fn divider(field: Field) -> List<Part> {
  plate = field.surface() else return []
  [
    rod(plate.from, plate.to, plate.radius + 0.1, color_of(:divider), pattern: :hazard),
    disc(field.at, 1, chrome),
    disc(field.at, 0.4, dark_iron),
  ]
}
