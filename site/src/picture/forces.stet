// Makes the machines' forces visible. The brightness comes from the formulas that move the scraps.
import shading { Quad, Rgba, Vec2, abs, fract, noise, sin, smoothstep, sqrt, vec2 }
import ../machines { Field, jet_reach, magnet_reach, rotor_reach }
import ./hardware
import ./paint

pub fn quad(field: Field) -> Quad {
  match field.kind {
    :jet => Quad {
      center: field.at + field.aim * (jet_reach / 2),
      across: field.aim * (jet_reach / 2),
      down: field.aim.perpendicular() * 17,
    }
    :magnet => Quad.square(field.at, magnet_reach)
    :rotor => Quad.square(field.at, rotor_reach)
    :divider => Quad.square(field.at, 0)
  }
}

pub fn light_at(field: Field, point: Vec2, time: F32) -> Rgba {
  at = paint.unturned(point - field.at, field.aim)
  brightness = match field.kind {
    :jet => field.wind_at(point).length() * gusts(at, time) * 0.0021
    :magnet => sqrt(field.pull_at(point).length()) * field_lines(at, time) * 0.022
    :rotor => field.eddies_at(point) * (0.4 + field.strength) * chevrons(at, time) * 0.2
    :divider => 0
  }

  hardware.color_of(field.kind).with_alpha(brightness)
}

// Thin streaks that race out along the cone.
fn gusts(at: Vec2, time: F32) -> F32 {
  lane = at.y / (4 + abs(at.x) * 0.25) * 16
  0.12 + smoothstep(0.6, 0.95, noise(vec2(at.x * 0.07 - time * 4, lane))) * 1.2
}

// Lines that curve in toward the pole, with pulses running down them.
fn field_lines(at: Vec2, time: F32) -> F32 {
  distance = at.length()
  bend = at.y.atan2(at.x) / sqrt(distance + 4) * 11
  line = smoothstep(0.11, 0, abs(fract(bend) - 0.5))
  0.12 + line * (0.55 + 0.45 * sin(distance * 0.7 + time * 6))
}

// Arrowheads that sweep the way that the rotor throws.
fn chevrons(at: Vec2, time: F32) -> F32 {
  0.25 + fract((at.x + abs(at.y) * 0.7) / 4 - time * 2.5).powi(6)
}
