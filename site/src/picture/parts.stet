// The plant's hardware is built from one kind of part: a rounded box, which may have a pattern.
import math { tau }
import shading {
  Quad, Rgb, Rgba, Vec2, abs, cos, exp, fract, rgb, saturate, smoothstep, step, vec2,
}
import ./paint { box_distance, coverage }

pub type Pattern =
  | flat
  | beveled
  | half    // Only the side toward its aim.
  | ring    // Only a line round the edge.
  | hazard  // Diagonal stripes of the color and of black.
  | tread   // A belt round the edge, which has moved `phase` units clockwise.
  | spokes  // A wheel that has turned by `phase` radians, as the next two have.
  | teeth
  | poles
  | pane  // Tinted glass.
  | glow  // Light, which is added to what's behind it.

// `half` is half of its size, along `aim` and across it.
pub data Part {
  center: Vec2,
  half: Vec2,
  color: Rgb,
  aim: Vec2 = vec2(1, 0),
  rounding: F32 = 0.3,
  pattern: Pattern = :beveled,
  phase: F32 = 0,
}

pub const iron = rgb(0.045, 0.06, 0.09)
pub const dark_iron = rgb(0.016, 0.022, 0.036)
pub const chrome = rgb(0.3, 0.36, 0.44)
pub const enamel = rgb(0.025, 0.13, 0.16)
pub const safety_yellow = rgb(0.85, 0.5, 0.03)

pub fn box(
  left: F32,
  top: F32,
  right: F32,
  bottom: F32,
  color: Rgb,
  pattern: Pattern = :beveled,
) -> Part {
  half = vec2(right - left, bottom - top) / 2
  Part {
    center: vec2(left, top) + half,
    half,
    color,
    pattern,
    rounding: min(0.3, min(half.x, half.y)),
  }
}

pub fn disc(
  center: Vec2,
  radius: F32,
  color: Rgb,
  pattern: Pattern = :beveled,
  phase: F32 = 0,
) -> Part {
  Part { center, half: vec2(radius, radius), color, rounding: radius, pattern, phase }
}

// A line with round ends.
pub fn rod(
  from: Vec2,
  to: Vec2,
  radius: F32,
  color: Rgb,
  pattern: Pattern = :beveled,
  phase: F32 = 0,
) -> Part {
  half = vec2((to - from).length() / 2 + radius, radius)
  aim = (to - from).normalize() else vec2(1, 0)
  Part { center: (from + to) / 2, half, color, aim, rounding: radius, pattern, phase }
}

// The quad has a margin, in which the edge is smoothed.
pub fn Part.quad(self) -> Quad {
  Quad {
    center: @center,
    across: @aim * (@half.x + 0.4),
    down: @aim.perpendicular() * (@half.y + 0.4),
  }
}

// The result is premultiplied, so that one draw can both cover and add light.
pub fn Part.color_at(self, point: Vec2, pixel_size: F32) -> Rgba {
  at = paint.unturned(point - @center, @aim)
  distance = @distance_to(at)
  inside = coverage(distance, pixel_size)
  match @pattern {
    :glow => (@color * saturate(-distance / @rounding).powi(3)).with_alpha(0)
    :pane => (@color * (@sheen(at) + exp(distance * 1.5))).with_alpha(0.3) * inside
    :flat | :ring => @color.opaque() * inside
    else => (@color * (@marking(at, distance) * @bevel(at, distance))).opaque() * inside
  }
}

fn Part.distance_to(self, at: Vec2) -> F32 {
  distance = box_distance(at, @half, @rounding)
  match @pattern {
    :ring => abs(distance) - 0.2
    :half => max(distance, -at.x)
    :teeth => distance + fract((at.y.atan2(at.x) - @phase) * 9 / tau) * 0.3 * @rounding
    else => distance
  }
}

// Edges that face up catch the lamps, and those that face down are in shadow.
fn Part.bevel(self, at: Vec2, distance: F32) -> F32 {
  upward = paint.unturned(vec2(-0.04, -0.09), @aim)
  facing = (@distance_to(at + upward) - distance) * 10
  1 + facing * (0.12 + 0.7 * smoothstep(-0.5, -0.1, distance))
}

fn Part.marking(self, at: Vec2, distance: F32) -> F32 {
  match @pattern {
    :hazard => 0.05 + smoothstep(0.2, 0.3, abs(fract((at.x + at.y) / 2.6) - 0.5))
    :tread if distance > -0.6 => 0.8 + 0.6 * step(0.5, fract((at.x * -at.y.sign() - @phase) / 4))
    :tread => 0.25
    :spokes if distance < -0.2 * @rounding =>
      0.15 + smoothstep(-0.2, 0.3, cos((at.y.atan2(at.x) - @phase) * 5))
    :poles => 0.25 + smoothstep(-0.4, 0.4, cos((at.y.atan2(at.x) - @phase) * 4 + at.length()))
    else => 1
  }
}

// Two slanting reflections on a sheet of glass.
fn Part.sheen(self, at: Vec2) -> F32 {
  slant = (at.x + at.y * 0.5) / @half.x
  0.35 + 0.3 * step(abs(slant + 0.5), 0.1) + 0.2 * step(abs(slant + 0.3), 0.03)
}
