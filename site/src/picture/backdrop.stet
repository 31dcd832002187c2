// The far wall of the hall at dusk. It's kept dark, so that the streams stand out against it.
import shading { Rgb, Vec2, abs, exp, floor, fract, modulo, noise, rgb, smoothstep, vec2 }
import ../hall
import ./paint { box_distance, coverage }

const bay_width = (hall.right_wall - hall.left_wall) / 5
const wall = rgb(0.009, 0.014, 0.028)
const lamplight = rgb(1, 0.62, 0.3)

pub fn color_at(at: Vec2, time: F32, pixel_size: F32) -> Rgb {
  // There's one window and one lamp to each bay, so x is measured from the nearest bay's middle.
  in_bay = vec2(modulo(at.x - hall.left_wall, bay_width) - bay_width / 2, at.y)
  is_inside = hall.left_wall < at.x < hall.right_wall
  var color = brickwork(at)
  if is_inside {
    color = color.mix(sky(at, time), window(in_bay, pixel_size)) + lamp_beam(in_bay, at, time)
  }

  from_middle = (at / hall.size - vec2(0.5, 0.45)).length_squared()
  color * ((1.15 - from_middle * 1.3) * (1 - 0.55 * smoothstep(64, 92, at.y)))
}

fn brickwork(at: Vec2) -> Rgb {
  row = floor(at.y / 2.2)
  along = at.x / 5.5 + row * 0.5
  joint = max(abs(fract(along) - 0.5) * 5.5 - 2.55, abs(fract(at.y / 2.2) - 0.5) * 2.2 - 0.9)
  shade = 0.8 + 0.4 * noise(vec2(floor(along), row) * 7.3)
  wall * (shade * (1 - 0.35 * smoothstep(0, 0.15, joint)))
}

// How much of a pixel is glass in a tall, arched window.
fn window(in_bay: Vec2, pixel_size: F32) -> F32 {
  arch = max(box_distance(in_bay - vec2(0, 40), vec2(10, 30), 10), in_bay.y - 58)
  from_hub = in_bay - vec2(0, 20)
  bars = if from_hub.y > 0 {
    min(abs(modulo(from_hub.x + 2.5, 5) - 2.5), abs(modulo(from_hub.y + 3.8, 7.6) - 3.8))
  } else {
    spoke = abs(abs(from_hub.x) + from_hub.y) * 0.7
    min(min(abs(from_hub.length() - 5), -from_hub.y), min(spoke, abs(from_hub.x)))
  }

  coverage(max(arch, 0.2 - bars), pixel_size * 1.5)
}

// Clouds drift over the roofs of a town, where a few lights are on.
fn sky(at: Vec2, time: F32) -> Rgb {
  block = floor(at.x / 3.7)
  roof = 47 + noise(vec2(block * 3.1, 0.5)) * 10
  if at.y > roof {
    room = vec2(at.x / 0.925, at.y / 1.3)
    is_lit = noise(room.map(floor) * 5.7) > 0.83 and fract(room.x) > 0.5 and fract(room.y) > 0.5
    return if is_lit { lamplight * 0.07 } else { rgb(0.007, 0.009, 0.022) }
  }

  clouds = noise(vec2(at.x * 0.035 - time * 0.012, at.y * 0.2))
  dusk = smoothstep(20, 58, at.y + clouds * 12 - 6)
  rgb(0.01, 0.022, 0.055).mix(rgb(0.07, 0.032, 0.06), dusk * dusk) * (0.8 + clouds * 0.4)
}

// A cone of dusty light under each lamp.
fn lamp_beam(in_bay: Vec2, at: Vec2, time: F32) -> Rgb {
  drop = max(in_bay.y - 2, 0)
  cone = smoothstep(2.5 + drop * 0.38, drop * 0.1, abs(in_bay.x)) * exp(-drop * 0.075)
  lamplight * (cone * 0.035 * (0.7 + 0.6 * noise(at * 0.12 + vec2(0.05, -0.08) * time)))
}
