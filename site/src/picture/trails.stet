// The colored arcs. Each flying scrap draws a thin line of light, which slowly fades.
import gpu
import graphics { Frame, Sampler, Texture }
import math { tau }
import shading { Camera2d, Quad, Rgb, Vec2, abs, direction, exp, smoothstep }
import ../hall
import ../scraps { Scrap }
import ./paint

const fade_seconds = 1.3
const half_width = 0.28

data Streak { from: Vec2, to: Vec2, color: Rgb }

// Adds the last `elapsed` seconds of flight to the trails of the frame before.
pub fn render(
  edit frame: Frame,
  camera: Camera2d,
  scraps: [Scrap],
  lag: F32,
  elapsed: F32,
) -> Texture {
  streaks = gpu.Buffer.of(scraps.filter_map(scrap => streak_of(scrap, lag, elapsed)))
  kept = exp(-elapsed / fade_seconds)
  frame.render_to_persistent_texture(
    0,
    frame.width,
    frame.height,
    sampler: Sampler { repeats: false },
    (edit pass, before) => {
      pass.camera = camera
      pass.fill(pixel => pixel.sample(before, pixel.uv).rgb() * kept)
      pass.draw_quads(
        streaks,
        :add,
        streak => streak.quad(),
        (pixel, streak) => streak.color.with_alpha(smoothstep(0.5, 0, abs(pixel.uv.y - 0.5))),
      )
    },
  )
}

// Only a scrap that's in the open air leaves a trail.
fn streak_of(scrap: Scrap, lag: F32, elapsed: F32) -> Streak? {
  at = scrap.body.at - scrap.body.velocity * lag
  is_on_conveyor = at.x < hall.conveyor.to.x and at.y < hall.conveyor.to.y
  if is_on_conveyor or at.x < hall.left_wall or at.y > hall.bin_floor { return none }
  color =
    paint.color_of(scrap.piece.material) * (0.2 * smoothstep(hall.bin_floor, hall.bin_rim, at.y))
  Streak { from: at - scrap.body.velocity * min(elapsed, 0.1), to: at, color }
}

// Its ends are square, so that one frame's streak meets the next without a bright joint.
fn Streak.quad(self) -> Quad {
  across = (@to - @from) / 2
  Quad {
    center: @from + across,
    across,
    down: across.normalize_or_zero().perpendicular() * half_width,
  }
}

// The trails' light, with a haze round it. Where many cross, it levels off and keeps its hue.
pub fn light_at(trails: Texture, uv: Vec2) -> Rgb {
  light = trails.sample(uv).rgb() + haze_at(trails, uv) * 0.75
  light * (0.75 / (0.75 + max(light.r, max(light.g, light.b))))
}

// One sample of a coarse mipmap would show its squares, so this averages a ring of finer ones.
fn haze_at(trails: Texture, uv: Vec2) -> Rgb {
  level = max((F32(trails.width) / hall.size.x).log2() + 1.2, 0)
  var sum = trails.sample(uv, level).rgb() * 3
  for k in 0..7 {
    sum += trails.sample(uv + direction(F32(k) * tau / 7) * 2.6 / hall.size, level).rgb()
  }

  sum / 10
}
