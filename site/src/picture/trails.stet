// The colored arcs. Each flying scrap draws a thin line of light, which slowly fades.
import gpu
import graphics { Frame, Sampler, Texture }
import shading { Camera2d, Quad, Rgb, Vec2, abs, exp, smoothstep }
import ../hall
import ../scraps { Scrap }
import ./paint

const fade_seconds = 1.3
const half_width = 0.28

data Streak { from: Vec2, to: Vec2, color: Rgb }

// Adds the last `elapsed` seconds of flight to the trails of the frame before.
pub fn render(
  edit frame: Frame,
  camera: Camera2d,
  scraps: [Scrap],
  lag: F32,
  elapsed: F32,
) -> Texture {
  streaks = gpu.Buffer.of(scraps.filter_map(scrap => streak_of(scrap, lag, elapsed)))
  kept = exp(-elapsed / fade_seconds)
  frame.render_to_persistent_texture(
    0,
    frame.width,
    frame.height,
    sampler: Sampler { repeats: false },
    (edit pass, before) => {
      pass.camera = camera
      pass.fill(pixel => pixel.sample(before, pixel.uv).rgb() * kept)
      pass.draw_quads(
        streaks,
        :add,
        streak => streak.quad(),
        (pixel, streak) => streak.color.with_alpha(smoothstep(0.5, 0, abs(pixel.uv.y - 0.5))),
      )
    },
  )
}

// Only a scrap that's in the open air leaves a trail.
fn streak_of(scrap: Scrap, lag: F32, elapsed: F32) -> Streak? {
  at = scrap.body.at - scrap.body.velocity * lag
  is_on_conveyor = at.x < hall.conveyor.to.x and at.y < hall.conveyor.to.y
  if is_on_conveyor or at.x < hall.left_wall or at.y > hall.bin_floor { return none }
  color =
    paint.color_of(scrap.piece.material) * (0.2 * smoothstep(hall.bin_floor, hall.bin_rim, at.y))
  Streak { from: at - scrap.body.velocity * min(elapsed, 0.1), to: at, color }
}

// Its ends are square, so that one frame's streak meets the next without a bright joint.
fn Streak.quad(self) -> Quad {
  across = (@to - @from) / 2
  Quad {
    center: @from + across,
    across,
    down: across.normalize_or_zero().perpendicular() * half_width,
  }
}

// The trails' light, with a haze round it. Where many cross, it levels off and keeps its hue.
pub fn light_at(trails: Texture, uv: Vec2) -> Rgb {
  blur = (F32(trails.width) / hall.size.x).log2()
  haze = trails.sample(uv, max(blur + 1, 0)).rgb() * 0.35
    + trails.sample(uv, max(blur + 2.5, 0)).rgb() * 0.45
  light = trails.sample(uv).rgb() + haze
  light * (0.75 / (0.75 + max(light.r, max(light.g, light.b))))
}
