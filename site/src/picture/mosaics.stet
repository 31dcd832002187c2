// Piles and bales, which are both drawn as the mosaic of their mixture.
import shading { Quad, Rgba, Vec2, abs, floor, mix, noise, random, rgb, smoothstep, vec2 }
import ../faces { Face, columns, rows }
import ./paint { box_distance, coverage }

// `level` is how much of the height is filled, and `pressed` how far the rams have closed.
pub data Mosaic {
  center: Vec2,
  half: Vec2,
  face: Face,
  seed: u32,
  level: F32 = 1,
  pressed: F32 = 1,
}

// A loose heap stands a little above its box.
const margin = 2

pub fn Mosaic.quad(self) -> Quad { Quad.rectangle(@center, (@half + vec2(0.3, margin)) * 2, 0) }

pub fn Mosaic.color_at(self, point: Vec2, pixel_size: F32) -> Rgba {
  at = point - @center
  height = @heap_height(at.x / @half.x)
  in_grid = vec2((at.x / @half.x + 1) / 2 * columns, (@half.y - at.y) / (2 * @half.y) * rows)
  (cell, offset) = nearest_cell(in_grid)
  tile = faces.tile_at(index_of(cell.x, columns), index_of(cell.y, rows), @seed)
  color =
    paint.color_of(@face.material_of(tile)) * (0.42 + 0.5 * random(Int(tile)) + offset.y * 0.35)

  edge = box_distance(
    at + vec2(0, margin * (1 - @pressed)),
    @half + vec2(0, margin * (1 - @pressed)),
    0.9 * @pressed,
  )
  is_covered = @pressed >= 1 or cell.y + 0.5 < height * rows
  shaded = color
    * (smoothstep(0.95, 0.45, offset.length()) * mix(0.7, smoothstep(0.9, -1.2, edge), @pressed))
  shaded.mix(rgb(0.02, 0.025, 0.035), @straps(at, pixel_size))
    .with_alpha(if is_covered { coverage(edge, pixel_size) } else { 0 })
}

// The heap's height at a place from -1 to 1 across it. Pressing makes it level.
fn Mosaic.heap_height(self, across: F32) -> F32 {
  bumps = noise(vec2(across * 3, F32(@seed % 64))) * 0.3 - across * across * 0.45
  @level * (1 + bumps * (1 - @pressed))
}

fn Mosaic.straps(self, at: Vec2, pixel_size: F32) -> F32 {
  coverage(abs(abs(at.x) - @half.x * 0.45) - 0.14, pixel_size) * smoothstep(0.9, 1, @pressed)
}

// Each cell's middle is nudged, and a point belongs to the nearest, which makes ragged tiles. This
// returns the cell and the point's offset from that middle.
fn nearest_cell(at: Vec2) -> (Vec2, Vec2) {
  var best = (at, vec2(9, 9))
  for k in 0..4 {
    cell = (at - 0.5).map(floor) + vec2(F32(k % 2), F32(k / 2))
    nudge = (cell.x * 12.9898 + cell.y * 7.233).sin() * 437.58
    offset = at - cell - 0.2 - vec2(nudge - floor(nudge), nudge * 7 - floor(nudge * 7)) * 0.6
    if offset.length_squared() < best.1.length_squared() { best = (cell, offset) }
  }

  best
}

fn index_of(place: F32, count: Size) -> u32 { u32.wrap(place.to_int_clamped(0, max(count - 1, 0))) }
