// How a loose piece looks. Its color gives its material, and its outline gives its shape.
import graphics { Fragment }
import shading {
  Quad, Rgb, Rgba, Vec2, abs, cos, direction, fract, noise, sin, sqrt, step, vec2, white,
}
import ../scraps { Piece, Scrap, Shape }
import ./paint

// `seed` makes each piece's outline its own.
pub data Shred { at: Vec2, angle: F32, radius: F32, seed: F32, shape: Shape, color: Rgb }

// The pieces as they were `lag` seconds ago, since a frame usually falls between two steps.
pub fn all_of(scraps: [Scrap], lag: F32) -> List<Shred> {
  var shreds = List<Shred>()
  for scrap in scraps {
    (at, angle) =
      (scrap.body.at - scrap.body.velocity * lag, scrap.body.angle - scrap.body.spin * lag)
    shreds.push(shred(scrap.piece, at, angle, scrap.body.perch))
    if scrap.stuck is some(other) {
      shreds.push(shred(other, at + direction(angle) * 0.8, angle + 1, scrap.body.perch))
    }
  }

  shreds
}

fn shred(piece: Piece, at: Vec2, angle: F32, perch: F32) -> Shred {
  radius = size_of(piece.shape) * sqrt(sqrt(F32(piece.grams)))
  Shred {
    at,
    angle,
    radius,
    seed: fract(perch * 97),
    shape: piece.shape,
    color: paint.color_of(piece.material),
  }
}

table size_of(shape: Shape) -> F32 {
  :strip          => 1.1
  :foil           => 0.85
  :flake or :curl => 0.62
  else            => 0.52
}

// A flat piece narrows as it tumbles edge on.
pub fn Shred.quad(self) -> Quad {
  is_round = @shape is :wad | :cap
  width = if is_round { 1 } else { 0.55 + 0.45 * abs(cos(@angle + @seed * 6)) }
  Quad.rectangle(@at, vec2(2, 2 * width) * @radius, @angle)
}

pub fn Shred.color_at(self, pixel: Fragment, pixel_size: F32) -> Rgba {
  at = pixel.uv * 2 - 1
  (distance, shade) = outline(@shape, at, @seed)
  glint = if @shape is :foil | :curl | :shard {
    abs(sin(@angle + @seed * 9)).powi(40) * 0.35
  } else {
    0
  }

  (@color * shade).mix(white, glint * shade * shade)
    .with_alpha(paint.coverage(distance * @radius, pixel_size))
}

// The signed distance to a shape's edge, and how brightly it's lit there. `at` runs from -1 to 1.
fn outline(shape: Shape, at: Vec2, seed: F32) -> (F32, F32) {
  crumple = noise(at * 2.2 + seed * 50)
  match shape {
    :strip => {
      across = abs(at.y + sin(at.x * 3 + seed * 6) * 0.18)
      ink = step(across, 0.09) * step(0.5, fract(at.x * 2.5 + seed))
      (max(across - 0.24, abs(at.x) - 0.92), 0.85 + 0.15 * cos(at.x * 3 + seed * 6) - ink * 0.5)
    }
    :wad => (at.length() - 0.6 - crumple * 0.35, 0.45 + abs(crumple - 0.5) * 1.6)
    :flake => (
      max(abs(at.x + at.y * 0.35) - 0.62, abs(at.y + at.x * (seed - 0.5)) - 0.6),
      0.75 + at.x * 0.25,
    )
    :cap => (at.length() - 0.82, 0.55 + 0.45 * step(0.55, at.length()))
    :shard => (
      max(abs(at.y) * 0.9 + at.x * 0.42 - 0.38, at.y * seed * 0.4 - at.x - 0.7),
      0.5 + 0.45 * step(0, at.y),
    )
    :curl => (max(abs(at.length() - 0.62) - 0.26, at.x - 0.45 + at.y * 0.4), 0.7 + at.y * 0.4)
    :foil => (
      abs(at.x) * 0.7 + abs(at.y) * 0.7 - 0.35 - crumple * 0.35,
      0.55 + 0.55 * step(0.5, fract(crumple * 2.5)),
    )
  }
}
