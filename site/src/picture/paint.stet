// The colors and small formulas that the shaders share.
import shading { Rgb, Vec2, saturate, srgb, vec2 }
import ../materials { Material }

// In the order of Material's cases. style.css gives the labels the same colors.
const material_colors = [
  srgb(0xffe6a3), srgb(0xff4f9e), srgb(0x2fe08a), srgb(0xff7a2e), srgb(0x58b8ff),
]

pub fn color_of(material: Material) -> Rgb { material_colors[Int(material)] }

// The signed distance from a point to a box round the origin, whose corners are rounded.
pub fn box_distance(at: Vec2, half: Vec2, rounding: F32) -> F32 {
  corner = at.abs() - half + rounding
  corner.max(Vec2.zero()).length() + min(max(corner.x, corner.y), 0) - rounding
}

// How much of a pixel is inside a shape, given its signed distance from the edge.
pub fn coverage(distance: F32, pixel_size: F32) -> F32 { saturate(0.5 - distance / pixel_size) }

// An offset as it's seen by something that's turned to face along `aim`.
pub fn unturned(offset: Vec2, aim: Vec2) -> Vec2 { offset.rotate(vec2(aim.x, -aim.y)) }
