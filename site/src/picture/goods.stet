// The whole letters, bottles, cans and trays that drop into the shredder.
import shading { Rgb, Vec2, direction, rgb, vec2, white }
import ../hall
import ../shredder { Arrival, Goods }
import ./paint
import ./parts { Part, chrome }

pub fn parts_of(arrival: Arrival) -> List<Part> {
  progress = arrival.progress
  center =
    vec2(hall.shredder.x + arrival.tilt * 5 * (1 - progress), -4 + progress * (hall.shredder.y + 2))
  aim = direction(arrival.tilt * 1.4 * (1 - progress))
  model(arrival.goods).map(part => Part { ..part, center: center + part.center.rotate(aim), aim })
}

// Each is built upright, round the origin.
fn model(goods: Goods) -> List<Part> {
  color = paint.color_of(goods.material) * 0.8
  match goods {
    :letters => [
      block(vec2(0, 0), vec2(2.6, 1.7), color, 0.1),
      block(vec2(1.7, -0.8), vec2(0.45, 0.5), rgb(0.6, 0.05, 0.05), 0),
      block(vec2(-0.6, 0.6), vec2(1.2, 0.12), color * 0.2, 0),
    ]
    :plastic_bottle | :glass_bottle => [
      block(vec2(0, -1.8), vec2(0.45, 1.3), color, 0.2),
      block(vec2(0, 0.9), vec2(1.25, 2.2), color, 0.9),
      block(vec2(0, 1.1), vec2(1.25, 0.6), color.mix(white, 0.3), 0),
    ]
    :tin | :drink_can => {
      half = if goods == :tin { vec2(1.6, 1.8) } else { vec2(1.15, 2.1) }
      [block(vec2(0, 0), half, chrome * 1.6, 0.3), block(vec2(0, 0), half - vec2(0, 0.4), color, 0)]
    }
    :foil_tray => [
      block(vec2(0, 0.2), vec2(1.9, 0.8), color, 0.5),
      block(vec2(0, -0.6), vec2(2.4, 0.2), color.mix(white, 0.4), 0.2),
    ]
  }
}

fn block(center: Vec2, half: Vec2, color: Rgb, rounding: F32) -> Part {
  Part { center, half, color, rounding }
}
