// The fixed hardware of the hall. Some of it is behind the scraps, and some in front.
import shading { rgb, vec2 }
import ../hall { Bay, bin_floor, bin_half_width, bin_rim }
import ../materials { Material }
import ../orders { Order }
import ../surfaces { Surface }
import ./paint
import ./parts { Part, box, chrome, dark_iron, disc, enamel, iron, rod, safety_yellow }

pub fn behind(order: Order, time: F32) -> List<Part> {
  var all = roof() + shafts() + conveyor_frame()
  for (bay, wanted) in order.bins() { all.append(bin_back(bay, wanted)) }
  all
    + [hall.conveyor, hall.return_belt, hall.shipping_belt].flat_map(surface => belt(surface, time))
}

pub fn in_front(order: Order, time: F32) -> List<Part> {
  var all = shredder(time) + lift_glass()
  for (bay, wanted) in order.bins() { all.append(bin_front(bay, wanted)) }
  all
}

fn belt(surface: Surface, time: F32) -> List<Part> {
  moved = surface.speed * time
  var all: List<Part> = [
    rod(surface.from, surface.to, surface.radius, iron * 1.4, pattern: :tread, phase: moved),
  ]
  gaps = ((surface.to - surface.from).length() / 8).to_int_clamped(1)
  for k in 0..=gaps {
    center = surface.from.mix(surface.to, F32(k) / F32(gaps))
    all.push(disc(center, surface.radius - 0.55, chrome * 0.6, pattern: :spokes, phase: moved / 4))
  }

  all
}

fn roof() -> List<Part> {
  var all: List<Part> = [box(-1, -1, hall.size.x + 1, hall.ceiling, iron)]

  // Over the first bay, goods drop in where a lamp would be.
  for bay in 1..5 {
    x = hall.bay_center(bay)
    all.push(disc(vec2(x, 2), 6, rgb(0.3, 0.17, 0.06), pattern: :glow))
    all.push(rod(vec2(x - 1.2, 1.9), vec2(x + 1.2, 1.9), 0.55, rgb(1, 0.8, 0.5), pattern: :flat))
    all.push(box(x - 2.4, 0.6, x + 2.4, 1.9, enamel))
  }

  all
}

// The lift is on the left and the stack on the right, each in a shaft with cross braces.
fn shafts() -> List<Part> {
  var all = List<Part>()
  for (left, right) in [(F32(1), hall.left_wall - 0.5), (hall.right_wall + 1.5, F32(191))] {
    all.push(box(left, 0, right, 100, dark_iron * 0.3, pattern: :flat))
    for level in 0..6 {
      (top, bottom) = (F32(level) * 16.5 + 1, F32(level) * 16.5 + 17.5)
      all.push(rod(vec2(left, top), vec2(right, bottom), 0.22, dark_iron))
      all.push(rod(vec2(right, top), vec2(left, bottom), 0.22, dark_iron))
    }

    all.extend([
      box(left - 0.6, 0, left + 0.4, 100, iron),
      box(right - 0.6, 0, right + 0.4, 100, iron),
    ])
  }

  all
}

// The conveyor hangs from the roof, which leaves the air under it clear.
fn conveyor_frame() -> List<Part> {
  y = hall.conveyor.to.y
  [
    rod(vec2(52, 0), vec2(46, y), 0.16, iron),
    rod(vec2(52, 0), vec2(62, y), 0.16, iron),
    rod(vec2(hall.left_wall, y + 12), vec2(32, y), 0.45, iron),
    box(hall.shredder.x - 6, 10.5, hall.shredder.x + 6, 17, dark_iron * 0.5, pattern: :flat),
    rod(hall.shredder - vec2(9.5, 9), vec2(hall.shredder.x - 9.5, 0), 0.16, iron),
    rod(hall.shredder + vec2(9.5, -9), vec2(hall.shredder.x + 9.5, 0), 0.16, iron),
  ]
}

fn lift_glass() -> List<Part> {
  var all: List<Part> = [box(3.4, 11, 15.4, 88, rgb(0.008, 0.02, 0.03), pattern: :pane)]
  for level in 1..5 {
    all.push(box(2.6, F32(level) * 16.5 + 9, 16.2, F32(level) * 16.5 + 10.2, enamel))
  }

  all + [
    box(2.6, 10, 21, 11.2, enamel),
    box(15.4, 19.4, 21, 20.4, enamel),
    disc(vec2(20.4, 19.9), 0.8, safety_yellow),
  ]
}

// A funnel over two toothed rollers, which turn toward each other.
fn shredder(time: F32) -> List<Part> {
  var all = List<Part>()
  for side in [F32(-1), 1] {
    (across, center) = (vec2(side, 0), hall.shredder)
    all.push(
      rod(
        center + across * 9.5 - vec2(0, 9),
        center + across * 6.5 - vec2(0, 3),
        0.6,
        safety_yellow,
        pattern: :hazard,
      )
    )
    all.push(Part {
      center: center + across * 6.6,
      half: vec2(1.2, 3.8),
      color: enamel * 1.4,
      rounding: 0.7,
    })

    all.push(disc(center + across * 2.8, 3.3, chrome, pattern: :teeth, phase: side * time * -4))
    all.push(disc(center + across * 2.8, 1.6, iron * 2, pattern: :spokes, phase: side * time * -4))
  }

  all
}

fn bin_back(bay: Bay, wanted: Material) -> List<Part> {
  (left, right) = (hall.bay_center(bay) - bin_half_width, hall.bay_center(bay) + bin_half_width)
  [
    box(left + 1, bin_floor, left + 2.2, 100, dark_iron),
    box(right - 2.2, bin_floor, right - 1, 100, dark_iron),
    box(left, bin_rim, right, bin_floor, paint.color_of(wanted) * 0.02, pattern: :pane),
  ]
}

fn bin_front(bay: Bay, wanted: Material) -> List<Part> {
  color = paint.color_of(wanted)
  [left, right] = hall.bin_sides(bay)
  [
    rod(left.from, left.to, 0.5, color * 0.45),
    rod(right.from, right.to, 0.5, color * 0.45),
    rod(left.to + vec2(0, 0.4), right.to + vec2(0, 0.4), 0.5, color * 0.45),
    disc(left.from, 2.2, color * 0.8, pattern: :glow),
    disc(right.from, 2.2, color * 0.8, pattern: :glow),
  ]
}
