// Where the piles and bales are, and the rams, scanners and stamps that go with them.
import shading { Vec2, mix, rgb, smoothstep, vec2, white }
import ../faces { Face }
import ../hall { bale_size, bin_floor, bin_half_width }
import ../plant { Plant }
import ../stock { Bale }
import ../trips { Way }
import ./mosaics { Mosaic }
import ./parts { Part, box, chrome, disc, iron, rod }

const loose_half_width = bin_half_width - 0.5
const passed = rgb(0.02, 0.5, 0.12)
const failed = rgb(0.8, 0.015, 0.02)

pub fn piles(plant: Plant) -> List<Mosaic> {
  // Each pile shows what's in the bin that it stands in.
  claim every pile in result {
    any bin in plant.order.bins() {
      identical(pile.center.x, hall.bay_center(bin.0))
        and pile.face.is_true_of(plant.stock.bin(bin.1))
    }
  }

  var all = List<Mosaic>()
  for (bay, wanted) in plant.order.bins() {
    if plant.stock.bin(wanted).total() == 0 { continue }
    all.push(Mosaic {
      center: vec2(hall.bay_center(bay), bin_floor - bale_size.y / 2),
      half: vec2(loose_half_width, bale_size.y / 2),
      face: Face(plant.stock.bin(wanted)),
      seed: u32(bay * 53),
      level: min(plant.fullness(wanted), 1),
      pressed: 0,
    })
  }

  all
}

// The bales that are on their way, each with its center.
pub fn traveling(plant: Plant, way: Way, now: F64) -> List<(Bale, Vec2)> {
  claim identical(
    result.map(placed => placed.0),
    plant.stock.bales.filter(bale => bale.trip.way == way),
  )

  plant.stock.bales.filter(bale => bale.trip.way == way).map(bale => (bale, bale.trip.place(now)))
}

pub fn stacked(plant: Plant, now: F64) -> List<(Bale, Vec2)> {
  claim identical(result.map(placed => placed.0), plant.stack)

  // The stack is jacked up to let the next bale slide in underneath.
  var raised: F32 = 0
  for bale in plant.stock.bales {
    if bale.is_accepted() {
      raised += smoothstep(0.85, 0.5, F32(bale.trip.ends_at() - now))
    }
  }

  var all = List<(Bale, Vec2)>()
  for level, bale in plant.stack {
    foot = bale.trip.place(bale.trip.ends_at())
    all.push((bale, foot - vec2(0, (F32(level) + raised) * (bale_size.y + 0.1))))
  }

  all
}

// A bale narrows as it's pressed, and dwindles as the shredder takes it.
fn half_size(bale: Bale, now: F64) -> Vec2 {
  width = mix(loose_half_width, bale_size.x / 2, smoothstep(0, 1, bale.trip.pressing(now)))
  vec2(width, bale_size.y / 2) * (1 - 0.75 * bale.trip.toss(now).powi(2))
}

pub fn mosaic(bale: Bale, center: Vec2, now: F64) -> Mosaic {
  claim result.face.is_true_of(bale.mix)

  (face, seed) = (Face(bale.mix), u32(bale.trip.bay * 53))
  Mosaic { center, half: half_size(bale, now), face, seed, pressed: bale.trip.pressing(now) }
}

pub fn fittings(bale: Bale, center: Vec2, now: F64) -> List<Part> {
  grading = bale.trip.grading(now)
  if grading == 1 {
    return stamp(center + half_size(bale, now) - 1.7, bale.is_accepted())
  }

  // The rams close, and then draw back while the scanner sweeps across.
  reach = mix(half_size(bale, now).x, loose_half_width, smoothstep(0, 1, grading))
  var all = ram(center, reach, -1) + ram(center, reach, 1)
  if grading > 0 {
    (beam, half) = (center + vec2((grading - 0.5) * bale_size.x, 0), vec2(0, bale_size.y / 2 + 0.6))
    all.push(rod(beam - half, beam + half, 2.2, rgb(0.4, 0.9, 1), pattern: :glow))
    all.push(rod(beam - half, beam + half, 0.12, white, pattern: :flat))
  }

  all
}

fn ram(center: Vec2, reach: F32, side: F32) -> List<Part> {
  (face, wall) = (center + vec2((reach + 0.5) * side, 0), center + vec2(loose_half_width * side, 0))
  [
    rod(face, wall, 0.8, chrome * 1.5),
    Part { center: face, half: vec2(0.6, bale_size.y / 2 + 0.3), color: iron * 4 },
  ]
}

// A green tick or a red cross.
fn stamp(at: Vec2, is_accepted: Bool) -> List<Part> {
  strokes = if is_accepted {
    [(vec2(-0.75, 0), vec2(-0.2, 0.55)), (vec2(-0.2, 0.55), vec2(0.75, -0.5))]
  } else {
    [(vec2(-0.6, -0.6), vec2(0.6, 0.6)), (vec2(-0.6, 0.6), vec2(0.6, -0.6))]
  }

  var all: List<Part> = [
    disc(at, 1.45, white, pattern: :flat),
    disc(at, 1.27, if is_accepted { passed } else { failed }, pattern: :flat),
  ]
  for (from, to) in strokes {
    all.push(rod(at + from * 0.85, at + to * 0.85, 0.17, white, pattern: :flat))
  }

  all
}
