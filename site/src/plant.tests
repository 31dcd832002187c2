import shading { vec2 }
import ./body { Body }
import ./shifts { Shift }
import ./shredder { Goods }
import ./test_helpers/lines { new_line, plain_line, steel_bin_only }
import ./test_helpers/samples { Placings, is_in_hall, labeled_curl, machines_of }

test "a stream of one material is baled, shipped and stacked" {
  plant = plain_line([:tin], steel_bin_only, seconds: 20.0)
  shipped = plant.stock.shipped[Int(Material.steel)]
  expect plant.stack.size >= 2
  expect plant.stack.all(bale => bale.mix.steel >= 3000 and bale.is_accepted())
  expect shipped == Mix { steel: plant.stack.sum(bale => bale.mix.steel) }
}

test "a mixed stream is baled, but every bale goes back" {
  plant = plain_line([:tin, :glass_bottle], steel_bin_only, seconds: 20.0)
  expect plant.stock.bales.size > 0
  expect plant.stock.bales.all(bale => not bale.is_accepted())
  expect plant.stack.is_empty() and plant.stock.shipped.all(sold => sold == Mix {})
}

test "with no bin to catch them, scraps go round again" {
  plant = plain_line([:tin], [none; 5], seconds: 15.0)
  expect plant.stock.bins.all(bin => bin == Mix {})
  expect plant.stock.scraps.count(scrap => scrap.body.at.x < hall.left_wall) > 100
}

test "clumps come apart on a divider, and not in the open air" {
  var open = Plant(Order { goods: [:tin, :letters], clumping: 1.0, bays: [none; 5] }, 1)
  var struck = copy open
  struck.install([Machine { kind: :divider, at: vec2(85, 40), degrees: -20, power: 100 }])
  open.run_for(6.0)
  struck.run_for(6.0)
  expect open.sparks.is_empty() and struck.sparks.size > 5
  expect struck.stock.scraps.size > open.stock.scraps.size + 30
}

test "no scrap sinks through the return belt at the mouth of the lift" {
  var plant = new_line(:clumps, [
    Machine { kind: :divider, at: vec2(104, 42), degrees: 107, power: 16 },
    Machine { kind: :divider, at: vec2(90, 45), degrees: -137, power: 100 },
    Machine { kind: :divider, at: vec2(22, 19), degrees: -75, power: 24 },
    Machine { kind: :magnet, at: vec2(80, 33), degrees: 100, power: 80 },
    Machine { kind: :magnet, at: vec2(59, 52), degrees: -143, power: 100 },
    Machine { kind: :jet, at: vec2(69, 40), degrees: 152, power: 86 },
  ])

  for _ in 0..10 * 60 {
    plant.step()
    expect plant.stock.scraps.count(scrap => not (scrap.body.at.y <= 92.2)) == 0
  }
}

test "the conveyor doesn't drag scraps through a divider that slopes down into it" {
  var plant = new_line(:tins, [
    Machine { kind: :divider, at: vec2(56, 23), degrees: each(20, 30), power: 70 },
  ])
  plant.run_for(6.0)
  expect plant.stock.scraps.count(scrap => scrap.body.at.x > 45) > 100
  expect plant.stock.scraps.count(scrap => scrap.body.at.x > 62) == 0
}

// Delivers a scrap, and sets it loose just as it is. Only this file may edit a plant's stock.
pub fn set_loose(edit plant: Plant, scrap: Scrap) {
  plant.stock.deliver(scrap.mix())
  expect plant.stock.shred(scrap)
}

// Takes the first part of a step, and stops before the shredder can cut what was freed.
pub fn begin_step(edit plant: Plant) { plant.pass_time() }

// A plant that has one clump in it, and takes no deliveries.
fn with_clump(bays: [Material?; 5], at: Vec2, velocity: Vec2) -> Plant {
  var plant = plain_line([], bays)
  set_loose(edit plant, Scrap { ..labeled_curl, body: Body { at, velocity } })
  plant
}

test "a scrap that flies underneath a bin isn't put in it" {
  // The bin's left side is at 81.8, and ends at 82.
  var plant = with_clump(steel_bin_only, vec2(80, 83), vec2(each(60, 90), 10))
  plant.run_for(0.5)
  expect plant.stock.scraps.size == 1 and plant.stock.bin(:steel) == Mix {}
}

test "both halves of a clump stay in the bin that it breaks in, however near the floor" {
  for tenths in 0..60 {
    var plant = with_clump(steel_bin_only, vec2(108.5, 75 + F32(tenths) / 10), vec2(60, 100))
    plant.run_for(0.5)
    expect plant.stock.bin(:steel) == Mix { steel: 9, paper: 2 }
  }
}

test "a scrap that's dropped over a bin lands in that one, and over a gap in none" {
  bays: [Material?; 5] = [:glass, :aluminum, none, :paper, :plastic]
  (x, lands_in) = each(
    (F32(21), some(Material.glass)),
    (46, :glass),
    (49.2, none),
    (52, :aluminum),
    (77, :aluminum),
    (96, none),
    (115, :paper),
    (139, :paper),
    (146, :plastic),
    (171, :plastic),
  )

  var plant = with_clump(bays, vec2(x, 60), vec2(0, each(0, 120)))
  plant.run_for(1.5)
  for wanted in Material.all {
    expect plant.stock.bin(wanted).total() == if wanted == lands_in { 11 } else { 0 }
  }
}

// Whether a clump that's thrown from a place is in two pieces a fifth of a second later.
fn is_broken_by(machines: [Machine], at: Vec2, velocity: Vec2) -> Bool {
  var plant = with_clump(steel_bin_only, at, velocity)
  plant.install(machines)
  plant.run_for(0.2)
  expect plant.stock.bin(:steel) == Mix {} and plant.sparks.size == plant.stock.scraps.size - 1
  plant.stock.scraps.size == 2
}

test "a clump breaks when it hits a divider, a rotor or a bin's side, but not at a light touch" {
  speed = F32(each(2, 9, 11, 120))
  breaks = speed > 10
  divider = Machine { kind: :divider, at: vec2(120, 40), degrees: 90 }
  rotor = Machine { kind: :rotor, at: vec2(122.6, 40), degrees: 90, power: 10 }

  // Each starts a twentieth of a unit away.
  expect is_broken_by([divider], vec2(118.95, 38), vec2(speed, 0)) == breaks
  expect is_broken_by([], vec2(80.95, 70), vec2(speed, 0)) == breaks
  expect is_broken_by([rotor], vec2(118.95, 40), vec2(speed, 0)) == breaks
}

test "a clump that only grazes a divider stays whole, however fast it's going" {
  divider = Machine { kind: :divider, at: vec2(120, 40), degrees: 90, power: 100 }
  expect not is_broken_by([divider], vec2(118.9, 30), vec2(5, 100))
}

test "the belts, a magnet's drum, the walls and the ceiling are too soft to break a clump" {
  magnet = Machine { kind: :magnet, at: vec2(140, 40), power: 100 }
  (at, velocity) = each(
    (vec2(40, 18), vec2(0, 120)),
    (vec2(60, 85), vec2(0, 120)),
    (vec2(130, 40), vec2(120, 0)),
    (vec2(170, 20), vec2(120, 0)),
    (vec2(22, 50), vec2(-120, 0)),
    (vec2(100, 5), vec2(0, -120)),
  )

  expect not is_broken_by([magnet], at, velocity)
}

// The proof that no scrap passes a wall says nothing of a place that isn't a number.
test "every scrap keeps a real place in the hall while machines are moved into the stream" (
  shift: Shift,
  first: Placings,
  second: Placings,
) {
  set_time_limit(480s)
  var plant = new_line(shift, [])
  for placings in [first, second] {
    plant.install(machines_of(placings))
    for _ in 0..4 * 60 {
      plant.step()
      expect plant.stock.scraps.all(scrap => is_in_hall(scrap.body.at))
    }
  }
}

test "a machine that's put down exactly on a scrap doesn't lose it" (kind: machines.Kind) {
  var plant = with_clump([none; 5], vec2(100, 40), Vec2.zero())
  plant.install([Machine { kind, at: vec2(100, 40), power: 100 }])
  plant.run_for(2.0)
  expect plant.stock.scraps.all(scrap => is_in_hall(scrap.body.at))
}

test "every bale is unloaded at the end of its trip, and not before" {
  goods: List<Goods> = if each(true, false) { [:tin] } else { [:tin, :glass_bottle] }
  var plant = plain_line(goods, steel_bin_only), unloaded = 0
  for _ in 0..30 * 60 {
    under_way = copy plant.stock.bales
    plant.step()
    for bale in under_way {
      has_arrived = bale.trip.ends_at() <= plant.time
      expect plant.stock.bales.has(bale) == not has_arrived
      if has_arrived { unloaded += 1 }
    }
  }

  expect unloaded >= 3
}
