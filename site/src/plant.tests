import shading { vec2 }
import ./materials { Mix }
import ./shifts { Shift }

// With no machines, heavy scraps fall into the middle bay.
fn run(goods: List<Goods>, middle_bin: Material?, seconds: F64) -> Plant {
  var plant = Plant(Order { goods, clumping: 0.0, bays: [none, none, middle_bin, none, none] }, 1)
  plant.run_for(seconds)
  plant
}

test "a stream of one material is baled, shipped and stacked" {
  plant = run([:tin], :steel, 20.0)
  shipped = plant.stock.shipped[Int(Material.steel)]
  expect plant.stack.size >= 2
  expect plant.stack.all(bale => bale.mix.steel >= 3000 and bale.is_accepted())
  expect shipped == Mix { steel: plant.stack.sum(bale => bale.mix.steel) }
}

test "a mixed stream is baled, but every bale goes back" {
  plant = run([:tin, :glass_bottle], :steel, 20.0)
  expect plant.stock.bales.size > 0
  expect plant.stock.bales.all(bale => not bale.is_accepted())
  expect plant.stack.is_empty() and plant.stock.shipped.all(sold => sold == Mix {})
}

test "with no bin to catch them, scraps go round again" {
  plant = run([:tin], none, 15.0)
  expect plant.stock.bins.all(bin => bin == Mix {})
  expect plant.stock.scraps.count(scrap => scrap.body.at.x < hall.left_wall) > 100
}

test "clumps come apart on a divider, and not in the open air" {
  var open = Plant(Order { goods: [:tin, :letters], clumping: 1.0, bays: [none; 5] }, 1)
  var struck = copy open
  struck.install([Machine { kind: :divider, at: vec2(85, 40), degrees: -20, power: 100 }])
  open.run_for(6.0)
  struck.run_for(6.0)
  expect open.sparks.is_empty() and struck.sparks.size > 5
  expect struck.stock.scraps.size > open.stock.scraps.size + 30
}

test "a followed scrap stays the same one while others leave, until it lands" {
  var plant = run([:tin, :glass_bottle], :steel, 6.0)
  plant.follow(vec2(150, 20))
  expect plant.followed_scrap() is none

  plant.follow(hall.shredder)
  picked = plant.followed_scrap() else panic("there are scraps under the shredder")
  var last = picked
  while plant.followed_scrap() is some(scrap) {
    expect scrap.piece == picked.piece and scrap.body.perch == picked.body.perch
    last = scrap
    plant.step()
  }

  expect hall.bay_at(last.body.at) == 2
}

test "no scrap sinks through the return belt at the mouth of the lift" {
  var plant = Plant(Shift.clumps.job().order, 5)
  plant.install([
    Machine { kind: :divider, at: vec2(104, 42), degrees: 107, power: 16 },
    Machine { kind: :divider, at: vec2(90, 45), degrees: -137, power: 100 },
    Machine { kind: :divider, at: vec2(22, 19), degrees: -75, power: 24 },
    Machine { kind: :magnet, at: vec2(80, 33), degrees: 100, power: 80 },
    Machine { kind: :magnet, at: vec2(59, 52), degrees: -143, power: 100 },
    Machine { kind: :jet, at: vec2(69, 40), degrees: 152, power: 86 },
  ])

  for _ in 0..10 * 60 {
    plant.step()
    expect plant.stock.scraps.count(scrap => not (scrap.body.at.y <= 92.2)) == 0
  }
}
