fn stock_after(goods: List<Goods>, clumping: F64, seconds: Size) -> Stock {
  var shredder = Shredder(goods, clumping, 7), stock = Stock()
  for _ in 0..seconds * 60 { shredder.step(edit stock, 1.0 / 60.0) }
  stock
}

test "only what's delivered is shredded, and into each of its shapes" {
  stock = stock_after([:letters, :drink_can], 0.0, 5)
  shapes = Set.of(stock.scraps.map(scrap => scrap.piece.shape))
  expect shapes.size == 4 and [Shape.strip, :wad, :curl, :foil].all(shape => shapes.has(shape))
  expect stock.scraps.all(
    scrap => scrap.piece.material is :paper | :aluminum and scrap.stuck is none
  )
}

test "a clump is always of two different materials" {
  clumps = stock_after([:letters, :tin], 0.5, 5).scraps.filter(scrap => scrap.stuck is not none)
  expect clumps.size > 60
  expect clumps.all(clump => clump.stuck?.material != clump.piece.material)
}

test "when nothing leaves the line, the shredder and then the deliveries wait" {
  (full, later) = (stock_after([:tin], 0.0, 30), stock_after([:tin], 0.0, 40))
  expect full.scraps.size == most_scraps
  expect later.delivered == full.delivered
}

test "a shredder at the limit is said to wait only if it has something to cut" {
  spare_grams = each(0, 1)
  var shredder = Shredder([], 0.0, 7), stock = Stock()
  stock.deliver(Mix { paper: most_scraps + spare_grams })
  for _ in 0..most_scraps {
    expect stock.shred(Scrap { piece: Piece { material: :paper, shape: :strip, grams: 1 } })
  }

  expect shredder.step(edit stock, 1.0 / 60.0) == (spare_grams > 0)
}

test "each tin is counted once, at its own weight, as it reaches the rollers" {
  var shredder = Shredder([:tin], 0.0, 7), stock = Stock(), landed = 0
  for _ in 0..5 * 60 {
    lowest = shredder.arrivals.first()?.progress else 0
    shredder.step(edit stock, 1.0 / 60.0)
    if (shredder.arrivals.first()?.progress else 0) < lowest {
      expect lowest > 0.97
      landed += 1
    }

    expect stock.delivered == Mix { steel: 190 * landed }
  }

  expect landed > 20
}

test "steel leaves the shredder at every height in the heap, as glass does" {
  scraps = stock_after([:tin, :glass_bottle], 0.0, 5).scraps
  material = each(Material.steel, :glass)
  perches = scraps.filter(scrap => scrap.piece.material == material).map(scrap => scrap.body.perch)
  expect perches.all(perch => 0.4 <= perch <= 2.2)
  for low in [F32(0.4), 0.7, 1.0, 1.3, 1.6, 1.9] {
    expect perches.any(perch => low < perch < low + 0.3)
  }
}

// How the first scraps set off from a hopper that has plenty of each of these.
fn bodies_from(materials: [Material], clumping: F64, seed: Int) -> List<Body> {
  var shredder = Shredder([], clumping, seed), stock = Stock()
  for material in materials { stock.deliver(Mix.only(material, 10_000)) }
  for _ in 0..100 { shredder.step(edit stock, 1.0 / 60.0) }
  stock.scraps.map(scrap => scrap.body)
}

// The claims can't see an edit that loads the dice for one material.
test "whatever is in the hopper, the same seed gives exactly the same motions" (seed: Int) {
  clumping = each(0.0, 0.6)
  mixed = bodies_from(Material.all, clumping, seed)
  expect mixed.size == 200
  for material in Material.all { expect bodies_from([material], clumping, seed) == mixed }
}

// Nor can they see one that picks the material to suit the motion.
test "each material has its fair share of the high values of each part of the motion" {
  scraps = stock_after(Goods.all, each(0.0, 0.6), 30).scraps
  parts = scraps.map(scrap => {
    Body { at, velocity, angle, spin, perch } = scrap.body
    [at.x, velocity.x, velocity.y, angle, spin, perch]
  })

  for part in 0..6 {
    median = parts.map(values => values[part]).sorted()[scraps.size / 2]
    for material in Material.all {
      var (all, high) = (0, 0)
      for index, scrap in scraps {
        if scrap.piece.material != material { continue }
        all += 1
        if parts[index][part] > median { high += 1 }
      }

      expect all > 100 and all * 4 / 10 < high < all * 6 / 10
    }
  }
}
