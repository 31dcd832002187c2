import ./scraps { Piece }

const steel_curl = Piece { material: :steel, shape: :curl, grams: 9 }
const label = Piece { material: :paper, shape: :strip, grams: 2 }
const trip = Trip { bay: 0, way: :out, pressed_at: 0.0, dropped_at: 3.0 }

fn with_labeled_tin() -> Stock {
  var stock = Stock()
  stock.deliver(Mix { steel: 10, paper: 2 })
  expect stock.shred(Scrap { piece: steel_curl, stuck: label })
  stock
}

test "the shredder can't cut more than is in the hopper" {
  var stock = with_labeled_tin()
  expect not stock.shred(Scrap { piece: steel_curl })
  expect stock.hopper == Mix { steel: 1 } and stock.scraps.size == 1
}

test "a clump that's baled whole is refused, and goes back to the shredder" {
  var stock = with_labeled_tin()
  stock.collect(0, :steel)
  expect not grading.is_acceptable(stock.bin(:steel), :steel)
  stock.press(:steel, Trip { ..trip, way: :back })
  stock.unload(0)
  expect stock.hopper == Mix { steel: 10, paper: 2 }
  expect stock.shipped.all(sold => sold == Mix {})
}

test "a clump that's broken first makes a bale that's shipped" {
  var stock = with_labeled_tin()
  expect stock.break_up(0, Body {})
  expect not stock.break_up(0, Body {})
  stock.collect(0, :steel)
  stock.press(:steel, trip)
  stock.unload(0)
  expect stock.shipped[Int(Material.steel)] == Mix { steel: 9 }
  expect stock.scraps.map(scrap => scrap.piece) == [label]
}
