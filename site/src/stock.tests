import shading { vec2 }
import ./test_helpers/samples { labeled_curl, paper_label, steel_curl }

const trip = Trip { bay: 0, way: :out, pressed_at: 0.0, dropped_at: 3.0 }

pub fn with_labeled_tin() -> Stock {
  var stock = Stock()
  stock.deliver(Mix { steel: 10, paper: 2 })
  expect stock.shred(labeled_curl)
  stock
}

test "the shredder can't cut more than is in the hopper" {
  var stock = with_labeled_tin()
  expect not stock.shred(Scrap { piece: steel_curl })
  expect stock.hopper == Mix { steel: 1 } and stock.scraps.size == 1
}

test "a clump that's baled whole is refused, and goes back to the shredder" {
  var stock = with_labeled_tin()
  stock.collect(0, :steel)
  expect not grading.is_acceptable(stock.bin(:steel), :steel)
  stock.press(:steel, Trip { ..trip, way: :back })
  stock.unload(0)
  expect stock.hopper == Mix { steel: 10, paper: 2 }
  expect stock.shipped.all(sold => sold == Mix {})
}

test "a clump that's broken first makes a bale that's shipped" {
  var stock = with_labeled_tin()
  expect stock.break_up(0, Body {})
  expect not stock.break_up(0, Body {})
  stock.collect(0, :steel)
  stock.press(:steel, trip)
  stock.unload(0)
  expect stock.shipped[Int(Material.steel)] == Mix { steel: 9 }
  expect stock.scraps.map(scrap => scrap.piece) == [paper_label]
}

test "a clump goes round again each time that it enters the lift, piece by piece" {
  var stock = with_labeled_tin()
  for lap in 1..=2 {
    for at in [vec2(18, 90), vec2(17.9, 90), vec2(9, 50), vec2(17, 10), vec2(19, 10)] {
      stock.move(0, Body { at })
    }

    expect stock.tally == Tally { round_again: Mix { steel: 9 * lap, paper: 2 * lap } }
  }
}

test "a refused bale's ride isn't counted, but its scraps are when they're caught again" {
  var stock = with_labeled_tin()
  stock.collect(0, :steel)
  once = copy stock.tally
  expect once.bin(:steel) == Mix { steel: 9, paper: 2 }
  stock.press(:steel, Trip { ..trip, way: :back })
  stock.unload(0)
  expect stock.shred(Scrap { piece: steel_curl })
  expect stock.tally == once
  stock.collect(0, :steel)
  expect stock.tally.bin(:steel) == Mix { steel: 18, paper: 2 }
}
