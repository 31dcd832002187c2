import ./materials { Mix }
import ./scraps { Piece, Scrap }
import ./trips { Trip }

test "each gram is entered in the column for where it is" {
  var stock = Stock()
  stock.deliver(Mix { glass: 100, paper: 7 })
  for grams in [1, 2, 4, 8] {
    expect stock.shred(Scrap { piece: Piece { material: :glass, shape: :shard, grams } })
  }

  // The pieces of 8 and then of 4 grams are baled, and the first of those bales is shipped.
  for index in [3, 2] {
    stock.collect(index, :glass)
    stock.press(:glass, Trip { bay: 0, way: :out, pressed_at: 0.0, dropped_at: 0.0 })
  }

  stock.unload(0)
  stock.collect(1, :paper)
  expect entry(stock, :glass) == Entry {
    material: :glass,
    delivered: 100,
    in_shredder: 85,
    loose: 1,
    in_bins: 2,
    in_bales: 4,
    shipped: 8,
  }
}
