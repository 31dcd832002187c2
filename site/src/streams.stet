// The rows of the Streams table, which say where each material went.
import fields
import ./materials { Material, Mix }
import ./orders { Order }
import ./tally { Tally }

// `to_bins` has the grams of this material that each material's bin caught. Only a trial's result
// counts what's `held_up`.
pub data Stream { material: Material, to_bins: List<Size>, round_again: Size, held_up: Size = 0 }
  where to_bins.size == 5

pub Stream is fields.Fields

// A row for each material that's delivered, in the order of the scales.
pub fn rows(tally: Tally, order: Order, held_up: Mix = Mix {}) -> List<Stream> {
  claim result.map(row => row.material)
    == Material.all.filter(material => order.goods.any(goods => goods.material == material))
  claim every row in result {
    row.is_true_of(tally) and row.held_up == held_up.grams(row.material)
  }

  Material.all
    .filter(material => order.goods.any(goods => goods.material == material))
    .map(material => Stream {
      material,
      to_bins: tally.bins.map(bin => bin.grams(material)),
      round_again: tally.round_again.grams(material),
      held_up: held_up.grams(material),
    })
}

// Whether each figure is in its own column.
pub spec fn Stream.is_true_of(self, tally: Tally) -> Bool {
  @round_again == tally.round_again.grams(@material)
    and every wanted: Material { @to_bin(wanted) == tally.bin(wanted).grams(@material) }
}

pub fn Stream.to_bin(self, wanted: Material) -> Size { @to_bins[Int(wanted)] }

pub fn Stream.total(self) -> Int { @to_bins.sum(grams => Int(grams)) + @round_again + @held_up }

// The share that reached its own bin, in tenths of a percent and rounded down.
pub fn Stream.recovery(self) -> Int? {
  spec own = @to_bin(@material)
  spec lost = @round_again
    + @held_up
    + Material.all.sum(wanted => if wanted == @material { 0 } else { @to_bin(wanted) })

  claim (result is none) == (own + lost == 0)
  claim if result is some(tenths) {
    0 <= tenths <= 1000 and tenths * (own + lost) <= 1000 * own < (tenths + 1) * (own + lost)
  }

  // A line that loses even one gram is never called perfect.
  claim if lost > 0 { result != 1000 }

  total = @total()
  if total == 0 { none } else { Int(@to_bin(@material)) * 1000 / total }
}
