// Where each material's weight is now. Each figure is counted by itself, and none is a remainder.
import fields
import ./materials { Material }
import ./stock { Stock }

pub data Entry {
  material: Material,
  delivered: Int,
  in_shredder: Int,
  loose: Int,
  in_bins: Int,
  in_bales: Int,
  shipped: Int,
}

pub Entry is fields.Fields

// Whether each figure is in its own column.
pub spec fn Entry.is_true_of(self, stock: Stock) -> Bool {
  @delivered == stock.delivered.grams(@material)
    and @in_shredder == stock.hopper.grams(@material)
    and @loose == stock.scraps.sum(scrap => scrap.grams(@material))
    and @in_bins == stock.bins.sum(bin => bin.grams(@material))
    and @in_bales == stock.bales.sum(bale => bale.mix.grams(@material))
    and @shipped == stock.shipped.sum(sold => sold.grams(@material))
}

pub fn entry(stock: Stock, material: Material) -> Entry {
  claim result.material == material and result.is_true_of(stock)
  claim result.delivered
    == result.in_shredder + result.loose + result.in_bins + result.in_bales + result.shipped

  var loose = 0
  for scrap in stock.scraps { loose += scrap.mix().grams(material) }

  Entry {
    material,
    delivered: stock.delivered.grams(material),
    in_shredder: stock.hopper.grams(material),
    loose,
    in_bins: stock.bins.sum(bin => bin.grams(material)),
    in_bales: stock.bales.sum(bale => bale.mix.grams(material)),
    shipped: stock.shipped.sum(sold => sold.grams(material)),
  }
}
