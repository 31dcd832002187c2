// What a line is set up to sort.
import shading { Vec2 }
import ./hall { Bay }
import ./materials { Material }
import ./shredder { Goods }
import ./surfaces { Surface }

// What comes in, and which material's bin stands in each bay.
pub data Order { goods: List<Goods>, clumping: F64, bays: [Material?; 5] }

// The belts and the bins' sides, which scraps meet whatever machines are up.
pub fn Order.fixtures(self) -> List<Surface> {
  var fixtures: List<Surface> = [hall.conveyor, hall.return_belt]
  for (bay, _) in @bins() { fixtures.extend(hall.bin_sides(bay)) }
  fixtures
}

pub fn Order.bins(self) -> List<(Bay, Material)> {
  claim every bin in result { @bays[bin.0] == bin.1 }
  claim every bay: Bay {
    if @bays[bay] is some(wanted) { result.has((bay, wanted)) }
  }

  var bins = List<(Bay, Material)>()
  for bay, wanted in @bays {
    if wanted is some(material) { bins.push((bay, material)) }
  }

  bins
}

// Whose bin a place is in.
pub spec fn Order.bin_at(self, at: Vec2) -> Material? { @bays[try hall.bay_at(at)] }
