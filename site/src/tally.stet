// A count of where scraps have gone.
import ./materials { Material, Mix }

// `bins` has what each material's bin has caught. `round_again` has what has entered the lift, and
// what has been freed for staying loose too long.
pub data Tally { bins: [Mix; 5] = [Mix {}; 5], round_again: Mix = Mix {} }

pub fn Tally.bin(self, wanted: Material) -> Mix { @bins[Int(wanted)] }

// What has been counted since the same tally stood at `earlier`.
pub fn Tally.since(self, earlier: Tally) -> Tally {
  claim every material: Material {
    result.round_again.grams(material)
        == @round_again.grams(material) - earlier.round_again.grams(material)
      and every wanted: Material {
        result.bin(wanted).grams(material)
          == @bin(wanted).grams(material) - earlier.bin(wanted).grams(material)
      }
  }

  var gained = Tally { round_again: gain(earlier.round_again, @round_again) }
  for index, bin in @bins { gained.bins[index] = gain(earlier.bins[index], bin) }
  gained
}

fn gain(earlier: Mix, take later: Mix) -> Mix {
  require later.holds(earlier)

  var gained = later
  gained.remove(earlier)
  gained
}
