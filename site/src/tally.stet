// A count of where scraps have gone.
import ./materials { Material, Mix }

// `bins` has what each material's bin has caught, and `round_again` what has entered the lift.
pub data Tally { bins: [Mix; 5] = [Mix {}; 5], round_again: Mix = Mix {} }

pub fn Tally.bin(self, wanted: Material) -> Mix { @bins[Int(wanted)] }
