// How a bale is judged. Its contamination is the share of its weight that doesn't belong in its
// bin.
import ./materials { Material, Mix }

pub const limit_percent = 5

// The contamination in tenths of a percent, which is what a gauge shows. It's rounded down, so a
// reading is below the limit just when the true share is. An empty bin reads zero.
pub fn contamination(mix: Mix, wanted: Material) -> Int {
  spec foreign = Material.all.sum(other => if other == wanted { 0 } else { mix.grams(other) })

  claim 0 <= result <= 1000
  claim if mix.total() > 0 {
    result * mix.total() <= 1000 * foreign < (result + 1) * mix.total()
  }

  total = mix.total()
  if total == 0 { return 0 }
  (total - mix.grams(wanted)) * 1000 / total
}

// The heaviest material that doesn't belong, if there's any. A tie goes to the first on the scales.
pub fn heaviest_foreign(mix: Mix, wanted: Material) -> Material? {
  claim (result is none) == (mix.total() == mix.grams(wanted))
  claim if result is some(named) {
    named != wanted and every other: Material {
      other == wanted
        or mix.grams(other) < mix.grams(named)
        or (mix.grams(other) == mix.grams(named) and Int(named) <= Int(other))
    }
  }

  Material.all
    .filter(other => other != wanted and mix.grams(other) > 0)
    .min_by(other => (-Int(mix.grams(other)), Int(other)))
}

pub fn is_acceptable(mix: Mix, wanted: Material) -> Bool {
  claim result == is_pure_enough(mix, wanted)

  mix.total() > 0 and contamination(mix, wanted) < limit_percent * 10
}

// Whether a bin that holds this pile is dirty, so that its gauge warns and Tip out empties it.
pub fn is_dirty(pile: Mix, wanted: Material) -> Bool {
  spec foreign = Material.all.sum(other => if other == wanted { 0 } else { pile.grams(other) })
  claim result == (pile.total() > 0 and 100 * foreign >= 5 * pile.total())

  pile.total() > 0 and not is_acceptable(pile, wanted)
}

// The same rule as a buyer would put it, with no gauge and no rounding: more than 95% of the weight
// is what they ordered.
pub spec fn is_pure_enough(mix: Mix, wanted: Material) -> Bool {
  100 * mix.grams(wanted) > 95 * mix.total()
}
