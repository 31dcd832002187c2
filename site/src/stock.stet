// All the waste in the plant, and every way in which it passes from one place to the next. Other
// modules can't write a Stock's fields, so its rules hold whatever they do.
import ./body { Body }
import ./grading { is_dirty, is_pure_enough }
import ./hall
import ./materials { Material, Mix }
import ./scraps { Scrap }
import ./stated
import ./tally { Tally }
import ./trips { Trip }

pub data Bale { wanted: Material, mix: Mix, trip: Trip }

pub fn Bale.is_accepted(self) -> Bool { @trip.way == :out }

pub data Pile { wanted: Material, mix: Mix }

// `scraps` are loose, on a belt or in the air. `bins` has one Mix for each material's bin, and
// `bales` are on their way from the presses. `shipped` has what each material's buyer has received.
// `tally` counts from when the line started. `pressed` lists every bale since then, and `tipped`
// every pile that was tipped out, for proofs alone.
pub type Stock {
  pub readonly delivered: Mix = Mix {},
  pub readonly hopper: Mix = Mix {},
  pub readonly scraps: List<Scrap> = [],
  pub readonly bins: List<Mix>,
  pub readonly bales: List<Bale> = [],
  pub readonly shipped: List<Mix>,
  pub readonly tally: Tally = Tally {},
  pub readonly bales_refused: Int = 0,
  pub readonly pressed: ProofOnly<List<Bale>> = proof_only([]),
  pub readonly tipped: ProofOnly<List<Pile>> = proof_only([]),
} where bins.size == 5 and shipped.size == 5
  // Every gram of every material that was delivered is in exactly one place.
  claim every material: Material {
    @delivered.grams(material)
      == @hopper.grams(material)
        + @scraps.sum(scrap => scrap.grams(material))
        + @bins.sum(bin => bin.grams(material))
        + @bales.sum(bale => bale.mix.grams(material))
        + @shipped.sum(sold => sold.grams(material))
  }
  // A bale is accepted if it's pure enough, and not otherwise.
  claim every bale in @bales { bale.is_accepted() == is_pure_enough(bale.mix, bale.wanted) }
  // No buyer ever ends up with a load that's over the limit.
  claim every wanted: Material {
    @shipped[Int(wanted)] == Mix {} or is_pure_enough(@shipped[Int(wanted)], wanted)
  }
  // Each gram that's caught is counted once: a bin's count is what it holds, what it has pressed
  // and what has been tipped out of it.
  claim every wanted: Material {
    every material: Material {
      @tally.bin(wanted).grams(material)
        == @bins[Int(wanted)].grams(material)
          + @pressed.sum(bale => if bale.wanted == wanted { bale.mix.grams(material) } else { 0 })
          + @tipped.sum(pile => if pile.wanted == wanted { pile.mix.grams(material) } else { 0 })
    }
  }
  // No pile that would have made a good bale is ever tipped out.
  claim every pile in @tipped { not is_pure_enough(pile.mix, pile.wanted) }
  // A dirty bale counts as refused from when it's pressed.
  claim @bales_refused == @pressed.count(bale => not is_pure_enough(bale.mix, bale.wanted))

pub fn Stock.new() -> Stock {
  claim result.delivered == Mix {}
  claim result.tally == Tally {} and result.pressed.is_empty() and result.tipped.is_empty()

  Stock { bins: List.filled(5, Mix {}), shipped: List.filled(5, Mix {}) }
}

pub fn Stock.bin(self, wanted: Material) -> Mix { @bins[Int(wanted)] }

pub spec fn Stock.starts_with(self, scraps: [Scrap]) -> Bool {
  scraps.size <= @scraps.size and identical(@scraps[..scraps.size], scraps)
}

// This is the only method that changes how much waste there is.
pub fn Stock.deliver(edit self, load: Mix) {
  claim every material: Material {
    @delivered.grams(material) == old @delivered.grams(material) + load.grams(material)
  }

  @delivered.add(load)
  @hopper.add(load)
}

// Cuts a scrap out of what's in the hopper. Returns false if there isn't enough there.
pub fn Stock.shred(edit self, take scrap: Scrap) -> Bool {
  claim @delivered == old @delivered
  claim result == old @hopper.holds(scrap.mix())
  claim identical(@scraps, if result { old @scraps + [scrap] } else { old @scraps })

  mix = scrap.mix()
  if not @hopper.holds(mix) { return false }
  @hopper.remove(mix)
  @scraps.push(scrap)
  true
}

// Marks the scrap at `index` as followed, and takes the mark off any other.
pub fn Stock.mark_followed(edit self, index: Size?) {
  claim @is_marked_from(old self, index)

  for place, edit scrap in @scraps { scrap.is_followed = index == place }
}

// Whether just the scrap at `index` is followed, and all else is as it was.
pub spec fn Stock.is_marked_from(self, before: Stock, index: Size?) -> Bool {
  identical(self, Stock { ..before, scraps: @scraps })
    and @scraps.size == before.scraps.size
    and every place, scrap in before.scraps {
      identical(@scraps[place], Scrap { ..scrap, is_followed: index == place })
    }
}

// Counts one step of the line's time for each loose scrap.
pub fn Stock.age_scraps(edit self) {
  claim identical(self, Stock { ..old self, scraps: @scraps })
  claim identical(@scraps, (old @scraps).map(scrap => Scrap {
    ..scrap,
    loose_steps: scrap.loose_steps + 1,
    lap_steps: scrap.lap_steps + 1,
  }))

  for edit scrap in @scraps {
    scrap.loose_steps += 1
    scrap.lap_steps += 1
  }
}

// Sends each scrap that has been loose for `limit` steps back to the hopper, and counts it as going
// round again.
pub fn Stock.free(edit self, limit: Int) {
  claim identical(@scraps, (old @scraps).filter(scrap => scrap.loose_steps < limit))
  claim every material: Material {
    freed =
      (old @scraps).sum(scrap => if scrap.loose_steps < limit { 0 } else { scrap.grams(material) })
    @hopper.grams(material) == old @hopper.grams(material) + freed
      and @tally.round_again.grams(material) == old @tally.round_again.grams(material) + freed
  }

  // It puts nothing in a bin, so it sorts nothing for the visitor.
  claim identical(self, Stock { ..old self, scraps: @scraps, hopper: @hopper, tally: @tally })
  claim @tally.bins == old @tally.bins

  var freed = Mix {}
  for scrap in @scraps {
    if scrap.loose_steps >= limit { freed.add(scrap.mix()) }
  }

  prove every material: Material {
    @scraps.filter(scrap => scrap.loose_steps < limit).sum(scrap => scrap.grams(material))
        + freed.grams(material)
      == @scraps.sum(scrap => scrap.grams(material))
  }

  @scraps.retain(scrap => scrap.loose_steps < limit)
  @hopper.add(freed)
  @tally.round_again.add(freed)
}

// Flight, belts and the lift all come down to this, so none of them can change a weight.
pub fn Stock.move(edit self, index: Size, body: Body) {
  require index < @scraps.size
  claim @delivered == old @delivered

  // A move counts each piece as going round again just when it passes the left wall into the lift.
  spec moved = old @scraps[index]
  spec enters_lift = moved.body.at.x >= stated.left_wall and body.at.x < stated.left_wall
  claim every material: Material {
    @tally.round_again.grams(material)
      == old @tally.round_again.grams(material)
        + (if enters_lift { moved.grams(material) } else { 0 })
  }

  if body.at.x < hall.left_wall <= @scraps[index].body.at.x {
    @tally.round_again.add(@scraps[index].mix())
    @scraps[index].lap_steps = 0
  }

  @scraps[index].body = body
}

// Breaks a scrap, if it's one that breaks. The second fragment is added at the end of the list,
// with the body `flung`. Whoever was following the scrap now follows the first.
pub fn Stock.break_up(edit self, index: Size, flung: Body) -> Bool {
  require index < @scraps.size
  claim @delivered == old @delivered

  (first, second) = @scraps[index].fragments() else return false
  @scraps[index] = Scrap { ..@scraps[index], piece: first, stuck: none }
  @scraps.push(Scrap { ..@scraps[index], piece: second, body: flung, is_followed: false })
  true
}

// Drops a scrap in a bin. The last scrap in the list takes its place.
pub fn Stock.collect(edit self, index: Size, wanted: Material) {
  require index < @scraps.size
  claim @delivered == old @delivered
  claim every material: Material {
    @bin(wanted).grams(material)
      == old @bin(wanted).grams(material) + old @scraps[index].grams(material)
  }

  claim every other: Material { other == wanted or @bin(other) == old @bin(other) }

  mix = @scraps.swap_remove(index).mix()
  @bins[Int(wanted)].add(mix)
  @tally.bins[Int(wanted)].add(mix)
}

// Presses all that's in a bin into a bale. Its trip has to lead where its grade says.
pub fn Stock.press(edit self, wanted: Material, trip: Trip) {
  proved require (trip.way == :out) == is_pure_enough(@bin(wanted), wanted)
  claim @delivered == old @delivered
  claim @bin(wanted) == Mix {} and @bales.size == old @bales.size + 1
  claim @bales[@bales.size - 1].mix == old @bin(wanted)
  claim @bales[@bales.size - 1].wanted == wanted
  claim identical(@pressed, old @pressed + [@bales[@bales.size - 1]])

  mix = replace(edit @bins[Int(wanted)], Mix {})
  bale = Bale { wanted, mix, trip }
  if not bale.is_accepted() { @bales_refused += 1 }
  @bales.push(bale)
  @pressed = proof_only(@pressed + [bale])
}

// Tips every dirty pile into the hopper, and returns their weight.
pub fn Stock.tip_out(edit self) -> Int {
  claim @is_tipped_from(old self) and result == @hopper.total() - old @hopper.total()
  claim (result == 0) == every wanted: Material { not is_dirty(old @bin(wanted), wanted) }
  claim if result == 0 { identical(self, old self) }

  var grams = 0
  for index, wanted in Material.all {
    invariant every other: Material {
      pile = old @bin(other)
      @bin(other) == (if Int(other) < index and is_dirty(pile, other) { Mix {} } else { pile })
    }

    invariant every other in Material.all[..index] {
      grams > 0 or not is_dirty(old @bin(other), other)
    }

    invariant grams >= 0 and if grams == 0 { identical(self, old self) }

    if not is_dirty(@bin(wanted), wanted) { continue }
    mix = replace(edit @bins[Int(wanted)], Mix {})
    @hopper.add(mix)
    @tipped = proof_only(@tipped + [Pile { wanted, mix }])
    grams += mix.total()
  }

  grams
}

// Whether just the dirty piles have gone, whole, to the hopper, and all else is as it was.
pub spec fn Stock.is_tipped_from(self, before: Stock) -> Bool {
  (every wanted: Material {
    @bin(wanted) == (if is_dirty(before.bin(wanted), wanted) { Mix {} } else { before.bin(wanted) })
  })
    and (every material: Material {
      @hopper.grams(material) + @bins.sum(bin => bin.grams(material))
        == before.hopper.grams(material) + before.bins.sum(bin => bin.grams(material))
    })
    and identical(self, Stock { ..before, bins: @bins, hopper: @hopper, tipped: @tipped })
}

// Ends a bale's journey. An accepted one goes to its buyer, and any other back into the shredder.
pub fn Stock.unload(edit self, index: Size) {
  require index < @bales.size
  spec unloaded = old @bales[index]
  claim @delivered == old @delivered
  claim every material: Material {
    if unloaded.is_accepted() {
      @shipped[Int(unloaded.wanted)].grams(material)
        == (old @shipped)[Int(unloaded.wanted)].grams(material) + unloaded.mix.grams(material)
    } else {
      @hopper.grams(material) == old @hopper.grams(material) + unloaded.mix.grams(material)
    }
  }

  bale = @bales.swap_remove(index)
  if bale.is_accepted() { @shipped[Int(bale.wanted)].add(bale.mix) } else { @hopper.add(bale.mix) }
}
