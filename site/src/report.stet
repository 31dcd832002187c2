// The figures that the page shows beside the picture.
import ./grading
import ./hall { Bay }
import ./ledger
import ./materials { Material }
import ./plant { Plant }
import ./streams { Stream }

// A full line lets the shredder cut in fits and starts, so it counts as full for this long after.
const full_seconds = 2.0

// What the scanner made of a bale.
pub data Verdict { contamination: Int, foreign: Material?, is_accepted: Bool }

// `verdict` is on a bale that's still in the bin. `contamination` is in tenths of a percent, or
// none while the bin is empty. `foreign` is the heaviest material that doesn't belong.
pub data Gauge {
  bay: Bay,
  key wanted: Material,
  contamination: Int?,
  foreign: Material?,
  is_too_dirty: Bool,
  bales_shipped: Int,
  verdict: Verdict?,
}

pub data Report {
  gauges: List<Gauge> = [],
  ledger: List<ledger.Entry> = [],
  streams: List<Stream> = [],
  is_full: Bool = false,
}

pub fn Report.of(plant: Plant) -> Report {
  claim result.ledger.map(entry => entry.material) == Material.all
  claim every entry in result.ledger { entry.is_true_of(plant.stock) }
  claim every row in result.streams { row.is_true_of(plant.recent_tally()) and row.held_up == 0 }

  // Every bin has a gauge, and every gauge is true of its own bin.
  claim result.gauges.map(bin => (bin.bay, bin.wanted)) == plant.order.bins()
  claim every bin in result.gauges { bin.is_true_of(plant) }

  // A shift is done just when it has bins, and each one's buyer has had something.
  claim result.is_done()
    == (not plant.order.bins().is_empty()
      and every bin in plant.order.bins() { plant.stock.shipped[Int(bin.1)].total() > 0 })

  Report {
    gauges: plant.order.bins().map(((bay, wanted)) => gauge(plant, bay, wanted)),
    ledger: Material.all.map(material => ledger.entry(plant.stock, material)),
    streams: streams.rows(plant.recent_tally(), plant.order),
    is_full: plant.shredder_waited_at is some(moment) and plant.time - moment < full_seconds,
  }
}

pub fn Report.is_done(self) -> Bool {
  not @gauges.is_empty() and @gauges.all(bin => bin.bales_shipped > 0)
}

// A gauge warns just when its bin would make a bale that's refused. A verdict never says "accepted"
// beside a figure that's at the limit, or "refused" beside one that's under it.
pub spec fn Gauge.is_true_of(self, plant: Plant) -> Bool {
  mix = plant.stock.bin(@wanted)
  @contamination
      == (if mix.total() == 0 { none } else { some(grading.contamination(mix, @wanted)) })
    and @foreign == grading.heaviest_foreign(mix, @wanted)
    and @is_too_dirty == (mix.total() > 0 and not grading.is_pure_enough(mix, @wanted))
    and @bales_shipped == plant.bales_shipped[Int(@wanted)]
    and if @verdict is some(verdict) { verdict.is_accepted == (verdict.contamination < 50) }
}

fn gauge(plant: Plant, bay: Bay, wanted: Material) -> Gauge {
  claim result.bay == bay and result.wanted == wanted and result.is_true_of(plant)

  mix = plant.stock.bin(wanted)
  is_empty = mix.total() == 0
  Gauge {
    bay,
    wanted,
    contamination: if is_empty { none } else { grading.contamination(mix, wanted) },
    foreign: grading.heaviest_foreign(mix, wanted),
    is_too_dirty: grading.is_dirty(mix, wanted),
    bales_shipped: plant.bales_shipped[Int(wanted)],
    verdict: verdict_in(plant, bay),
  }
}

fn verdict_in(plant: Plant, bay: Bay) -> Verdict? {
  claim if result is some(verdict) {
    any bale in plant.stock.bales {
      bale.trip.bay == bay
        and verdict.is_accepted == bale.is_accepted()
        and verdict.contamination == grading.contamination(bale.mix, bale.wanted)
        and verdict.foreign == grading.heaviest_foreign(bale.mix, bale.wanted)
    }
  }

  claim if result is some(verdict) { verdict.is_accepted == (verdict.contamination < 50) }

  bale = try plant.stock.bales.first_where(
    other => other.trip.bay == bay and other.trip.is_on_show(plant.time)
  )
  Verdict {
    contamination: grading.contamination(bale.mix, bale.wanted),
    foreign: grading.heaviest_foreign(bale.mix, bale.wanted),
    is_accepted: bale.is_accepted(),
  }
}

pub fn Gauge.reading(self) -> Text {
  @contamination.map(tenths => "{percent(tenths)} other") else "empty"
}

pub fn Verdict.wording(self) -> Text {
  if @is_accepted { return "Accepted at {percent(@contamination)}" }
  foreign = @foreign else panic("a refused bale has some other material in it")
  "Refused at {percent(@contamination)}, mainly {foreign.name}"
}

pub fn percent(tenths: Int) -> Text { "{tenths / 10}.{tenths % 10}%" }
