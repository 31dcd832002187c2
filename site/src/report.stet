// The figures that the page shows beside the picture.
import ./grading
import ./hall { Bay }
import ./ledger
import ./materials { Material }
import ./plant { Plant }
import ./shredder

// What the scanner made of a bale.
pub data Verdict { contamination: Int, is_accepted: Bool }

// `verdict` is on a bale that's still in the bin. `contamination` is in tenths of a percent, or
// none while the bin is empty.
pub data Gauge {
  bay: Bay,
  key wanted: Material,
  contamination: Int?,
  is_too_dirty: Bool,
  bales_shipped: Int,
  verdict: Verdict?,
}

pub data Report { gauges: List<Gauge> = [], ledger: List<ledger.Entry> = [], is_full: Bool = false }

pub fn Report.of(plant: Plant) -> Report {
  Report {
    gauges: plant.order.bins().map(((bay, wanted)) => gauge(plant, bay, wanted)),
    ledger: Material.all.map(material => ledger.entry(plant.stock, material)),
    is_full: plant.stock.scraps.size > shredder.most_scraps * 9 / 10,
  }
}

pub fn Report.is_done(self) -> Bool {
  not @gauges.is_empty() and @gauges.all(bin => bin.bales_shipped > 0)
}

fn gauge(plant: Plant, bay: Bay, wanted: Material) -> Gauge {
  mix = plant.stock.bin(wanted)
  is_empty = mix.total() == 0
  Gauge {
    bay,
    wanted,
    contamination: if is_empty { none } else { grading.contamination(mix, wanted) },
    is_too_dirty: not is_empty and not grading.is_acceptable(mix, wanted),
    bales_shipped: plant.bales_shipped[Int(wanted)],
    verdict: verdict_in(plant, bay),
  }
}

fn verdict_in(plant: Plant, bay: Bay) -> Verdict? {
  bale = try plant.stock.bales.first_where(
    other => other.trip.bay == bay and other.trip.is_on_show(plant.time)
  )
  Verdict {
    contamination: grading.contamination(bale.mix, bale.wanted),
    is_accepted: bale.is_accepted(),
  }
}

pub fn Gauge.reading(self) -> Text {
  @contamination.map(tenths => "{percent(tenths)} other") else "empty"
}

pub fn Verdict.wording(self) -> Text {
  if @is_accepted {
    "Accepted at {percent(@contamination)}"
  } else {
    "Refused at {percent(@contamination)}"
  }
}

fn percent(tenths: Int) -> Text { "{tenths / 10}.{tenths % 10}%" }
