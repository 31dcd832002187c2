// The label under each bin, with its contamination and the bales that it has shipped.
import ../grading { limit_percent }
import ../hall
import ../report { Gauge }

// The bar's full length is four times the limit, which is marked on it.
const bar_tenths = limit_percent * 40

pub view BinGauge(gauge: Gauge) {
  <div
    class="gauge material-{gauge.wanted.name}"
    class.dirty={gauge.is_too_dirty}
    style.left="{hall.bay_center(gauge.bay) * 100 / hall.size.x}%"
  >
    <b>{gauge.wanted.label}</b>
    <span class="reading">{gauge.reading()}</span>
    if gauge.foreign is some(foreign) {
      <span class="foreign">"mainly {foreign.name}"</span>
    }
    <span class="bar">
      <i style.width="{min(gauge.contamination else 0, bar_tenths) * 100 / bar_tenths}%"></i>
    </span>
    <span class="shipped" class.some={gauge.bales_shipped > 0}>
      {gauge.bales_shipped.with_noun("bale", "bales")}
    </span>
    if gauge.verdict is some(verdict) {
      <span class="verdict" class.refused={not verdict.is_accepted}>{verdict.wording()}</span>
    }
  </div>
}
