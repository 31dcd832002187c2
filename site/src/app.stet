// The page.
import browser
import widgets/tooltips
import ./running
import ./views/bench { Bench }
import ./views/gauges { BinGauge }
import ./views/handles { Handles }
import ./workshop

view Page() {
  <main>
    <div class="window">
      <div class="stage">
        <canvas
          role="img"
          aria-label="Shredded waste falls from a conveyor, past the machines, toward a row of bins."
          on.mount={running.draw_on(element)}
          on.pointerdown={workshop.choose(none)}
        ></canvas>
        <Handles/>
        for gauge in running.report.gauges { <BinGauge gauge={gauge}/> }
        if running.report.is_full {
          <p class="notice" role="status">
            "The line is full, so the shredder is waiting. Get some scraps into the bins."
          </p>
        }
        if running.has_gpu == false {
          <p class="notice">"This page needs a browser with WebGPU."</p>
        }
      </div>
    </div>
    <Bench/>
    <tooltips.Tooltips/>
  </main>
}
