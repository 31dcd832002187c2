// The page.
import browser
import ./running
import ./views/gauges { BinGauge }

view Page() {
  <main>
    <div class="window">
      <div class="stage">
        <canvas
          role="img"
          aria-label="Shredded waste falls from a conveyor, past the machines, toward a row of bins."
          on.mount={running.draw_on(element)}
        ></canvas>
        for gauge in running.report.gauges { <BinGauge gauge={gauge}/> }
        if running.report.is_full {
          <p class="notice" role="status">
            "The line is full, so the shredder is waiting. Get some scraps into the bins."
          </p>
        }
        if running.has_gpu == false {
          <p class="notice">"This page needs a browser with WebGPU."</p>
        }
      </div>
    </div>
  </main>
}
