// The picture of the hall, and all that lies over it.
import browser
import ../running
import ../workshop
import ./gauges { BinGauge }
import ./handles { Handles, place_of }
import ./specimen { Specimen }

pub view Stage() {
  <div class="stage">
    <canvas
      role="img"
      aria-label="Shredded waste falls from a conveyor, past the machines, toward a row of bins."
      on.mount={running.draw_on(element)}
      on.pointerdown={workshop.choose(none)}
      on.pointerup={if place_of(event) is some(place) { running.pick(:nearest(place)) }}
    ></canvas>
    <Handles/>
    if running.specimen is some(scrap) { <Specimen scrap={scrap}/> }
    for gauge in running.report.gauges { <BinGauge gauge={gauge}/> }
    if running.has_gpu == false {
      <p class="notice">"This page needs a browser with WebGPU."</p>
    } else if running.report.is_full {
      <p class="notice" role="status">
        "The line is full, so the shredder is waiting. Get some scraps into the bins."
      </p>
    }
  </div>
}
