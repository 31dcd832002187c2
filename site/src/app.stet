// The page.
import browser
import ./running

view Page() {
  <main>
    <div class="window">
      <div class="stage">
        <canvas
          role="img"
          aria-label="Shredded waste falls from a conveyor, past the machines, toward a row of bins."
          on.mount={running.draw_on(element)}
        ></canvas>
        if running.has_gpu == false {
          <p class="no-gpu">"This page needs a browser with WebGPU."</p>
        }
      </div>
    </div>
  </main>
}
