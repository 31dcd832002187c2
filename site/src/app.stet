// The page.
import widgets/dialog
import widgets/tabs
import widgets/toasts
import widgets/tooltips
import ./running
import ./views/bench { Bench }
import ./views/keys
import ./views/masthead { Masthead }
import ./views/stage { Stage }
import ./views/streams { StreamsPanel }
import ./workshop

// Nothing starts over unless a visitor has just said yes.
claim before workshop.start_over() { dialog.confirm returned true }

view Page() {
  // Where the hall has to scroll, it starts at the end of the conveyor. A readout changes its size.
  task show_the_stream {
    restart on running.visits, running.shows_streams

    await next_draw()
    Window.scroll("window", 170, 0)
  }

  <main on.keydown={keys.press(event)}>
    <Masthead/>
    <tabs.Panel id="shifts" class="panel">
      // It takes the focus so that the arrow keys can scroll it.
      <div id="window" class="window" tabindex="0" role="group" aria-label="The hall"><Stage/></div>
      if running.shows_streams { <div class="readouts"><StreamsPanel/></div> }
    </tabs.Panel>
    <Bench/>
    <tooltips.Tooltips/>
    <toasts.ToastList/>
    <dialog.ConfirmDialog/>
  </main>
}
