// The page.
import widgets/dialog
import widgets/tabs
import widgets/toasts
import widgets/tooltips
import ./judging
import ./records
import ./running
import ./views/bench { Bench }
import ./views/keys
import ./views/masthead { Masthead }
import ./views/stage { Stage }
import ./views/streams { StreamsPanel }
import ./views/trial { TrialResult, TrialStatus }
import ./workshop

// Nothing starts over unless a visitor has just said yes.
claim before workshop.start_over() { dialog.confirm returned true }
claim before records.remove_all() { dialog.confirm returned true }

view Page() {
  live has_readouts = running.shows_streams or judging.ruling is not none

  // Where the hall has to scroll, it starts at the end of the conveyor. A readout changes its size.
  task show_the_stream {
    restart on running.start_overs_here, @has_readouts

    await next_draw()
    Window.scroll("window", 170, 0)
  }

  <main on.keydown={keys.press(event)}>
    <Masthead/>
    <tabs.Panel id="shifts" class="panel">
      // It takes the focus so that the arrow keys can scroll it.
      <div id="window" class="window" tabindex="0" role="group" aria-label="The hall"><Stage/></div>
      <TrialStatus/>
      if @has_readouts {
        <div class="readouts">
          if running.shows_streams { <StreamsPanel/> }
          if judging.ruling is some(ruling) { <TrialResult ruling={ruling}/> }
        </div>
      }
    </tabs.Panel>
    <Bench/>
    <tooltips.Tooltips/>
    <toasts.ToastList/>
    <dialog.ConfirmDialog/>
  </main>
}
