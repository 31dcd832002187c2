// The page.
import widgets/tabs
import widgets/toasts
import widgets/tooltips
import ./views/bench { Bench }
import ./views/keys
import ./views/masthead { Masthead }
import ./views/stage { Stage }

view Page() {
  // Where the hall has to scroll, it starts at the end of the conveyor.
  task show_the_stream {
    await next_draw()
    Window.scroll("window", 170, 0)
  }

  <main on.keydown={keys.press(event)}>
    <Masthead/>
    <tabs.Panel id="shifts" class="panel">
      // It takes the focus so that the arrow keys can scroll it.
      <div id="window" class="window" tabindex="0" role="group" aria-label="The hall"><Stage/></div>
    </tabs.Panel>
    <Bench/>
    <tooltips.Tooltips/>
    <toasts.ToastList/>
  </main>
}
