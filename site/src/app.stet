// The page.
import widgets/tabs
import widgets/toasts
import widgets/tooltips
import ./views/bench { Bench }
import ./views/keys
import ./views/masthead { Masthead }
import ./views/stage { Stage }

view Page() {
  <main on.keydown={keys.press(event)}>
    <Masthead/>
    <tabs.Panel id="shifts" class="window"><Stage/></tabs.Panel>
    <Bench/>
    <tooltips.Tooltips/>
    <toasts.ToastList/>
  </main>
}
