// The keyboard's shortcuts, and the help that lists them.
import widgets/dialog
import widgets/shortcuts { Command }
import ../grading { limit_percent }
import ../machines { Kind }
import ../running
import ../workshop

type Deed = add(Kind) | turn(Int) | strengthen(Int) | take_down | follow | let_go | pause | hurry

const commands: List<Command<Deed>> = [
  Command { id: :add(:jet), label: "Add an air jet", keys: "1" },
  Command { id: :add(:magnet), label: "Add a magnet", keys: "2" },
  Command { id: :add(:rotor), label: "Add a rotor", keys: "3" },
  Command { id: :add(:divider), label: "Add a divider", keys: "4" },
  Command { id: :turn(-3), label: "Turn it counterclockwise", keys: "a" },
  Command { id: :turn(3), label: "Turn it clockwise", keys: "d" },
  Command { id: :strengthen(3), label: "More power", keys: "w" },
  Command { id: :strengthen(-3), label: "Less power", keys: "s" },
  Command { id: :take_down, label: "Take it down", keys: "x" },
  Command { id: :follow, label: "Follow the next scrap", keys: "n" },
  Command { id: :let_go, label: "Let go of the scrap and the machine", keys: "escape" },
  Command { id: :pause, label: "Pause, or go on", keys: "p" },
  Command { id: :hurry, label: "Run fast, or at the usual pace", keys: "f" },
]

var listener = shortcuts.Listener()

pub fn press(event: KeyEvent) {
  deed = @listener.press(event, commands) else return
  match deed {
    :add(kind) => _ = workshop.add(kind)
    :turn(degrees) => adjust(degrees, 0)
    :strengthen(power) => adjust(0, power)
    :take_down => workshop.remove_chosen()
    :follow => running.pick(:next)
    :let_go => {
      running.pick(:nothing)
      workshop.choose(none)
    }
    :pause => running.toggle_pace(:paused)
    :hurry => running.toggle_pace(:fast)
  }
}

fn adjust(degrees: Int, power: Int) {
  machine = workshop.chosen_machine else return
  workshop.tune_chosen(machine.degrees + degrees, machine.power + power)
}

pub view Help(on.close) {
  <dialog.Dialog aria-label="How it works" on.close={on.close()}>
    <h2 tabindex="-1" autofocus>"How it works"</h2>
    <p>
      "Send each material to the bin of its own color. No machine knows what a scrap is made of. They feel only how much air it catches, how magnetic it is and how well it conducts."
    </p>
    <p>
      "A full bin is pressed into a bale, which ships if under {limit_percent}% of its weight is other material. A refused bale goes back to the shredder, and whatever misses the bins rides round again."
    </p>
    <shortcuts.Sheet commands={commands}/>
    <p class="muted">"The arrow keys move a machine that has the focus."</p>
    <footer><button on.click={on.close()}>"Close"</button></footer>
  </dialog.Dialog>
}
