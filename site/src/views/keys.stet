// The keyboard's shortcuts, and the help that lists them.
import widgets/dialog
import widgets/shortcuts { Command }
import ../grading { limit_percent }
import ../history { recent_seconds }
import ../machines { Kind }
import ../plant { most_loose_minutes }
import ../report { percent }
import ../running
import ../trials { held_up_seconds, high_score, trial_seconds }
import ../workshop

type Deed =
  | add(Kind)
  | turn(Int)
  | strengthen(Int)
  | take_down
  | follow
  | let_go
  | tip_out
  | pause
  | hurry

const commands: List<Command<Deed>> = [
  Command { id: :add(:jet), label: "Add an air jet", keys: "1" },
  Command { id: :add(:magnet), label: "Add a magnet", keys: "2" },
  Command { id: :add(:rotor), label: "Add a rotor", keys: "3" },
  Command { id: :add(:divider), label: "Add a divider", keys: "4" },
  Command { id: :turn(-3), label: "Turn it counterclockwise", keys: "a" },
  Command { id: :turn(3), label: "Turn it clockwise", keys: "d" },
  Command { id: :strengthen(3), label: "More power", keys: "w" },
  Command { id: :strengthen(-3), label: "Less power", keys: "s" },
  Command { id: :take_down, label: "Take it down", keys: "x" },
  Command { id: :follow, label: "Follow the next scrap", keys: "n" },
  Command { id: :let_go, label: "Let go of the scrap and the machine", keys: "escape" },
  Command { id: :tip_out, label: "Tip out every dirty bin", keys: "t" },
  Command { id: :pause, label: "Pause, or go on", keys: "p" },
  Command { id: :hurry, label: "Run fast, or at the usual pace", keys: "f" },
]

var listener = shortcuts.Listener()

pub fn press(event: KeyEvent) {
  deed = @listener.press(event, commands) else return
  match deed {
    :add(kind) => _ = workshop.add(kind)
    :turn(degrees) => adjust(degrees, 0)
    :strengthen(power) => adjust(0, power)
    :take_down => workshop.remove_chosen()
    :follow => running.pick(:next)
    :let_go => {
      running.pick(:nothing)
      workshop.choose(none)
    }
    :tip_out => running.ask_to_tip()
    :pause => running.toggle_pace(:paused)
    :hurry => running.toggle_pace(:fast)
  }
}

fn adjust(degrees: Int, power: Int) {
  machine = workshop.chosen_machine else return
  workshop.tune_chosen(machine.degrees + degrees, machine.power + power)
}

pub view Help(on.close) {
  <dialog.Dialog aria-label="How it works" on.close={on.close()}>
    <h2 tabindex="-1" autofocus>"How it works"</h2>
    <p>
      "Send each material to the bin of its own color. No machine knows what a scrap is made of. They feel only how much air it catches, how magnetic it is and how well it conducts."
    </p>
    <p>
      "A full bin is pressed into a bale, which ships if under {limit_percent}% of its weight is other material. A refused bale goes back to the shredder, and whatever misses the bins rides round again."
    </p>
    <p>
      "No scrap stays in the hall for good. One that's still loose {most_loose_minutes} minutes after it left the shredder goes straight back into it, wherever it is and whatever it's made of. Streams counts that as Round again."
    </p>
    <h3>"Tip out"</h3>
    <p>
      "Tip out sends the pile in every dirty bin straight back to the shredder, so you can see at once whether a mend has worked. A bin is dirty if {limit_percent}% or more of its weight is other material. Clean piles and pressed bales stay, and Streams keeps what the bin had caught."
    </p>
    <h3>"Streams"</h3>
    <p>
      "Streams shows how many grams of each material fell into each bin, or went round again, in the last {recent_seconds} seconds. Its bar has the bins' colors, and gray for round again. A material's recovery is the share that reached its own bin. A gauge, and a refused bale, name the heaviest material that doesn't belong."
    </p>
    <h3>"Trials"</h3>
    <p>
      "Run a trial starts the line again, empty, and judges it after {trial_seconds} seconds of its own time, at any pace. Changing a machine, or tipping out a bin, calls it off. The score is the lowest recovery. Except on the open day, there are three stars to earn:"
    </p>
    <ol>
      <li>"Every bin shipped a bale."</li>
      <li>"Also, no bale was refused."</li>
      <li>"Also, the score is at least {percent(high_score)}."</li>
    </ol>
    <p>
      "Waste that never lands counts against a trial. At its end, a loose scrap is held up if {held_up_seconds} seconds or more have passed since it left the shredder or last entered the lift. The result gives that weight, and its recoveries count it as not recovered."
    </p>
    <h3>"Bests"</h3>
    <p>
      "Each shift keeps your best starred result, and its tab shows the stars. More stars win, and then the higher score. Put up my best brings back its machines, and Undo those that they replaced. Show me a way's own arrangement isn't kept. Bests stay in this browser until someone starts over."
    </p>
    <h3>"Keys"</h3>
    <shortcuts.Sheet commands={commands}/>
    <p class="muted">"The arrow keys move a machine that has the focus."</p>
    <footer><button on.click={on.close()}>"Close"</button></footer>
  </dialog.Dialog>
}
