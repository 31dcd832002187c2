// The shift that the visitor is on, what they've arranged, and which machine they're working on.
import json { Json }
import shading { Vec2 }
import storage
import widgets/toasts
import ./machines { Kind, Machine }
import ./shifts { Shift }

pub var shift = Shift.open_day
pub var chosen: Size? = none

// Each shift keeps its own machines while the visitor looks at another.
var layouts = Shift.all.map(each_shift => each_shift.first_layout())
pub live layout = @layouts[Int(@shift)]
pub live chosen_machine = machine_at(@chosen)

// The names of the shifts that have been done in this browser.
data Progress { finished: List<Text> = [] }
Progress is Json

live progress = storage.slot("shreds.progress", Progress {})

fn machine_at(index: Size?) -> Machine? { @layout.machines.get(try index) }

pub fn begin(next: Shift) { (@shift, @chosen) = (next, none) }

pub fn is_finished(asked: Shift) -> Bool { @progress.value.finished.has(asked.name) }

pub action finish() {
  restart if running

  (name, notice) = (@shift.name, "{@shift.title} is done: every bin has shipped a bale.")
  if not is_finished(@shift) { @progress.change(it => it.finished.push(name)) }
  next = @shift.next() else return toasts.show(notice, kind: :success)
  if await toasts.show_with_button(notice, "Next shift", kind: :success) { begin(next) }
}

pub fn rearrange(machines: [Machine]) {
  @chosen = none
  @layouts[Int(@shift)].rearrange(machines)
}

pub fn undo() {
  @chosen = none
  @layouts[Int(@shift)].undo()
}

pub fn choose(index: Size?) { @chosen = index }

pub fn add(kind: Kind) -> Bool {
  if not @layouts[Int(@shift)].add(kind) { return false }
  @chosen = @layout.machines.size - 1
  true
}

pub fn remove_chosen() {
  if @chosen.take() is some(index) { @layouts[Int(@shift)].remove(index) }
}

pub fn move_chosen(to: Vec2) {
  if @chosen is some(index) { @layouts[Int(@shift)].move(index, to) }
}

pub fn pull_knob(to: Vec2) {
  if @chosen is some(index) { @layouts[Int(@shift)].pull_knob(index, to) }
}

pub fn tune_chosen(degrees: Int, power: Int) {
  if @chosen is some(index) { @layouts[Int(@shift)].tune(index, degrees, power) }
}
