// The shift that the visitor is on, what they've arranged, and which machine they're working on.
import json { Json }
import shading { Vec2 }
import storage
import widgets/toasts
import ./layout { Layout }
import ./machines { Kind, Machine }
import ./plans { Plans }
import ./shifts { Shift }

pub var shift = Shift.open_day
pub var chosen: Size? = none

live saved = storage.slot("shreds.plans", Plans(), on.outside_change: catch_up())

// Each shift keeps its own machines while the visitor looks at another.
var layouts = Shift.all.map(each_shift => @saved.value.layout(each_shift))
pub live layout = @layouts[Int(@shift)]
pub live chosen_machine = machine_at(@chosen)

// The names of the shifts that have been done in this browser.
data Progress { finished: List<Text> = [] }
Progress is Json

live progress = storage.slot("shreds.progress", Progress {})

fn machine_at(index: Size?) -> Machine? { @layout.machines.get(try index) }

pub fn begin(next: Shift) { (@shift, @chosen) = (next, none) }

pub fn is_finished(asked: Shift) -> Bool { @progress.value.finished.has(asked.name) }

pub action finish() {
  restart if running

  (name, notice) = (@shift.name, "{@shift.title} is done: every bin has shipped a bale.")
  if not is_finished(@shift) { @progress.change(it => it.finished.push(name)) }
  next = @shift.next() else return toasts.show(notice, kind: :success)
  if await toasts.show_with_button(notice, "Next shift", kind: :success) { begin(next) }
}

pub fn rearrange(machines: [Machine]) {
  @chosen = none
  change((edit it) => it.rearrange(machines))
}

pub fn undo() {
  @chosen = none
  change((edit it) => it.undo())
}

pub fn choose(index: Size?) { @chosen = index }

pub fn add(kind: Kind) -> Bool {
  if @layout.spare(kind) == 0 { return false }
  change((edit it) => _ = it.add(kind))
  @chosen = @layout.machines.size - 1
  true
}

pub fn remove_chosen() {
  if @chosen.take() is some(index) { change((edit it) => it.remove(index)) }
}

pub fn move_chosen(to: Vec2) {
  if @chosen is some(index) { change((edit it) => it.move(index, to)) }
}

pub fn pull_knob(to: Vec2) {
  if @chosen is some(index) { change((edit it) => it.pull_knob(index, to)) }
}

pub fn tune_chosen(degrees: Int, power: Int) {
  if @chosen is some(index) { change((edit it) => it.tune(index, degrees, power)) }
}

// Each of the visitor's changes goes through here, so that it's saved.
fn change(make_change: fn(edit Layout)) {
  var (changed, edited) = (@shift, @layout)
  make_change(edit edited)
  @saved.change(it => it.record(changed, edited.machines))
  @layouts[Int(changed)] = edited
}

// Takes up what another tab has built. Undo starts over, since it was for the machines before.
fn catch_up() {
  for each_shift in Shift.all {
    theirs = @saved.value.layout(each_shift)
    if theirs.machines == @layouts[Int(each_shift)].machines { continue }
    if each_shift == @shift { @chosen = none }
    @layouts[Int(each_shift)] = theirs
  }
}
