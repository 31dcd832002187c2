// The shift that the visitor is on, what they've arranged, and which machine they're working on.
import json { Json }
import shading { Vec2 }
import storage
import widgets/toasts
import ./layout { Layout }
import ./machines { Kind, Machine }
import ./plans { Plans }
import ./shifts { Shift }

pub var shift = Shift.open_day

// What a pointer has hold of: a machine whose center is this far from it, or the machine's knob.
pub type Grip = machine(Vec2) | knob

// A drag is part of the choice, so it ends when another machine is chosen.
data Choice { index: Size, drag: Drag? = none }
data Drag { pointer: Int, grip: Grip }

var choice: Choice? = none
pub live chosen = @choice?.index

live saved = storage.slot("shreds.plans", Plans(), on.outside_change: catch_up())

// Each shift keeps its own machines while the visitor looks at another.
var layouts = Shift.all.map(each_shift => @saved.value.layout(each_shift))
pub live layout = @layouts[Int(@shift)]
pub live chosen_machine = machine_at(@chosen)

// The names of the shifts that have been done in this browser.
data Progress { finished: List<Text> = [] }
Progress is Json

live progress = storage.slot("shreds.progress", Progress {})

fn machine_at(index: Size?) -> Machine? { @layout.machines.get(try index) }

pub fn begin(next: Shift) { (@shift, @choice) = (next, none) }

pub fn is_finished(asked: Shift) -> Bool { @progress.value.finished.has(asked.name) }

pub action finish() {
  restart if running

  (name, notice) = (@shift.name, "{@shift.title} is done: every bin has shipped a bale.")
  if not is_finished(@shift) { @progress.change(it => it.finished.push(name)) }
  next = @shift.next() else return toasts.show(notice, kind: :success)
  if await toasts.show_with_button(notice, "Next shift", kind: :success) { begin(next) }
}

pub fn rearrange(machines: [Machine]) {
  @choice = none
  change((edit it) => it.rearrange(machines))
}

pub fn undo() {
  @choice = none
  change((edit it) => it.undo())
}

pub fn choose(index: Size?) { @choice = index.map(picked => Choice { index: picked }) }

pub fn add(kind: Kind) -> Bool {
  if @layout.spare(kind) == 0 { return false }
  change((edit it) => _ = it.add(kind))
  choose(@layout.machines.size - 1)
  true
}

pub fn remove_chosen() {
  if @choice.take() is some(taken) { change((edit it) => it.remove(taken.index)) }
}

pub fn move_chosen(to: Vec2) {
  if @chosen is some(index) { change((edit it) => it.move(index, to)) }
}

// Begins a drag of the chosen machine, in place of any other.
pub fn grab(pointer: Int, grip: Grip) {
  if @chosen is some(index) { @choice = Choice { index, drag: Drag { pointer, grip } } }
}

pub fn drag(pointer: Int, to: Vec2) {
  index = @chosen else return
  grip = grip_of(pointer) else return
  match grip {
    :machine(offset) => move_chosen(to + offset)
    :knob => change((edit it) => it.pull_knob(index, to))
  }
}

pub fn let_go(pointer: Int) {
  if grip_of(pointer) is not none { choose(@chosen) }
}

fn grip_of(pointer: Int) -> Grip? {
  held = try @choice?.drag
  if held.pointer == pointer { held.grip } else { none }
}

pub fn tune_chosen(degrees: Int, power: Int) {
  if @chosen is some(index) { change((edit it) => it.tune(index, degrees, power)) }
}

// Each of the visitor's changes goes through here, so that it's saved.
fn change(make_change: fn(edit Layout)) {
  var (changed, edited) = (@shift, @layout)
  make_change(edit edited)
  @saved.change(it => it.record(changed, edited.machines))
  @layouts[Int(changed)] = edited
}

// Takes up what another tab has built. Undo starts over, since it was for the machines before.
fn catch_up() {
  for each_shift in Shift.all {
    theirs = @saved.value.layout(each_shift)
    if theirs.machines == @layouts[Int(each_shift)].machines { continue }
    if each_shift == @shift { @choice = none }
    @layouts[Int(each_shift)] = theirs
  }
}
