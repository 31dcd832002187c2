// The shift that the visitor is on, what they've arranged, and which machine they're working on.
import json { Json }
import shading { Vec2 }
import storage
import widgets/toasts
import ./layout { Layout }
import ./machines { Kind, Machine }
import ./plans { Plans }
import ./shifts { Shift }

pub var shift = Shift.open_day

// What a pointer has hold of: a machine whose center is this far from it, or the machine's knob.
pub type Grip = machine(Vec2) | knob

// A drag is part of the choice, so it ends when another machine is chosen.
data Choice { index: Size, drag: Drag? = none }
data Drag { pointer: Int, grip: Grip }

var choice: Choice? = none
pub live chosen = @choice?.index

const plans_key = "shreds.plans"
live saved = storage.slot(plans_key, Plans(), on.outside_change: catch_up())

pub var layout = @saved.value.layout(@shift)
pub live chosen_machine = machine_at(@chosen)

// How many times the machines have been changed, here or by another tab. It tells of a change even
// if that has since been reversed.
pub var changes = 0

// The names of the shifts that have been done in this browser.
data Progress { finished: List<Text> = [] }
Progress is Json

const progress_key = "shreds.progress"
live progress = storage.slot(progress_key, Progress {})

// How many times any tab has started over. A slot that has failed to save takes nothing from other
// tabs, so it's this one that tells of a Start over.
live saved_start_overs = storage.slot("shreds.start_overs", 0, on.outside_change: drop_unsaved())
pub live start_overs = @saved_start_overs.value

fn machine_at(index: Size?) -> Machine? { @layout.machines.get(try index) }

pub fn begin(next: Shift) {
  (@shift, @choice, @layout) = (next, none, @saved.value.layout(next))
}

pub fn is_finished(asked: Shift) -> Bool { @progress.value.finished.has(asked.name) }

pub action finish() {
  restart if running

  (name, notice) = (@shift.name, "{@shift.title} is done: every bin has shipped a bale.")
  if not is_finished(@shift) { @progress.change(it => it.finished.push(name)) }
  if @shift.next() is some(next) {
    if await toasts.show_with_button(notice, "Next shift", kind: :success) { begin(next) }
  } else {
    // Only a toast that has a button goes when this is stopped.
    _ = await toasts.show_with_button(notice, "OK", kind: :success, duration: 5s)
  }
}

// Throws away every shift's machines, Undo and ticks, and goes to the open day.
pub fn start_over() {
  finish.stop()

  // A full storage may refuse a save, but it lets a key be removed.
  for key in [plans_key, progress_key] { _ = Storage.set(:local, key, none) }
  @saved.set(Plans())
  @progress.set(Progress {})
  @saved_start_overs.change(count => count += 1)
  begin(:open_day)
}

pub fn rearrange(machines: [Machine]) {
  @choice = none
  change((edit it) => it.rearrange(machines))
}

pub fn undo() {
  @choice = none
  change((edit it) => it.undo())
}

pub fn choose(index: Size?) { @choice = index.map(picked => Choice { index: picked }) }

pub fn add(kind: Kind) -> Bool {
  is_added = @layout.spare(kind) > 0 and change((edit it) => it.add(kind))
  if is_added { choose(@layout.machines.size - 1) }
  is_added
}

pub fn remove_chosen() {
  change_chosen((edit it, index) => it.remove(index))
  @choice = none
}

pub fn move_chosen(to: Vec2) { change_chosen((edit it, index) => it.move(index, to)) }

// Begins a drag of the chosen machine, in place of any other.
pub fn grab(pointer: Int, grip: Grip) {
  if @chosen is some(index) { @choice = Choice { index, drag: Drag { pointer, grip } } }
}

pub fn drag(pointer: Int, to: Vec2) {
  grip = grip_of(pointer) else return
  match grip {
    :machine(offset) => move_chosen(to + offset)
    :knob => change_chosen((edit it, index) => it.pull_knob(index, to))
  }
}

pub fn let_go(pointer: Int) {
  if grip_of(pointer) is not none { choose(@chosen) }
}

fn grip_of(pointer: Int) -> Grip? {
  held = try @choice?.drag
  if held.pointer == pointer { held.grip } else { none }
}

pub fn tune_chosen(degrees: Int, power: Int) {
  change_chosen((edit it, index) => it.tune(index, degrees, power))
}

// If another tab has changed the machines unheard, the index may now mean a different one.
fn change_chosen(make_change: pure fn(edit Layout, Size)) {
  index = @chosen else return
  seen = @layout.machines
  change((edit it) => if it.machines == seen { make_change(edit it, index) })
}

// Each of the visitor's changes goes through here. It's made to what was saved last, so it can't
// wipe out what another tab has set aside.
fn change<R: Owned>(make_change: pure fn(edit Layout) -> R) -> R {
  changed = @shift
  (latest, outcome) = @saved.change(plans => {
    var edited = plans.layout(changed)
    answer = make_change(edit edited)
    plans.record(changed, edited)
    (edited, answer)
  })

  put_up(latest)
  outcome
}

// Takes up what another tab has done.
fn catch_up() {
  theirs = @saved.value.layout(@shift)
  if theirs.machines != @layout.machines { @choice = none }
  put_up(theirs)
}

fn put_up(take latest: Layout) {
  if latest.machines != @layout.machines { @changes += 1 }
  @layout = latest
}

// Takes up what another tab has done, even if the browser has yet to tell of it.
pub fn read_again() {
  @saved_start_overs.read_again()
  @saved.read_again()
}

// The next visitor may have begun by now, so this goes by what's stored.
fn drop_unsaved() {
  if @saved.has_failed { @saved.set(stored<Plans>(plans_key) else Plans()) }
  if @progress.has_failed {
    @progress.set(stored<Progress>(progress_key) else Progress {})
  }

  catch_up()
}

fn stored<T: Json + Owned>(key: Str) -> T? { json.try_decode<T>(try Storage.get(:local, key)) }
