// What the visitor has arranged, and which machine they're working on.
import shading { Vec2 }
import ./layout { Layout }
import ./machines { Kind, Machine }
import ./shifts

pub var layout = Layout(shifts.open_day_kit, shifts.open_day_machines)
pub var chosen: Size? = none
pub live chosen_machine = machine_at(@chosen)

fn machine_at(index: Size?) -> Machine? { @layout.machines.get(try index) }

pub fn choose(index: Size?) { @chosen = index }

pub fn add(kind: Kind) -> Bool {
  if not @layout.add(kind) { return false }
  @chosen = @layout.machines.size - 1
  true
}

pub fn remove_chosen() {
  if @chosen.take() is some(index) { @layout.remove(index) }
}

pub fn move_chosen(to: Vec2) {
  if @chosen is some(index) { @layout.move(index, to) }
}

pub fn pull_knob(to: Vec2) {
  if @chosen is some(index) { @layout.pull_knob(index, to) }
}

pub fn tune_chosen(degrees: Int, power: Int) {
  if @chosen is some(index) { @layout.tune(index, degrees, power) }
}
