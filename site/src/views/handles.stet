// The handles that lie over the picture, by which machines are dragged and aimed.
import page
import shading { Vec2, vec2 }
import ../hall
import ../layout
import ../machines { Machine }
import ../workshop

// Where the pointer is, in the hall's units.
pub fn place_of(event: PointerEvent) -> Vec2? {
  stage = try page.rect("canvas")
  vec2(
    F32((event.client_x - stage.x) / stage.width),
    F32((event.client_y - stage.y) / stage.height),
  ) * hall.size
}

pub fn drag(event: PointerEvent) {
  if place_of(event) is some(place) { workshop.drag(event.id, place) }
}

pub view Handles() {
  for index, machine in workshop.layout.machines key index {
    <Handle index={index} machine={machine}/>
  }
  if workshop.chosen_machine is some(machine) { <Knob machine={machine}/> }
}

view Handle(index: Size, machine: Machine) {
  fn nudge(event: KeyEvent) {
    step = arrow_step(event.key) else return
    event.prevent_default()
    workshop.choose(index)
    workshop.move_chosen(workshop.layout.machines[index].at + step)
  }

  <button
    class="handle plain"
    aria-label="{machine.kind.label} {index + 1}"
    aria-pressed={workshop.chosen == index}
    style.left="{machine.at.x * 100 / hall.size.x}%"
    style.top="{machine.at.y * 100 / hall.size.y}%"
    on.click={workshop.choose(index)}
    on.keydown={nudge(event)}
    on.pointerdown={
      workshop.choose(index)
      if place_of(event) is some(place) { workshop.grab(event.id, :machine(machine.at - place)) }
    }
    on.pointermove={drag(event)}
    on.pointerup={workshop.let_go(event.id)}
    on.pointercancel={workshop.let_go(event.id)}
  ></button>
}

table arrow_step(key: Str) -> Vec2? {
  "ArrowLeft"  => vec2(-1, 0)
  "ArrowRight" => vec2(1, 0)
  "ArrowUp"    => vec2(0, -1)
  "ArrowDown"  => vec2(0, 1)
  else         => none
}

// The sliders below the picture do the same job for a keyboard, so this takes no focus.
view Knob(machine: Machine) {
  live at = layout.knob_of(machine)

  <svg class="tether" viewBox="0 0 {hall.size.x} {hall.size.y}" aria-hidden="true">
    <line x1={machine.at.x} y1={machine.at.y} x2={@at.x} y2={@at.y}/>
  </svg>
  <div
    class="knob"
    style.left="{@at.x * 100 / hall.size.x}%"
    style.top="{@at.y * 100 / hall.size.y}%"
    on.pointerdown={workshop.grab(event.id, :knob)}
    on.pointermove={drag(event)}
    on.pointerup={workshop.let_go(event.id)}
    on.pointercancel={workshop.let_go(event.id)}
  ></div>
}
