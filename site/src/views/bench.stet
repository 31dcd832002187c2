// The bar below the picture: a tray of spare machines, and the chosen machine's settings.
import icons { Icon }
import page
import shading { Vec2 }
import widgets/dialog
import ../hall
import ../judging
import ../layout { least_power }
import ../machines { Kind, Machine }
import ../presses { Happening, Press }
import ../records
import ../running
import ../workshop
import ./handles

table purpose(kind: Kind) -> Str {
  :jet     => "Blows light, flat scraps a long way."
  :magnet  => "Its red side pulls steel. The drum carries it under, and lets go."
  :rotor   => "Flings aluminum along its arrow."
  :divider => "Steers any scrap, and knocks clumps apart."
}

pub view Bench() {
  live best = records.best(workshop.shift)

  <footer class="bench">
    <div class="tray" role="group" aria-label="Spare machines">
      for kind in Kind.all {
        if workshop.shift.job().kit.has(kind) { <Spare kind={kind}/> }
      }
    </div>
    if workshop.chosen_machine is some(machine) {
      <Settings machine={machine}/>
    } else {
      <p class="hint">
        if workshop.layout.machines.is_empty() {
          "Drag a machine from this tray into the hall."
        } else {
          "Drag a machine to move it, and its knob to aim it. Click a scrap to follow it."
        }
      </p>
    }
    <div class="row">
      <button
        class="ghost icon"
        aria-label="Undo"
        data-tip="Bring back an earlier arrangement"
        data-tip-side="top"
        disabled={workshop.layout.set_aside.is_empty()}
        on.click={workshop.undo()}
      >
        <Icon name={icons.undo_2}/>
      </button>
      <button
        class="ghost"
        disabled={workshop.layout.machines.is_empty()}
        on.click={workshop.rearrange([])}
      >
        "Clear"
      </button>
      <button class="ghost" on.click={workshop.rearrange(workshop.shift.job().solution)}>
        "Show me a way"
      </button>
      <button class="ghost" on.click={ask_to_start_over()}>"Start over"</button>
    </div>
    <div class="row measures">
      <button on.click={running.ask_to_tip()}>"Tip out"</button>
      <button aria-pressed={running.shows_streams} on.click={running.toggle_streams()}>
        "Streams"
      </button>
      <button id="run-trial" class="primary" on.click={judging.start()}>"Run a trial"</button>
      <button
        disabled={@best is none}
        on.click={if @best is some(best) { workshop.rearrange(best.machines()) }}
      >
        "Put up my best"
      </button>
    </div>
  </footer>
}

action ask_to_start_over() {
  skip if running

  is_confirmed = await dialog.confirm(
    "Start over for the next visitor?",
    detail: "The machines, Undo, ticks and bests of every shift will go.",
    accept: "Yes, start over",
    is_destructive: true,
  )

  if is_confirmed { running.start_over() }
}

// A click hangs a machine on a free hook, and a drag carries it to the pointer.
view Spare(kind: Kind) {
  var press = Press.idle
  live left = workshop.layout.spare(kind)

  // Returns true if it added a machine, which nothing else here does.
  fn hear(happening: Happening) -> ignorable Bool {
    is_added = @press.calls_for_machine(happening) and workshop.add(kind)
    @press = @press.after(happening, is_added)
    is_added
  }

  fn carry(event: PointerEvent) {
    place = handles.place_of(event) else return

    // A hall that scrolls runs on out of sight, behind the readouts and even the tray.
    is_in_hall = place.x < hall.size.x and place.y < hall.size.y and is_over("#window", event)
    if is_in_hall and hear(:moved_in_hall(event.id)) {
      workshop.grab(event.id, :machine(Vec2.zero()))
    }

    workshop.drag(event.id, place)
  }

  fn lift(event: PointerEvent) {
    is_on_button = 0.0 <= event.x < event.width and 0.0 <= event.y < event.height
    hear(if event.button == 0 and is_on_button { :lifted_on_button(event.id) } else { :let_go })
    workshop.let_go(event.id)
  }

  fn cancel(event: PointerEvent) {
    hear(:let_go)
    workshop.let_go(event.id)
  }

  // It's never really disabled, since that would end a drag of the last one.
  <button
    class="spare kind-{kind.name}"
    aria-label="Add {kind.label.lower_ascii()}"
    aria-disabled={@left == 0}
    data-tip={purpose(kind)}
    data-tip-side="top"
    on.pointerdown={hear(:down(event.id))}
    on.pointermove={carry(event)}
    on.pointerup={lift(event)}
    on.pointercancel={cancel(event)}
    on.click={hear(if event.click_count == 0 { :key_click } else { :click })}
  >
    match kind {
      :jet => <Icon name={icons.fan}/>
      :magnet => <Icon name={icons.magnet}/>
      :rotor => <Icon name={icons.refresh_cw}/>
      :divider => <Icon name={icons.slash}/>
    }
    {kind.label}
    <small>"{@left}"</small>
  </button>
}

fn is_over(selector: Str, event: PointerEvent) -> Bool {
  box = page.rect(selector) else return false
  0.0 <= event.client_x - box.x < box.width and 0.0 <= event.client_y - box.y < box.height
}

view Settings(machine: Machine) {
  <div class="settings" role="group" aria-label={machine.kind.label}>
    <label>
      "Aim"
      <input
        type="range"
        min="-180"
        max="180"
        value={machine.degrees}
        on.input={workshop.tune_chosen(value, machine.power)}
      />
    </label>
    <label>
      if machine.kind == :divider { "Length" } else { "Power" }
      <input
        type="range"
        min={least_power}
        max="100"
        value={machine.power}
        on.input={workshop.tune_chosen(machine.degrees, value)}
      />
    </label>
    <button
      class="ghost icon"
      aria-label="Take down"
      data-tip="Take down"
      on.click={workshop.remove_chosen()}
    >
      <Icon name={icons.trash_2}/>
    </button>
  </div>
}
