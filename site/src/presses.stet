// A press on one of the tray's buttons. It may turn out to be a drag, a release on the button or
// just a click, and the first of those to happen adds its one machine.

pub type Press =
  | idle
  // This pointer is down, and has added nothing yet.
  | held(pointer: Int)
  // It has added a machine in the hall, and is still down.
  | carrying(pointer: Int)
  // It has added a machine and let go, but the browser may yet send its click.
  | spent

pub type Happening =
  | down(pointer: Int)
  | moved_in_hall(pointer: Int)
  // The browser sends no click for a finger that has slid far, even if it's still on the button.
  | lifted_on_button(pointer: Int)
  // A pointer was lifted in any other way, or interrupted.
  | let_go
  | click
  | key_click

pub fn Press.calls_for_machine(self, happening: Happening) -> Bool {
  // Once a press has added a machine, only a key can add another.
  claim if @has_added() { result == (happening == :key_click) }

  match (self, happening) {
    (:held(holder), :moved_in_hall(pointer) | :lifted_on_button(pointer)) => pointer == holder
    (:idle | :held(_), :click) | (_, :key_click) => true
    else => false
  }
}

// `is_added` says whether this happening added a machine. The kit may have had none to give.
pub fn Press.after(self, happening: Happening, is_added: Bool) -> Press {
  // A press remembers its machine until there's a click or a new press.
  claim if happening is :moved_in_hall(_) | :lifted_on_button(_) | :let_go {
    result.has_added() == (is_added or @has_added())
  }

  match happening {
    :down(pointer) => :held(pointer)
    :moved_in_hall(pointer) => if is_added { :carrying(pointer) } else { self }
    :lifted_on_button(_) | :let_go => if is_added or @has_added() { :spent } else { :idle }
    // A key can click the button while a pointer is down, and that pointer's press then begins
    // anew.
    :click | :key_click => match self {
      :held(pointer) | :carrying(pointer) => :held(pointer)
      :idle | :spent => :idle
    }
  }
}

fn Press.has_added(self) -> Bool { self is :carrying(_) | :spent }
