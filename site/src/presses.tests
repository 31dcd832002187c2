// How many machines these add, from a kit that never runs out.
fn machines_added(take start: Press, happenings: [Happening]) -> Int {
  var press = start, count = 0
  for happening in happenings {
    is_added = press.calls_for_machine(happening)
    if is_added { count += 1 }
    press = press.after(happening, is_added)
  }

  count
}

test machines_added {
  :idle, [:down(1), :lifted_on_button(1), :click]                    => 1
  :idle, [:down(1), :lifted_on_button(1)]                            => 1
  :idle, [:down(1), :moved_in_hall(1), :lifted_on_button(1), :click] => 1
  :idle, [:down(1), :moved_in_hall(2), :let_go]                      => 0
  :idle, [:moved_in_hall(1), :lifted_on_button(1)]                   => 0
  :spent, [:key_click, :key_click]                                   => 2
}

test "whatever came before it, and whatever the pointers do, a press and its click add one machine" (
  before: Press,
  moves: List<Happening>,
) {
  during = moves.filter(move => move is :moved_in_hall(_) | :lifted_on_button(_) | :let_go)
  expect machines_added(before, [:down(1)] + during + [:click]) == 1
}

test "a drag that found no spare machine adds one if one is taken down before it ends" {
  press = Press.held(1).after(:moved_in_hall(1), false)
  expect machines_added(press, [:moved_in_hall(1), :let_go, :click]) == 1
}
