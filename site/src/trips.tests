test "a bale goes from its bin to the stack or the shredder, without a jump" {
  (bay, way) = (each(0, 2, 4), each(Way.out, Way.back))
  trip = plan(bay, way, 100.0, [])
  expect trip.place(100.0) == vec2(hall.bay_center(bay), 77.5)

  goal = if way == :out { vec2(hall.stack_x, 93) } else { hall.shredder }
  expect (trip.place(trip.ends_at()) - goal).length() < 0.01
  for step in 6000..7200 {
    expect (trip.place(F64(step + 1) / 60.0) - trip.place(F64(step) / 60.0)).length() < 1.2
  }
}

test "a bale waits in its bin while another passes below" {
  first = plan(0, :out, 0.0, [])
  second = plan(1, :out, 1.2, [first])
  expect second.dropped_at > plan(1, :out, 1.2, []).dropped_at
  expect first.place(7.0).x - second.place(7.0).x > bale_size.x
}
