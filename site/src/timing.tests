test "the line keeps within a step of the frames, at any pace and frame rate" {
  (speed, frame_rate) = (each(0.0, 0.25, 1.0, 3.0), each(13, 60, 144))
  var clock = FrameClock(500.0), steps = 0
  for frame in 1..=2 * frame_rate {
    steps += clock.advance(500.0 + 1000.0 * F64(frame) / F64(frame_rate), speed)
    expect 0.0 <= clock.lag <= step_seconds
  }

  expect (F64(steps) * step_seconds - clock.lag).is_near(2.0 * speed, 1e-9)
}

test "an hour with no frames counts as a tenth of a second" {
  var clock = FrameClock(0.0)
  expect clock.advance(3_600_000.0, 0.25) == 2 and clock.elapsed == 0.025
}
