// The line moves in fixed steps, so that it does the same at any pace or frame rate.

pub const steps_per_second = 60
pub const step_seconds = 1.0 / F64(steps_per_second)

// A hidden tab gets no frames, so no gap between two counts for more than this.
const longest_gap_seconds = 0.1

// Turns a page's frames into steps. In the line's seconds, `elapsed` is how long the latest frame
// took, and `lag` is how far that frame is behind the line, which can only move by whole steps.
pub type FrameClock {
  last_frame: F64,
  pub readonly elapsed: F64 = 0.0,
  pub readonly lag: F64 = 0.0,
}

// A frame's time is in milliseconds, as the browser gives it.
pub fn FrameClock.new(first_frame: F64) -> FrameClock { FrameClock { last_frame: first_frame } }

// Moves on to the frame at `now`, and returns how many steps the line has to take to keep up.
pub fn FrameClock.advance(edit self, now: F64, speed: F64) -> Int {
  @elapsed = min((now - @last_frame) / 1000.0, longest_gap_seconds) * speed
  @last_frame = now
  @lag -= @elapsed

  var steps = 0
  while @lag < 0.0 {
    @lag += step_seconds
    steps += 1
  }

  steps
}
