// The last few seconds of a line's tally, which is what the Streams panel shows.
import ./tally { Tally }
import ./timing { steps_per_second }

// Streams looks back this far.
pub const recent_seconds = 5

// `earlier` has the tally as it was before each recent step, oldest first.
pub type History { earlier: Deque<Tally> = Deque() }

pub fn History.new() -> History { History {} }

// It has to be called once before each step.
pub fn History.record(edit self, tally: Tally) {
  @earlier.push_back(tally)
  if @earlier.size > recent_seconds * steps_per_second { _ = @earlier.pop_front() }
}

// The part of the tally that was counted in the recent steps.
pub fn History.recent_part(self, tally: Tally) -> Tally {
  tally.since(@earlier.first() else Tally {})
}
