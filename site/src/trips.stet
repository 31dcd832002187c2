// A bale's journey. It's pressed and graded in its bin, drops onto a belt, and rides either out to
// the stack or back to the shredder. The time alone says where it is.
import shading { Vec2, saturate, vec2 }
import ./hall { Bay, bale_size }
import ./surfaces { Surface }

pub const press_seconds = 1.0
pub const grade_seconds = 1.1
const show_seconds = 1.4
const drop_seconds = 0.5
const lift_seconds = 2.4
const toss_seconds = 0.9

// Bales on one belt reach its end at least this far apart, so that they never overlap.
const headway = 0.9

pub type Way = out | back

// Times are in seconds since the shift began.
pub data Trip { bay: Bay, way: Way, pressed_at: F64, dropped_at: F64 }

// Plans a trip that waits in the bin until there's a gap on its belt.
pub fn plan(bay: Bay, way: Way, now: F64, others: [Trip]) -> Trip {
  claim result.bay == bay and result.way == way

  var trip = Trip {
    bay,
    way,
    pressed_at: now,
    dropped_at: now + press_seconds + grade_seconds + show_seconds,
  }

  while others.any(other => trip.crowds(other)) { trip.dropped_at += 0.1 }
  trip
}

fn Trip.crowds(self, other: Trip) -> Bool {
  @way == other.way and (@belt_ends_at() - other.belt_ends_at()).abs() < headway
}

fn Trip.belt(self) -> Surface {
  if @way == :out { hall.shipping_belt } else { hall.return_belt }
}

// Where the bale's center is as it lands on its belt, and as it leaves it.
fn Trip.belt_ends(self) -> (Vec2, Vec2) {
  y = @belt().from.y - @belt().radius - bale_size.y / 2
  (vec2(hall.bay_center(@bay), y), vec2(if @way == :out { hall.stack_x } else { hall.lift_x }, y))
}

fn Trip.belt_ends_at(self) -> F64 {
  (start, end) = @belt_ends()
  @dropped_at + drop_seconds + F64((end.x - start.x) / @belt().speed)
}

pub fn Trip.ends_at(self) -> F64 {
  @belt_ends_at() + (if @way == :out { 0.0 } else { lift_seconds + toss_seconds })
}

// Where the bale's center is.
pub fn Trip.place(self, now: F64) -> Vec2 {
  (start, end) = @belt_ends()
  (landed_at, lifted_at) = (@dropped_at + drop_seconds, @belt_ends_at() + lift_seconds)
  if now < landed_at {
    in_bin = vec2(start.x, hall.bin_floor - bale_size.y / 2)
    return in_bin.mix(start, progress(@dropped_at, landed_at, now).powi(2))
  }

  if now < @belt_ends_at() or @way == :out {
    return start.mix(end, progress(landed_at, @belt_ends_at(), now))
  }

  top = vec2(end.x, 9)
  toss = @toss(now)
  end.mix(top, progress(@belt_ends_at(), lifted_at, now))
    + (hall.shredder - top) * toss
    - vec2(0, 26 * toss * (1 - toss))
}

// How far the bale has got from the top of the lift into the shredder, from 0 to 1.
pub fn Trip.toss(self, now: F64) -> F32 {
  if @way == :out { 0 } else { progress(@ends_at() - toss_seconds, @ends_at(), now) }
}

// How far the rams have closed, from 0 to 1.
pub fn Trip.pressing(self, now: F64) -> F32 {
  progress(@pressed_at, @pressed_at + press_seconds, now)
}

// How far the scanner has swept, from 0 to 1. The verdict is shown once it has finished.
pub fn Trip.grading(self, now: F64) -> F32 {
  progress(@pressed_at + press_seconds, @pressed_at + press_seconds + grade_seconds, now)
}

// Whether the bale has been graded, and hasn't yet left its bay.
pub fn Trip.is_on_show(self, now: F64) -> Bool {
  @grading(now) == 1 and now < @dropped_at + drop_seconds
}

fn progress(from: F64, to: F64, now: F64) -> F32 { saturate(F32((now - from) / (to - from))) }
