// The solid things that scraps land on, slide along and bounce off.
import shading { Vec2, saturate, vec2 }
import ./body { Body }

pub table Finish | bounce: F32 | friction: F32 | is_hard: Bool {
  metal          | 0.2         | 0.05          | true
  rubber         | 0           | 3             | false
}

// All the points within `radius` of a line, which makes a plate, a belt or a drum. Its skin moves
// clockwise round it at `speed`.
pub data Surface { from: Vec2, to: Vec2, radius: F32, finish: Finish = :metal, speed: F32 = 0 }

// A slower touch than this doesn't bounce, so that a scrap can come to rest.
const slowest_bounce = 5

// No scrap is farther than this from a surface that it could touch in one step.
const reach = 4

pub fn Surface.nearest_point(self, at: Vec2) -> Vec2 {
  line = @to - @from
  @from + line * saturate((at - @from).dot(line) / max(line.length_squared(), 0.001))
}

pub fn Surface.is_near(self, at: Vec2) -> Bool {
  margin = @radius + reach
  min(@from.y, @to.y) - margin < at.y < max(@from.y, @to.y) + margin
    and min(@from.x, @to.x) - margin < at.x < max(@from.x, @to.x) + margin
}

// Whether a short, straight move that begins outside this surface would run into it.
pub fn Surface.bars(self, start: Vec2, end: Vec2) -> Bool {
  if not @is_near(end) or not 0 <= @gap_to(start) <= (end - start).length() { return false }
  path = Surface { from: start, to: end, radius: @radius }
  @gap_to(end) < 0
    or path.gap_to(@from) < 0
    or path.gap_to(@to) < 0
    or (@lies_between(start, end) and path.lies_between(@from, @to))
}

// It's negative inside.
fn Surface.gap_to(self, at: Vec2) -> F32 { (at - @nearest_point(at)).length() - @radius }

// Whether two places are on opposite sides of this surface's line.
fn Surface.lies_between(self, one: Vec2, other: Vec2) -> Bool {
  (@to - @from).cross(one - @from) * (@to - @from).cross(other - @from) < 0
}

// Turns a body aside if it would hit this surface in the next `seconds`. Looking ahead means that
// even a fast one bounces. Returns the speed of the blow, or zero if it wasn't a hard
// one.
pub fn Surface.deflect(self, edit body: Body, seconds: F32) -> F32 {
  // There's a blow just when metal is within this step's reach, and only the speed toward it
  // counts.
  spec away = old body.at - @nearest_point(old body.at)
  spec closing = -(old body.velocity).dot(away.normalize() else vec2(0, -1))
  spec is_hit = not (closing * seconds <= max(away.length() - @radius - 0.4, 0))
  claim identical(result, if @finish == :metal and is_hit { closing } else { 0 })

  offset = body.at - @nearest_point(body.at)
  outward = offset.normalize() else vec2(0, -1)
  gap = offset.length() - @radius - (if @finish.is_hard { 0.4 } else { body.perch })
  if gap < 0 { body.at -= outward * max(gap, -0.5) }

  approach = -body.velocity.dot(outward)
  if approach * seconds <= max(gap, 0) { return 0 }
  body.at -= outward * max(gap, 0)

  push = approach * (if approach > slowest_bounce { 1 + @finish.bounce } else { 1 })
  along = outward.perpendicular()
  grip = push * @finish.friction
  body.velocity += outward * push + along * (@speed - body.velocity.dot(along)).clamp(-grip, grip)
  if not @finish.is_hard { body.spin *= 0.8 }
  if @finish.is_hard { approach } else { 0 }
}
