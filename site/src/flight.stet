// How a loose scrap moves. This sees its body and its properties, and never its material.
import shading { Vec2, sin, vec2 }
import ./body { Body, Properties }
import ./hall
import ./machines { Field, Machine }
import ./stated
import ./surfaces { Surface }

// The hall is in slow motion, so that the eye can follow an arc.
const gravity = vec2(0, 40)
const air_drag = 0.45
const top_speed = 120
const lift_speed = 42

// All that a scrap can meet.
pub type Course { surfaces: List<Surface>, fields: List<Field> }

// Surfaces push a scrap in turn, and a sum of forces rounds by its order, so the machines are
// always taken from the top of the hall down.
pub fn Course.new(fixtures: [Surface], machines: [Machine]) -> Course {
  fields = machines.sorted_by(machine => machine.rank()).map(machine => machine.field())
  Course { surfaces: fields.filter_map(field => field.surface()) + fixtures, fields }
}

// The course is all that a scrap meets of the machines, so their order can't change any flight.
pub proof fn order_makes_no_difference(fixtures: [Surface], one: [Machine], other: [Machine]) {
  require is_permutation(one, other)
  claim identical(Course(fixtures, one), Course(fixtures, other))
}

// Moves a body on by one short step, and returns the speed of the hardest blow that it took.
pub fn Course.fly(self, edit body: Body, properties: Properties, seconds: F32) -> F32 {
  claim not is_outside(body.at)

  // Every blow comes from a surface, and none from the air, a field, a wall or the lift.
  claim not (result > 0) or any Surface.deflect(_, _, _) returned struck { struck == result }

  // No blow is forgotten because a softer one came after it.
  claim every Surface.deflect(_, _, _) returned struck { not (struck > result) }

  // The left wall holds too, above the lift's mouth.
  claim not (old body.at.x >= stated.left_wall
    and body.at.x < stated.left_wall
    and body.at.y < stated.lift_mouth)

  body.angle = (body.angle + body.spin * seconds).floor_mod(6.2831855)
  if body.at.x < hall.left_wall {
    ride_lift(edit body, seconds)
    keep_inside(edit body)
    return 0
  }

  body.velocity += @acceleration(body, properties) * seconds
  speed = body.velocity.length()
  if speed > top_speed { body.velocity *= top_speed / speed }

  start = body.at
  var blow: F32 = 0
  for surface in @surfaces {
    if surface.is_near(body.at) { blow = max(blow, surface.deflect(edit body, seconds)) }
  }

  body.at += body.velocity * seconds
  keep_out_of_shaft(edit body)
  keep_inside(edit body)

  // In a wedge, one surface or wall can push a scrap into another, so it jams where it was.
  if @surfaces.any(surface => surface.bars(start, body.at)) {
    (body.at, body.velocity) = (start, Vec2.zero())
    keep_inside(edit body)
  }

  blow
}

// The same step, as a value: where a body is next, and the hardest blow that it takes on the way.
pub fn Course.flown(self, take start: Body, properties: Properties, seconds: F32) -> (Body, F32) {
  var body = start
  blow = @fly(edit body, properties, seconds)
  (body, blow)
}

// Past a wall, over the ceiling, or sunk into the return belt.
pub spec fn is_outside(at: Vec2) -> Bool {
  at.x < stated.lift_far_side
    or at.x > stated.right_wall
    or at.y < stated.ceiling
    or at.y > stated.floor
}

fn Course.acceleration(self, body: Body, properties: Properties) -> Vec2 {
  var force = gravity, wind = Vec2.zero()
  for field in @fields {
    force += field.force(body, properties)
    wind += field.wind_at(body.at)
  }

  force + air_force(body, properties, wind)
}

// The air drags a scrap along with it. It also pushes a flat one from side to side as it tumbles.
fn air_force(body: Body, properties: Properties, wind: Vec2) -> Vec2 {
  rush = wind - body.velocity
  (rush + rush.perpendicular() * (0.3 * sin(2 * body.angle))) * (properties.sail * air_drag)
}

// The walls are padded, so they break nothing.
fn keep_inside(edit body: Body) {
  if body.at.x > hall.right_wall {
    body.at = vec2(hall.right_wall, body.at.y)
    body.velocity *= vec2(-0.3, 1)
  }

  if body.at.x < hall.lift_wall {
    body.at = vec2(hall.lift_wall, body.at.y)
    body.velocity *= vec2(-0.3, 1)
  }

  if body.at.y < hall.ceiling {
    body.at = vec2(body.at.x, hall.ceiling)
    body.velocity *= vec2(1, -0.3)
  }

  // The lift pays no heed to surfaces, so this is what stops a scrap that dives into its mouth.
  if body.at.y > hall.floor {
    body.at = vec2(body.at.x, hall.floor)
    body.velocity *= vec2(1, 0)
  }
}

// The only way into the lift is by its mouth.
fn keep_out_of_shaft(edit body: Body) {
  if body.at.x < hall.left_wall and body.at.y < hall.lift_entry {
    body.at = vec2(hall.left_wall, body.at.y)
    body.velocity *= vec2(-0.3, 1)
  }
}

// The lift sucks scraps off the return belt, up a shaft and out over the conveyor.
fn ride_lift(edit body: Body, seconds: F32) {
  lane = 6 + body.perch * 3
  wanted = if body.at.y < hall.lift_exit {
    vec2(24, 0)
  } else if body.at.x > lane + 5 and body.at.y > hall.lift_entry {
    vec2(-lift_speed, 0)
  } else {
    vec2((lane - body.at.x) * 3, -lift_speed)
  }

  body.velocity = body.velocity.mix(wanted, 8 * seconds)
  body.at += body.velocity * seconds
}
