import shading { direction }
import ./test_helpers/samples { Placing, Placings, is_in_hall, machines_of }

const heavy = Properties { sail: 0.1 }
const light = Properties { sail: 4 }
const belts = Course([hall.conveyor, hall.return_belt], [])

// Where a body is after some seconds, and the hardest blow that it took.
fn flown(course: Course, take start: Body, properties: Properties, seconds: F32) -> (Body, F32) {
  var body = start, hardest: F32 = 0
  for _ in 0..(seconds * 60).to_int_clamped() {
    hardest = max(hardest, course.fly(edit body, properties, 1.0 / 60.0))
  }

  (body, hardest)
}

test "a scrap with more sail falls more slowly" {
  start = Body { at: vec2(120, 10) }
  expect flown(belts, start, heavy, 1).0.at.y.is_near(30, 0.5)
  expect flown(belts, start, light, 1).0.at.y.is_near(22, 0.5)
}

test "the conveyor carries a scrap to the right, and is too soft to break it" {
  (body, hardest) = flown(belts, Body { at: vec2(30, 12) }, heavy, 2)
  expect body.at.y.is_near(23.5, 0.1) and body.velocity.x.is_near(17, 0.1)
  expect hardest == 0
}

test "a divider stops a scrap at any speed, and reports the blow" (speed: u8) {
  course = Course([], [Machine { kind: :divider, at: vec2(110, 40) }])
  (body, hardest) =
    flown(course, Body { at: vec2(110, 30), velocity: vec2(0, F32(speed)) }, heavy, 2)
  expect body.at.y < 40
  expect hardest > 20
}

test "a scrap that misses the bins rides the lift back to the conveyor" {
  var body = Body { at: vec2(each(20.0, 173.0), 70), perch: each(0.4, 2.0) }
  properties = each(heavy, light)
  for _ in 0..15 * 60 {
    _ = belts.fly(edit body, properties, 1.0 / 60.0)
    expect 2 < body.at.x and 2 < body.at.y <= 92.2
    if 40 < body.at.x and body.at.y < 24 { break }
  }

  expect 40 < body.at.x and body.at.y < 24
}

const magnetic = Properties { sail: 0.1, magnetism: 1 }
const conductive = Properties { sail: 0.1, conductivity: 1 }

// How far a machine moves the end of a fall past it.
fn shift_by(machine: Machine, properties: Properties) -> Vec2 {
  start = Body { at: vec2(100, 20) }
  flown(Course([], [machine]), start, properties, 1.5).0.at
    - flown(Course([], []), start, properties, 1.5).0.at
}

test "a jet lifts a light scrap, and hardly moves a heavy one" {
  jet = Machine { kind: :jet, at: vec2(90, 42), degrees: -45 }
  lifted = shift_by(jet, light)
  expect lifted.x > 12 and lifted.y < -12
  expect shift_by(jet, heavy).length() < 2
}

test "a magnet pulls only what's magnetic, and only on the side that it faces" {
  magnet = Machine { kind: :magnet, at: vec2(110, 35), degrees: 180 }
  expect shift_by(magnet, magnetic).x > 10
  expect shift_by(magnet, conductive) == Vec2.zero()
  expect shift_by(Machine { ..magnet, degrees: 0 }, magnetic).length() < 1
}

test "a rotor flings only what conducts, in the direction of its aim" {
  rotor = Machine { kind: :rotor, at: vec2(105, 35), degrees: -45 }
  flung = shift_by(rotor, conductive)
  expect flung.x > 15 and flung.y < -15
  expect shift_by(rotor, magnetic) == Vec2.zero()
}

test "more power has more effect" {
  jet = Machine { kind: :jet, at: vec2(90, 35), power: 30 }
  expect shift_by(Machine { ..jet, power: 60 }, light).x > 1.3 * shift_by(jet, light).x > 0
}

fn course_of(placings: [Placing], has_bin: [Bool; 5]) -> Course {
  var fixtures: List<Surface> = [hall.conveyor, hall.return_belt]
  for bay in 0..5 {
    if has_bin[bay] { fixtures.extend(hall.bin_sides(bay)) }
  }

  Course(fixtures, machines_of(placings))
}

test "no arrangement of machines and bins throws a scrap out of the hall" (
  placings: Placings,
  has_bin: [Bool; 5],
  is_light: Bool,
) {
  course = course_of(placings, has_bin)
  properties = Properties { sail: if is_light { 4.2 } else { 0.1 }, magnetism: 1, conductivity: 1 }
  var body = Body { at: hall.shredder }
  for _ in 0..12 * 60 {
    _ = course.fly(edit body, properties, 1.0 / 60.0)
    expect is_in_hall(body.at)
  }
}

// How far a place is inside a surface. It's negative outside.
fn depth_in(surface: Surface, at: Vec2) -> F32 {
  surface.radius - (at - surface.nearest_point(at)).length()
}

test "no scrap is carried, blown or squeezed into anything solid, or through it" (
  placings: Placings,
  has_bin: [Bool; 5],
) {
  set_time_limit(480s)
  course = course_of(placings, has_bin)
  for k, properties in [heavy, light, magnetic, conductive] {
    var body = Body { at: hall.shredder, perch: 2.2 - 0.6 * F32(k) }
    for _ in 0..6 * 60 {
      from = body.at
      _ = course.fly(edit body, properties, 1.0 / 60.0)

      // The lift is behind everything, and a machine may be hung right where a scrap begins.
      if from.x < hall.left_wall { break }
      for surface in course.surfaces {
        if not -6 < depth_in(surface, from) < 0 { continue }
        for eighth in 1..=8 {
          expect depth_in(surface, from.mix(body.at, F32(eighth) / 8)) < 0.01
        }
      }
    }
  }
}

test "a scrap that's shot into the lift's mouth stays above the belt, and is lifted" {
  velocity = direction(each(1.6, 2.2, 2.7, 3.1)) * each(60, 120)
  var body = Body { at: vec2(18.01, each(84.5, 90.0)), velocity, perch: each(0.4, 2.2) }
  for _ in 0..5 * 60 {
    _ = belts.fly(edit body, heavy, 1.0 / 60.0)
    expect is_in_hall(body.at)
  }

  expect body.at.x > hall.left_wall and body.at.y < 24
}
