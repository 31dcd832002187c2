const heavy = Properties { sail: 0.1 }
const light = Properties { sail: 4 }
const belts = Course { surfaces: [hall.conveyor, hall.return_belt] }

// Where a body is after some seconds, and the hardest blow that it took.
pub fn flown(
  course: Course,
  take start: Body,
  properties: Properties,
  seconds: F32,
) -> (Body, F32) {
  var body = start, hardest: F32 = 0
  for _ in 0..(seconds * 60).to_int_clamped() {
    hardest = max(hardest, course.fly(edit body, properties, 1.0 / 60.0))
  }

  (body, hardest)
}

test "a scrap with more sail falls more slowly" {
  start = Body { at: vec2(120, 10) }
  expect flown(belts, start, heavy, 1).0.at.y.is_near(30, 0.5)
  expect flown(belts, start, light, 1).0.at.y.is_near(22, 0.5)
}

test "the conveyor carries a scrap to the right, and is too soft to break it" {
  (body, hardest) = flown(belts, Body { at: vec2(30, 12) }, heavy, 2)
  expect body.at.y.is_near(23.5, 0.1) and body.velocity.x.is_near(17, 0.1)
  expect hardest == 0
}

test "a plate stops a scrap at any speed, and reports the blow" (speed: u8) {
  course = Course { surfaces: [Surface { from: vec2(100, 40), to: vec2(120, 40), radius: 0.5 }] }
  (body, hardest) =
    flown(course, Body { at: vec2(110, 30), velocity: vec2(0, F32(speed)) }, heavy, 2)
  expect body.at.y < 40
  expect hardest > 20
}

test "a scrap that misses the bins rides the lift back to the conveyor" {
  var body = Body { at: vec2(each(20.0, 173.0), 70), perch: each(0.4, 2.0) }
  properties = each(heavy, light)
  for _ in 0..15 * 60 {
    _ = belts.fly(edit body, properties, 1.0 / 60.0)
    expect 2 < body.at.x and 2 < body.at.y < 94
    if 40 < body.at.x and body.at.y < 24 { break }
  }

  expect 40 < body.at.x and body.at.y < 24
}
