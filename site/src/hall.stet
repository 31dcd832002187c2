// Where the fixed parts of the plant are. x runs right and y runs down.
import shading { Vec2, vec2 }
import ./surfaces { Surface }

pub const size = vec2(192, 100)

// Scraps fly between these walls. The lift is behind the left one, and finished bales are stacked
// behind the right one.
pub const left_wall: F32 = 18
pub const right_wall: F32 = 174
pub const ceiling: F32 = 1

// The lift's far side, and the top of the return belt. No scrap gets past either.
pub const lift_wall: F32 = 3.4
pub const floor: F32 = return_belt.from.y - return_belt.radius

pub const shredder = vec2(35, 14)

pub const conveyor = Surface {
  from: vec2(17, 26),
  to: vec2(68, 26),
  radius: 2,
  finish: :rubber,
  speed: 17,
}

// Whatever misses the bins lands on this, and rides to the lift.
pub const return_belt = Surface {
  from: vec2(5, 93.5),
  to: vec2(176, 93.5),
  radius: 1.3,
  finish: :rubber,
  speed: -32,
}

// Accepted bales ride this one, which is in front, to the foot of the stack.
pub const shipping_belt = Surface {
  from: vec2(22, 98.6),
  to: vec2(189, 98.6),
  radius: 1.1,
  finish: :rubber,
  speed: 26,
}

pub const stack_x: F32 = 183.3
pub const lift_x: F32 = 9.5
pub const bale_size = vec2(13, 9)

// The left wall is open below `lift_entry`, and the lift lets go above `lift_exit`.
pub const lift_entry: F32 = 84
pub const lift_exit: F32 = 17

// There are five bays along the floor, and each can hold a bin.
pub type Bay = Int where 0 <= it < 5

pub const bin_rim: F32 = 67
pub const bin_floor: F32 = 82
pub const bin_half_width: F32 = 14.2

pub fn bay_center(bay: Bay) -> F32 { left_wall + (F32(bay) + 0.5) * (right_wall - left_wall) / 5 }

pub fn bin_sides(bay: Bay) -> [Surface; 2] {
  (left, right) = (bay_center(bay) - bin_half_width, bay_center(bay) + bin_half_width)
  [
    Surface { from: vec2(left, bin_rim), to: vec2(left, bin_floor), radius: 0.4 },
    Surface { from: vec2(right, bin_rim), to: vec2(right, bin_floor), radius: 0.4 },
  ]
}

// The bay whose bin would hold this point.
pub fn bay_at(at: Vec2) -> Bay? {
  if not bin_rim < at.y < bin_floor + 2 { return none }
  bay = ((at.x - left_wall) * 5 / (right_wall - left_wall)).to_int_clamped(0, 4)
  if (at.x - bay_center(bay)).abs() < bin_half_width { bay } else { none }
}
