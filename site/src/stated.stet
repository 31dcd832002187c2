// The figures that the claims about a line use, as the rules and the hall's plan state them.
//
// Each repeats a figure in the code on purpose. If a claim used the code's own constant, a slip in
// that would change the claim too, and it would still be proved. So only claims and their specs may
// use these, and none may be worked out from the code. To change a rule, change it in both places.

// The line takes 60 steps in a second.
pub const step_seconds = 1.0 / 60.0

// Five minutes of steps. A scrap is freed once it has been loose this long.
pub const most_loose_steps = 5 * 60 * 60

// A blow has to be faster than this, in units a second, to break a scrap.
pub const breaking_speed = 10

// The shredder waits while this many scraps are loose.
pub const most_scraps = 2200

// The hall's edges, where x runs right and y runs down. The lift's shaft is behind the left wall,
// and `lift_far_side` is just beyond it. The floor is the top of the return belt.
pub const lift_far_side = 3
pub const left_wall = 18
pub const right_wall = 174
pub const ceiling = 1
pub const floor = 92.2

// The left wall is open below this, which is the only way into the lift.
pub const lift_mouth = 84

// A bin's floor, and the height half a unit above it, past which even an empty bin catches a scrap.
pub const bin_floor = 82
pub const catching_height = 81.5
