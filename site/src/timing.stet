// The line moves in fixed steps, so that it does the same at any pace or frame rate.

pub const steps_per_second = 60
pub const step_seconds = 1.0 / F64(steps_per_second)
