// What makes a crossing, its support and a likely group. The server applies these, and the page
// explains them.

pub const max_minutes_apart = 2
pub const min_crossing_angle = 15  // Rays that are closer to parallel than this never cross.
pub const max_support_miss = 10  // How many degrees a third post's bearing may be off a crossing.
pub const group_radius = 200  // A song within this many meters of a group is taken to be its own.
