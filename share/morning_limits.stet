// Crossing takes time by the square of the bearings, so a morning has limits.

pub const max_posts = 12
pub const max_bearings_per_post = 100
pub const max_bearings_in_five_minutes = 10  // This is for each post too.
