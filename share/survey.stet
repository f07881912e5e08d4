// The survey's units and thresholds. The server applies them, and the page explains them.

pub const max_minutes_apart = 2
pub const min_crossing_angle = 15  // Rays that are closer to parallel than this never cross.
pub const max_support_miss = 10  // How many degrees a third post's bearing may be off a crossing.
pub const group_radius = 200  // A song within this many meters of a group is taken to be its own.

// Crossing takes time by the square of the bearings, so a morning has limits.
pub const max_posts = 12
pub const max_bearings_per_post = 100
pub const max_bearings_in_five_minutes = 10  // This is for each post too.

// A survey merges the likely groups of several mornings.
pub const max_survey_mornings = 10
pub const max_named_groups = 50
pub const default_reach = 300

// How many meters a likely group may be from the survey's group that it joins.
pub type Reach = Int where 50 <= it <= 1000, "Enter whole meters, from 50 to 1,000."

// Whole meters east or north of camp. West and south are negative.
pub type Offset = Int where -50_000 <= it <= 50_000, "Enter whole meters, from -50,000 to 50,000."

// Where a post or a named group is. It's closer to camp than a crossing may be.
pub data Position { east: Offset, north: Offset }

// No two rays meet this far from camp, unless they're nearly parallel.
pub type Coordinate = Int where -2_000_000 <= it <= 2_000_000

pub data Point { east: Coordinate, north: Coordinate }

pub fn Position.point(self) -> Point { Point { east: @east, north: @north } }

// To the nearest meter.
pub fn Point.distance_to(self, other: Point) -> Int {
  F64(other.east - @east).hypot(F64(other.north - @north)).round().to_int_clamped()
}

// Whole degrees clockwise from the grid's north.
pub type Heading = Int where 0 <= it < 360

// Minutes since midnight, by the team's own watches.
pub type Minute = Int where 0 <= it < 24 * 60
