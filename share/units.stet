// How places, directions and times are measured.

// Whole meters east or north of camp. West and south are negative.
pub type Offset = Int where -50_000 <= it <= 50_000, "Enter whole meters, from -50,000 to 50,000."

// Where a post or a named group is. It's closer to camp than a crossing may be.
pub data Position { east: Offset, north: Offset }

// No two rays meet this far from camp, unless they're nearly parallel.
pub type Coordinate = Int where -2_000_000 <= it <= 2_000_000

pub data Point { east: Coordinate, north: Coordinate }

pub fn Position.point(self) -> Point { Point { east: @east, north: @north } }

// To the nearest meter.
pub fn Point.distance_to(self, other: Point) -> Int {
  F64(other.east - @east).hypot(F64(other.north - @north)).round().to_int_clamped()
}

// Whole degrees clockwise from the grid's north.
pub type Heading = Int where 0 <= it < 360

// Minutes since midnight, by the team's own watches.
pub type Minute = Int where 0 <= it < 24 * 60
