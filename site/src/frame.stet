// The part of the forest that a grid shows, and where each point of it is drawn.
import ../../share/units { Point }

// The drawing's size, in its own units.
pub const width = 720.0
pub const height = 600.0

const margin = 80.0     // This leaves room for names and the grid's labels.
const least_span = 500  // in meters, so that one post by itself has some forest around it

pub data Spot { x: F64, y: F64 }

// `east` and `north` are the meters at its middle. Both ways have one scale, so that angles are
// true.
pub data Frame { east: F64, north: F64, units_per_meter: F64 }

pub fn Frame.around(points: [Point]) -> Frame {
  (easts, norths) = (points.map(it => Int(it.east)), points.map(it => Int(it.north)))
  (west, east) = (easts.min() else 0, easts.max() else 0)
  (south, north) = (norths.min() else 0, norths.max() else 0)
  across = (width - 2.0 * margin) / F64(max(east - west, least_span))
  down = (height - 2.0 * margin) / F64(max(north - south, least_span))
  Frame {
    east: F64(west + east) / 2.0,
    north: F64(south + north) / 2.0,
    units_per_meter: min(across, down),
  }
}

pub fn Frame.x(self, east: Int) -> F64 {
  (width / 2.0 + (F64(east) - @east) * @units_per_meter).round_to(2)
}

pub fn Frame.y(self, north: Int) -> F64 {
  (height / 2.0 - (F64(north) - @north) * @units_per_meter).round_to(2)
}

pub fn Frame.spot(self, point: Point) -> Spot { Spot { x: @x(point.east), y: @y(point.north) } }

// Where a line ends if it starts here and goes `length` units toward a heading.
pub fn Spot.toward(self, heading: Int, length: F64) -> Spot {
  radians = F64(heading).to_radians()
  Spot {
    x: (@x + length * radians.sin()).round_to(2),
    y: (@y - length * radians.cos()).round_to(2),
  }
}

// The meters between grid lines, which is a round number that leaves room for their labels.
pub fn Frame.step(self) -> Int {
  var power = 10
  loop {
    for step in [power, 2 * power, 5 * power] {
      if F64(step) * @units_per_meter >= 60.0 { return step }
    }

    power *= 10
  }
}

pub fn Frame.east_lines(self) -> List<Int> { @lines(@east, width) }
pub fn Frame.north_lines(self) -> List<Int> { @lines(@north, height) }

fn Frame.lines(self, middle: F64, length: F64) -> List<Int> {
  (step, reach) = (@step(), length / 2.0 / @units_per_meter)
  first = ((middle - reach) / F64(step)).ceil().to_int_clamped()
  last = ((middle + reach) / F64(step)).floor().to_int_clamped()
  List.filled_by(last - first + 1, i => (first + i) * step)
}
