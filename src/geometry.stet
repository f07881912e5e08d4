// Rays on a flat grid. All of it is in whole numbers, so that nothing at the edge of a rule depends
// on how a float was rounded, and so that it can be proved.
import ../share/thresholds { max_support_miss, min_crossing_angle }
import ../share/units { Heading, Point, Position }

// The length of a direction's vector.
const unit = 1_000_000

type Component = Int where -unit <= it <= unit

// The sine of each whole degree from 0 to 90, times `unit`.
const sines: [Component] = [
  0, 17_452, 34_899, 52_336, 69_756, 87_156, 104_528, 121_869, 139_173, 156_434,
  173_648, 190_809, 207_912, 224_951, 241_922, 258_819, 275_637, 292_372, 309_017, 325_568,
  342_020, 358_368, 374_607, 390_731, 406_737, 422_618, 438_371, 453_990, 469_472, 484_810,
  500_000, 515_038, 529_919, 544_639, 559_193, 573_576, 587_785, 601_815, 615_661, 629_320,
  642_788, 656_059, 669_131, 681_998, 694_658, 707_107, 719_340, 731_354, 743_145, 754_710,
  766_044, 777_146, 788_011, 798_636, 809_017, 819_152, 829_038, 838_671, 848_048, 857_167,
  866_025, 874_620, 882_948, 891_007, 898_794, 906_308, 913_545, 920_505, 927_184, 933_580,
  939_693, 945_519, 951_057, 956_305, 961_262, 965_926, 970_296, 974_370, 978_148, 981_627,
  984_808, 987_688, 990_268, 992_546, 994_522, 996_195, 997_564, 998_630, 999_391, 999_848,
  1_000_000,
]

data Direction { east: Component, north: Component }

fn sine(degrees: Heading) -> Component {
  if degrees <= 90 { return sines[degrees] }
  if degrees <= 180 { return sines[180 - degrees] }
  if degrees <= 270 { return -sines[degrees - 180] }
  -sines[360 - degrees]
}

fn direction(heading: Heading) -> Direction {
  Direction { east: sine(heading), north: sine((heading + 90) % 360) }
}

pub data Ray { origin: Position, heading: Heading }

// How far ahead of the listener a point is, in millionths of a meter. Behind them, it's negative.
pub fn Ray.ahead(self, point: Point) -> Int {
  facing = direction(@heading)
  facing.east * (point.east - @origin.east) + facing.north * (point.north - @origin.north)
}

// How far to the listener's right a point is, in millionths of a meter.
pub fn Ray.aside(self, point: Point) -> Int {
  facing = direction(@heading)
  facing.north * (point.east - @origin.east) - facing.east * (point.north - @origin.north)
}

// Whether the point is in front of the listener, and at most `max_support_miss` degrees to a side.
pub fn Ray.points_at(self, point: Point) -> Bool {
  // The tangent of 10° is 0.176327, and that of 10.0002° is 0.176331.
  spec scaled_aside = 1_000_000 * @aside(point).abs()
  claim if @ahead(point) > 0 and scaled_aside <= 176_328 * @ahead(point) { result }
  claim if result {
    @ahead(point) > 0 and scaled_aside <= 176_330 * @ahead(point)
  }

  // The sines are rounded, so without this, a point that's exactly on the edge could fall outside.
  slack = 2
  (ahead, edge) = (@ahead(point), direction(max_support_miss))
  ahead > 0 and @aside(point).abs() * edge.north <= ahead * (edge.east + slack)
}

// The angle at which two rays' lines meet, from 0 for parallel ones to 90.
pub fn angle_between(a: Heading, b: Heading) -> Int {
  claim 0 <= result <= 90
  claim (a - b + result) % 180 == 0 or (a - b - result) % 180 == 0

  turn = (a - b).abs() % 180
  min(turn, 180 - turn)
}

// Where two rays cross, to the nearest meter. That's none if they're nearly parallel, or if their
// lines meet behind either listener or at their feet.
pub fn meeting_point(a: Ray, b: Ray) -> Point? {
  claim if result is some(point) { a.passes_through(point) and b.passes_through(point) }
  claim (result is not none)
    == (angle_between(a.heading, b.heading) >= 15
      and a.ahead(where_lines_meet(a, b)) > 0
      and b.ahead(where_lines_meet(a, b)) > 0)

  if angle_between(a.heading, b.heading) < min_crossing_angle { return none }
  point = where_lines_meet(a, b)
  if a.ahead(point) > 0 and b.ahead(point) > 0 { point } else { none }
}

// Whether the point is in front of the listener, and within a meter of their ray.
pub spec fn Ray.passes_through(self, point: Point) -> Bool {
  @ahead(point) > 0 and @aside(point).abs() <= unit
}

fn where_lines_meet(a: Ray, b: Ray) -> Point {
  require angle_between(a.heading, b.heading) >= min_crossing_angle
  claim a.aside(result).abs() <= unit and b.aside(result).abs() <= unit

  // The first listener is `gap` to the right of the second ray, and each step that they take along
  // their own ray takes `closing` off that.
  (first, second) = (direction(a.heading), direction(b.heading))
  gap = b.aside(a.origin.point())
  closing = first.north * second.east - first.east * second.north
  east = divide_rounding(first.east * gap, closing)
  north = divide_rounding(first.north * gap, closing)
  point = Point { east: a.origin.east + east, north: a.origin.north + north }

  spec east_error = closing * east - first.east * gap
  spec north_error = closing * north - first.north * gap
  proof rounding_moves_little(first, closing, east_error, north_error, a.aside(point))
  proof rounding_moves_little(second, closing, east_error, north_error, b.aside(point))
  point
}

// A half rounds up, whatever the signs, so two rays give the same point in either order.
fn divide_rounding(dividend: Int, divisor: Int) -> Int {
  require divisor != 0
  claim 2 * (divisor * result - dividend).abs() <= divisor.abs()

  (2 * dividend + divisor).floor_div(2 * divisor)
}

// Moving a point by half a meter east and half a meter north takes it at most a meter off a ray.
// The errors are in units of 1 / `scale` meters.
proof fn rounding_moves_little(facing: Direction, scale: Int, east: Int, north: Int, aside: Int) {
  require scale != 0 and 2 * east.abs() <= scale.abs() and 2 * north.abs() <= scale.abs()
  require scale * aside == facing.north * east - facing.east * north
  claim aside.abs() <= unit
}
