import ../share/units { Offset, Point }
import ./helpers/hearings { ray }

test "each direction is the sine and cosine of its heading" {
  for heading in 0..360 {
    radians = F64(heading).to_radians()
    expect F64(direction(heading).east) == (radians.sin() * 1e6).round()
    expect F64(direction(heading).north) == (radians.cos() * 1e6).round()
  }
}

test "rays cross where trigonometry says" {
  expect meeting_point(ray(0, 0, 45), ray(400, 0, 315)) == Point { east: 200, north: 200 }
  expect meeting_point(ray(0, 0, 0), ray(500, 0, 330)) == Point { east: 0, north: 866 }
  expect meeting_point(ray(-100, 50, 180), ray(200, -250, 270)) == Point { east: -100, north: -250 }
}

test "lines that meet behind either listener make no crossing" {
  expect meeting_point(ray(0, 0, each(45, 225)), ray(400, 0, 135)) is none
  expect meeting_point(ray(0, 0, 225), ray(400, 0, 315)) is none
}

test "a ray that points at the other post doesn't cross that post's ray" {
  expect meeting_point(ray(0, 0, 45), ray(300, 300, each(0, 90, 135, 300))) is none
  expect meeting_point(ray(0, 0, 45), ray(0, 0, 90)) is none
}

test "rays cross at 15 degrees, but not at 14, even across north or face to face" {
  expect meeting_point(ray(0, 0, 7), ray(400, 0, 352)) is not none
  expect meeting_point(ray(0, 0, 7), ray(400, 0, 353)) is none
  expect meeting_point(ray(0, 0, 83), ray(400, 0, 278)) is not none
  expect meeting_point(ray(0, 0, 83), ray(400, 0, 277)) is none
  expect meeting_point(ray(0, 0, 90), ray(400, 0, each(90, 270))) is none
}

test "a ray points at what's within 10 degrees of it, and not at what's behind it" {
  due_north = Point { east: 0, north: 500 }
  expect ray(0, 0, each(350, 0, 10)).points_at(due_north)
  expect not ray(0, 0, each(349, 11, 180)).points_at(due_north)
  expect not ray(0, 500, 0).points_at(due_north)
}

// These are the only directions in which a point on the grid can be exactly 10° off a bearing.
test "exactly 10 degrees off counts in all eight directions, and 11 doesn't" {
  steps = [(0, 1), (1, 1), (1, 0), (1, -1), (0, -1), (-1, -1), (-1, 0), (-1, 1)]
  for eighth, (east, north) in steps {
    for meters in [1, 200, 1_000_000] {
      point = Point { east: 30 + east * meters, north: -70 + north * meters }
      for off in -180..180 {
        expect ray(30, -70, (45 * eighth + off).floor_mod(360)).points_at(point)
          == (off.abs() <= 10)
      }
    }
  }
}

test "on both sides of every heading, 9.99 degrees off counts and 10.01 doesn't" {
  for heading in 0..360 {
    for off in [-10.01, -9.99, 9.99, 10.01] {
      toward = (F64(heading) + off).to_radians()
      point = Point {
        east: 300 + (40_000.0 * toward.sin()).round().to_int_clamped(),
        north: -900 + (40_000.0 * toward.cos()).round().to_int_clamped(),
      }

      expect ray(300, -900, heading).points_at(point) == (off.abs() < 10.0)
    }
  }
}

test "the farthest posts cross at every pair of headings without overflow" {
  east: Offset = each(-50_000, 50_000)
  for first in 0..360 {
    for second in 0..360 {
      (a, b) = (ray(east, -50_000, first), ray(-east, 50_000, second))
      if meeting_point(a, b) is some(point) { expect a.points_at(point) and b.points_at(point) }
    }
  }
}

test "the order of two rays makes no difference" (a: Ray, b: Ray) {
  expect meeting_point(a, b) == meeting_point(b, a)
}

// The model solves the triangle by the law of sines, in floats.
test "a crossing agrees with the law of sines" (a: Ray, b: Ray) {
  (east, north) = (F64(b.origin.east - a.origin.east), F64(b.origin.north - a.origin.north))
  (baseline, toward_b) = (east.hypot(north), east.atan2(north))
  (first, second) = (F64(a.heading).to_radians(), F64(b.heading).to_radians())
  apex = (first - second).sin()
  found = meeting_point(a, b)
  if apex.abs() < (14.5).to_radians().sin() {
    expect found is none
    return
  }

  from_a = baseline * (toward_b - second).sin() / apex
  from_b = baseline * (toward_b - first).sin() / apex
  if min(from_a, from_b) < -1.0 { expect found is none }
  if min(from_a, from_b) > 2.0 {
    point = found else panic("both listeners face the point")
    expect F64(point.east - a.origin.east).is_near(from_a * first.sin(), 2.5)
    expect F64(point.north - a.origin.north).is_near(from_a * first.cos(), 2.5)
  }
}
