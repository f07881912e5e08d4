import ../../share/units { Point }

test "east is to the right and north is up, at one scale" {
  frame = Frame.around([Point { east: -100, north: 0 }, Point { east: 300, north: 880 }])
  expect frame.spot(Point { east: -100, north: 0 }) == Spot { x: 260.0, y: 520.0 }
  expect frame.spot(Point { east: 300, north: 880 }) == Spot { x: 460.0, y: 80.0 }
  expect frame.east_lines() == [-600, -400, -200, 0, 200, 400, 600, 800]
  expect frame.north_lines() == [0, 200, 400, 600, 800, 1000]
}

test "headings go clockwise from the top" {
  middle = Spot { x: 100.0, y: 100.0 }
  expect middle.toward(0, 10.0) == Spot { x: 100.0, y: 90.0 }
  expect middle.toward(90, 10.0) == Spot { x: 110.0, y: 100.0 }
  expect middle.toward(210, 10.0) == Spot { x: 95.0, y: 108.66 }
}

test "a frame has room for every point, and a readable number of lines" (points: List<Point>) {
  frame = Frame.around(points)
  for point in points {
    spot = frame.spot(point)
    expect margin <= spot.x <= width - margin and margin <= spot.y <= height - margin
  }

  expect 4 <= frame.east_lines().size <= 13 and 4 <= frame.north_lines().size <= 11
}
