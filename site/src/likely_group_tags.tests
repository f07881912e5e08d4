import ../../share/units { Point }

fn at(east: Int, north: Int) -> Point { Point { east, north } }

// A meter is half a unit, so a ring's radius is 100, and the grid shows 720 m east and west.
const half_scale = Frame { east: 0.0, north: 0.0, units_per_meter: 0.5 }

test "a number moves round its ring to miss a crossing, a name, another number or the edge" {
  expect ring_radius(half_scale) == 100.0
  expect tag_headings(half_scale, [at(0, 0)], [at(0, 0)], []) == [45]
  expect tag_headings(half_scale, [at(0, 0)], [at(185, 185), at(-170, 200)], []) == [135]
  expect tag_headings(half_scale, [at(0, 0)], [], [room.square(half_scale.spot(at(185, 185)), 9.0)])
    == [315]
  expect tag_headings(half_scale, [at(0, 0), at(10, 10)], [], []) == [45, 315]
  expect tag_headings(half_scale, [at(560, 440)], [], []) == [225]
}

test "a number is clear of its own crossings when the ring is smaller than they are" {
  far_out = Frame { ..half_scale, units_per_meter: 0.001 }
  [heading] = tag_headings(far_out, [at(0, 0)], [at(0, 0)], []) else never
  expect tag_patch(far_out, at(0, 0), heading)
    .is_clear_of([room.square(far_out.spot(at(0, 0)), 13.0 * 1.8)])
}

test "every group's number is on the grid, however crowded that is" (groups: List<Point>) {
  frame = Frame.around(groups)
  everywhere = room.square(Spot { x: 0.0, y: 0.0 }, 2000.0)
  chosen = tag_headings(frame, groups, groups, each([], [everywhere]))
  for i, group in groups { expect tag_patch(frame, group, chosen[i]).is_on_the_grid() }
}
