import ../share/units { Coordinate, Point }

fn at(east: Coordinate, north: Coordinate) -> Point { Point { east, north } }

fn likely_on(day: Int, point: Point, song_count: SongCount = 1) -> LikelyGroup {
  date = time.Date { year: 2026, month: 3, day }
  LikelyGroup { morning_id: "{day}", date, number: 1, point, song_count }
}

fn places(groups: [MergedGroup]) -> List<Point> { groups.map(it => it.point) }

fn sizes(groups: [MergedGroup]) -> List<Int> { groups.map(it => Int(it.joined.size)) }

test "exactly the reach counts, to the nearest meter" {
  // These are 300, 300.56 and 300.48 m from camp.
  (point, joins) = each((at(180, 240), true), (at(-227, 197), false), (at(300, 17), true))
  expect sizes(merge([at(0, 0)], 300, [likely_on(1, point)])) == if joins { [1] } else { [0, 1] }
  expect merge([], 300, [likely_on(1, at(0, 0)), likely_on(2, point)]).size == 2 - Int(joins)
}

test "a tie goes to the group that's listed first, even if the other is a fraction nearer" {
  (first, second, between) = (at(100, 9), at(-100, 0), likely_on(3, at(0, 0)))
  expect sizes(merge([first, second], 150, [between])) == [1, 0]
  expect sizes(merge([], 150, [likely_on(1, first), likely_on(2, second), between])) == [2, 1]
}

test "an unnamed group is met where it has been placed so far" {
  drifting = [likely_on(1, at(0, 0)), likely_on(2, at(300, 0), 2)]
  expect places(merge([], 300, drifting + [likely_on(3, at(500, 0))])) == [at(275, 0)]
  expect places(merge([], 300, drifting + [likely_on(3, at(-101, 0))])) == [at(200, 0), at(-101, 0)]
}

test "a half rounds away from zero, and isn't carried into the next average" {
  halves = [likely_on(1, at(0, 0)), likely_on(2, at(1, -1))]
  expect places(merge([], 50, halves)) == [at(1, -1)]
  expect places(merge([], 50, halves + [likely_on(3, at(0, 0))])) == [at(0, 0)]
}

test "only two different dates confirm a group" {
  statuses = merge([at(0, 0), at(900, 0), at(0, 900)], 50, [
    likely_on(1, at(0, 0), 5),
    likely_on(1, at(0, 0)),
    likely_on(1, at(900, 0)),
    likely_on(2, at(900, 0)),
  ]).map(it => it.status())

  expect statuses == [Status.heard_once, :confirmed, :not_heard]
}

// ## A plain model, from the words in NOTES.md

// On so coarse a grid, ties and distances of exactly the reach are common.
type Step = Int where -4 <= it <= 4
type Few = Int where 1 <= it <= 3
data Drawn { east: Step, north: Step, day: Few, song_count: Few }

fn meters_between(a: Point, b: Point) -> Int {
  (east, north) = (Int(a.east) - b.east, Int(a.north) - b.north)
  var meters = 0
  while (2 * meters + 1).pow(2) < 4 * (east * east + north * north) { meters += 1 }
  meters
}

// `songs` has a point for each song.
fn middle_of(songs: [Point]) -> Point {
  east = songs.sum(it => F64(it.east)) / F64(songs.size)
  north = songs.sum(it => F64(it.north)) / F64(songs.size)
  at(east.round().to_int_clamped(), north.round().to_int_clamped())
}

fn plain_merge(named: [Point], reach: Int, likely: [LikelyGroup]) -> List<MergedGroup> {
  var groups = named.map(point => MergedGroup { point, joined: [] })
  for it in likely {
    var choices = List<(Bool, Int, Int)>()
    for i, group in groups {
      meters = meters_between(group.point, it.point)
      if meters <= reach { choices.push((i >= named.size, meters, i)) }
    }

    (is_unnamed, _, chosen) = choices.min() else (true, 0, Int(groups.size))
    if chosen == groups.size { groups.push(MergedGroup { point: at(0, 0), joined: [] }) }
    groups[chosen].joined.push(it)
    if is_unnamed {
      songs = groups[chosen].joined.flat_map(one => List.filled(one.song_count, one.point))
      groups[chosen].point = middle_of(songs)
    }
  }

  groups
}

test "merging agrees with a plain model" (
  named: List<(Step, Step)>,
  drawn: List<Drawn>,
  size: Few,
) {
  points = named[..min(named.size, 3)].map(((east, north)) => at(25 * east, 25 * north))
  likely = drawn.map(it => likely_on(it.day, at(25 * it.east, 25 * it.north), it.song_count))
  reach = 25 + 25 * size
  expect merge(points, reach, likely) == plain_merge(points, reach, likely)
}
