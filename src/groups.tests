import ../share/survey { Heading }
import ./crossings { east, find_crossings, north, west }

fn groups_in(hearings: [Hearing]) -> List<Group> { find_groups(hearings, find_crossings(hearings)) }

// All three posts hear a song from this point, and read their compasses to the nearest degree.
fn song_at(minute: Minute, point: Point) -> List<Hearing> {
  [west(minute), east(minute), north(minute)].map(hearing => {
    from = hearing.ray.origin
    toward = F64(point.east - from.east).atan2(F64(point.north - from.north)).to_degrees()
    heading = toward.round().to_int_clamped().floor_mod(360)
    Hearing { ..hearing, ray: geometry.Ray { origin: from, heading } }
  })
}

test "a crossing of two posts is no group" {
  expect groups_in([]).is_empty() and groups_in([west(340), east(340)]).is_empty()
}

// The crossings are (200, 200), (170, 170) and (174, 226), at 90°, 41° and 49°. Their weights are
// 1, 0.43 and 0.57, where a plain average would give (181, 199).
test "three crossings of one song are one group, nearest to the squarest crossing" {
  [group] = groups_in([west(341), east(340), north(342, 184)]) else panic("there's one group")
  expect group.point == Point { east: 186, north: 201 }
  expect group.songs.map(it => Int(it.minute)) == [340]
}

test "songs 190 m apart are one group, and songs 210 m apart are two" {
  first = song_at(340, Point { east: 200, north: 100 })
  near = groups_in(song_at(400, Point { east: 200, north: 290 }) + first)
  expect near.map(group => group.songs.map(it => Int(it.minute))) == [[340, 400]]
  expect near[0].point.distance_to(Point { east: 200, north: 195 }) <= 3
  expect groups_in(first + song_at(400, Point { east: 200, north: 310 })).size == 2
}

test "two groups that sing together make no third where their rays happen to cross" {
  (left, right) = (Point { east: -100, north: 350 }, Point { east: 450, north: 300 })
  hearings = song_at(340, left) + song_at(341, right)
  expect find_crossings(hearings).size > 6
  [first, second] = groups_in(hearings) else panic("there are two groups")
  expect first.point.distance_to(left) <= 10 and second.point.distance_to(right) <= 10
}

test "a post's second guess at a song doesn't make it two songs" {
  [group] = groups_in([west(340), east(340), north(340, 186), north(340, 180)])
    else panic("there's one group")
  expect group.songs.map(it => it.heard_by.sorted()) == [[0, 1, 3]]
}

type Post = Int where 0 <= it < 3
type Wobble = Int where -20 <= it <= 20
type Delay = Int where 0 <= it <= 5

test "each song has three posts, and no bearing is in two" (reports: List<(Post, Delay, Wobble)>) {
  hearings = reports[..min(reports.size, 40)].map(((post, delay, wobble)) => match post {
    0 => west(delay, 45 + wobble)
    1 => east(delay, 315 + wobble)
    else => north(delay, 180 + wobble)
  })

  songs = groups_in(hearings).flat_map(group => group.songs)
  expect songs.all(song => song.heard_by.map(it => hearings[it].post).sorted() == [0, 1, 2])
  expect Set.of(songs.flat_map(song => song.heard_by)).size == 3 * songs.size
  expect songs.is_empty() == not find_crossings(hearings).any(it => it.is_supported())
}
