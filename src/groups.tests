import ../share/units { Heading, Minute, Offset, Point }
import ./crossings { find_crossings }
import ./helpers/hearings { east, north, ray, west }

fn groups_in(hearings: [Hearing]) -> List<Group> { find_groups(hearings, find_crossings(hearings)) }

// All three posts hear a song from this point, and read their compasses to the nearest degree.
fn song_at(minute: Minute, point: Point) -> List<Hearing> {
  [west(minute), east(minute), north(minute)].map(hearing => {
    from = hearing.ray.origin
    toward = F64(point.east - from.east).atan2(F64(point.north - from.north)).to_degrees()
    heading = toward.round().to_int_clamped().floor_mod(360)
    Hearing { ..hearing, ray: geometry.Ray { origin: from, heading } }
  })
}

test "a crossing of two posts is no group" {
  expect groups_in([]).is_empty() and groups_in([west(340), east(340)]).is_empty()
}

// The crossings are (200, 200), (170, 170) and (174, 226), at 90°, 41° and 49°. Their weights are
// 1, 0.43 and 0.57, where a plain average would give (181, 199).
test "three crossings of one song are one group, nearest to the squarest crossing" {
  [group] = groups_in([west(341), east(340), north(342, 184)]) else panic("there's one group")
  expect group.point == Point { east: 186, north: 201 }
  expect group.songs.map(it => Int(it.minute)) == [340]
}

test "songs 190 m apart are one group, and songs 210 m apart are two" {
  first = song_at(340, Point { east: 200, north: 100 })
  near = groups_in(song_at(400, Point { east: 200, north: 290 }) + first)
  expect near.map(group => group.songs.map(it => Int(it.minute))) == [[340, 400]]
  expect near[0].point.distance_to(Point { east: 200, north: 195 }) <= 3
  expect groups_in(first + song_at(400, Point { east: 200, north: 310 })).size == 2
}

test "two groups that sing together make no third where their rays happen to cross" {
  (left, right) = (Point { east: -100, north: 350 }, Point { east: 450, north: 300 })
  hearings = song_at(340, left) + song_at(each(340, 341), right)
  expect find_crossings(hearings).size > 6
  [first, second] = groups_in(hearings) else panic("there are two groups")
  expect first.point.distance_to(left) <= 10 and second.point.distance_to(right) <= 10
}

test "a post's second guess at a song doesn't make it two songs" {
  [group] = groups_in([west(340), east(340), north(340, 186), north(340, 180)])
    else panic("there's one group")
  expect group.songs.map(it => it.heard_by.sorted()) == [[0, 1, 3]]
}

test "of two guesses that both make a song, the one that the others miss least is taken" {
  hearings = [north(340, 184), west(340), east(340), north(340, 180)]
  expect groups_in(hearings).map(it => it.songs[0].heard_by.sorted()) == [[1, 2, 3]]
}

type Post = Int where 0 <= it < 3
type Wobble = Int where -20 <= it <= 20
type Delay = Int where 0 <= it <= 5

test "each song has three posts, and no bearing is in two" (reports: List<(Post, Delay, Wobble)>) {
  hearings = reports[..min(reports.size, 40)].map(((post, delay, wobble)) => match post {
    0 => west(delay, 45 + wobble)
    1 => east(delay, 315 + wobble)
    else => north(delay, 180 + wobble)
  })

  songs = groups_in(hearings).flat_map(group => group.songs)
  expect songs.all(song => song.heard_by.map(it => hearings[it].post).sorted() == [0, 1, 2])
  expect Set.of(songs.flat_map(song => song.heard_by)).size == 3 * songs.size
  expect songs.is_empty() == not find_crossings(hearings).any(it => it.is_supported())
}

// ## Songs that are close in time

// West, East and North all report this minute.
fn three_posts(minute: Minute, headings: (Heading, Heading, Heading)) -> List<Hearing> {
  [west(minute, headings.0), east(minute, headings.1), north(minute, headings.2)]
}

// Where each group is, and the minutes at which it sang.
fn listed(hearings: [Hearing]) -> List<((Int, Int), List<Int>)> {
  groups_in(hearings).map(group => {
    ((Int(group.point.east), Int(group.point.north)), group.songs.map(it => Int(it.minute)))
  })
}

test "a group that sings twice in two minutes is listed with both times" {
  hearings = three_posts(340, (45, 315, 182)) + three_posts(342, (47, 315, 180))
  expect listed(hearings) == [((198, 197), [340, 342])]
}

test "a group that sings every two minutes is listed with each time" {
  hearings = three_posts(340, (45, 315, 183))
    + three_posts(342, (45, 315, 180))
    + three_posts(344, (43, 315, 176))
  expect listed(hearings) == [((200, 203), [340, 342, 344])]
}

test "two groups that sing two minutes apart are both found" {
  hearings = three_posts(340, (46, 337, 163)) + three_posts(342, (63, 49, 109))
  expect listed(hearings) == [((290, 280), [340]), ((816, 388), [342])]
}

test "a bearing that's two minutes off counts when its post has no better one" {
  expect listed([west(340), east(340), north(342)]) == [((200, 200), [340])]
}

test "of a post's two bearings, a song takes the nearer in time, and then the nearer in direction" {
  hearings = three_posts(340, (45, 315, 186))
  expect listed(hearings + [north(341, 180)]) == [((179, 202), [340])]
  expect listed(hearings + [north(340, 180)]) == [((200, 200), [340])]
}

test "a fourth post that's two minutes off is part of the song" {
  south = Hearing { post: 3, minute: 342, ray: ray(200, -400, 3) }
  hearings = three_posts(340, (45, 315, 180)) + [south]
  expect listed(hearings) == [((210, 199), [340])]
  expect groups_in(hearings)[0].songs[0].heard_by.sorted() == [0, 1, 2, 3]
}

// The song at (306, 340) has the greater spread, but its rays agree better. If the other one joined
// the first group before it, that group's middle would move to within 200 m, and take in both.
test "a song's spread doesn't change which group it joins" {
  earlier = [north(330, 164), west(331, 68), east(331, 324)]
  hearings =
    earlier + three_posts(340, (64, 329, 163)) + [north(340, 158), west(341, 42), east(341, 345)]
  expect listed(hearings) == [((322, 142), [330, 340]), ((306, 340), [340])]
}

test "a song's spread doesn't change its group's number" {
  hearings = three_posts(340, (344, 305, 234)) + [west(340, 56), east(340, 9), north(341, 140)]
  expect groups_in(hearings).map(it => it.songs[0].heard_by.sorted()) == [[3, 4, 5], [0, 1, 2]]
}

test "of two groups that begin in one minute, the one that more posts heard is numbered first" {
  south = Hearing { post: 3, minute: 340, ray: ray(200, -400, 341) }
  hearings = three_posts(340, (56, 9, 140)) + three_posts(340, (344, 305, 234)) + [south]
  expect groups_in(hearings).map(it => it.songs[0].heard_by.sorted()) == [[3, 4, 5, 6], [0, 1, 2]]
}

// ## With up to twelve posts

type AnyPost = Int where 0 <= it < 12
type Singer = Int where 0 <= it < 3

const singers = [
  Point { east: -600, north: 310 },
  Point { east: 40, north: -290 },
  Point { east: 620, north: 280 },
]

// The posts are in three rows of four, 600 m apart.
fn heard_from(post: AnyPost, minute: Minute, point: Point, wobble: Int = 0) -> Hearing {
  (east, north): (Offset, Offset) = (post % 4 * 600 - 900, post / 4 * 600 - 600)
  toward = F64(point.east - east).atan2(F64(point.north - north)).to_degrees()
  heading = (toward.round().to_int_clamped() + wobble).floor_mod(360)
  Hearing { post, minute, ray: ray(east, north, heading) }
}

test "each song is one that its posts agree on, and none that's left could make another" (
  reports: List<(AnyPost, Singer, Delay, Wobble)>,
) {
  hearings = reports[..min(reports.size, 40)].map(
    ((post, singer, delay, wobble)) => heard_from(post, delay, singers[singer], wobble / 2)
  )
  crossings = find_crossings(hearings)
  songs = find_groups(hearings, crossings).flat_map(group => group.songs)
  for song in songs {
    expect song.minute == song.heard_by.map(it => hearings[it].minute).min()
    expect crossings.any(
      it => song.heard_by.all(
        number => number == it.first or number == it.second or it.support.has(number)
      )
    )
  }

  used = Set.of(songs.flat_map(song => song.heard_by))
  for crossing in crossings.filter(it => it.is_supported()) {
    expect used.has(crossing.first)
      or used.has(crossing.second)
      or crossing.support.all(it => used.has(it))
  }
}

test "a song that any three to twelve posts hear is one song, unless they're in line with it" {
  for chosen in 0..1 << 12 {
    posts = List.filled_by(12, post => post).filter(post => ((chosen >> post) & 1) == 1)
    if posts.size < 3 { continue }
    singer = singers[chosen % 3]
    hearings = posts.map(post => heard_from(post, 340 + post % 3, singer))
    headings = hearings.map(it => it.ray.heading)
    if headings.all(a => headings.all(b => geometry.angle_between(a, b) < 15)) {
      expect groups_in(hearings).is_empty()
      continue
    }

    [group] = groups_in(hearings) else panic("there's one group")
    expect group.songs.map(it => it.heard_by.size) == [posts.size]
    expect group.point.distance_to(singer) <= 40
  }
}

test "three groups that sing together are told apart, though chance crossings have support" {
  hearings = singers.flat_map(singer => List.filled_by(12, post => heard_from(post, 340, singer)))
  crossings = find_crossings(hearings)
  expect crossings.any(it => it.is_supported() and it.first / 12 != it.second / 12)
  found = find_groups(hearings, crossings)
  expect found.map(group => group.songs.map(it => it.heard_by.size)) == [[12], [12], [12]]
  expect singers.all(singer => found.any(it => it.point.distance_to(singer) <= 10))
}

// ## Choosing a song's bearings

type PostCount = Int where 3 <= it <= 12
type Gap = Int where 1 <= it <= 3

// Everyone's watches agree here, and their compasses are up to 5° out.
test "a song that every post hears is found the same, however soon the next one begins" (
  post_count: PostCount,
  sung: List<(Singer, Gap, [Wobble; 12])>,
) {
  var hearings = List<Hearing>(), expected = List<(Minute, Point)>(), minute = 340
  for (singer, gap, wobbles) in sung[..min(sung.size, 6)] {
    minute += gap
    heard = List.filled_by(post_count, post => {
      heard_from(post * 5 % 12, minute, singers[singer], wobbles[post] / 4)
    })

    [alone] = groups_in(heard).flat_map(group => group.songs) else continue
    if alone.heard_by.size < post_count { continue }
    hearings += heard
    expected.push((alone.minute, alone.point))
  }

  songs = groups_in(hearings).flat_map(group => group.songs)
  expect songs.sorted_by(it => it.minute).map(it => (it.minute, it.point)) == expected
}

type FewPosts = Int where 0 <= it < 5

test "songs have the bearings that a plain model gives them" (
  reports: List<(FewPosts, Singer, Delay, Wobble)>,
) {
  hearings = reports[..min(reports.size, 40)].map(((post, singer, delay, wobble)) => {
    heard_from(post * 5 % 12, delay, singers[singer], wobble / 3)
  })

  crossings = find_crossings(hearings)
  songs = find_groups(hearings, crossings).flat_map(group => group.songs)
  expect songs.map(it => it.heard_by.sorted()).sorted() == model_songs(hearings, crossings).sorted()
}

// The rule in NOTES.md, word for word. It shares no helper with the code that it checks.
fn model_songs(hearings: [Hearing], crossings: [Crossing]) -> List<List<Size>> {
  order = crossings.sorted_by(crossing => {
    song = model_song(hearings, crossing, [])
    (-song.size, model_spread(hearings, song), model_miss(hearings, crossing, song[2..]))
  })

  var songs = List<List<Size>>()
  for crossing in order {
    used = songs.flat_map(song => song)
    song = model_song(hearings, crossing, used)
    if song.size >= 3 and not song.any(it => used.has(it)) { songs.push(song.sorted()) }
  }

  songs
}

// The crossing's own two bearings, and then one from each supporting post.
fn model_song(hearings: [Hearing], crossing: Crossing, used: [Size]) -> List<Size> {
  own: List<Size> = [crossing.first, crossing.second]
  var song = own
  for post in 0..12 {
    unused = crossing.support.filter(it => hearings[it].post == post and not used.has(it))
    best = unused.min_by(it => {
      (model_spread(hearings, own + [it]), model_miss(hearings, crossing, [it]))
    })

    if best is some(number) { song.push(number) }
  }

  song
}

fn model_spread(hearings: [Hearing], numbers: [Size]) -> Int {
  minutes = numbers.map(it => Int(hearings[it].minute)).sorted()
  minutes[minutes.size - 1] - minutes[0]
}

fn model_miss(hearings: [Hearing], crossing: Crossing, numbers: [Size]) -> Int {
  rays = numbers.map(it => hearings[it].ray)
  rays.sum(it => 1000 * it.aside(crossing.point).abs() / it.ahead(crossing.point))
}

// ## Gathering songs into groups

// Each song's minute is its place in the list.
fn songs_from(places: [(Offset, Offset)]) -> List<Song> {
  List.filled_by(places.size, minute => Song {
    minute,
    point: Point { east: places[minute].0, north: places[minute].1 },
    heard_by: [],
  })
}

fn grouping(places: [(Offset, Offset)]) -> List<List<Int>> {
  gather(songs_from(places)).map(group => group.songs.map(it => Int(it.minute)))
}

test "songs 200 m apart are one group, and songs 201 m apart are two, in any direction" {
  expect grouping([(0, 0), each((200, 0), (0, -200), (-120, 160))]) == [[0, 1]]
  expect grouping([(0, 0), each((201, 0), (0, -201), (-121, 160))]) == [[0], [1]]
}

test "the 200 m are from the middle of all of a group's songs, and not its first or last" {
  expect grouping([(0, 0), (200, 0), (300, 0)]) == [[0, 1, 2]]
  expect grouping([(0, 0), (200, 0), (301, 0)]) == [[0, 1], [2]]
  expect grouping([(0, 0), (200, 0), (-101, 0)]) == [[0, 1], [2]]
  expect grouping([(0, 0), (0, 0), (150, 0), (250, 0)]) == [[0, 1, 2, 3]]
  expect grouping([(0, 0), (0, 0), (150, 0), (251, 0)]) == [[0, 1, 2], [3]]
}

test "a song between two groups joins the nearer, or the earlier if they're as near" {
  expect grouping([(0, 0), (300, 0), (151, 0)]) == [[0], [1, 2]]
  expect grouping([(0, 0), (300, 0), (150, 0)]) == [[0, 2], [1]]
}

type Nearby = Int where 0 <= it <= 500

test "groups agree with a plain model in whole numbers" (drawn: List<(Nearby, Nearby)>) {
  places: List<(Offset, Offset)> =
    drawn[..min(drawn.size, 60)].map(((east, north)) => (Offset(east), Offset(north)))
  var model = List<List<Int>>()
  for number, (east, north) in places {
    var best: Int? = none, least = 201
    for index, members in model {
      middle = middle_of(places, members)
      squared = (middle.east - east).pow(2) + (middle.north - north).pow(2)
      var meters = 0
      while meters * (meters + 1) < squared { meters += 1 }
      if meters < least { (best, least) = (index, meters) }
    }

    if best is some(index) { model[index].push(number) } else { model.push([number]) }
  }

  expect grouping(places) == model
  expect gather(songs_from(places)).map(it => it.point) == model.map(it => middle_of(places, it))
}

fn middle_of(places: [(Offset, Offset)], members: [Int]) -> Point {
  (east, north) = (members.sum(it => Int(places[it].0)), members.sum(it => Int(places[it].1)))
  count = members.size
  Point { east: (2 * east + count) / (2 * count), north: (2 * north + count) / (2 * count) }
}
