// Estimates where the singing groups are. Three posts that hear one song make three crossings, and
// a group may sing several times, so crossings are gathered into songs, and songs into groups.
import ../share/survey { Minute, Point, group_radius }
import ./crossings { Crossing, Hearing }
import ./geometry

// A song that at least three posts heard. `heard_by` has positions in the list of hearings.
pub data Song { minute: Minute, point: Point, heard_by: List<Size> }

// Its songs are in order of time.
pub data Group { point: Point, songs: List<Song> }

// Gives the groups in the order that they first sang.
pub fn find_groups(hearings: [Hearing], crossings: [Crossing]) -> List<Group> {
  var groups = List<Group>()
  for song in locate_songs(hearings, crossings).sorted_by(it => it.minute) {
    if nearest_group(groups, song.point) is some(number) {
      edit group = groups[number]
      group.songs.push(song)
      group.point = average(group.songs.map(it => (it.point, 1.0)))
    } else {
      groups.push(Group { point: song.point, songs: [song] })
    }
  }

  groups
}

fn nearest_group(groups: [Group], point: Point) -> Size? {
  nearest = try groups.map(it => it.point.distance_to(point)).min()
  if nearest > group_radius { return none }
  groups.find_where(it => it.point.distance_to(point) == nearest)
}

// A bearing points at just one song. So the best supported crossings take their bearings first,
// which leaves none for a chance crossing between two groups that sang together.
fn locate_songs(hearings: [Hearing], crossings: [Crossing]) -> List<Song> {
  var songs = List<Song>(), taken = Set<Size>()
  for crossing in best_first(hearings, crossings) {
    if taken.has(crossing.first) or taken.has(crossing.second) { continue }
    support = closest_support(hearings, crossing, taken)
    if support.is_empty() { continue }
    heard_by = [crossing.first, crossing.second] + support
    for number in heard_by { taken.add(number) }
    songs.push(song_from(hearings, crossings, heard_by))
  }

  songs
}

// The crossings that the most posts support come first, and of those the ones that they miss least.
fn best_first(hearings: [Hearing], crossings: [Crossing]) -> List<Crossing> {
  ranked = crossings.filter(it => it.is_supported()).map(crossing => {
    support = closest_support(hearings, crossing, Set())
    ((-support.size, support.sum(third => miss(hearings[third], crossing))), copy crossing)
  })

  ranked.sorted_by(it => it.0).map(it => copy it.1)
}

// From each supporting post, the bearing that's closest to the crossing and isn't taken.
fn closest_support(hearings: [Hearing], crossing: Crossing, taken: Set<Size>) -> List<Size> {
  var closest = List<Size>()
  for third in crossing.support.sorted_by(it => miss(hearings[it], crossing)) {
    has_its_post = closest.any(other => hearings[other].post == hearings[third].post)
    if not has_its_post and not taken.has(third) { closest.push(third) }
  }

  closest
}

// How far a supporting ray passes from a crossing, in millimeters for each meter along it.
fn miss(third: Hearing, crossing: Crossing) -> Int {
  1000 * third.ray.aside(crossing.point).abs() / third.ray.ahead(crossing.point)
}

// Rays that meet squarely count for more, since a small error moves their crossing less. If every
// two of the rays cross, these weights give the point that's nearest to all of them.
fn song_from(hearings: [Hearing], crossings: [Crossing], heard_by: [Size]) -> Song {
  own = crossings.filter(it => heard_by.has(it.first) and heard_by.has(it.second))
  weighted = own.map(it => {
    angle = geometry.angle_between(hearings[it.first].ray.heading, hearings[it.second].ray.heading)
    (it.point, F64(angle).to_radians().sin().powi(2))
  })

  minute = heard_by.map(it => hearings[it].minute).min() else panic("three posts heard it")
  Song { minute, point: average(weighted), heard_by }
}

fn average(weighted: [(Point, F64)]) -> Point {
  total = weighted.sum(((_, weight)) => weight)
  east = weighted.sum(((point, weight)) => F64(point.east) * weight) / total
  north = weighted.sum(((point, weight)) => F64(point.north) * weight) / total
  Point { east: east.round().to_int_clamped(), north: north.round().to_int_clamped() }
}
