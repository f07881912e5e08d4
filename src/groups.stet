// Estimates where the singing groups are. Three posts that hear one song make three crossings, and
// a group may sing several times, so crossings are gathered into songs, and songs into groups.
import ../share/thresholds { group_radius }
import ../share/units { Minute, Point }
import ./crossings { Crossing, Hearing }
import ./geometry

// A song that at least three posts heard. `heard_by` has positions in the list of hearings.
pub data Song { minute: Minute, point: Point, heard_by: List<Size> }

// Its songs are in order of time.
pub data Group { point: Point, songs: List<Song> }

// Gives the groups in the order that they first sang.
pub fn find_groups(hearings: [Hearing], crossings: [Crossing]) -> List<Group> {
  proved require every it in crossings { joins_other_posts(hearings, it) }
  claim are_sound(hearings, result)

  gather(locate_songs(hearings, crossings))
}

fn gather(songs: [Song]) -> List<Group> {
  claim every group in result {
    every song in group.songs { songs.has(song) }
  }

  claim every number: Size {
    result.sum(group => uses(group.songs, number)) == uses(songs, number)
  }

  var groups = List<Group>()
  for at, song in songs {
    invariant every group in groups {
      every it in group.songs { songs.has(it) }
    }

    invariant every number: Size {
      groups.sum(group => uses(group.songs, number)) == uses(songs[..at], number)
    }

    if nearest_group(groups, song.point) is some(number) {
      edit group = groups[number]
      group.songs.push(song)
      group.point = average(group.songs.map(it => (it.point, 1.0)))
    } else {
      groups.push(Group { point: song.point, songs: [song] })
    }
  }

  groups
}

fn nearest_group(groups: [Group], point: Point) -> Size? {
  claim (result is none) == every it in groups { it.point.distance_to(point) > 200 }
  claim if result is some(chosen) {
    chosen < groups.size and every it in groups {
      groups[chosen].point.distance_to(point) <= it.point.distance_to(point)
    }
  }

  nearest = try groups.map(it => it.point.distance_to(point)).min()
  if nearest > group_radius { return none }
  groups.find_where(it => it.point.distance_to(point) == nearest)
}

// A supported crossing, with the figures for the song that it would make if no bearing were taken.
data Candidate { crossing: Crossing, supporting_posts: Size, spread: Int, total_miss: Int }

// A bearing points at just one song. So the best supported crossings take their bearings first,
// which leaves none for a chance crossing between two groups that sang together.
fn locate_songs(hearings: [Hearing], crossings: [Crossing]) -> List<Song> {
  proved require every it in crossings { joins_other_posts(hearings, it) }
  claim every song in result { has_three_posts(hearings, song) }
  claim every number: Size { uses(result, number) <= 1 }

  var found = List<(Song, Candidate)>(), taken = Set<Size>()
  for candidate in best_first(hearings, crossings) {
    invariant every it in found { has_three_posts(hearings, it.0) }
    invariant every number: Size {
      uses(found.map(it => it.0), number) <= Int(taken.has(number))
    }

    crossing = candidate.crossing
    if taken.has(crossing.first) or taken.has(crossing.second) { continue }
    support = best_support(hearings, crossing, taken)
    if support.is_empty() { continue }
    heard_by = [crossing.first, crossing.second] + support
    spec taken_before = taken
    for at, number in heard_by {
      invariant every other: Size {
        taken.has(other) == (taken_before.has(other) or heard_by[..at].has(other))
      }

      taken.add(number)
    }

    found.push((song_from(hearings, crossings, heard_by), candidate))
  }

  in_order_of_time(found)
}

// Which group a song joins can depend on this order, so the spread has no part in it.
fn in_order_of_time(found: [(Song, Candidate)]) -> List<Song> {
  sorted = found.sorted_by(((song, it)) => {
    (song.minute, -it.supporting_posts, it.total_miss, it.crossing.first, it.crossing.second)
  })

  sorted.map(it => copy it.0)
}

// The crossings that the most posts support come first, then those whose songs would have the least
// spread, and then the ones that those posts miss least.
fn best_first(hearings: [Hearing], crossings: [Crossing]) -> List<Candidate> {
  proved require every it in crossings { joins_other_posts(hearings, it) }
  claim every it in result { joins_other_posts(hearings, it.crossing) }

  candidates = crossings.filter(it => it.is_supported()).map(crossing => {
    support = best_support(hearings, crossing, Set())
    heard_by = [crossing.first, crossing.second] + support
    Candidate {
      crossing,
      supporting_posts: support.size,
      spread: spread(heard_by.map(it => hearings[it].minute)),
      total_miss: support.sum(third => miss(hearings[third], crossing)),
    }
  })

  candidates.sorted_by(it => (-it.supporting_posts, it.spread, it.total_miss))
}

// From each supporting post, the bearing that fits the crossing best and isn't taken.
fn best_support(hearings: [Hearing], crossing: Crossing, taken: Set<Size>) -> List<Size> {
  proved require joins_other_posts(hearings, crossing)
  claim every third in result { crossing.support.has(third) and not taken.has(third) }
  claim result.all_distinct(third => hearings[third].post)
  claim every other in crossing.support {
    taken.has(other) or any third in result { fits_as_well(hearings, crossing, third, other) }
  }

  var best = List<Size>()
  by_fit = crossing.support.sorted_by(it => misfit(hearings, crossing, it))
  for at, third in by_fit {
    invariant every it in best {
      every later in by_fit[at..] {
        misfit(hearings, crossing, it) <= misfit(hearings, crossing, later)
      }
    }

    invariant every other in by_fit[..at] {
      taken.has(other) or any it in best { fits_as_well(hearings, crossing, it, other) }
    }

    has_its_post = best.any(other => hearings[other].post == hearings[third].post)
    if not has_its_post and not taken.has(third) { best.push(third) }
  }

  best
}

// How badly a supporting bearing fits a crossing. Time counts first, and then direction.
fn misfit(hearings: [Hearing], crossing: Crossing, third: Size) -> (Int, Int) {
  (a, b, c) = (hearings[crossing.first], hearings[crossing.second], hearings[third])
  (spread([a.minute, b.minute, c.minute]), miss(c, crossing))
}

// The minutes from the earliest start to the latest.
fn spread(starts: [Minute]) -> Int {
  earliest = starts.min() else panic("a crossing has two bearings")
  latest = starts.max() else panic("a crossing has two bearings")
  latest - earliest
}

// How far a supporting ray passes from a crossing, in millimeters for each meter along it.
fn miss(third: Hearing, crossing: Crossing) -> Int {
  1000 * third.ray.aside(crossing.point).abs() / third.ray.ahead(crossing.point)
}

// Rays that meet squarely count for more, since a small error moves their crossing less. If every
// two of the rays cross, these weights give the point that's nearest to all of them.
fn song_from(hearings: [Hearing], crossings: [Crossing], heard_by: [Size]) -> Song {
  claim result.heard_by == heard_by

  own = crossings.filter(it => heard_by.has(it.first) and heard_by.has(it.second))
  weighted = own.map(it => {
    angle = geometry.angle_between(hearings[it.first].ray.heading, hearings[it.second].ray.heading)
    (it.point, F64(angle).to_radians().sin().powi(2))
  })

  minute = heard_by.map(it => hearings[it].minute).min() else panic("three posts heard it")
  Song { minute, point: average(weighted), heard_by }
}

fn average(weighted: [(Point, F64)]) -> Point {
  total = weighted.sum(((_, weight)) => weight)
  east = weighted.sum(((point, weight)) => F64(point.east) * weight) / total
  north = weighted.sum(((point, weight)) => F64(point.north) * weight) / total
  Point { east: east.round().to_int_clamped(), north: north.round().to_int_clamped() }
}

// Only a song that three posts heard counts, and no bearing counts toward two songs.
pub spec fn are_sound(hearings: [Hearing], groups: [Group]) -> Bool {
  (every group in groups {
    every song in group.songs { has_three_posts(hearings, song) }
  }) and (every number: Size { groups.sum(group => uses(group.songs, number)) <= 1 })
}

// Its two bearings are from different posts, and its support is from neither.
spec fn joins_other_posts(hearings: [Hearing], it: Crossing) -> Bool {
  it.first < it.second < hearings.size
    and hearings[it.first].post != hearings[it.second].post
    and (every third in it.support {
      third < hearings.size
        and hearings[third].post != hearings[it.first].post
        and hearings[third].post != hearings[it.second].post
    })
}

// They're from one post, and `third` gives less spread than `other`, or as little and is as close.
spec fn fits_as_well(hearings: [Hearing], it: Crossing, third: Size, other: Size) -> Bool {
  (a, b) = (hearings[it.first], hearings[it.second])
  (c, d) = (hearings[third], hearings[other])
  c.post == d.post and (widest_gap(a, b, c), miss(c, it)) <= (widest_gap(a, b, d), miss(d, it))
}

// The spread of three bearings, worked out apart from `spread`.
spec fn widest_gap(a: Hearing, b: Hearing, c: Hearing) -> Int {
  max((a.minute - b.minute).abs(), max((a.minute - c.minute).abs(), (b.minute - c.minute).abs()))
}

// At least three posts heard it, and it has one bearing from each.
spec fn has_three_posts(hearings: [Hearing], song: Song) -> Bool {
  song.heard_by.size >= 3
    and (every number in song.heard_by { number < hearings.size })
    and song.heard_by.all_distinct(number => hearings[number].post)
}

// How many of the songs a bearing counts toward.
spec fn uses(songs: [Song], number: Size) -> Int { songs.count(it => it.heard_by.has(number)) }
