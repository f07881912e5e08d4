// Merges the likely groups of a survey's mornings into one list.
import time
import ../share/survey { Point }

// One of a morning's likely groups. `number` is the one that its morning shows, from 1.
pub data LikelyGroup {
  morning_id: Text,
  date: time.Date,
  number: Int,
  point: Point,
  song_count: SongCount,
}

pub type SongCount = Int where it >= 1

// `joined` has its likely groups in the order that they were merged.
pub data MergedGroup { point: Point, joined: List<LikelyGroup> }

pub type Status = confirmed | heard_once | not_heard

// Gives a group for each of `named`, in that order, and then the unnamed ones.
pub fn merge(named: [Point], reach: Int, likely: [LikelyGroup]) -> List<MergedGroup> {
  var groups = named.map(point => MergedGroup { point, joined: [] })
  for it in likely {
    if nearest(groups[..named.size], it.point, reach) is some(number) {
      groups[number].joined.push(it)
    } else if nearest(groups[named.size..], it.point, reach) is some(number) {
      edit group = groups[named.size + number]
      group.joined.push(it)
      group.point = average(group.joined)
    } else {
      groups.push(MergedGroup { point: it.point, joined: [it] })
    }
  }

  groups
}

// The first of the nearest groups, if it's within reach.
fn nearest(groups: [MergedGroup], point: Point, reach: Int) -> Size? {
  distances = groups.map(it => it.point.distance_to(point))
  least = try distances.min()
  if least > reach { none } else { distances.find(least) }
}

// Each likely group counts once for each of its songs.
fn average(joined: [LikelyGroup]) -> Point {
  songs = joined.sum(it => Int(it.song_count))
  Point {
    east: divide_rounding(joined.sum(it => it.point.east * it.song_count), songs),
    north: divide_rounding(joined.sum(it => it.point.north * it.song_count), songs),
  }
}

// A half rounds away from zero.
fn divide_rounding(total: Int, count: Int) -> Int {
  require count > 0

  size = (2 * total.abs() + count) / (2 * count)
  if total < 0 { -size } else { size }
}

pub fn MergedGroup.status(self) -> Status {
  first = @joined.first() else return :not_heard
  if @joined.any(it => it.date != first.date) { :confirmed } else { :heard_once }
}
