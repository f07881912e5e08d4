// Merges the likely groups of a survey's mornings into one list.
import time
import ../share/units { Point }

// One of a morning's likely groups. `number` is the one that its morning shows, from 1.
pub data LikelyGroup {
  morning_id: Text,
  date: time.Date,
  number: Int,
  point: Point,
  song_count: SongCount,
}

pub type SongCount = Int where it >= 1

// `joined` has its likely groups in the order that they were merged.
pub data MergedGroup { point: Point, joined: List<LikelyGroup> }

pub type Status = confirmed | heard_once | not_heard

// Gives a group for each of `named`, in that order, and then the unnamed ones.
pub fn merge(named: [Point], reach: Int, likely: [LikelyGroup]) -> List<MergedGroup> {
  // No likely group is lost, counted twice or made up.
  claim every one: LikelyGroup {
    result.sum(group => times(group.joined, one)) == times(likely, one)
  }

  claim respects_the_named(named, reach, result)

  var groups = named.map(point => MergedGroup { point, joined: [] })
  for at, it in likely {
    invariant every one: LikelyGroup {
      groups.sum(group => times(group.joined, one)) == times(likely[..at], one)
    }

    invariant respects_the_named(named, reach, groups)

    if nearest(groups[..named.size], it.point, reach) is some(number) {
      groups[number].joined.push(it)
    } else if nearest(groups[named.size..], it.point, reach) is some(number) {
      edit group = groups[named.size + number]
      group.joined.push(it)
      group.point = average(group.joined)
    } else {
      groups.push(MergedGroup { point: it.point, joined: [it] })
    }
  }

  groups
}

// The first of the nearest groups, if it's within reach.
fn nearest(groups: [MergedGroup], point: Point, reach: Int) -> Size? {
  claim (result is none) == every it in groups { it.point.distance_to(point) > reach }
  claim if result is some(chosen) {
    chosen < groups.size
      and groups[chosen].point.distance_to(point) <= reach
      and every i, it in groups {
        (groups[chosen].point.distance_to(point), chosen) <= (it.point.distance_to(point), i)
      }
  }

  distances = groups.map(it => it.point.distance_to(point))
  least = try distances.min()
  if least > reach { none } else { distances.find(least) }
}

// Each likely group counts once for each of its songs.
fn average(joined: [LikelyGroup]) -> Point {
  songs = joined.sum(it => Int(it.song_count))
  Point {
    east: divide_rounding(joined.sum(it => it.point.east * it.song_count), songs),
    north: divide_rounding(joined.sum(it => it.point.north * it.song_count), songs),
  }
}

// A half rounds away from zero.
fn divide_rounding(total: Int, count: Int) -> Int {
  require count > 0
  claim 2 * (count * result - total).abs() <= count
  claim if 2 * (count * result - total).abs() == count { (count * result).abs() > total.abs() }

  size = (2 * total.abs() + count) / (2 * count)
  if total < 0 { -size } else { size }
}

pub fn MergedGroup.status(self) -> Status {
  claim (result is :not_heard) == @joined.is_empty()
  claim (result is :confirmed) == any a in @joined {
    any b in @joined { a.date != b.date }
  }

  first = @joined.first() else return :not_heard
  if @joined.any(it => it.date != first.date) { :confirmed } else { :heard_once }
}

pub spec fn times(likely: [LikelyGroup], one: LikelyGroup) -> Int { likely.count(it => it == one) }

// The named groups come first and stay put, and take nothing from beyond their reach. An unnamed
// group is never empty, and has nothing that a named group could have taken.
spec fn respects_the_named(named: [Point], reach: Int, groups: [MergedGroup]) -> Bool {
  groups.size >= named.size and every i, group in groups {
    if i < named.size {
      group.point == named[i]
        and every it in group.joined { named[i].distance_to(it.point) <= reach }
    } else {
      group.joined.size > 0 and every it in group.joined {
        every point in named { point.distance_to(it.point) > reach }
      }
    }
  }
}
