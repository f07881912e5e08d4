// Crosses a morning's bearings, and finds the third posts that support each crossing.
import ../share/thresholds { max_minutes_apart }
import ../share/units { Minute, Point }
import ./geometry { Ray, meeting_point }

// A bearing on the grid: which post heard a song begin, when, and along which ray.
pub data Hearing { post: Int, minute: Minute, ray: Ray }

// `first`, `second` and each of `support` are positions in the list of hearings.
pub data Crossing { first: Size, second: Size, point: Point, support: List<Size> }

pub fn Crossing.is_supported(self) -> Bool { not @support.is_empty() }

// Whether two posts may have heard the same song.
fn may_share_song(a: Hearing, b: Hearing) -> Bool {
  claim result == (a.post != b.post and -2 <= a.minute - b.minute <= 2)

  a.post != b.post and (a.minute - b.minute).abs() <= max_minutes_apart
}

fn crossing_point(a: Hearing, b: Hearing) -> Point? {
  // `misses_none` calls this too, so only this claim would notice if it dropped a crossing.
  claim (result is not none) == (may_share_song(a, b) and meeting_point(a.ray, b.ray) is not none)

  if may_share_song(a, b) { meeting_point(a.ray, b.ray) } else { none }
}

fn supports(third: Hearing, a: Hearing, b: Hearing, point: Point) -> Bool {
  may_share_song(third, a) and may_share_song(third, b) and third.ray.points_at(point)
}

pub fn find_crossings(hearings: [Hearing]) -> List<Crossing> {
  claim every crossing in result { follows_the_brief(hearings, crossing) }
  claim every crossing in result { has_its_support(hearings, crossing) }
  claim every second in 0..hearings.size { misses_none(hearings, result, second, second) }
  claim repeats_none(result)

  var found = List<Crossing>()
  for second in 0..hearings.size {
    invariant every done in 0..second { misses_none(hearings, found, done, done) }
    invariant repeats_none(found) and every crossing in found { crossing.second < second }

    for first in 0..second {
      invariant every done in 0..second { misses_none(hearings, found, done, done) }
      invariant misses_none(hearings, found, second, first)
      invariant repeats_none(found)
      invariant every crossing in found {
        crossing.second < second or (crossing.second == second and crossing.first < first)
      }

      point = crossing_point(hearings[first], hearings[second]) else continue
      support = find_support(hearings, hearings[first], hearings[second], point)
      found.push(Crossing { first, second, point, support })
    }
  }

  found
}

// The same, in the order of their first bearings.
pub fn in_order(hearings: [Hearing]) -> List<Crossing> {
  claim are_the_crossings(hearings, result)

  find_crossings(hearings).sorted_by(it => (it.first, it.second))
}

fn find_support(hearings: [Hearing], a: Hearing, b: Hearing, point: Point) -> List<Size> {
  claim every third in result { third < hearings.size }
  claim every third, hearing in hearings { result.has(third) == supports(hearing, a, b, point) }
  claim result.all_distinct(third => third)

  var support = List<Size>()
  for third, hearing in hearings {
    if supports(hearing, a, b, point) { support.push(third) }
  }

  support
}

// All that `find_crossings` claims, which stays true if they're put in another order.
pub spec fn are_the_crossings(hearings: [Hearing], found: [Crossing]) -> Bool {
  (every crossing in found { follows_the_brief(hearings, crossing) })
    and (every crossing in found { has_its_support(hearings, crossing) })
    and (every second in 0..hearings.size { misses_none(hearings, found, second, second) })
    and repeats_none(found)
}

// The brief's conditions, with its numbers written out so that a changed constant can't slip by.
spec fn follows_the_brief(hearings: [Hearing], crossing: Crossing) -> Bool {
  if not crossing.first < crossing.second < hearings.size { return false }
  (a, b) = (hearings[crossing.first], hearings[crossing.second])
  a.post != b.post
    and (a.minute - b.minute).abs() <= 2
    and geometry.angle_between(a.ray.heading, b.ray.heading) >= 15
    and a.ray.passes_through(crossing.point)
    and b.ray.passes_through(crossing.point)
}

// Its support is exactly the bearings from other posts that are from its moment and point at it,
// and has each of them once.
spec fn has_its_support(hearings: [Hearing], crossing: Crossing) -> Bool {
  if not crossing.first < crossing.second < hearings.size { return false }
  (a, b) = (hearings[crossing.first], hearings[crossing.second])
  (every third in crossing.support { third < hearings.size })
    and crossing.support.all_distinct(third => third)
    and (every third, c in hearings {
      crossing.support.has(third)
        == (c.post != a.post
          and c.post != b.post
          and (c.minute - a.minute).abs() <= 2
          and (c.minute - b.minute).abs() <= 2
          and c.ray.points_at(crossing.point))
    })
}

// `found` has each crossing that `second` makes with one of the first `count` hearings.
spec fn misses_none(hearings: [Hearing], found: [Crossing], second: Size, count: Size) -> Bool {
  require count <= second < hearings.size

  every first in 0..count {
    if crossing_point(hearings[first], hearings[second]) is not none {
      any crossing in found { crossing.first == first and crossing.second == second }
    }
  }
}

// No two bearings are crossed twice. `follows_the_brief` rules out the same two in the other order.
spec fn repeats_none(found: [Crossing]) -> Bool {
  found.all_distinct(crossing => (crossing.first, crossing.second))
}
