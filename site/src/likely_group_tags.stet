// Where each likely group's number goes on a morning's map. It's just outside the group's ring.
import ../../share/thresholds { group_radius }
import ../../share/units { Point }
import ./frame { Frame, Spot }
import ./room { Patch, phone_size }

// These keep their size on the screen as the grid is zoomed.
pub const tag_radius = 9.0
pub const stem_length = 17.0  // from the ring to the middle of the number
const crossing_width = 13.0

const headings: List<Int> = [
  45, 315, 135, 225, 0, 90, 270, 180, 20, 340, 70, 290, 110, 250, 160, 200,
]

pub fn ring_radius(frame: Frame) -> F64 { (F64(group_radius) * frame.units_per_meter).round_to(2) }

// Gives each group the first heading in which its number is clear of the crossings, the other
// numbers and all that's in `fixed`. On a crowded map there may be none, and then it has to share.
pub fn tag_headings(
  frame: Frame,
  groups: [Point],
  crossings: [Point],
  fixed: [Patch],
) -> List<Int> {
  var taken = fixed + crossings.map(it => room.square(frame.spot(it), crossing_width * phone_size))
  var chosen = List<Int>()
  for group in groups {
    heading = headings.first_where(it => tag_patch(frame, group, it).is_clear_of(taken))
      else headings.first_where(it => tag_patch(frame, group, it).is_on_the_grid())
      else panic("a ring is smaller than the grid, so some of its edge is on it")
    taken.push(tag_patch(frame, group, heading))
    chosen.push(heading)
  }

  chosen
}

fn tag_patch(frame: Frame, group: Point, heading: Int) -> Patch {
  middle = frame.spot(group).toward(heading, ring_radius(frame) + stem_length * phone_size)
  room.square(middle, 2.0 * tag_radius * phone_size)
}
