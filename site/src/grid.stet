// The plain grid that every map is drawn on, and the marks that they share.
import extra/zoomable { Zoom, Zoomable }
import ../../share/units { Point }
import ./frame { Frame, Spot, height, width }
import ./room { Patch }
import ./words

pub const camp = Point { east: 0, north: 0 }
const camp_name = "Camp"
const camp_name_y = 20.0

// grid.css has these two as well.
const name_font_size = 13.0
const number_font_size = 11.0

const name_half_height = 4.0  // from a name's baseline up to its middle
const mark_room = 16.0        // Labels keep out of a square this wide around each mark.

// What the zoom buttons take of the bottom right corner.
const buttons_width = 42.0
const buttons_height = 122.0

// `rays` also takes rings. Like the lines, they stop at the numbers along the top. The children are
// marks, which are drawn over all of those, and `legend` says what they mean.
pub view Grid(label: Str, frame: Frame, rays: view(), children: view(), legend: view()) {
  var zoom = Zoom.new()

  <figure class="grid-figure">
    <Zoomable label={label} zoom={edit @zoom}>
      <svg class="grid-map" viewBox="0 0 {width} {height}" style.--zoom={@zoom.scale}>
        <Lines frame={frame}/>
        rays()
        <TopNumbers frame={frame}/>
        children()
      </svg>
    </Zoomable>
    <figcaption>
      legend()
      <span class="end">"North is up. Each square is {words.meters(frame.step())}."</span>
    </figcaption>
  </figure>
}

// A line that's too near a corner has no label, since it would be cut off or overlap another.
view Lines(frame: Frame) {
  <g class="lines" aria-hidden="true">
    for east in frame.east_lines() {
      x = frame.x(east)
      <line x1={x} x2={x} y1="0" y2={height} class.axis={east == 0}/>
    }
    for north in frame.north_lines() {
      y = frame.y(north)
      <line x1="0" x2={width} y1={y} y2={y} class.axis={north == 0}/>
      if 60.0 < y < height - 10.0 { <text x="6" y={y - 4.0}>{north.with_commas()}</text> }
    }
  </g>
}

// The numbers along the top, on a blank strip that covers the lines, which could hide a minus sign.
// So could the next number, so every other one waits until there's room for the longest.
view TopNumbers(frame: Frame) {
  live longest = frame.east_lines().map(number_width).max() else 0.0
  live spacing = F64(frame.step()) * frame.units_per_meter

  <g class="lines top-numbers" aria-hidden="true">
    <rect class="strip" width={width} height="20"/>
    for east in frame.east_lines() {
      (x, half) = (frame.x(east), number_width(east) * room.phone_size / 2.0)
      if half < x < width - half {
        <text
          class.needs-room={east / frame.step() % 2 != 0}
          style.--fits-at={@spacing / @longest}
          x={x}
          y="0"
          dy="1.4em"
          text-anchor="middle"
        >
          {east.with_commas()}
        </text>
      }
    }
  </g>
}

fn number_width(meters: Int) -> F64 {
  room.text_width(meters.with_commas()) * number_font_size / name_font_size
}

// Draws its children around a point, at a size that stays the same as the grid is zoomed.
pub view Mark(frame: Frame, at: Point, children: view(), ...g) {
  live spot = frame.spot(at)

  <g transform="translate({@spot.x} {@spot.y})" ...><Steady>children()</Steady></g>
}

pub view Steady(children: view()) { <g class="steady">children()</g> }

// This goes in a Mark, and has its baseline `y` below that mark's point.
pub view MarkName(name: Str, y: F64) { <text class="mark-name" y={y}>{name}</text> }

pub view Camp(frame: Frame, shape: Str) {
  <Mark frame={frame} at={camp} class="camp">
    <path d={shape}/>
    <MarkName name={camp_name} y={camp_name_y}/>
  </Mark>
}

// ## What's covered, when marks are drawn at `size` times their own

pub fn mark_patch(frame: Frame, at: Point, size: F64) -> Patch {
  room.square(frame.spot(at), mark_room * size)
}

// For a MarkName with this `name` and `y`.
pub fn name_patch(frame: Frame, at: Point, name: Str, y: F64, size: F64) -> Patch {
  room.text_patch(name, frame.spot(at), Spot { x: 0.0, y: y - name_half_height }, size)
}

// These are on every map.
pub fn camp_and_buttons(frame: Frame, size: F64) -> List<Patch> {
  // It's centered on the corner, so a quarter of it is on the grid.
  buttons = Patch {
    middle: Spot { x: width, y: height },
    width: 2.0 * buttons_width * size,
    height: 2.0 * buttons_height * size,
  }

  [mark_patch(frame, camp, size), name_patch(frame, camp, camp_name, camp_name_y, size), buttons]
}
