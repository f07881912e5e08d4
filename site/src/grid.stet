// The plain grid on which posts, rays and crossings are drawn.
import extra/zoomable { Zoom, Zoomable }
import ../../share/units { Point }
import ../../src/posts { ShownPost }
import ./frame { Frame, Spot, height, width }
import ./room { Patch }
import ./words

pub const camp = Point { east: 0, north: 0 }

// The children are rays and rings, which stop at the numbers along the top, as the lines do.
// `marks` are drawn over those and under the posts. `legend` says what they all mean.
pub view Grid(
  label: Str,
  frame: Frame,
  posts: [ShownPost],
  children: view(),
  marks: view(),
  legend: view(),
) {
  <Paper label={label} frame={frame}>
    view legend() { legend() }
    <Lines frame={frame}>children()</Lines>
    marks()
    <Camp frame={frame} shape="M-8 6 0-8 8 6Z"/>
    for post in posts {
      <Mark frame={frame} at={post.details.position.point()} class="post post-{post.number}">
        <rect x="-6" y="-6" width="12" height="12" rx="2"/>
        <text y="-12">{post.details.name}</text>
      </Mark>
    }
  </Paper>
}

// A blank drawing that can be zoomed, with its legend.
pub view Paper(label: Str, frame: Frame, children: view(), legend: view()) {
  var zoom = Zoom.new()

  <figure class="grid-figure">
    <Zoomable label={label} zoom={edit @zoom}>
      <svg class="grid-map" viewBox="0 0 {width} {height}" style.--zoom={@zoom.scale}>
        children()
      </svg>
    </Zoomable>
    <figcaption>
      legend()
      <span class="end">"North is up. Each square is {words.meters(frame.step())}."</span>
    </figcaption>
  </figure>
}

pub view Camp(frame: Frame, shape: Str) {
  <Mark frame={frame} at={camp} class="camp"><path d={shape}/><text y="20">"Camp"</text></Mark>
}

// A line that's too near a corner has no label, since it would be cut off or overlap another.
pub view Lines(frame: Frame, children: view()) {
  <g class="lines" aria-hidden="true">
    for east in frame.east_lines() {
      x = frame.x(east)
      <line x1={x} x2={x} y1="0" y2={height} class.axis={east == 0}/>
    }
    for north in frame.north_lines() {
      y = frame.y(north)
      <line x1="0" x2={width} y1={y} y2={y} class.axis={north == 0}/>
      if 60.0 < y < height - 10.0 { <text x="6" y={y - 4.0}>{north.with_commas()}</text> }
    }
  </g>
  children()
  <TopNumbers frame={frame}/>
}

// The numbers along the top, on a blank strip that covers the lines, which could hide a minus sign.
// So could the next number, so every other one waits until there's room for the longest.
view TopNumbers(frame: Frame) {
  live longest = frame.east_lines().map(number_width).max() else 0.0
  live spacing = F64(frame.step()) * frame.units_per_meter

  <g class="lines top-numbers" aria-hidden="true">
    <rect class="strip" width={width} height="20"/>
    for east in frame.east_lines() {
      (x, half) = (frame.x(east), number_width(east) * room.phone_size / 2.0)
      if half < x < width - half {
        <text
          class.in-between={east / frame.step() % 2 != 0}
          style.--fits-at={@spacing / @longest}
          x={x}
          y="0"
          dy="1.4em"
          text-anchor="middle"
        >
          {east.with_commas()}
        </text>
      }
    }
  </g>
}

// Its font is 11px, where a name's is 13px.
fn number_width(meters: Int) -> F64 { room.text_width(meters.with_commas()) * 11.0 / 13.0 }

// A ray runs from its post to beyond the edge of the grid.
pub view RayLine(frame: Frame, post: ShownPost, heading: Int, is_faint: Bool = false) {
  live start = frame.spot(post.details.position.point())
  live end = @start.toward(heading, width + height)

  <line
    class="ray post-{post.number}"
    class.faint={is_faint}
    x1={@start.x}
    y1={@start.y}
    x2={@end.x}
    y2={@end.y}
  />
}

// Draws its children around a point, at a size that stays the same as the grid is zoomed.
pub view Mark(frame: Frame, at: Point, children: view(), ...g) {
  live spot = frame.spot(at)

  <g transform="translate({@spot.x} {@spot.y})" ...><Steady>children()</Steady></g>
}

pub view Steady(children: view()) { <g class="steady">children()</g> }

// What camp, the posts, their names and the zoom buttons cover, when marks are drawn at `size`.
pub fn covered(frame: Frame, posts: [ShownPost], size: F64) -> List<Patch> {
  marks = ([camp] + post_points(posts)).map(it => room.square(frame.spot(it), 16.0 * size))
  names = posts.map(it => {
    spot = frame.spot(it.details.position.point())
    room.text_patch(it.details.name, spot, Spot { x: 0.0, y: -16.0 }, size)
  })

  // Three quarters of this is outside the grid.
  buttons = Patch { middle: Spot { x: width, y: height }, width: 84.0 * size, height: 244.0 * size }
  marks
    + names
    + [room.text_patch("Camp", frame.spot(camp), Spot { x: 0.0, y: 16.0 }, size), buttons]
}

pub fn post_points(posts: [ShownPost]) -> List<Point> {
  posts.map(post => post.details.position.point())
}
