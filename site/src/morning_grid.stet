// The grid with one morning's posts on it, each in its own color, and their rays.
import ../../share/units { Point }
import ../../src/posts { ShownPost }
import ./frame { Frame, height, width }
import ./grid { Camp, Grid, Mark, MarkName }
import ./room { Patch }

const post_name_y = -12.0

// This is a Grid that draws camp and the posts over its children.
pub view MorningGrid(
  label: Str,
  frame: Frame,
  posts: [ShownPost],
  rays: view(),
  children: view(),
  legend: view(),
) {
  <Grid label={label} frame={frame}>
    view legend() { legend() }
    view rays() { rays() }
    children()
    <Camp frame={frame} shape="M-8 6 0-8 8 6Z"/>
    for post in posts {
      <Mark frame={frame} at={post.details.position.point()} class="post post-{post.number}">
        <rect x="-6" y="-6" width="12" height="12" rx="2"/>
        <MarkName name={post.details.name} y={post_name_y}/>
      </Mark>
    }
  </Grid>
}

// A ray runs from its post to beyond the edge of the grid.
pub view RayLine(frame: Frame, post: ShownPost, heading: Int, is_faint: Bool = false) {
  live start = frame.spot(post.details.position.point())
  live end = @start.toward(heading, width + height)

  <line
    class="ray post-{post.number}"
    class.faint={is_faint}
    x1={@start.x}
    y1={@start.y}
    x2={@end.x}
    y2={@end.y}
  />
}

// What a MorningGrid covers by itself, when marks are drawn at `size`.
pub fn covered(frame: Frame, posts: [ShownPost], size: F64) -> List<Patch> {
  grid.camp_and_buttons(frame, size) + posts.flat_map(post => {
    at = post.details.position.point()
    [
      grid.mark_patch(frame, at, size),
      grid.name_patch(frame, at, post.details.name, post_name_y, size),
    ]
  })
}

pub fn post_points(posts: [ShownPost]) -> List<Point> {
  posts.map(post => post.details.position.point())
}
