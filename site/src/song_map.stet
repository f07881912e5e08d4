// Draws a closed morning's rays and crossings on the grid.
import ../../src/results { PlottedCrossing, Results }
import ./frame { Frame }
import ./grid { Grid, Mark, RayLine }
import ./words

pub fn is_supported(crossing: PlottedCrossing) -> Bool { not crossing.support.is_empty() }

// `chosen` is the position of the crossing whose rays stand out.
pub view SongMap(results: Results, edit chosen: Int?) {
  live frame = Frame.around(grid.post_points(results.posts) + results.crossings.map(it => it.point))
  live bold_rays: List<Int> = match @chosen {
    some(number) if results.crossings.get(number) is some(it) => [it.first, it.second] + it.support
    else => []
  }

  <Grid label="Map of the morning" frame={@frame} posts={results.posts}>
    view legend() {
      <span class="key supported">"Supported by a third post"</span>
      <span class="key">"Two posts only"</span>
    }
    for number, plotted in results.bearings {
      post = results.posts[plotted.post]
      <RayLine
        frame={@frame}
        post={post}
        heading={plotted.heading}
        is_faint={not @bold_rays.has(number)}
      />
    }

    // The supported crossings come last, so that no other hides one.
    for has_support in [false, true] key has_support {
      for number, crossing in results.crossings key number {
        if is_supported(crossing) != has_support { continue }
        <Mark
          frame={@frame}
          at={crossing.point}
          class="crossing"
          class.supported={has_support}
          class.chosen={@chosen == number}
          aria-label="Crossing at {words.place(crossing.point)}"
          on.click={@chosen = number}
        >
          <circle class="halo" r="11"/>
          <circle class="dot" r={if has_support { 5.5 } else { 4.0 }}/>
        </Mark>
      }
    }
  </Grid>
}
