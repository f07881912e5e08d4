// Draws a closed morning's rays and crossings on the grid.
import ../../share/survey { Minute, Point }
import ../../src/results { PlottedCrossing, Results }
import ./chorus { Chorus, whole_morning }
import ./frame { Frame }
import ./grid { Grid, Mark, RayLine }
import ./words

pub fn is_supported(crossing: PlottedCrossing) -> Bool { not crossing.support.is_empty() }

// When the earlier of its two songs began.
pub fn minute_of(results: Results, crossing: PlottedCrossing) -> Minute {
  results.bearings[crossing.first].bearing.minute()
}

// `chosen` is the position of the crossing whose rays stand out.
pub view SongMap(results: Results, shown: Chorus, edit chosen: Int?) {
  live frame = Frame.around(grid.post_points(results.posts) + results.crossings.map(it => it.point))
  live bold_rays: List<Int> = match @chosen {
    some(number) if results.crossings.get(number) is some(it) => [it.first, it.second] + it.support
    else => []
  }

  live fades_rest = shown == whole_morning or not @bold_rays.is_empty()

  <Grid label="Map of the morning" frame={@frame} posts={results.posts}>
    view legend() {
      <span class="key supported">"Supported by a third post"</span>
      <span class="key">"Two posts only"</span>
    }
    for number, plotted in results.bearings if shown.has(plotted.bearing.minute()) {
      post = results.posts[plotted.post]
      <RayLine
        frame={@frame}
        post={post}
        heading={plotted.heading}
        is_faint={@fades_rest and not @bold_rays.has(number)}
      />
    }

    // The supported crossings come last, so that no other hides one.
    for has_support in [false, true] key has_support {
      for number, crossing in results.crossings key number {
        if is_supported(crossing) != has_support or not shown.has(minute_of(results, crossing)) {
          continue
        }
        <Mark
          frame={@frame}
          at={crossing.point}
          class="crossing"
          class.supported={has_support}
          class.chosen={@chosen == number}
          aria-label="Crossing at {words.place(crossing.point)}"
          role="button"
          tabindex="0"
          on.click={@chosen = number}
          on.keydown.enter={@chosen = number}
        >
          <circle class="halo" r="9"/>
          <circle class="dot" r={if has_support { 5.5 } else { 4.0 }}/>
        </Mark>
      }
    }
    for i, group in results.groups key i {
      if group.songs.any(song => shown.has(song.minute)) {
        <GroupMark frame={@frame} at={group.point} number={i + 1}/>
      }
    }
  </Grid>
}

// The number is on the ring's edge, so that it doesn't hide the crossings inside.
view GroupMark(frame: Frame, at: Point, number: Int) {
  <Mark frame={frame} at={at} class="group">
    <circle class="ring" r="24"/>
    <circle class="tag" cx="22" cy="-22" r="9"/>
    <text x="22" y="-22">"{number}"</text>
  </Mark>
}
