// Draws a closed morning's rays and crossings on the grid.
import ../../share/thresholds { group_radius }
import ../../share/units { Point }
import ../../src/results { Results }
import ./chorus { Chorus, whole_morning }
import ./crossing_facts { is_supported, minute_of }
import ./frame { Frame, Spot }
import ./grid { Mark, Steady }
import ./likely_group_tags { ring_radius, stem_length, tag_radius }
import ./morning_grid { MorningGrid, RayLine }
import ./room
import ./words

// `chosen` is the position of the crossing whose rays stand out.
pub view SongMap(results: Results, shown: Chorus, edit chosen: Int?) {
  live frame =
    Frame.around(morning_grid.post_points(results.posts) + results.crossings.map(it => it.point))
  live bold_rays: List<Int> = match @chosen {
    some(number) if results.crossings.get(number) is some(it) => [it.first, it.second] + it.support
    else => []
  }

  live fades_rest = shown == whole_morning or not @bold_rays.is_empty()
  live tag_headings = likely_group_tags.tag_headings(
    @frame,
    results.groups.map(it => it.point),
    results.crossings.map(it => it.point),
    morning_grid.covered(@frame, results.posts, room.phone_size),
  )

  <MorningGrid label="Map of the morning" frame={@frame} posts={results.posts}>
    view legend() {
      <span class="key supported">"Supported by a third post"</span>
      <span class="key">"Two posts only"</span>
      <span class="key ringed">
        "Within {words.meters(group_radius)} of a likely group, with its number"
      </span>
    }
    view rays() {
      for i, group in results.groups key i {
        if group.songs.any(song => shown.has(song.minute)) {
          spot = @frame.spot(group.point)
          <circle class="ring" cx={spot.x} cy={spot.y} r={ring_radius(@frame)}/>
        }
      }
      for number, plotted in results.bearings if shown.has(plotted.bearing.minute()) {
        post = results.posts[plotted.post]
        <RayLine
          frame={@frame}
          post={post}
          heading={plotted.heading}
          is_faint={@fades_rest and not @bold_rays.has(number)}
        />
      }
    }

    // The numbers are under the crossings, so they hide none even where there's no clear place.
    for i, group in results.groups key i {
      if group.songs.any(song => shown.has(song.minute)) {
        <GroupTag frame={@frame} at={group.point} number={i + 1} heading={@tag_headings[i]}/>
      }
    }

    // The supported crossings come last, so that no other hides one.
    for has_support in [false, true] key has_support {
      for number, crossing in results.crossings key number {
        if is_supported(crossing) != has_support or not shown.has(minute_of(results, crossing)) {
          continue
        }
        <Mark
          frame={@frame}
          at={crossing.point}
          class="crossing"
          class.supported={has_support}
          class.chosen={@chosen == number}
          aria-label="Crossing at {words.place(crossing.point)}"
          role="button"
          tabindex="0"
          on.click={@chosen = number}
          on.keydown.enter={@chosen = number}
        >
          <circle class="halo" r="9"/>
          <circle class="dot" r={if has_support { 5.5 } else { 4.0 }}/>
        </Mark>
      }
    }
  </MorningGrid>
}

// A group's number, on a stem that leaves its ring toward `heading`.
view GroupTag(frame: Frame, at: Point, number: Int, heading: Int) {
  live middle = frame.spot(at)
  live edge = Spot { x: 0.0, y: 0.0 }.toward(heading, ring_radius(frame))
  live tip = Spot { x: 0.0, y: 0.0 }.toward(heading, stem_length)

  <g class="group" transform="translate({@middle.x} {@middle.y})">
    <g transform="translate({@edge.x} {@edge.y})">
      <Steady>
        <line x2={@tip.x} y2={@tip.y}/>
        <circle class="tag" cx={@tip.x} cy={@tip.y} r={tag_radius}/>
        <text x={@tip.x} y={@tip.y}>"{number}"</text>
      </Steady>
    </g>
  </g>
}
