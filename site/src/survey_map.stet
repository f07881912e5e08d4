// Draws a survey's groups on the grid, with its closed mornings' posts.
import locale
import ../../share/naming
import ../../share/units { Point }
import ../../share/unnamed
import ../../src/merging { Status }
import ../../src/survey_results { SurveyGroup, SurveyResults }
import ./frame { Frame }
import ./grid { Camp, Grid, Mark }
import ./labels { Name }
import ./room
import ./words

// This shows all round a post that's drawn on it, and still leaves room for that post's name.
const camp_shape = "M-12 8 0-12 12 8Z"

const placement_radius = 3.5

// `picked` is a position in the list of groups.
pub view SurveyMap(results: SurveyResults, picked: Size?, on.pick: SurveyGroup) {
  live marks = results.groups.map(it => it.point) + results.posts.map(it => it.position.point())

  // The frame has room for every likely group, so that picking one doesn't move the map.
  live frame = Frame.around([grid.camp] + @marks + results.groups.flat_map(placements))
  live picked_group = if picked is some(place) { results.groups.get(place) } else { none }

  // An unnamed group is labeled with just its number, unless a name could be taken for one.
  live uses_numbers = not results.groups.any(it => naming.is_number(it.name))
    and not results.posts.any(it => naming.is_number(it.name))

  <Grid label="Map of the survey" frame={@frame}>
    view legend() { <Legend uses_numbers={@uses_numbers}/> }
    <Camp frame={@frame} shape={camp_shape}/>
    for i, post in results.posts key i {
      <Mark frame={@frame} at={post.position.point()} class="survey-post"><PostShape/></Mark>
    }
    for place, group in results.groups key place {
      <Mark
        frame={@frame}
        at={group.point}
        class="survey-group"
        aria-label="{group.name}, {words.status(group.status)}, at {words.place(group.point)}"
        aria-pressed={picked == place}
        role="button"
        tabindex="0"
        on.click={on.pick(group)}
        on.keydown.enter={on.pick(group)}
      >
        <circle class="halo" r="11"/>
        <StatusShape status={group.status}/>
      </Mark>
    }
    if @picked_group is some(group) { <Placements frame={@frame} group={group}/> }
    <Captions
      frame={@frame}
      captions={captions(results, picked, @uses_numbers)}
      marks={@marks}
      dots={@picked_group.map(placements) else []}
    />
  </Grid>
}

fn placements(group: SurveyGroup) -> List<Point> { group.joined.map(it => it.point) }

// Where each morning placed the group. It's drawn again here, since a neighbor may have covered it.
view Placements(frame: Frame, group: SurveyGroup) {
  live middle = frame.spot(group.point)

  <Mark frame={frame} at={group.point} class="picked">
    <circle class="picked-ring" r="11"/>
    <StatusShape status={group.status}/>
  </Mark>
  for i, point in placements(group) key i {
    spot = frame.spot(point)
    <line class="tie" x1={@middle.x} y1={@middle.y} x2={spot.x} y2={spot.y}/>
  }
  for i, point in placements(group) key i {
    <Mark frame={frame} at={point} class="placement"><PlacementShape/></Mark>
  }
}

type Kind = group | date | post
data Caption { text: Text, at: Point, kind: Kind }

// Those that matter most come first, since they get the first choice of room.
fn captions(results: SurveyResults, picked: Size?, uses_numbers: Bool) -> List<Caption> {
  var first = List<Caption>(), rest = List<Caption>()
  for place, group in results.groups {
    is_numbered = uses_numbers and group.named_id is none
    text = if is_numbered { unnamed.number_in(group.name) } else { copy group.name }
    edit list = if picked == place { first } else { rest }
    list.push(Caption { text, at: group.point, kind: :group })
    if picked == place {
      list.append(group.joined.map(it => {
        Caption {
          text: "{locale.month_name(it.date.month, short: true)} {it.date.day}",
          at: it.point,
          kind: :date,
        }
      }))
    }
  }

  first
    + rest
    + results.posts.map(it => Caption { text: it.name, at: it.position.point(), kind: :post })
}

view Captions(frame: Frame, captions: [Caption], marks: [Point], dots: [Point]) {
  live placed = labels.place(
    captions.map(it => Name { text: it.text, mark: frame.spot(it.at) }),
    size => grid.camp_and_buttons(frame, size)
      + marks.map(it => grid.mark_patch(frame, it, size))
      + dots.map(it => room.square(frame.spot(it), 2.0 * placement_radius * size)),
  )

  for i, caption in captions key i {
    label = @placed[i] else continue
    (x, anchor) = label.alignment(caption.text)
    <Mark
      frame={frame}
      at={caption.at}
      class="caption needs-room of-{caption.kind.name}"
      aria-hidden="true"
      style.--fits-at={label.fits_at}
    >
      <text x={x} y={label.offset.y} text-anchor={anchor}>{caption.text}</text>
    </Mark>
  }
}

view Legend(uses_numbers: Bool) {
  for status in Status.all { <StatusKey status={status}/> }
  <Key meaning="Post"><PostShape/></Key>
  <Key meaning="Camp"><path class="camp" d={camp_shape} transform="scale(.75)"/></Key>
  <Key meaning="Picked group"><circle class="picked-ring" r="8"/></Key>
  <Key meaning="Where a morning placed it">
    <line class="tie" x1="-10" x2="4"/><g transform="translate(4 0)"><PlacementShape/></g>
  </Key>
  <span>
    if uses_numbers { "A number is an unnamed group's. " }
    "Zoom in for names that don't fit."
  </span>
}

pub view StatusKey(status: Status) {
  <Key meaning={words.status(status)}><StatusShape status={status}/></Key>
}

view Key(meaning: Str, children: view()) {
  <span class="key"><svg viewBox="-10 -10 20 20" aria-hidden="true">children()</svg>{meaning}</span>
}

// Each status has a shape of its own, as well as a color.
view StatusShape(status: Status) {
  match status {
    :confirmed => <circle class="confirmed" r="7.5"/>
    :heard_once => <path class="heard-once" d="M0-7 7 0 0 7-7 0Z"/>
    :not_heard => <path class="not-heard" d="M-5-5 5 5M5-5-5 5"/>
  }
}

view PostShape() {
  <rect class="post-shape" x="-4.5" y="-4.5" width="9" height="9" rx="1.5"/>
}

view PlacementShape() { <circle class="placement-shape" r={placement_radius}/> }
