// What a closed morning shows: every post's bearings, and where they cross. It's worked out afresh
// from the bearings each time, so there's no saved answer to go out of date.
import server/backend { User }
import ../share/bearing { Bearing }
import ../share/units { Heading, Point }
import ./access
import ./crossings { Crossing, Hearing }
import ./geometry { Ray }
import ./groups { Group }
import ./posts { ShownPost }
import ./results_spec {
  crosses_its_bearings, has_its_angle, has_sound_groups, is_as_saved, is_in_order, is_listed,
  lists_the_bearings,
}
import ./state { BearingKey, Morning, State }

// `post` is a position in the list of posts, and `heading` allows for the declination.
pub data PlottedBearing {
  key id: Text,
  post: Int,
  bearing: Bearing,
  heading: Heading,
  why_set_aside: Text?,
}

// `first`, `second` and each of `support` are positions in the list of bearings.
pub data PlottedCrossing {
  first: Size,
  second: Size,
  support: List<Size>,
  point: Point,
  angle: Int,
}

// The bearings and the crossings are in order of time.
pub data Results {
  posts: List<ShownPost>,
  bearings: List<PlottedBearing>,
  set_aside: List<PlottedBearing>,  // These are in none of the other lists.
  crossings: List<PlottedCrossing>,
  groups: List<Group>,
}

export query of(user: User, db: State, morning_id: Text) -> Results {
  claim succeeds == (db.is_closed(morning_id) and access.takes_part(db, user, morning_id))
  claim if succeeds { posts.lists_the_posts(db, morning_id, result.posts) }
  claim if succeeds { lists_the_bearings(db, morning_id, result, :on_the_map) }
  claim if succeeds { lists_the_bearings(db, morning_id, result, :set_aside) }
  claim if succeeds { crosses_its_bearings(result) }
  claim if succeeds { has_sound_groups(result) }
  claim if succeeds {
    every it in result.crossings { has_its_angle(result.bearings, it) }
  }

  morning = access.closed_morning(db, user, morning_id)
  shown = posts.shown_posts(db, user, morning_id)
  reported = by_time(plot_bearings(db, user, morning_id, morning, shown))
  prove every it in reported { is_as_saved(db, morning_id, shown, it) }
  prove reported.all_distinct(it => (it.post, it.id))
  prove every key: BearingKey {
    if key.0 == morning_id and db.bearings.row(key) is not none { is_listed(shown, reported, key) }
  }

  bearings = reported.filter(it => it.why_set_aside is none)
  hearings = bearings.map(it => Hearing {
    post: it.post,
    minute: it.bearing.minute(),
    ray: Ray { origin: shown[it.post].details.position, heading: it.heading },
  })

  found = crossings.in_order(hearings)
  Results {
    posts: shown,
    bearings,
    set_aside: reported.filter(it => it.why_set_aside is not none),
    crossings: found.map(it => plot_crossing(hearings, it)),
    groups: groups.find_groups(hearings, found),
  }
}

pub fn plot_bearings(
  db: State,
  user: User,
  morning_id: Str,
  morning: Morning,
  shown: [ShownPost],
) -> List<PlottedBearing> {
  keys = db.bearings.all().under(morning_id).keys()
  keys.map(key => plot(db, user, key, morning, shown))
}

fn by_time(plotted: [PlottedBearing]) -> List<PlottedBearing> {
  claim is_permutation(result, plotted) and is_in_order(result)

  plotted.sorted_by(it => it.bearing.minute())
}

pub fn plot(
  db: State,
  user: User,
  key: BearingKey,
  morning: Morning,
  shown: [ShownPost],
) -> PlottedBearing {
  claim 0 <= result.post < shown.size and (shown[result.post].id, result.id) == (key.1, key.2)
  claim if db.mornings.row(key.0) == morning { is_as_saved(db, key.0, shown, result) }

  bearing = access.bearing(db, user, key) else panic("a closed morning hides no bearing")
  post =
    shown.find_where(it => it.id == key.1) else panic("a post that has bearings is never removed")
  PlottedBearing {
    id: key.2,
    post,
    bearing,
    heading: bearing.heading(morning.declination),
    why_set_aside: db.set_aside.get(key).map(reason => Text(reason)),
  }
}

fn plot_crossing(hearings: [Hearing], crossing: Crossing) -> PlottedCrossing {
  Crossing { first, second, point, support } = crossing
  angle = geometry.angle_between(hearings[first].ray.heading, hearings[second].ray.heading)
  PlottedCrossing { first, second, support, point, angle }
}
