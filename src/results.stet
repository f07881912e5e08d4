// What a closed morning shows: every post's bearings, and where they cross. It's worked out afresh
// from the bearings each time, so there's no saved answer to go out of date.
import server/backend { User }
import ../share/bearing { Bearing }
import ../share/survey { Heading, Point }
import ./access
import ./crossings { Crossing, Hearing, find_crossings }
import ./geometry { Ray }
import ./groups { Group }
import ./posts { ShownPost }
import ./state { Morning, State }

// `post` is a position in the list of posts, and `heading` allows for the declination.
pub data PlottedBearing {
  key id: Text,
  post: Int,
  bearing: Bearing,
  heading: Heading,
  why_set_aside: Text?,
}

// `first`, `second` and each of `support` are positions in the list of bearings.
pub data PlottedCrossing { first: Int, second: Int, support: List<Int>, point: Point, angle: Int }

// The bearings and the crossings are in order of time.
pub data Results {
  posts: List<ShownPost>,
  bearings: List<PlottedBearing>,
  set_aside: List<PlottedBearing>,  // These are in none of the other lists.
  crossings: List<PlottedCrossing>,
  groups: List<Group>,
}

export query of(user: User, db: State, morning_id: Text) -> Results {
  morning = access.closed_morning(db, user, morning_id)
  shown = posts.shown_posts(db, user, morning_id)
  reported = plot_bearings(db, user, morning_id, morning, shown)
  bearings = reported.filter(it => it.why_set_aside is none)
  hearings = bearings.map(it => Hearing {
    post: it.post,
    minute: it.bearing.minute(),
    ray: Ray { origin: shown[it.post].details.position, heading: it.heading },
  })

  found = find_crossings(hearings).sorted_by(it => (it.first, it.second))
  Results {
    posts: shown,
    bearings,
    set_aside: reported.filter(it => it.why_set_aside is not none),
    crossings: found.map(it => plot_crossing(hearings, it)),
    groups: groups.find_groups(hearings, found),
  }
}

fn plot_bearings(
  db: State,
  user: User,
  morning_id: Str,
  morning: Morning,
  shown: [ShownPost],
) -> List<PlottedBearing> {
  var plotted = List<PlottedBearing>()
  for number, post in shown {
    for key in db.bearings.all().under((morning_id, post.id)).keys() {
      bearing = access.bearing(db, user, key) else panic("a closed morning hides no bearing")
      plotted.push(PlottedBearing {
        id: key.2,
        post: number,
        bearing,
        heading: bearing.heading(morning.declination),
        why_set_aside: db.set_aside.get(key).map(reason => Text(reason)),
      })
    }
  }

  plotted.sorted_by(it => it.bearing.minute())
}

fn plot_crossing(hearings: [Hearing], crossing: Crossing) -> PlottedCrossing {
  Crossing { first, second, point, support } = crossing
  angle = geometry.angle_between(hearings[first].ray.heading, hearings[second].ray.heading)
  PlottedCrossing { first, second, support: support.map(third => Int(third)), point, angle }
}
