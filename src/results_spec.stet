// What `results.of` has to reply, in terms of the saved rows. Only its claims use these. Keep them
// apart from its helpers, so that one slip can't change both.
import ./crossings { Crossing, Hearing }
import ./geometry { Ray }
import ./groups
import ./posts { ShownPost }
import ./results { PlottedBearing, PlottedCrossing, Results }
import ./state { BearingKey, State }

pub type Listing = on_the_map | set_aside

// That list has each of the morning's bearings that belongs in it, once, and nothing else.
pub spec fn lists_the_bearings(
  db: State,
  morning_id: Str,
  reply: Results,
  listing: Listing,
) -> Bool {
  wants_set_aside = listing is :set_aside
  listed = if wants_set_aside { reply.set_aside } else { reply.bearings }
  (every it in listed { is_as_saved(db, morning_id, reply.posts, it) })
    and (every it in listed { (it.why_set_aside is not none) == wants_set_aside })
    and listed.all_distinct(it => (it.post, it.id))
    and is_in_order(listed)
    and (every key: BearingKey {
      is_reported = key.0 == morning_id and db.bearings.row(key) is not none
      if is_reported and (db.set_aside.row(key) is not none) == wants_set_aside {
        is_listed(reply.posts, listed, key)
      }
    })
}

// It was reported from the post that it names, and is turned by this morning's declination.
pub spec fn is_as_saved(
  db: State,
  morning_id: Str,
  posts: [ShownPost],
  it: PlottedBearing,
) -> Bool {
  if not 0 <= it.post < posts.size { return false }
  morning = db.mornings.row(morning_id) else return false
  key: BearingKey = (morning_id, posts[it.post].id, it.id)
  db.has_bearing(key, it.bearing)
    and (it.bearing.degrees + morning.declination - it.heading) % 360 == 0
    and it.why_set_aside == db.set_aside.row(key)
}

pub spec fn is_listed(posts: [ShownPost], listed: [PlottedBearing], key: BearingKey) -> Bool {
  any it in listed {
    0 <= it.post < posts.size and (posts[it.post].id, it.id) == (key.1, key.2)
  }
}

pub spec fn is_in_order(listed: [PlottedBearing]) -> Bool {
  every j in 0..listed.size {
    every i in 0..j { listed[i].bearing.minute() <= listed[j].bearing.minute() }
  }
}

// This reads the reply as the page does, looking up each bearing's post in the reply's own list.
spec fn hearings_in(reply: Results) -> List<Hearing>? {
  if not every it in reply.bearings { 0 <= it.post < reply.posts.size } { return none }
  reply.bearings.map(it => Hearing {
    post: it.post,
    minute: it.bearing.minute(),
    ray: Ray { origin: reply.posts[it.post].details.position, heading: it.heading },
  })
}

pub spec fn has_sound_groups(reply: Results) -> Bool {
  hearings_in(reply) is some(hearings) and groups.are_sound(hearings, reply.groups)
}

pub spec fn crosses_its_bearings(reply: Results) -> Bool {
  hearings = hearings_in(reply) else return false
  found = reply.crossings.map(it => Crossing {
    first: it.first,
    second: it.second,
    point: it.point,
    support: it.support,
  })

  crossings.are_the_crossings(hearings, found)
}

pub spec fn has_its_angle(bearings: [PlottedBearing], it: PlottedCrossing) -> Bool {
  it.first < it.second < bearings.size
    and it.angle == geometry.angle_between(bearings[it.first].heading, bearings[it.second].heading)
}
