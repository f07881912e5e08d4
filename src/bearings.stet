// A listener's own bearings. Nothing here depends on another post's, so no answer or refusal can
// give one away.
import calls { Edit, Seen }
import server/backend { Tx, User }
import ../share/bearing { Bearing }
import ../share/morning_limits { max_bearings_in_five_minutes, max_bearings_per_post }
import ./access
import ./state { BearingKey, Morning, Post, PostKey, State }

pub data OwnBearing { key id: Text, bearing: Bearing }

// The server doesn't know the team's time zone, and no clock is further ahead of UTC than this.
const earliest_zone = 14h

// Gives the latest song first.
export query mine(user: User, db: State, morning_id: Text) -> List<OwnBearing> {
  (post_key, _) = access.own_post(db, user, morning_id)
  bearings_at(db, user, post_key).sorted_by(it => it.bearing.minute()).reversed()
}

export mutation report(
  user: User,
  edit db: State,
  edit tx: Tx,
  morning_id: Text,
  post_id: Text,
  bearing: Bearing,
) {
  // It's saved as it was sent, as a new song of that post, and no other song changes.
  claim if succeeds {
    any key: BearingKey {
      (key.0, key.1) == (morning_id, post_id)
        and (old db).bearings.row(key) is none
        and db.has_bearing(key, bearing)
        and db.bearings.differs_only_at((old db).bearings, key)
    }
  }

  post_key: PostKey = (morning_id, post_id)
  post = access.named_open_post(db, user, post_key)
  if db.bearings.count_under(post_key) >= max_bearings_per_post {
    fail calls.invalid("A post can report up to {max_bearings_per_post} songs in a morning.")
  }

  key: BearingKey = (post_key.0, post_key.1, tx.new_id())
  check_has_begun(access.morning(db, user, morning_id), bearing, tx.now)
  check_among_others(db, user, key, bearing)
  db.bearings.insert(key, state.sealed(tx.user_id, bearing))
  db.posts.put(post_key, Post { ..post, is_finished: false })
}

export mutation correct(
  user: User,
  edit db: State,
  edit tx: Tx,
  morning_id: Text,
  id: Text,
  change: Edit<Bearing>,
) -> Bearing {
  claim if succeeds {
    any key: BearingKey {
      (key.0, key.2) == (morning_id, id)
        and db.has_bearing(key, result)
        and db.bearings.differs_only_at((old db).bearings, key)
    }
  }

  (post_key, _) = access.own_open_post(db, user, morning_id)
  key: BearingKey = (post_key.0, post_key.1, id)
  bearing = change.over(saved_bearing(db, user, key))
  check_has_begun(access.morning(db, user, morning_id), bearing, tx.now)
  check_among_others(db, user, key, bearing)
  db.bearings.put(key, state.sealed(tx.user_id, bearing))
  bearing
}

export mutation withdraw(user: User, edit db: State, morning_id: Text, seen: Seen<OwnBearing>) {
  (post_key, _) = access.own_open_post(db, user, morning_id)
  key: BearingKey = (post_key.0, post_key.1, seen.value.id)
  seen.check_unchanged(OwnBearing { id: key.2, bearing: saved_bearing(db, user, key) })
  db.bearings.remove(key)
}

// This tells the leader whether to wait for more. Reporting another song takes it back.
export mutation set_finished(
  user: User,
  edit db: State,
  morning_id: Text,
  post_id: Text,
  is_finished: Bool,
) {
  claim if succeeds {
    db.posts.row((morning_id, post_id))?.is_finished == is_finished
      and db.posts.differs_only_at((old db).posts, (morning_id, post_id))
  }

  post_key: PostKey = (morning_id, post_id)
  post = access.named_open_post(db, user, post_key)
  db.posts.put(post_key, Post { ..post, is_finished })
}

fn saved_bearing(db: State, user: User, key: BearingKey) -> Bearing {
  access.bearing(db, user, key) else fail calls.not_found("That song has been withdrawn.")
}

pub fn bearings_at(db: State, user: User, post_key: PostKey) -> List<OwnBearing> {
  db.bearings.all().under(post_key).keys().filter_map(key => own_bearing(db, user, key))
}

pub fn own_bearing(db: State, user: User, key: BearingKey) -> OwnBearing? {
  OwnBearing { id: key.2, bearing: try access.bearing(db, user, key) }
}

// This stops today's songs from going into a morning that's planned for another day.
fn check_has_begun(morning: Morning, bearing: Bearing, now: Moment) {
  if morning.date.at(bearing.began) > now + earliest_zone {
    fail calls.invalid("That time hasn't come yet. Check that you've opened today's morning.")
  }
}

fn check_among_others(db: State, user: User, key: BearingKey, bearing: Bearing) {
  others = bearings_at(db, user, (key.0, key.1)).filter(it => it.id != key.2).map(it => it.bearing)

  // A song that's entered twice would double each of its crossings. But two groups may be in line.
  alike = others.filter(it => it.began == bearing.began and it.heading(0) == bearing.heading(0))
  if alike.any(it => it.note.trim() == bearing.note.trim()) {
    fail calls.invalid(
      "You've already reported that song. If this is a second group, say so in the note."
    )
  }

  for start in bearing.minute() - 4..=bearing.minute() {
    if others.count(it => start <= it.minute() < start + 5) >= max_bearings_in_five_minutes {
      fail calls.invalid(
        "A post can report up to {max_bearings_in_five_minutes} songs in any five minutes."
      )
    }
  }
}
