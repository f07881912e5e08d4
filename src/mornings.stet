// A morning is one session of listening, on one day and at one site.
import calls { Edit, Seen }
import time
import server/backend { Staff, Tx, User }
import ../share/bearing { Declination }
import ./access
import ./posts { ShownPost }
import ./state { Morning, SiteName, State }
import ./surveys

// What a leader enters about a morning.
pub data Details { date: time.Date, site: SiteName, declination: Declination = 0 }

pub data ListedMorning {
  key id: Text,
  details: Details,
  post_count: Int,
  my_post: Text?,
  is_closed: Bool,
}

pub data Overview {
  id: Text,
  details: Details,
  closed_at: Moment?,
  corrected_at: Moment?,
  posts: List<ShownPost>,
  still_listening: List<Text>,  // the names of the posts that the leader is waiting for
  my_post: ShownPost?,
  may_lead: Bool,
}

fn Details.new(morning: Morning) -> Details {
  Details { date: morning.date, site: morning.site, declination: morning.declination }
}

// Gives the latest date first.
export query list(user: User, db: State) -> List<ListedMorning> {
  claim if succeeds {
    every it in result { access.takes_part(db, user, it.id) }
  }

  listed = access.visible_mornings(db, user).map(id => ListedMorning {
    id,
    details: Details(access.morning(db, user, id)),
    post_count: db.posts.count_under(id),
    my_post: db.post_of(user.id, id).map(((_, post)) => Text(post.name)),
    is_closed: db.is_closed(id),
  })

  listed.sorted_by(it => it.details.date).reversed()
}

export query overview(user: User, db: State, id: Text) -> Overview {
  claim succeeds == (access.takes_part(db, user, id) and db.mornings.row(id) is not none)
  claim if succeeds { posts.lists_the_posts(db, id, result.posts) }

  morning = access.morning(db, user, id)
  shown = posts.shown_posts(db, user, id)
  Overview {
    id,
    details: Details(morning),
    my_post: shown.first_where(post => post.details.listener_id == user.id),
    closed_at: morning.closed_at,
    corrected_at: morning.corrected_at,
    posts: shown,
    still_listening: still_listening(db, id),
    may_lead: access.is_leader(user),
  }
}

// Returns the new morning's id. It starts with the posts of the morning `posts_from`, if any.
export mutation plan(
  leader: Staff,
  edit db: State,
  edit tx: Tx,
  details: Details,
  posts_from: Text? = none,
) -> Text {
  id = tx.new_id()
  Details { date, site, declination } = details
  db.mornings.insert(id, Morning { date, site, declination })
  if posts_from is some(earlier_id) {
    _ = access.morning_to_lead(db, leader, earlier_id)
    posts.copy_all(edit db, edit tx, earlier_id, id)
  }

  id
}

// A closed morning can be corrected too, since a wrong declination may only show on its map.
export mutation change(
  leader: Staff,
  edit db: State,
  edit tx: Tx,
  id: Text,
  change: Edit<Details>,
) -> Details {
  morning = access.morning_to_lead(db, leader, id)
  details = change.over(Details(morning))
  if details == Details(morning) { return details }
  Details { date, site, declination } = details
  db.mornings.put(id, Morning { ..morning, date, site, declination })
  db.note_correction(id, tx.now)
  details
}

export mutation delete(leader: Staff, edit db: State, id: Text, seen: Seen<Details>) {
  morning = access.morning_to_lead(db, leader, id)
  seen.check_unchanged(Details(morning))
  if morning.is_closed() {
    fail calls.invalid("This morning is closed, so it can't be deleted.")
  }

  posts.remove_all(edit db, id)
  surveys.drop_morning(edit db, id)
  db.mornings.remove(id)
}

// Closing can't be undone, so it's refused if the leader was wrong about whom it would cut off.
export mutation close(
  leader: Staff,
  edit db: State,
  edit tx: Tx,
  id: Text,
  seen_listening: Seen<List<Text>>,
) {
  morning = access.morning_to_lead(db, leader, id)
  if morning.is_closed() { fail calls.invalid("This morning has already been closed.") }
  seen_listening.check_unchanged(
    still_listening(db, id),
    message: "A post has just finished or started again, so the morning is still open. Look again before you close it.",
  )

  db.mornings.put(id, Morning { ..morning, closed_at: tx.now })
}

fn still_listening(db: State, id: Str) -> List<Text> {
  db.posts.all()
    .under(id)
    .values()
    .filter(post => post.listener_id is not none and not post.is_finished)
    .map(post => Text(post.name))
}
