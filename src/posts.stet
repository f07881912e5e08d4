// A leader enters a morning's listening posts, and chooses who listens at each.
import calls { Edit, Seen }
import server/backend { Staff, Tx, User }
import ../share/morning_limits { max_posts }
import ../share/naming { reading }
import ../share/units { Position }
import ./access
import ./account
import ./state { Post, PostKey, PostName, State }

pub data PostDetails { name: PostName, position: Position, listener_id: Text? = none }

// `number` is its place among the morning's posts, from 0, by which the page gives it a color.
pub data ShownPost {
  key id: Text,
  number: Int,
  details: PostDetails,
  listener: Text?,
  song_count: Int?,
  is_finished: Bool,
}

fn PostDetails.new(post: Post) -> PostDetails {
  PostDetails { name: post.name, position: post.position, listener_id: post.listener_id }
}

// A morning's posts, in the order that they were added.
pub fn shown_posts(db: State, user: User, morning_id: Str) -> List<ShownPost> {
  claim lists_the_posts(db, morning_id, result)
  claim hides_the_counts(db, user, morning_id, result)

  // blindness.stet needs this to compare two calls.
  claim if db.posts.all().under(morning_id).to_list() returns saved {
    result.size == saved.size
      and every i, (key, post) in saved { identical(result[i], shown_post(db, user, i, key, post)) }
  }

  rows = db.posts.all().under(morning_id).to_list()
  List.filled_by(rows.size, number => shown_post(db, user, number, rows[number].0, rows[number].1))
}

pub fn shown_post(db: State, user: User, number: Int, key: PostKey, post: Post) -> ShownPost {
  ShownPost {
    id: key.1,
    number,
    details: PostDetails(post),
    listener: post.listener_id.map(id => account.name_of(db, id)),
    song_count: access.song_count(db, user, key),
    is_finished: post.is_finished,
  }
}

// `shown` has each of the morning's posts once, as it was saved.
pub spec fn lists_the_posts(db: State, morning_id: Str, shown: [ShownPost]) -> Bool {
  (every number, post in shown {
    db.posts.row((morning_id, post.id)) is some(saved)
      and (post.details.name, post.details.position) == (saved.name, saved.position)
      and post.details.listener_id == saved.listener_id
      and post.number == number
  })
    and shown.all_distinct(post => post.id)
    and (every id: Text {
      if db.posts.row((morning_id, id)) is not none {
        any post in shown { post.id == id }
      }
    })
}

pub spec fn hides_the_counts(db: State, user: User, morning_id: Str, shown: [ShownPost]) -> Bool {
  user.role >= 1 or db.is_closed(morning_id) or every post in shown { post.song_count is none }
}

export mutation add(
  leader: Staff,
  edit db: State,
  edit tx: Tx,
  morning_id: Text,
  details: PostDetails,
) {
  _ = access.morning_to_lead(db, leader, morning_id)
  check_is_open(db, morning_id)
  check_has_room(db, morning_id)
  key: PostKey = (morning_id, tx.new_id())
  check_distinct(db, key, details)
  check_can_listen(tx, details.listener_id)
  PostDetails { name, position, listener_id } = details
  db.posts.insert(key, Post { name, position, listener_id })
}

export mutation change(
  leader: Staff,
  edit db: State,
  edit tx: Tx,
  morning_id: Text,
  post_id: Text,
  change: Edit<PostDetails>,
) -> PostDetails {
  key: PostKey = (morning_id, post_id)
  var post = access.post_to_lead(db, leader, key)
  details = change.over(PostDetails(post))
  if details == PostDetails(post) { return details }
  check_distinct(db, key, details)
  if details.listener_id != post.listener_id {
    check_is_open(db, morning_id)
    if db.bearings.count_under(key) > 0 {
      fail calls.invalid("This post has bearings, so it keeps its listener.", field: "listener_id")
    }

    check_can_listen(tx, details.listener_id)
    post.listener_id = details.listener_id
    post.is_finished = false
  }

  post.name = details.name
  post.position = details.position
  db.posts.put(key, post)
  db.note_correction(morning_id, tx.now)
  details
}

export mutation remove(
  leader: Staff,
  edit db: State,
  morning_id: Text,
  post_id: Text,
  seen: Seen<PostDetails>,
) {
  key: PostKey = (morning_id, post_id)
  seen.check_unchanged(PostDetails(access.post_to_lead(db, leader, key)))
  check_is_open(db, morning_id)
  if db.bearings.count_under(key) > 0 {
    fail calls.invalid("This post has bearings, so it can't be removed.")
  }

  db.posts.remove(key)
}

// Gives a new morning the posts of another, with those of their listeners who can still sign in.
pub fn copy_all(edit db: State, edit tx: Tx, from_id: Str, to_id: Str) {
  spec earlier = db.posts
  for post in db.posts.all().under(from_id).values() {
    invariant every key: PostKey {
      db.posts.row(key) == earlier.row(key) or (key.0 == to_id and earlier.row(key) is none)
    }

    invariant identical(db.posts, earlier) or db.posts.count_under(to_id) <= max_posts

    check_has_room(db, to_id)
    listener_id = if can_listen(tx, post.listener_id) { post.listener_id } else { none }
    db.posts.insert((to_id, tx.new_id()), Post {
      name: post.name,
      position: post.position,
      listener_id,
    })
  }
}

// Clears a morning that's being deleted.
pub fn remove_all(edit db: State, morning_id: Str) {
  spec earlier = db.posts
  for post_id in db.posts.all().under(morning_id).keys().map(key => key.1) {
    invariant every key: PostKey {
      db.posts.row(key) == earlier.row(key)
        or (key.0 == morning_id and db.posts.row(key) is none and db.bearings.count_under(key) == 0)
    }

    if db.bearings.count_under((morning_id, post_id)) > 0 {
      fail calls.invalid("Songs have been reported in this morning, so it can't be deleted.")
    }

    db.posts.remove((morning_id, post_id))
  }

  if db.posts.count_under(morning_id) > 0 { panic("every post has just been removed") }
}

fn check_is_open(db: State, morning_id: Str) {
  if db.is_closed(morning_id) {
    fail calls.invalid("This morning is closed, so it keeps its posts and their listeners.")
  }
}

fn check_has_room(db: State, morning_id: Str) {
  if db.posts.count_under(morning_id) >= max_posts {
    fail calls.invalid("A morning can have up to {max_posts} posts.")
  }
}

// No two of a morning's posts share a name, a spot or a listener. A post can always keep its name,
// since an earlier release may have saved two that read the same.
fn check_distinct(db: State, key: PostKey, details: PostDetails) {
  is_new_name = db.posts.get(key)?.name != details.name
  for row in db.posts.all().under(key.0) {
    if row.key() == key { continue }
    other = row.value()
    if is_new_name and reading(other.name) == reading(details.name) {
      fail calls.invalid("Another post already has that name.", field: "name")
    }

    if other.position == details.position {
      fail calls.invalid("{other.name} is already at that spot.", field: "position.north")
    }

    if details.listener_id is some(id) and other.listener_id == id {
      name = account.name_of(db, id)
      fail calls.invalid("{name} is already listening at {other.name}.", field: "listener_id")
    }
  }
}

fn check_can_listen(tx: Tx, listener_id: Text?) {
  if not can_listen(tx, listener_id) {
    fail calls.invalid("That person's account has been disabled or removed.", field: "listener_id")
  }
}

// A post may also have no listener.
fn can_listen(tx: Tx, listener_id: Text?) -> Bool {
  id = listener_id else return true
  tx.members.get(id)?.disabled == false
}
