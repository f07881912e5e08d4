// Who may see and do what. Queries and mutations get their rows from these functions, and don't
// test the user themselves. An export that's only for leaders takes `Staff` in place of `User`.
import calls
import server/backend { Staff, User }
import server/private_rows
import ../share/bearing { Bearing }
import ./roles { Role }
import ./state { BearingKey, GroupKey, Morning, NamedGroup, Post, PostKey, State, Survey }

pub fn is_leader(user: User) -> Bool {
  // A new account has rank 0.
  claim result == (user.role >= 1)

  user.role >= Role.leader.rank()
}

// The claims use this in place of `may_see`, so that a mistake there or in the index can't change
// them too.
pub spec fn takes_part(db: State, user: User, morning_id: Str) -> Bool {
  user.role >= 1 or db.listens_in(user.id, morning_id)
}

fn may_see(db: State, user: User, morning_id: Str) -> Bool {
  claim result == takes_part(db, user, morning_id)

  is_leader(user) or db.post_of(user.id, morning_id) is not none
}

// The ids of the mornings that `user` may see.
pub fn visible_mornings(db: State, user: User) -> List<Text> {
  claim every id in result { takes_part(db, user, id) }
  claim every id: Text {
    if takes_part(db, user, id) and db.mornings.row(id) is not none { result.has(id) }
  }

  if is_leader(user) { return db.mornings.all().keys() }
  db.posts.all_by(it => it.listener).under(user.id).keys().map(key => key.0)
}

// A stranger gets the same answer for a morning that exists as for one that doesn't.
pub fn morning(db: State, user: User, id: Str) -> Morning {
  claim succeeds == (takes_part(db, user, id) and db.mornings.row(id) is not none)
  claim if succeeds { db.mornings.row(id) == result }

  if may_see(db, user, id) and db.mornings.get(id) is some(found) { return found }
  fail calls.not_found("That morning has been deleted, or you have no post in it.")
}

pub fn closed_morning(db: State, user: User, id: Str) -> Morning {
  found = morning(db, user, id)
  if found.is_closed() { return found }
  fail calls.forbidden("The bearings are hidden until the leader closes the morning.")
}

pub fn morning_to_lead(db: State, _leader: Staff, id: Str) -> Morning {
  db.mornings.get(id) else fail calls.not_found("That morning has been deleted.")
}

pub fn post_to_lead(db: State, _leader: Staff, key: PostKey) -> Post {
  db.posts.get(key) else fail calls.not_found("That post has been removed.")
}

pub fn survey(db: State, _leader: Staff, id: Str) -> Survey {
  db.surveys.get(id) else fail calls.not_found("That survey has been deleted.")
}

pub fn named_group(db: State, _leader: Staff, key: GroupKey) -> NamedGroup {
  db.named_groups.get(key) else fail calls.not_found("That group has been removed.")
}

// The post at which `user` listens.
pub fn own_post(db: State, user: User, morning_id: Str) -> (PostKey, Post) {
  db.post_of(user.id, morning_id) else fail calls.forbidden("You have no post in that morning.")
}

// The same, to change what it has reported.
pub fn own_open_post(db: State, user: User, morning_id: Str) -> (PostKey, Post) {
  found = own_post(db, user, morning_id)
  if db.is_closed(morning_id) {
    fail calls.invalid("The leader has closed this morning, so its bearings can't be changed.")
  }

  found
}

// The same, for a call that names the post on their screen. They may have been moved since.
pub fn named_open_post(db: State, user: User, key: PostKey) -> Post {
  (own_key, post) = own_open_post(db, user, key.0)
  if own_key != key {
    fail calls.invalid("The leader has moved you to {post.name}, so that wasn't saved.")
  }

  post
}

// How many songs a post has reported. Until the morning is closed, that's only for leaders.
pub fn song_count(db: State, user: User, key: PostKey) -> Int? {
  if is_leader(user) or db.is_closed(key.0) { db.bearings.count_under(key) } else { none }
}

// Returns none if there's no such bearing, or if `user` may not see it.
pub fn bearing(db: State, user: User, key: BearingKey) -> Bearing? {
  // Until a morning is closed, nobody sees a bearing but the listener who reported it.
  claim if result is not none and not db.is_closed(key.0) { db.bearings.row(key)?.owner == user.id }

  // Someone who has no part in the morning never sees it.
  claim if result is not none { takes_part(db, user, key.0) }

  // It's never kept from anyone else, and it says what was saved.
  claim if takes_part(db, user, key.0) and db.bearings.row(key) is some(stored) {
    (result is not none) == (db.is_closed(key.0) or stored.owner == user.id)
  }

  claim if result is some(shown) { db.has_bearing(key, shown) }

  if not may_see(db, user, key.0) { return none }
  stored = try db.bearings.get(key)
  reader = private_rows.read_as(if db.is_closed(key.0) { stored.owner } else { user.id })
  saved = try stored.read(reader)
  Bearing { began: saved.began, degrees: saved.degrees, note: saved.note }
}
