// Proves that no query about mornings gives away a bearing that its caller may not see. Each is
// asked of two stores that differ only in such bearings, and has to give the same reply or the same
// refusal. Nothing calls this code. Add a function here for each new query that takes `db`.
import server/backend { User }
import ./access
import ./bearings
import ./mornings
import ./posts { ShownPost }
import ./results
import ./state { BearingKey, Morning, PostKey, State }

// All that `user` may know is the same in both. The other bearings may be anything at all.
spec fn differ_only_in_secrets(a: State, b: State, user: User) -> Bool {
  identical(a, State { ..b, bearings: a.bearings })
    and (every key: BearingKey {
      if may_read(a, user, (key.0, key.1)) { identical(a.bearings.row(key), b.bearings.row(key)) }
    })
    and (every key: PostKey {
      if may_count(a, user, key) { a.bearings.count_under(key) == b.bearings.count_under(key) }
    })
}

spec fn may_read(db: State, user: User, key: PostKey) -> Bool {
  is_revealed_to(db, user, key.0) or db.posts.row(key)?.listener_id == user.id
}

// A leader sees how many songs a post has, even before closing.
spec fn may_count(db: State, user: User, key: PostKey) -> Bool {
  is_revealed_to(db, user, key.0) or user.role >= 1
}

spec fn is_revealed_to(db: State, user: User, morning_id: Str) -> Bool {
  db.is_closed(morning_id) and access.takes_part(db, user, morning_id)
}

pub fn list_is_blind(a: State, b: State, user: User) -> ProofOnly<Bool> fails nothing {
  proved require differ_only_in_secrets(a, b, user)
  claim result

  (first, second) = (outcome(() => mornings.list(user, a)), outcome(() => mornings.list(user, b)))
  proof_only(identical(first, second))
}

pub fn overview_is_blind(a: State, b: State, user: User, id: Text) -> ProofOnly<Bool>
    fails nothing {
  proved require differ_only_in_secrets(a, b, user)
  claim result

  if outcome(() => access.morning(a, user, id)) is :replied(_) { same_posts(a, b, user, id) }
  first = outcome(() => mornings.overview(user, a, id))
  second = outcome(() => mornings.overview(user, b, id))
  proof_only(identical(first, second))
}

pub fn mine_is_blind(a: State, b: State, user: User, id: Text) -> ProofOnly<Bool> fails nothing {
  proved require differ_only_in_secrets(a, b, user)
  claim result

  if a.post_of(user.id, id) is some((post_key, _)) { same_own_bearings(a, b, user, post_key) }
  first = outcome(() => bearings.mine(user, a, id))
  second = outcome(() => bearings.mine(user, b, id))
  proof_only(identical(first, second))
}

pub fn results_are_blind(a: State, b: State, user: User, id: Text) -> ProofOnly<Bool>
    fails nothing {
  proved require differ_only_in_secrets(a, b, user)
  claim result

  if outcome(() => access.closed_morning(a, user, id)) is :replied(morning) {
    same_posts(a, b, user, id)
    same_plotted_bearings(a, b, user, id, morning, posts.shown_posts(a, user, id))
  }

  first = outcome(() => results.of(user, a, id))
  second = outcome(() => results.of(user, b, id))
  proof_only(identical(first, second))
}

type Outcome<T, E> = replied(T) | refused(E)

fn outcome<T, E>(f: fn() -> T fails E) -> Outcome<T, E> {
  :replied(f() catch failure { return :refused(failure) })
}

// ## Steps of the proofs
// These are ordinary functions, since a proof only knows about a call that it has seen return.

fn same_posts(a: State, b: State, user: User, id: Text) {
  proved require differ_only_in_secrets(a, b, user) and access.takes_part(a, user, id)
  claim identical(posts.shown_posts(a, user, id), posts.shown_posts(b, user, id))

  rows = a.posts.all().under(id).to_list()
  (first, second) = (posts.shown_posts(a, user, id), posts.shown_posts(b, user, id))
  prove every i, (key, _) in rows { identical(first[i], second[i]) } by {
    prove key.0 == id and a.is_closed(id) == b.is_closed(id)
    prove access.song_count(a, user, key) == access.song_count(b, user, key)
  }
}

fn same_own_bearings(a: State, b: State, user: User, post_key: PostKey) {
  proved require differ_only_in_secrets(a, b, user) and may_read(a, user, post_key)
  claim identical(bearings.bearings_at(a, user, post_key), bearings.bearings_at(b, user, post_key))

  keys = a.bearings.all().under(post_key).keys()
  others = b.bearings.all().under(post_key).keys()
  proof same_keys(a, b, user, keys, others)
  (first, second) =
    (bearings.bearings_at(a, user, post_key), bearings.bearings_at(b, user, post_key))
  prove identical(first, keys.filter_map(key => bearings.own_bearing(a, user, key)))
  prove identical(second, keys.filter_map(key => bearings.own_bearing(b, user, key)))
  prove every key in keys {
    identical(bearings.own_bearing(a, user, key), bearings.own_bearing(b, user, key))
  }
}

fn same_plotted_bearings(
  a: State,
  b: State,
  user: User,
  id: Text,
  morning: Morning,
  shown: [ShownPost],
) {
  proved require differ_only_in_secrets(a, b, user) and is_revealed_to(a, user, id)
  claim identical(
    results.plot_bearings(a, user, id, morning, shown),
    results.plot_bearings(b, user, id, morning, shown),
  )

  (keys, others) = (a.bearings.all().under(id).keys(), b.bearings.all().under(id).keys())
  proof same_keys(a, b, user, keys, others)
  first = results.plot_bearings(a, user, id, morning, shown)
  second = results.plot_bearings(b, user, id, morning, shown)
  prove every i in 0..keys.size { identical(first[i], second[i]) }
}

proof fn same_keys(a: State, b: State, user: User, keys: [BearingKey], others: [BearingKey]) {
  require differ_only_in_secrets(a, b, user)
  require keys.strictly_sorted((x, y) => x < y), others.strictly_sorted((x, y) => x < y)
  require every key in keys { may_read(a, user, (key.0, key.1)) and others.has(key) }
  require every key in others { keys.has(key) }
  claim identical(keys, others)
  claim every key in keys {
    identical(access.bearing(a, user, key), access.bearing(b, user, key))
  }

  same_members_sorted(keys, others, (x, y) => x < y)
}
