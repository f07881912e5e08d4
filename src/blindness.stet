// Proves that no query about mornings or surveys gives away a bearing that its caller may not see.
// Each is asked of two stores that differ only in such bearings, and has to give the same reply or
// the same refusal. Nothing calls this code. Add a function here for each new query that takes
// `db`.
import server/backend { Staff, User }
import ./access
import ./bearings
import ./known_groups
import ./mornings
import ./posts { ShownPost }
import ./results
import ./state { BearingKey, Morning, PostKey, State }
import ./survey_results
import ./surveys

// All that `user` may know is the same in both. The other bearings may be anything at all.
spec fn differ_only_in_secrets(a: State, b: State, user: User) -> Bool {
  identical(a, State { ..b, bearings: a.bearings })
    and (every key: BearingKey {
      if may_read(a, user, (key.0, key.1)) { identical(a.bearings.row(key), b.bearings.row(key)) }
    })
    and (every key: PostKey {
      if may_count(a, user, key) { a.bearings.count_under(key) == b.bearings.count_under(key) }
    })
}

spec fn may_read(db: State, user: User, key: PostKey) -> Bool {
  is_revealed_to(db, user, key.0) or db.posts.row(key)?.listener_id == user.id
}

// A leader sees how many songs a post has, even before closing.
spec fn may_count(db: State, user: User, key: PostKey) -> Bool {
  is_revealed_to(db, user, key.0) or user.role >= 1
}

spec fn is_revealed_to(db: State, user: User, morning_id: Str) -> Bool {
  db.is_closed(morning_id) and access.takes_part(db, user, morning_id)
}

pub fn list_is_blind(a: State, b: State, user: User) -> ProofOnly<Bool> fails nothing {
  proved require differ_only_in_secrets(a, b, user)
  claim result

  (first, second) = (outcome(() => mornings.list(user, a)), outcome(() => mornings.list(user, b)))
  proof_only(identical(first, second))
}

pub fn overview_is_blind(a: State, b: State, user: User, id: Text) -> ProofOnly<Bool>
    fails nothing {
  proved require differ_only_in_secrets(a, b, user)
  claim result

  if outcome(() => access.morning(a, user, id)) is :replied(_) { same_posts(a, b, user, id) }
  first = outcome(() => mornings.overview(user, a, id))
  second = outcome(() => mornings.overview(user, b, id))
  proof_only(identical(first, second))
}

pub fn mine_is_blind(a: State, b: State, user: User, id: Text) -> ProofOnly<Bool> fails nothing {
  proved require differ_only_in_secrets(a, b, user)
  claim result

  if a.post_of(user.id, id) is some((post_key, _)) { same_own_bearings(a, b, user, post_key) }
  first = outcome(() => bearings.mine(user, a, id))
  second = outcome(() => bearings.mine(user, b, id))
  proof_only(identical(first, second))
}

pub fn results_are_blind(a: State, b: State, user: User, id: Text) -> ProofOnly<Bool>
    fails nothing {
  proved require differ_only_in_secrets(a, b, user)
  claim result

  if outcome(() => access.closed_morning(a, user, id)) is :replied(morning) {
    same_posts(a, b, user, id)
    same_plotted_bearings(a, b, user, id, morning, posts.shown_posts(a, user, id))
  }

  first = outcome(() => results.of(user, a, id))
  second = outcome(() => results.of(user, b, id))
  proof_only(identical(first, second))
}

// A survey may show nothing of an open morning's bearings: not the leader's own, and not how many.
spec fn differ_only_in_open_mornings(a: State, b: State) -> Bool {
  identical(a, State { ..b, bearings: a.bearings })
    and (every key: BearingKey {
      if a.is_closed(key.0) { identical(a.bearings.row(key), b.bearings.row(key)) }
    })
    and (every key: PostKey {
      if a.is_closed(key.0) { a.bearings.count_under(key) == b.bearings.count_under(key) }
    })
}

pub fn surveys_are_blind(a: State, b: State, leader: Staff, id: Text) -> ProofOnly<Bool>
    fails nothing {
  proved require differ_only_in_open_mornings(a, b)
  claim result

  first = (outcome(() => surveys.list(leader, a)), outcome(() => surveys.overview(leader, a, id)))
  second = (outcome(() => surveys.list(leader, b)), outcome(() => surveys.overview(leader, b, id)))
  proof_only(identical(first, second))
}

pub fn survey_results_are_blind(a: State, b: State, leader: Staff, id: Text) -> ProofOnly<Bool>
    fails nothing {
  proved require differ_only_in_open_mornings(a, b) and User.of_staff(leader).role >= 1
  claim result

  if a.surveys.get(id) is some(survey) {
    _ = outcome(
      () => same_in_all(
        a,
        b,
        User.of_staff(leader),
        survey_results.closed_in_order(a, survey.morning_ids),
      )
    )
  }

  first = outcome(() => survey_results.of(leader, a, id))
  second = outcome(() => survey_results.of(leader, b, id))
  proof_only(identical(first, second))
}

pub fn known_groups_are_blind(
  a: State,
  b: State,
  leader: Staff,
  survey_id: Text,
  morning_id: Text,
) -> ProofOnly<Bool> fails nothing {
  proved require differ_only_in_open_mornings(a, b) and User.of_staff(leader).role >= 1
  claim result

  _ = survey_results_are_blind(a, b, leader, survey_id)
  first = (
    outcome(() => known_groups.surveys_with(leader, a, morning_id)),
    outcome(() => known_groups.in_survey(leader, a, survey_id, morning_id)),
  )
  second = (
    outcome(() => known_groups.surveys_with(leader, b, morning_id)),
    outcome(() => known_groups.in_survey(leader, b, survey_id, morning_id)),
  )
  proof_only(identical(first, second))
}

type Outcome<T, E> = replied(T) | refused(E)

fn outcome<T, E>(f: fn() -> T fails E) -> Outcome<T, E> {
  :replied(f() catch failure { return :refused(failure) })
}

// ## Steps of the proofs
// These are ordinary functions, since a proof only knows about a call that it has seen return.

// All that `user` may know of this one morning is the same in both.
spec fn agree_about(a: State, b: State, user: User, id: Str) -> Bool {
  identical(a, State { ..b, bearings: a.bearings })
    and (every key: BearingKey {
      if key.0 == id and may_read(a, user, (key.0, key.1)) {
        identical(a.bearings.row(key), b.bearings.row(key))
      }
    })
    and (every key: PostKey {
      if key.0 == id and may_count(a, user, key) {
        a.bearings.count_under(key) == b.bearings.count_under(key)
      }
    })
}

fn same_likely_groups(a: State, b: State, user: User, id: Text) {
  proved require agree_about(a, b, user, id) and a.is_closed(id) and user.role >= 1
  claim succeeds and have_the_same_groups(a, b, user, id)

  morning = access.closed_morning(a, user, id)
  same_posts(a, b, user, id)
  same_plotted_bearings(a, b, user, id, morning, posts.shown_posts(a, user, id))
  (first, second) = (results.of(user, a, id), results.of(user, b, id))
  prove identical(first, second)
  _ = (survey_results.likely_groups(a, user, id), survey_results.likely_groups(b, user, id))
}

spec fn have_the_same_groups(a: State, b: State, user: User, id: Text) -> Bool {
  survey_results.likely_groups(a, user, id) returns first
    and survey_results.likely_groups(b, user, id) returns second
    and identical(first, second)
}

fn same_in_all(a: State, b: State, user: User, closed: [Text]) {
  proved require differ_only_in_open_mornings(a, b) and user.role >= 1
  proved require every id in closed { a.is_closed(id) }
  claim succeeds
    and survey_results.all_likely_groups(a, user, closed) returns first
    and survey_results.all_likely_groups(b, user, closed) returns second
    and identical(first, second)

  for at, id in closed {
    invariant every done in closed[..at] { have_the_same_groups(a, b, user, done) }

    same_likely_groups(a, b, user, id)
  }

  _ = (
    survey_results.all_likely_groups(a, user, closed),
    survey_results.all_likely_groups(b, user, closed),
  )
}

fn same_posts(a: State, b: State, user: User, id: Text) {
  proved require agree_about(a, b, user, id) and access.takes_part(a, user, id)
  claim identical(posts.shown_posts(a, user, id), posts.shown_posts(b, user, id))

  rows = a.posts.all().under(id).to_list()
  (first, second) = (posts.shown_posts(a, user, id), posts.shown_posts(b, user, id))
  prove every i, (key, _) in rows { identical(first[i], second[i]) } by {
    prove key.0 == id and a.is_closed(id) == b.is_closed(id)
    prove access.song_count(a, user, key) == access.song_count(b, user, key)
  }
}

fn same_own_bearings(a: State, b: State, user: User, post_key: PostKey) {
  proved require agree_about(a, b, user, post_key.0) and may_read(a, user, post_key)
  claim identical(bearings.bearings_at(a, user, post_key), bearings.bearings_at(b, user, post_key))

  keys = a.bearings.all().under(post_key).keys()
  others = b.bearings.all().under(post_key).keys()
  proof same_keys(a, b, user, post_key.0, keys, others)
  (first, second) =
    (bearings.bearings_at(a, user, post_key), bearings.bearings_at(b, user, post_key))
  prove identical(first, keys.filter_map(key => bearings.own_bearing(a, user, key)))
  prove identical(second, keys.filter_map(key => bearings.own_bearing(b, user, key)))
  prove every key in keys {
    identical(bearings.own_bearing(a, user, key), bearings.own_bearing(b, user, key))
  }
}

fn same_plotted_bearings(
  a: State,
  b: State,
  user: User,
  id: Text,
  morning: Morning,
  shown: [ShownPost],
) {
  proved require agree_about(a, b, user, id) and is_revealed_to(a, user, id)
  claim identical(
    results.plot_bearings(a, user, id, morning, shown),
    results.plot_bearings(b, user, id, morning, shown),
  )

  (keys, others) = (a.bearings.all().under(id).keys(), b.bearings.all().under(id).keys())
  proof same_keys(a, b, user, id, keys, others)
  first = results.plot_bearings(a, user, id, morning, shown)
  second = results.plot_bearings(b, user, id, morning, shown)
  prove every i in 0..keys.size { identical(first[i], second[i]) }
}

proof fn same_keys(
  a: State,
  b: State,
  user: User,
  id: Str,
  keys: [BearingKey],
  others: [BearingKey],
) {
  require agree_about(a, b, user, id)
  require keys.strictly_sorted((x, y) => x < y), others.strictly_sorted((x, y) => x < y)
  require every key in keys {
    key.0 == id and may_read(a, user, (key.0, key.1)) and others.has(key)
  }

  require every key in others { keys.has(key) }
  claim identical(keys, others)
  claim every key in keys {
    identical(access.bearing(a, user, key), access.bearing(b, user, key))
  }

  same_members_sorted(keys, others, (x, y) => x < y)
}
