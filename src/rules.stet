// The tests that `State.rules` makes of every change. Each looks only at the rows that changed, and
// gets none for a row that's being added or removed. The limits are written out, so that a changed
// constant can't slip by.
import server/private_rows { Reader }
import ../share/naming { reading }
import ./state { BearingKey, Post, SavedBearing, State }

// ## People

pub fn listeners_exist(before: State, after: State) -> Bool {
  after.names.all_changes(before.names, (id, _, name) => {
    name is not none or after.posts.all_by(it => it.listener).under(id).count() == 0
  })
}

pub fn only_own_name(before: State, after: State, user_id: Str) -> Bool {
  after.names.all_changes(before.names, (member_id, _, _) => member_id == user_id)
}

// ## Mornings

pub fn no_morning_changed(before: State, after: State) -> Bool {
  after.mornings.all_changes(before.mornings, (_, _, _) => false)
}

pub fn stays_closed(before: State, after: State) -> Bool {
  after.mornings.all_changes(before.mornings, (_, old_morning, new_morning) => {
    old_morning?.closed_at is none or new_morning?.closed_at == old_morning?.closed_at
  })
}

pub fn corrections_show(before: State, after: State, now: Moment) -> Bool {
  after.mornings.all_changes(
    before.mornings,
    (id, _, _) => shows_correction(before, after, id, now),
  )
    and after.posts.all_changes(
      before.posts,
      (key, _, _) => shows_correction(before, after, key.0, now),
    )
    and after.set_aside.all_changes(
      before.set_aside,
      (key, _, _) => shows_correction(before, after, key.0, now),
    )
}

fn shows_correction(before: State, after: State, morning_id: Str, now: Moment) -> Bool {
  not before.is_closed(morning_id) or after.mornings.get(morning_id)?.corrected_at == now
}

// ## Posts

pub fn only_own_post_finished(before: State, after: State, user_id: Str) -> Bool {
  after.posts.all_changes(before.posts, (_, old_post, new_post) => {
    (some(was), some(now)) = (old_post, new_post) else return false
    was.listener_id == user_id and now == Post { ..was, is_finished: now.is_finished }
  })
}

pub fn posts_have_mornings(before: State, after: State) -> Bool {
  after.posts.all_changes(
    before.posts,
    (key, old_post, _) => old_post is not none or after.mornings.has(key.0),
  )
    and after.mornings.all_changes(before.mornings, (id, _, morning) => {
      morning is not none or after.posts.count_under(id) == 0
    })
}

pub fn listeners_stay(before: State, after: State) -> Bool {
  after.posts.all_changes(before.posts, (key, old_post, new_post) => {
    old_post is none
      or after.bearings.count_under(key) == 0
      or new_post?.listener_id == old_post?.listener_id
  })
}

pub fn closed_posts_stay(before: State, after: State) -> Bool {
  after.posts.all_changes(before.posts, (key, old_post, new_post) => {
    not before.is_closed(key.0)
      or (old_post is some(was) and new_post is some(now) and now.listener_id == was.listener_id)
  })
}

pub fn few_posts(before: State, after: State) -> Bool {
  after.posts.all_changes(before.posts, (key, old_post, _) => {
    old_post is not none or after.posts.count_under(key.0) <= 12
  })
}

// A new morning is let off, since it copies an earlier one's posts as they were saved.
pub fn post_names_differ(before: State, after: State) -> Bool {
  after.posts.all_changes(before.posts, (key, old_post, new_post) => {
    post = new_post else return true
    if old_post?.name == post.name or not before.mornings.has(key.0) { return true }
    after.posts.all().under(key.0).values().count(it => reading(it.name) == reading(post.name)) == 1
  })
}

// ## Songs

pub fn only_own_bearings(before: State, after: State, user_id: Str) -> Bool {
  after.bearings.all_changes(before.bearings, (key, _, bearing) => {
    before.posts.get((key.0, key.1))?.listener_id == user_id
      and (bearing is none or bearing?.owner == user_id)
  })
}

pub fn closed_bearings_stay(before: State, after: State) -> Bool {
  after.bearings.all_changes(before.bearings, (key, _, _) => not before.is_closed(key.0))
}

pub fn set_aside_properly(before: State, after: State, is_leader: Bool) -> Bool {
  after.set_aside.all_changes(before.set_aside, (key, _, reason) => {
    is_leader and (reason is none or (before.is_closed(key.0) and before.bearings.has(key)))
  })
}

pub fn few_songs(before: State, after: State) -> Bool {
  after.bearings.all_changes(before.bearings, (key, old_bearing, _) => {
    old_bearing is not none or after.bearings.count_under((key.0, key.1)) <= 100
  })
}

pub fn songs_are_spread(before: State, after: State, reader: Reader) -> Bool {
  after.bearings.all_changes(before.bearings, (key, _, stored) => {
    song = stored?.read(reader) else return true
    minutes = songs_at_its_post(after, key, reader).map(minute_of)
    near = minutes.filter(it => (it - minute_of(song)).abs() < 5).sorted()

    // Of any 11 in a row, the last is at least five minutes after the first.
    for last in 10..near.size {
      if near[last] - near[last - 10] < 5 { return false }
    }

    true
  })
}

pub fn songs_differ(before: State, after: State, reader: Reader) -> Bool {
  after.bearings.all_changes(before.bearings, (key, _, stored) => {
    song = stored?.read(reader) else return true
    copies = songs_at_its_post(after, key, reader).count(it => {
      it.began == song.began and it.degrees % 360 == song.degrees % 360 and it.note == song.note
    })

    copies == 1
  })
}

// A post keeps its listener once it has bearings, so one reader opens all of them.
fn songs_at_its_post(db: State, key: BearingKey, reader: Reader) -> List<SavedBearing> {
  db.bearings.all()
    .under((key.0, key.1))
    .values()
    .filter_map(it => it.read(reader).map(song => copy song))
}

fn minute_of(song: SavedBearing) -> Int { 60 * song.began.hour + song.began.minute }

// ## Surveys

pub fn no_survey_changed(before: State, after: State) -> Bool {
  after.surveys.all_changes(before.surveys, (_, _, _) => false)
    and after.named_groups.all_changes(before.named_groups, (_, _, _) => false)
}

pub fn few_named_groups(before: State, after: State) -> Bool {
  after.named_groups.all_changes(before.named_groups, (key, old_group, _) => {
    old_group is not none or after.named_groups.count_under(key.0) <= 50
  })
}

pub fn surveys_have_mornings(before: State, after: State) -> Bool {
  after.surveys.all_changes(before.surveys, (_, _, survey) => {
    survey is none or (survey is some(it) and it.morning_ids.all(id => after.mornings.has(id)))
  })
    and after.mornings.all_changes(before.mornings, (id, _, morning) => {
      morning is not none or after.surveys.all().values().all(it => not it.morning_ids.has(id))
    })
}

pub fn groups_have_surveys(before: State, after: State) -> Bool {
  after.named_groups.all_changes(
    before.named_groups,
    (key, old_group, _) => old_group is not none or after.surveys.has(key.0),
  )
    and after.surveys.all_changes(before.surveys, (id, _, survey) => {
      survey is not none or after.named_groups.count_under(id) == 0
    })
}

pub fn group_names_differ(before: State, after: State) -> Bool {
  after.named_groups.all_changes(before.named_groups, (key, old_group, new_group) => {
    group = new_group else return true
    if old_group?.name == group.name { return true }
    in_survey = after.named_groups.all().under(key.0).values()
    in_survey.count(it => reading(it.name) == reading(group.name)) == 1
  })
}
