// What the server saves, and the rules that it follows. Rows are held in memory, and each change is
// synced to a log on disk before the reply is sent.
import time
import unicode
import server/members
import server/private_rows { Private }
import server/saved_state
import server/store
import ../share/bearing { Bearing, Declination, Degrees, Note, StartTime }
import ../share/survey { Reach, max_survey_mornings }
import ../share/units { Position }
import ./roles { Role }
import ./rules

// A form shows the message that follows each `where`.
pub type UserName = Text
  where not it.is_blank() and it.char_count() <= 100, "Enter a name of up to 100 characters."

pub type SiteName = Text
  where not it.is_blank() and it.char_count() <= 60, "Name the site, in up to 60 characters."

pub type PostName = Text
  where not it.is_blank() and it.char_count() <= 24, "Name the post, in up to 24 characters."

pub type Reason = Text
  where not it.is_blank() and it.char_count() <= 200, "Say why, in up to 200 characters."

pub type SurveyName = Text
  where not it.is_blank() and it.char_count() <= 60, "Name the survey, in up to 60 characters."

pub type GroupName = Text
  where not it.is_blank() and it.char_count() <= 24, "Name the group, in up to 24 characters."

pub type MorningIds = List<Text>
  where it.size <= max_survey_mornings and Set.of(it).size == it.size,
    "Choose up to 10 different mornings."

pub data Morning {
  date: time.Date,
  site: SiteName,
  declination: Declination = 0,
  closed_at: Moment? = none,
  // when a leader last changed anything in it after closing it
  corrected_at: Moment? = none,
}

pub fn Morning.is_closed(self) -> Bool { @closed_at is not none }

// Each morning has posts of its own, so moving one never changes an earlier morning's map.
pub data Post {
  name: PostName,
  position: Position,
  listener_id: Text? = none,
  is_finished: Bool = false,  // Its listener has said that they have no more to report.
}

// This is apart from the page's Bearing, so that a field that's added later isn't sent by accident.
pub data SavedBearing { began: StartTime, degrees: Degrees, note: Note }

pub fn sealed(owner: Str, bearing: Bearing) -> Private<SavedBearing> {
  claim result.owner == owner

  Private(owner, SavedBearing {
    began: bearing.began,
    degrees: bearing.degrees,
    note: bearing.note,
  })
}

pub type PostKey = (Text, Text)           // the ids of the morning and the post
pub type BearingKey = (Text, Text, Text)  // those, and then the bearing's

// Each key is unique, so no two of a morning's posts can share a listener, a name or a spot. Names
// that only read the same are left to a rule, since an index would refuse those already saved.
pub data PostIndexes {
  listener: store.Index<(Text, Text)>,  // by user id and morning id
  name: store.Index<(Text, Text)>,      // by morning id and name
  spot: store.Index<(Text, Int, Int)>,  // by morning id, east and north
}

pub PostIndexes is store.Indexes<PostKey, Post> {
  fn add_keys(edit self, key: PostKey, post: Post) {
    if post.listener_id is some(user_id) { @listener.add_unique((user_id, key.0)) }
    @name.add_unique((key.0, unicode.name_key(post.name)))
    @spot.add_unique((key.0, post.position.east, post.position.north))
  }
}

// Its groups aren't saved, but are worked out from its mornings, so they follow any correction.
pub data Survey { name: SurveyName, reach: Reach, morning_ids: MorningIds }

pub data NamedGroup { name: GroupName, position: Position }

pub type GroupKey = (Text, Text)  // the ids of the survey and the named group

// As with a morning's posts, no two of a survey's named groups can share a name or a spot.
pub data GroupIndexes {
  name: store.Index<(Text, Text)>,      // by survey id and name
  spot: store.Index<(Text, Int, Int)>,  // by survey id, east and north
}

pub GroupIndexes is store.Indexes<GroupKey, NamedGroup> {
  fn add_keys(edit self, key: GroupKey, group: NamedGroup) {
    @name.add_unique((key.0, unicode.name_key(group.name)))
    @spot.add_unique((key.0, group.position.east, group.position.north))
  }
}

pub type State {
  // By user id. Listeners are shown these, and not email addresses.
  pub names: store.Table<Text, UserName> = store.Table(),
  pub mornings: store.Table<Text, Morning> = store.Table(),
  pub posts: store.Table<PostKey, Post, store.InMemory, PostIndexes> = store.Table(),

  // Each belongs to the listener who reported it, and only `access.bearing` can show it.
  pub bearings: store.Table<BearingKey, Private<SavedBearing>> = store.Table(),
  pub set_aside: store.Table<BearingKey, Reason> = store.Table(),

  pub surveys: store.Table<Text, Survey> = store.Table(),
  pub named_groups: store.Table<GroupKey, NamedGroup, store.InMemory, GroupIndexes> = store.Table(),
}

pub State is store.Tables

pub const database = saved_state.Database<State>.new()

// Users sign in with an email address that they've shown is theirs. Their session is in a cookie.
pub const store_options: saved_state.Options = saved_state.Options {
  members: members.Options {
    token_transport: :cookie,
    names: :confirmed_emails,
    // So that an admin who leaves can be removed by another.
    top_role: Role.admin.rank(),
  },
}

pub State is saved_state.Stored {
  keeps_members = true
  keeps_jobs = true
  staff_role = Role.leader.rank()  // The lowest rank for an export that takes `Staff`.

  // This runs after every change, whichever mutation, job or sign-up made it. If a rule is broken,
  // nothing is saved. A `keeps_rule` is proved too: its `proved require` says that no mutation can
  // break it. Those lines have to be in this function, since in a helper they'd be asked of any two
  // states. Each section has its proved rules first, and rules.stet is in the same order.
  fn rules(before: State, after: State, edit tx: saved_state.Tx) {
    // A new table won't compile until it's listed here.
    State {
      names: _,
      mornings: _,
      posts: _,
      bearings: _,
      set_aside: _,
      surveys: _,
      named_groups: _,
    } = after

    (user_id, is_leader) = (copy tx.user_id, tx.role >= Role.leader.rank())

    // ## People

    kept_people =
      tx.keeps_rule("someone who has a post isn't deleted", rules.listeners_exist(before, after))
    proved require kept_people

    // Only guarded, as it came with Stet's starter. No proof rests on it.
    tx.guard_rule(
      "only a leader can set someone else's name",
      is_leader or rules.only_own_name(before, after, user_id),
    )

    // ## Mornings

    kept_mornings = tx.keeps_rule(
      "only a leader can change a morning",
      is_leader or rules.no_morning_changed(before, after),
    )
    proved require kept_mornings

    kept_closing =
      tx.keeps_rule("a closed morning never reopens", rules.stays_closed(before, after))
    proved require kept_closing

    kept_corrections = tx.keeps_rule(
      "a closed morning says when it was corrected",
      rules.corrections_show(before, after, tx.now),
    )
    proved require kept_corrections

    // ## Posts

    kept_posts = tx.keeps_rule(
      "only a leader can change a post, but its listener says when it has finished",
      is_leader or rules.only_own_post_finished(before, after, user_id),
    )
    proved require kept_posts

    kept_no_strays =
      tx.keeps_rule("every post is in a morning", rules.posts_have_mornings(before, after))
    proved require kept_no_strays

    kept_listeners = tx.keeps_rule(
      "a post that has bearings keeps its listener",
      rules.listeners_stay(before, after),
    )
    proved require kept_listeners

    kept_closed_posts = tx.keeps_rule(
      "a closed morning keeps its posts and their listeners",
      rules.closed_posts_stay(before, after),
    )
    proved require kept_closed_posts

    kept_post_limit = tx.keeps_rule("a morning has up to 12 posts", rules.few_posts(before, after))
    proved require kept_post_limit

    // Only guarded. A proof would need a claim about how `posts.check_distinct` compares names.
    tx.guard_rule("a post's new name reads as no other", rules.post_names_differ(before, after))

    // ## Songs

    kept_bearings = tx.keeps_rule(
      "only a post's listener can change its bearings",
      rules.only_own_bearings(before, after, user_id),
    )
    proved require kept_bearings

    kept_closed_bearings = tx.keeps_rule(
      "a closed morning's bearings never change",
      rules.closed_bearings_stay(before, after),
    )
    proved require kept_closed_bearings

    kept_set_aside = tx.keeps_rule(
      "only a leader can set a bearing aside, and only in a closed morning",
      rules.set_aside_properly(before, after, is_leader),
    )
    proved require kept_set_aside

    kept_song_limit = tx.keeps_rule("a post has up to 100 songs", rules.few_songs(before, after))
    proved require kept_song_limit

    // These two are only guarded. A proof would need claims that tie what `check_among_others`
    // counts, in bearings.stet, to what's inside the saved songs. The reader only opens the
    // caller's own, which are the only ones that they can change.
    reader = private_rows.read_as(user_id)
    tx.guard_rule(
      "a post has up to 10 songs in any five minutes",
      rules.songs_are_spread(before, after, reader),
    )

    tx.guard_rule(
      "a post doesn't have the same song twice",
      rules.songs_differ(before, after, reader),
    )

    // ## Surveys

    kept_surveys = tx.keeps_rule(
      "only a leader can change a survey or its named groups",
      is_leader or rules.no_survey_changed(before, after),
    )
    proved require kept_surveys

    kept_group_limit =
      tx.keeps_rule("a survey has up to 50 named groups", rules.few_named_groups(before, after))
    proved require kept_group_limit

    // Only guarded. A proof starts from any saved rows, so it would first need to know that every
    // survey's other mornings exist.
    tx.guard_rule("a survey's mornings exist", rules.surveys_have_mornings(before, after))

    // Only guarded. A proof would need a claim that `named_groups.remove_all` misses none.
    tx.guard_rule("every named group is in a survey", rules.groups_have_surveys(before, after))

    // Only guarded. A proof would need a claim about how `named_groups.checked` compares names.
    tx.guard_rule("a group's new name reads as no other", rules.group_names_differ(before, after))
  }
}

pub fn State.is_closed(self, morning_id: Str) -> Bool {
  // The rules and the code both call this, so only this claim would notice a mistake in it.
  claim result == (@mornings.row(morning_id) is some(morning) and morning.closed_at is not none)

  @mornings.get(morning_id)?.is_closed() == true
}

pub spec fn State.listens_in(self, user_id: Str, morning_id: Str) -> Bool {
  any key: PostKey {
    key.0 == morning_id and @posts.row(key)?.listener_id == user_id
  }
}

// Whether this is what was saved under `key`.
pub spec fn State.has_bearing(self, key: BearingKey, bearing: Bearing) -> Bool {
  @bearings.row(key) is some(stored)
    and stored.read(private_rows.read_as(stored.owner)) is some(saved)
    and (saved.began, saved.degrees, saved.note) == (bearing.began, bearing.degrees, bearing.note)
}

// No morning, post or bearing differs from what `before` has.
pub spec fn State.differs_only_in_surveys(self, before: State) -> Bool {
  identical(self, State { ..before, surveys: @surveys, named_groups: @named_groups })
}

// The post at which someone listens in this morning, if they have one.
pub fn State.post_of(self, user_id: Str, morning_id: Str) -> (PostKey, Post)? {
  claim (result is not none) == @listens_in(user_id, morning_id)
  claim if result is some((key, post)) {
    key.0 == morning_id and @posts.row(key) == post and post.listener_id == user_id
  }

  @posts.find(it => it.listener, (user_id, morning_id))
}

pub fn State.note_correction(edit self, morning_id: Str, now: Moment) {
  if @mornings.get(morning_id) is some(morning) and morning.is_closed() {
    @mornings.put(morning_id, Morning { ..morning, corrected_at: now })
  }
}
