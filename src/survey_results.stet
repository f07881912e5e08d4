// What a survey shows: its closed mornings' likely groups, merged into one list. Like a morning's
// results, it's worked out afresh each time, so it follows every correction.
import server/backend { Staff, User }
import ../share/survey { Point, Position }
import ./access
import ./merging { LikelyGroup, MergedGroup, Status }
import ./named_groups { ShownGroup }
import ./results
import ./state { Morning, State }

pub data SurveyGroup {
  named_id: Text?,  // An unnamed group has none.
  name: Text,
  point: Point,
  status: Status,
  song_count: Int,
  joined: List<LikelyGroup>,  // These are in order of date.
}

pub data SurveyPost { name: Text, position: Position }

// A post that several mornings share is listed once.
pub data SurveyResults { groups: List<SurveyGroup>, posts: List<SurveyPost> }

export query of(leader: Staff, db: State, survey_id: Text) -> SurveyResults {
  survey = access.survey(db, leader, survey_id)
  closed = closed_in_order(db, survey.morning_ids)
  named = named_groups.shown_groups(db, survey_id)
  likely = all_likely_groups(db, User.of_staff(leader), closed)
  merged = merging.merge(named.map(it => it.details.position.point()), survey.reach, likely)
  SurveyResults {
    groups: List.filled_by(merged.size, i => survey_group(named, i, merged[i])),
    posts: posts_of(db, closed),
  }
}

// An id sorts after earlier ones, which settles two that were closed in the same millisecond.
fn closed_in_order(db: State, morning_ids: [Text]) -> List<Text> {
  morning_ids.filter(id => db.is_closed(id)).sorted_by(id => {
    morning = saved_morning(db, id)
    (morning.date, morning.closed_at else panic("it's closed"), copy id)
  })
}

fn saved_morning(db: State, id: Str) -> Morning {
  db.mornings.get(id) else panic("a closed morning is never deleted")
}

fn all_likely_groups(db: State, user: User, closed: [Text]) -> List<LikelyGroup> {
  closed.flat_map(id => likely_groups(db, user, id))
}

// These come from the morning's own results, so the two can't disagree.
fn likely_groups(db: State, user: User, morning_id: Text) -> List<LikelyGroup> {
  (date, groups) = (saved_morning(db, morning_id).date, results.of(user, db, morning_id).groups)
  List.filled_by(groups.size, i => LikelyGroup {
    morning_id,
    date,
    number: i + 1,
    point: groups[i].point,
    song_count: groups[i].songs.size,
  })
}

// `place` is its position in the list, which begins with the named groups.
fn survey_group(named: [ShownGroup], place: Size, merged: MergedGroup) -> SurveyGroup {
  SurveyGroup {
    named_id: named.get(place).map(it => copy it.id),
    name: if named.get(place) is some(it) {
      Text(it.details.name)
    } else {
      "Unnamed {place - named.size + 1}"
    },
    point: merged.point,
    status: merged.status(),
    song_count: merged.joined.sum(it => Int(it.song_count)),
    joined: merged.joined,
  }
}

fn posts_of(db: State, closed: [Text]) -> List<SurveyPost> {
  var found = List<SurveyPost>()
  for post in closed.flat_map(id => db.posts.all().under(id).values()) {
    shown = SurveyPost { name: post.name, position: post.position }
    if not found.has(shown) { found.push(shown) }
  }

  found
}
