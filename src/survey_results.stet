// What a survey shows: its closed mornings' likely groups, merged into one list. Like a morning's
// results, it's worked out afresh each time, so it follows every correction.
import server/backend { Staff, User }
import ../share/units { Point, Position }
import ../share/unnamed
import ./access
import ./merging { LikelyGroup, MergedGroup, Status, times }
import ./named_groups { ShownGroup }
import ./results
import ./state { Morning, MorningIds, State }

pub data SurveyGroup {
  named_id: Text?,  // An unnamed group has none.
  name: Text,
  point: Point,
  status: Status,
  song_count: Int,
  joined: List<LikelyGroup>,  // These are in order of date.
}

pub data SurveyPost { name: Text, position: Position }

// A post that several mornings share is listed once.
pub data SurveyResults { groups: List<SurveyGroup>, posts: List<SurveyPost> }

export query of(leader: Staff, db: State, survey_id: Text) -> SurveyResults {
  claim if User.of_staff(leader).role >= 1 { succeeds == (db.surveys.row(survey_id) is not none) }
  claim if succeeds {
    every group in result.groups { adds_up(group) }
  }

  // Every likely group of its closed mornings counts in exactly one group, and nothing else counts.
  claim if succeeds {
    db.surveys.row(survey_id) is some(saved) and every one: LikelyGroup {
      is_due = saved.morning_ids.has(one.morning_id)
        and db.is_closed(one.morning_id)
        and is_shown(db, User.of_staff(leader), one.morning_id, one)
      result.groups.sum(group => times(group.joined, one)) == Int(is_due)
    }
  }

  survey = access.survey(db, leader, survey_id)
  closed = closed_in_order(db, survey.morning_ids)
  named = named_groups.shown_groups(db, survey_id)
  likely = all_likely_groups(db, User.of_staff(leader), closed)
  SurveyResults { groups: survey_groups(named, survey.reach, likely), posts: posts_of(db, closed) }
}

// An id sorts after earlier ones, which settles two that were closed in the same millisecond.
pub fn closed_in_order(db: State, morning_ids: MorningIds) -> List<Text> {
  claim every id in result { db.is_closed(id) }
  claim every id: Text {
    result.count(it => it == id) == Int(morning_ids.has(id) and db.is_closed(id))
  }

  morning_ids.filter(id => db.is_closed(id)).sorted_by(id => {
    morning = saved_morning(db, id)
    (morning.date, morning.closed_at else panic("it's closed"), copy id)
  })
}

pub fn saved_morning(db: State, id: Str) -> Morning {
  db.mornings.get(id) else panic("a closed morning is never deleted")
}

pub fn all_likely_groups(db: State, user: User, closed: [Text]) -> List<LikelyGroup> {
  claim if user.role >= 1 and (every id in closed { db.is_closed(id) }) { succeeds }
  claim if succeeds {
    every one: LikelyGroup {
      times(result, one)
        == if is_shown(db, user, one.morning_id, one) {
          closed.count(it => it == one.morning_id)
        } else {
          0
        }
    }
  }

  closed.flat_map(id => likely_groups(db, user, id))
}

// These come from the morning's own results, so the two can't disagree.
pub fn likely_groups(db: State, user: User, morning_id: Text) -> List<LikelyGroup> {
  claim if user.role >= 1 and db.is_closed(morning_id) { succeeds }
  claim if succeeds {
    every one: LikelyGroup {
      times(result, one)
        == Int(one.morning_id == morning_id and is_shown(db, user, morning_id, one))
    }
  }

  (date, groups) = (saved_morning(db, morning_id).date, results.of(user, db, morning_id).groups)
  List.filled_by(groups.size, i => LikelyGroup {
    morning_id,
    date,
    number: i + 1,
    point: groups[i].point,
    song_count: groups[i].songs.size,
  })
}

fn survey_groups(named: [ShownGroup], reach: Int, likely: [LikelyGroup]) -> List<SurveyGroup> {
  claim every one: LikelyGroup {
    result.sum(group => times(group.joined, one)) == times(likely, one)
  }

  claim every group in result { adds_up(group) }

  merged = merging.merge(named.map(it => it.details.position.point()), reach, likely)
  List.filled_by(merged.size, i => survey_group(named, i, merged[i]))
}

// `place` is its position in the list, which begins with the named groups.
fn survey_group(named: [ShownGroup], place: Size, merged: MergedGroup) -> SurveyGroup {
  SurveyGroup {
    named_id: named.get(place).map(it => copy it.id),
    name: if named.get(place) is some(it) {
      Text(it.details.name)
    } else {
      unnamed.name(place - named.size + 1)
    },
    point: merged.point,
    status: merged.status(),
    song_count: merged.joined.sum(it => Int(it.song_count)),
    joined: merged.joined,
  }
}

fn posts_of(db: State, closed: [Text]) -> List<SurveyPost> {
  var found = List<SurveyPost>()
  for post in closed.flat_map(id => db.posts.all().under(id).values()) {
    shown = SurveyPost { name: post.name, position: post.position }
    if not found.has(shown) { found.push(shown) }
  }

  found
}

// That morning's own results have this likely group, with this number, place and count of songs.
spec fn is_shown(db: State, user: User, morning_id: Text, one: LikelyGroup) -> Bool {
  results.of(user, db, morning_id) returns shown
    and db.mornings.row(morning_id)?.date == one.date
    and 1 <= one.number <= shown.groups.size
    and shown.groups[one.number - 1].point == one.point
    and shown.groups[one.number - 1].songs.size == one.song_count
}

// Its songs and its status follow from the likely groups that it lists.
spec fn adds_up(group: SurveyGroup) -> Bool {
  has_two_dates = any a in group.joined {
    any b in group.joined { a.date != b.date }
  }

  group.song_count == group.joined.sum(it => Int(it.song_count))
    and (group.status is :confirmed) == has_two_dates
    and (group.status is :not_heard) == group.joined.is_empty()
}
