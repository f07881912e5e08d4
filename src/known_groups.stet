// Says which of a survey's groups each of a morning's likely groups joined. A large survey takes
// seconds to merge, so a page follows `surveys_with`, which is quick, and only asks for `in_survey`
// when that survey's sources have changed.
import time
import server/backend { Staff, User }
import ../share/bearing { Declination }
import ../share/survey { Reach }
import ../share/units { Position }
import ./access
import ./merging { LikelyGroup, Status, times }
import ./named_groups { GroupDetails }
import ./state { State, Survey }
import ./survey_results { SurveyGroup }

// All that a survey's groups depend on, apart from closed mornings' bearings, which never change.
// The mornings are the closed ones, in the order that they're merged.
pub data Sources { reach: Reach, named: List<GroupDetails>, mornings: List<MorningSource> }

// The time of its last correction wouldn't do, since two corrections can have the same time.
pub data MorningSource {
  id: Text,
  date: time.Date,
  declination: Declination,
  posts: List<Position>,
  set_aside: List<Text>,  // the bearings' ids
}

pub data MorningSurvey { key id: Text, name: Text, sources: Sources }

// The name and the status are those of the survey's group that `likely` joined.
pub data KnownGroup { likely: LikelyGroup, name: Text, status: Status }

pub data KnownGroups { sources: Sources, groups: List<KnownGroup> }

// The surveys that have this morning, with the newest first.
export query surveys_with(_: Staff, db: State, morning_id: Text) -> List<MorningSurvey> {
  claim succeeds and every it in result {
    db.surveys.row(it.id) is some(saved)
      and saved.name == it.name
      and saved.morning_ids.has(morning_id)
  }

  claim succeeds and every id: Text {
    if db.surveys.row(id) is some(saved) and saved.morning_ids.has(morning_id) {
      any it in result { it.id == id }
    }
  }

  rows = db.surveys.all().reversed().to_list()
  kept = rows.filter(((_, survey)) => survey.morning_ids.has(morning_id))
  prove every id: Text {
    if db.surveys.row(id) is some(saved) and saved.morning_ids.has(morning_id) {
      any row in kept { row.0 == id }
    }
  }

  kept.map(((id, survey)) => MorningSurvey {
    id,
    name: survey.name,
    sources: sources(db, id, survey),
  })
}

// These come from the survey's own results, so the two can't disagree.
export query in_survey(leader: Staff, db: State, survey_id: Text, morning_id: Text) -> KnownGroups {
  claim if User.of_staff(leader).role >= 1 { succeeds == (db.surveys.row(survey_id) is not none) }
  claim if succeeds {
    survey_results.of(leader, db, survey_id) returns shown
      and agrees_with(shown.groups, morning_id, result.groups)
  }

  survey = access.survey(db, leader, survey_id)
  merged = survey_results.of(leader, db, survey_id)
  KnownGroups {
    sources: sources(db, survey_id, survey),
    groups: known_groups(merged.groups, morning_id),
  }
}

fn known_groups(groups: [SurveyGroup], morning_id: Text) -> List<KnownGroup> {
  claim agrees_with(groups, morning_id, result)

  groups.flat_map(group => joined_from(morning_id, group))
}

fn joined_from(morning_id: Text, group: SurveyGroup) -> List<KnownGroup> {
  group.joined
    .filter(it => it.morning_id == morning_id)
    .map(likely => KnownGroup { likely, name: group.name, status: group.status })
}

fn sources(db: State, survey_id: Str, survey: Survey) -> Sources {
  Sources {
    reach: survey.reach,
    named: named_groups.shown_groups(db, survey_id).map(it => it.details),
    mornings: survey_results.closed_in_order(db, survey.morning_ids).map(id => source(db, id)),
  }
}

fn source(db: State, id: Text) -> MorningSource {
  morning = survey_results.saved_morning(db, id)
  MorningSource {
    id,
    date: morning.date,
    declination: morning.declination,
    posts: db.posts.all().under(id).values().map(it => it.position),
    set_aside: db.set_aside.all().under(id).keys().map(key => key.2),
  }
}

// Each has the name and the status of a group that its likely group joined. This morning's likely
// groups are there as often as the survey counts them, which is once, and no other morning's are.
spec fn agrees_with(groups: [SurveyGroup], morning_id: Text, known: [KnownGroup]) -> Bool {
  (every it in known {
    any group in groups {
      group.joined.has(it.likely) and group.name == it.name and group.status == it.status
    }
  })
    and every one: LikelyGroup {
      known.count(it => it.likely == one)
        == if one.morning_id == morning_id {
          groups.sum(group => times(group.joined, one))
        } else {
          0
        }
    }
}
