// A survey puts several mornings at one site together. Only leaders see surveys.
import calls { Edit, Seen }
import server/backend { Staff, Tx }
import ../share/survey { Reach, default_reach }
import ./access
import ./named_groups { ShownGroup }
import ./state { MorningIds, State, Survey, SurveyName }

// What a leader enters about a survey.
pub data SurveyDetails {
  name: SurveyName,
  reach: Reach = default_reach,
  morning_ids: MorningIds = [],
}

pub data ListedSurvey { key id: Text, details: SurveyDetails }

pub data SurveyOverview { id: Text, details: SurveyDetails, named_groups: List<ShownGroup> }

fn SurveyDetails.new(survey: Survey) -> SurveyDetails {
  SurveyDetails { name: survey.name, reach: survey.reach, morning_ids: survey.morning_ids }
}

// Gives the newest first.
export query list(_: Staff, db: State) -> List<ListedSurvey> {
  db.surveys.all()
    .reversed()
    .to_list()
    .map(((id, survey)) => ListedSurvey { id, details: SurveyDetails(survey) })
}

export query overview(leader: Staff, db: State, id: Text) -> SurveyOverview {
  details = SurveyDetails(access.survey(db, leader, id))
  SurveyOverview { id, details, named_groups: named_groups.shown_groups(db, id) }
}

// Returns the new survey's id.
export mutation create(leader: Staff, edit db: State, edit tx: Tx, details: SurveyDetails) -> Text {
  claim db.differs_only_in_surveys(old db)

  id = tx.new_id()
  db.surveys.insert(id, checked(db, leader, details))
  id
}

export mutation change(
  leader: Staff,
  edit db: State,
  id: Text,
  change: Edit<SurveyDetails>,
) -> SurveyDetails {
  claim db.differs_only_in_surveys(old db)

  details = change.over(SurveyDetails(access.survey(db, leader, id)))
  db.surveys.put(id, checked(db, leader, details))
  details
}

export mutation delete(leader: Staff, edit db: State, id: Text, seen: Seen<SurveyDetails>) {
  claim db.differs_only_in_surveys(old db)

  seen.check_unchanged(SurveyDetails(access.survey(db, leader, id)))
  named_groups.remove_all(edit db, id)
  db.surveys.remove(id)
}

// Takes a morning that's being deleted out of every survey.
pub fn drop_morning(edit db: State, morning_id: Str) {
  for (id, survey) in db.surveys.all().to_list() {
    if not survey.morning_ids.has(morning_id) { continue }
    db.surveys.put(id, Survey {
      ..survey,
      morning_ids: survey.morning_ids.filter(it => it != morning_id),
    })
  }
}

fn checked(db: State, leader: Staff, details: SurveyDetails) -> Survey {
  SurveyDetails { name, reach, morning_ids } = details
  for id in morning_ids { _ = access.morning_to_lead(db, leader, id) }
  Survey { name, reach, morning_ids }
}
