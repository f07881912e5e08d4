// A survey, and what scenes do to it as its leader.
import calls { Edit }
import ../../share/units { Offset, Position }
import ../named_groups { GroupDetails }
import ../surveys { SurveyDetails, SurveyOverview }
import ./sample_mornings { Sung, listen_on }
import ./team { Team }
import ./test_morning { TestMorning }

pub data TestSurvey { team: Team, id: Text, mornings: List<TestMorning> }

pub fn survey_of(team: Team, mornings: [TestMorning]) -> TestSurvey {
  details = SurveyDetails { name: "March", morning_ids: mornings.map(it => it.id) }
  TestSurvey { team, id: team.leader.send(Server.surveys.create(details)), mornings }
}

pub fn TestSurvey.overview(self) -> SurveyOverview {
  @team.leader.send(Server.surveys.overview(@id))
}

pub fn TestSurvey.change(self, change: fn(edit SurveyDetails)) {
  before = @overview().details
  var after = copy before
  change(edit after)
  _ = @team.leader.send(Server.surveys.change(@id, Edit.of(before, after)))
}

// A new open morning at the same posts, which isn't yet in the survey.
pub fn TestSurvey.listen_on(self, day: Int, songs: [Sung]) -> TestMorning {
  listen_on(@mornings[0], day, songs)
}

pub fn TestSurvey.add(self, morning: TestMorning) {
  @change(it => { it.morning_ids = it.morning_ids + [morning.id] })
}

pub fn TestSurvey.enter(self, details: GroupDetails) {
  @team.leader.send(Server.named_groups.add(@id, details))
}

// Renames or moves its first named group.
pub fn TestSurvey.replace_named(self, details: GroupDetails) {
  group = copy @overview().named_groups[0]
  _ = @team.leader.send(Server.named_groups.change(@id, group.id, Edit.of(group.details, details)))
}

pub fn group_at(name: Str, east: Offset, north: Offset) -> GroupDetails {
  GroupDetails { name, position: Position { east, north } }
}

pub const first_songs: List<Sung> = [(540, 45, 315, 180), (640, 45, 315, 180)]
pub const second_songs: List<Sung> = [(550, 46, 337, 163), (610, 63, 49, 109)]

pub fn three_open_mornings(team: Team) -> List<TestMorning> {
  today = TestMorning(team)
  [listen_on(today, 1, first_songs), listen_on(today, 2, second_songs), listen_on(today, 3, [])]
}

// March 1 has a likely group at (200, 200), with two songs. March 2 has one at (290, 280) and one
// at (816, 388), and March 3 has none.
pub fn march_survey() -> TestSurvey {
  team = Team()
  mornings = three_open_mornings(team)
  for morning in mornings { morning.close() }
  survey_of(team, mornings)
}
