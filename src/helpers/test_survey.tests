// A survey, and what scenes do to it as its leader.
import calls { Edit }
import ../../share/survey { Offset, Position }
import ../named_groups { GroupDetails }
import ../surveys { SurveyDetails, SurveyOverview }
import ./sample_mornings { Sung, listen_on }
import ./team { Team }

pub data Surveyed { team: Team, id: Text, mornings: List<Team> }

pub fn survey_of(team: Team, mornings: [Team]) -> Surveyed {
  details = SurveyDetails { name: "March", morning_ids: mornings.map(it => it.morning_id) }
  Surveyed { team, id: team.leader.send(Server.surveys.create(details)), mornings }
}

pub fn Surveyed.overview(self) -> SurveyOverview { @team.leader.send(Server.surveys.overview(@id)) }

pub fn Surveyed.change(self, change: fn(edit SurveyDetails)) {
  before = @overview().details
  var after = copy before
  change(edit after)
  _ = @team.leader.send(Server.surveys.change(@id, Edit.of(before, after)))
}

pub fn Surveyed.add(self, morning: Team) {
  @change(it => { it.morning_ids = it.morning_ids + [morning.morning_id] })
}

pub fn Surveyed.enter(self, details: GroupDetails) {
  @team.leader.send(Server.named_groups.add(@id, details))
}

// Renames or moves its first named group.
pub fn Surveyed.replace_named(self, details: GroupDetails) {
  group = copy @overview().named_groups[0]
  _ = @team.leader.send(Server.named_groups.change(@id, group.id, Edit.of(group.details, details)))
}

pub fn group_at(name: Str, east: Offset, north: Offset) -> GroupDetails {
  GroupDetails { name, position: Position { east, north } }
}

pub const first_songs: List<Sung> = [(540, 45, 315, 180), (640, 45, 315, 180)]
pub const second_songs: List<Sung> = [(550, 46, 337, 163), (610, 63, 49, 109)]

pub fn three_open_mornings(team: Team) -> List<Team> {
  [listen_on(team, 1, first_songs), listen_on(team, 2, second_songs), listen_on(team, 3, [])]
}

// March 1 has a likely group at (200, 200), with two songs. March 2 has one at (290, 280) and one
// at (816, 388), and March 3 has none.
pub fn march_survey() -> Surveyed {
  team = Team()
  mornings = three_open_mornings(team)
  for morning in mornings { morning.close() }
  survey_of(team, mornings)
}
